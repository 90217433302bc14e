import test_tabs { css }
import ./audio/speaker { Speaker }
import ./helpers { SilentSpeaker, open }

with test_tabs, Speaker = SilentSpeaker {}

test "the page opens on an orb web, whose spans are all taut" {
  tab = open()
  expect tab.count(css(".span")) == 71 and tab.count(css(".span.slack")) == 0
}

test "the help lists the keys, and they do nothing while it's open" {
  tab = open()
  tab.click("How to play")
  expect tab.is_visible("Start or stop the rain")
  expect tab.texts(css(".help p b")) == ["Play.", "Spin.", "Cut.", "Reel.", "Beads.", "Tune."]
  tab.press("c")
  tab.click("Close")
  expect not tab.is_visible("Start or stop the rain")
    and tab.attribute("Play", "aria-pressed") == "true"
}

test "random use doesn't break the page" {
  set_time_limit(180s)
  open().run_random_steps(40)
}
