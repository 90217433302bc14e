import test_tabs { css }
import ./audio/speaker { Speaker }
import ./helpers { SilentSpeaker, click, drag, heard, open, remark, sweep }

with test_tabs, Speaker = SilentSpeaker {}

test "the page opens on an orb web, whose spans are all taut" {
  tab = open()
  expect tab.count(css(".span")) == 71 and tab.count(css(".span.slack")) == 0
}

test "the example in README.md runs as it's shown" {
  tab = open("moonrise_2.100-7.100-542420")
  click(tab, (600, 60))
  sweep(tab, (600, 200), (600, 380))
  expect heard() == ["D3"] and tab.texts(css(".ring text")) == ["D3"]
  tab.click("Spin")
  drag(tab, (602, 288), (455, 715))
  expect remark(tab) == "The new thread sings G3."
  tab.click("Tune 2")
  expect remark(tab) == "Tuned to Moonrise. 2 spans changed pitch." and tab.is_disabled("In tune")
}

test "the help lists the keys, and they do nothing while it's open" {
  tab = open()
  tab.click("How to play")
  expect tab.is_visible("Start or stop the rain")
  expect tab.texts(css(".help p b")) == ["Play.", "Spin.", "Cut.", "Reel.", "Beads.", "Tune."]
  tab.press("c")
  tab.click("Close")
  expect not tab.is_visible("Start or stop the rain")
    and tab.attribute("Play", "aria-pressed") == "true"
}

test "random use doesn't break the page" {
  set_time_limit(180s)
  open().run_random_steps(40)
}
