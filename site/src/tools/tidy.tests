// The Tidy button, as a player meets it.
import test_tabs { css, wait }
import ../audio/speaker { Speaker }
import ../helpers { SilentSpeaker, drag, open, remark, spans }

with test_tabs, Speaker = SilentSpeaker {}

test "Tidy says how many spans changed pitch or went slack, and leaves out a count of none" {
  (web, effects) = each(
    ("2.100-0-300000_0-7.100-300000_0-1-300000", " 2 spans went slack."),
    ("2.100-0-290000_0-7.100-290000_0-1-300000", " 2 spans changed pitch."),
    ("2.100-7.100-542420_3.100-0-100000", ""),
  )
  tab = open("moonrise_{web}")
  tab.click("Tidy loose ends")
  expect remark(tab) == "The spider ate the loose ends.{effects}"
}

test "on an orb that was halved and tuned, Tidy's counts are those of the web at rest" {
  set_time_limit(180s)
  tab = open(tool: "Cut")
  drag(tab, (610, 20), (610, 790))
  tab.click(css(".tune"))
  wait(8s)
  expect spans(tab).0 == 44
  tab.click("Tidy loose ends")
  expect remark(tab)
    == "The spider ate the loose ends. 30 spans changed pitch. 13 spans went slack."
  wait(8s)
  expect spans(tab).0 == 44 - 13
}
