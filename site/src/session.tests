// Undo, and what a new web does to the page. keeping.tests has saving, links and other tabs.
import test_tabs
import ./audio/speaker { Speaker }
import ./helpers { SilentSpeaker, beads, heard, open, open_bridge, point, press_all, remark, spans }
import ./rules/webs

with test_tabs, Speaker = SilentSpeaker {}

test "bare branches say how to begin, and Undo brings the last web back" {
  tab = open()
  expect tab.is_disabled("Undo")
  helpers.weave(tab, "Bare branches")
  expect spans(tab) == (0, 0)
  expect remark(tab) == "The branches are bare. Choose Spin to cast the first thread."
  tab.click("Undo")
  expect spans(tab) == (71, 0)
  tab.click("Redo")
  expect spans(tab) == (0, 0)
}

test "a new web doesn't carry on the old one's ringing" {
  tab = open_bridge()
  expect heard().size == 1
  helpers.weave(tab, "Lyre")
  expect heard().is_empty()
}

// Each click puts a bead on or takes it off.
test "Undo goes back 100 steps" {
  set_time_limit(180s)
  tab = open(webs.bridge, tool: "Reel")
  point(tab, 600, 288)
  for _ in 0..101 {
    tab.pointer_down()
    tab.pointer_up()
  }

  press_all(tab, "ctrl+z ".repeat(99))
  expect tab.is_enabled("Undo") and beads(tab) == 0
  tab.click("Undo")
  expect tab.is_disabled("Undo") and beads(tab) == 1
}
