import test_tabs { BrowserTab, css, wait }
import ../audio/speaker { Speaker }
import ../helpers { SilentSpeaker, drag, link, open, open_bridge, remark, spans, start_drag, weave }

with test_tabs, Speaker = SilentSpeaker {}

// The halves hang down to (305, 565) and (900, 550). The tool is Spin.
fn open_cut_bridge() -> BrowserTab {
  tab = open_bridge()
  wait(4s)
  tab.click("Cut")
  drag(tab, (600, 250), (600, 330))
  wait(6s)
  tab.click("Spin")
  tab
}

// Spins a thread, and returns what it showed just before it was let go.
fn cast(tab: BrowserTab, from: (Int, Int), to: (Int, Int)) -> List<Text> {
  start_drag(tab, from, to)
  shown = tab.texts(css(".promise"))
  tab.pointer_up()
  shown
}

test "a mend between two cut ends shows no note, and hangs slack" {
  set_time_limit(120s)
  tab = open_cut_bridge()
  expect cast(tab, (305, 565), (900, 550)) == ["may hang slack"]
  expect tab.count(css(".span")) == 3 and remark(tab) == "The new thread hangs slack."
}

test "a thread from the side of a dangling half shows no note" {
  set_time_limit(120s)
  tab = open_cut_bridge()
  expect cast(tab, (305, 480), (450, 100)) == ["may hang slack"]
  expect tab.count(css(".span")) == 4
}

test "a thread from a cut end may sing all the same" {
  set_time_limit(120s)
  tab = open_cut_bridge()
  expect cast(tab, (305, 565), (455, 715)) is ["E4"] | ["may hang slack"]
  expect remark(tab) == "The new thread sings E4."
}

test "a thread from the branch that a cut half hangs on shows its note" {
  set_time_limit(120s)
  tab = open_cut_bridge()
  expect cast(tab, (305, 295), (900, 280)) == ["D3"]
  expect remark(tab) == "The new thread sings D3."
}

test "a short thread between two that are barely taut shows no note, since they'd give way" {
  tab = open()
  tab.visit("/#moonrise_2.100-7.100-591400_1.100-8.100-597900")
  expect spans(tab) == (2, 0)
  tab.click("Spin")
  expect cast(tab, (600, 288), (627, 261)) == ["may hang slack"]
  expect remark(tab) == "The new thread hangs slack."
}

test "a thread lands where it was last shown, though the finger slips as it lifts" {
  tab = open()
  weave(tab, "Bare branches")
  tab.click("Spin")
  tab.finger_down(css(".web"), 305.0, 295.0)
  tab.finger_move(css(".web"), 900.0, 280.0)

  // No step lifts a finger away from where it last moved, so the scene is slid from under it. That
  // leaves it further along the same branch, or else over thin air.
  tab.resize(each(1160, 1600), 800)
  expect tab.texts(css(".promise")) == ["D3"]
  tab.finger_up()
  expect remark(tab) == "The new thread sings D3."

  // The link says that it's tied to the very tips of branches 2 and 7.
  expect link(tab).starts_with("moonrise_2.100-7.100-")
}
