// The Spin tool, as a player meets it. views/gestures.tests has what a thread shows on its way.
import test_tabs { css, wait }
import ../audio/speaker { Speaker }
import ../helpers {
  SilentSpeaker, click, drag, heard, lose_release, open, open_bridge, point, remark, spans,
  start_drag,
}
import ../rules/webs

with test_tabs, Speaker = SilentSpeaker {}

test "a thread sings the note that it promised, and splits each span that it's tied onto" {
  set_time_limit(120s)
  tab = open(tool: "Spin")
  start_drag(tab, (474, 145), (748, 132))
  promised = tab.texts(css(".promise"))
  tab.pointer_up()

  // 274 units at a tension of 0.135 would sound 268 Hz, and C4 is 262 Hz.
  expect promised == ["C4"] and remark(tab).starts_with("The new thread sings C4. ")
  expect tab.count(css(".span")) == 71 + 3
  wait(1s)
  expect heard().first() == "C4"
  wait(5s)
  expect remark(tab) == "Drag from any branch or thread to another."
}

test "a thread is drawn between the places that it was tied to" {
  box = open_bridge().bounding_box(css(".span"))

  // The scene is drawn at 0.88 of its size, with its corner at (112, 8).
  expect box.x.is_near(112.0 + 0.88 * 305.0, 5.0) and box.width.is_near(0.88 * 595.0, 10.0)
  expect box.y.is_near(8.0 + 0.88 * 280.0, 5.0) and box.height < 20.0
}

test "a thread that lands just beside a knot is tied to that knot" {
  tab = open_bridge()
  drag(tab, (455, 715), (314, 295))
  expect spans(tab) == (2, 0)
}

test "a cast that can't hold says why, and changes nothing" {
  tab = open(tool: "Spin")
  drag(tab, (474, 145), (600, 40))
  expect remark(tab) == "Silk needs a branch or a thread at each end."
  click(tab, (474, 145))
  expect remark(tab) == "Drag further, to another branch or thread."
  drag(tab, (600, 40), (474, 145))
  expect remark(tab) == "Silk needs a branch or a thread at each end."
  expect spans(tab) == (71, 0)
}

test "a cast that's interrupted is dropped" {
  tab = open(tool: "Spin")
  tab.finger_down(css(".web"), 450.0, 100.0)
  tab.finger_move(css(".web"), 770.0, 85.0)
  expect tab.count(css(".cast")) == 1
  tab.cancel_touch()
  expect tab.count(css(".cast")) == 0 and spans(tab) == (71, 0)
}

test "Escape drops a thread, and so does undoing the span that it began on" {
  tab = open_bridge()
  for (key, left) in [("escape", 1), ("ctrl+z", 0)] {
    start_drag(tab, (602, 288), (455, 715))
    tab.press(key)
    tab.pointer_up()
    expect spans(tab) == (left, 0)
  }
}

test "a thread whose release is lost is dropped" {
  set_time_limit(120s)
  tab = open_bridge()
  start_drag(tab, (602, 288), (455, 715))
  expect tab.count(css(".cast")) == 1
  lose_release(tab)
  expect tab.count(css(".cast")) == 0
  point(tab, 455, 715)
  tab.pointer_up()
  expect spans(tab) == (1, 0)
}

test "when two fingers cast from one span, the first to land splits it from under the second" {
  tab = open_bridge()
  tab.finger_down(css(".web"), 500.0, 290.0)
  tab.finger_down(css(".web"), 700.0, 285.0, finger: 2)
  tab.finger_move(css(".web"), 455.0, 715.0)
  tab.finger_move(css(".web"), 750.0, 720.0, finger: 2)
  expect tab.count(css(".cast")) == 2
  tab.finger_up()
  expect tab.count(css(".cast")) == 0
  tab.finger_up(finger: 2)
  expect spans(tab) == (3, 0) and remark(tab) == "Silk needs a branch or a thread at each end."
}

test "a thread along one span, or along one branch, is refused" {
  tab = open(webs.bridge, tool: "Spin")
  drag(tab, (450, 289), (750, 284))
  expect remark(tab) == "There's silk there already."
  drag(tab, (450, 100), (300, 112))
  expect remark(tab) == "Cast it across to a different branch." and spans(tab) == (1, 0)
}

test "a 241st span is refused" {
  set_time_limit(120s)
  tab = open(webs.repeated(webs.one_slack, 240), tool: "Spin")
  drag(tab, (450, 100), (770, 85))
  expect remark(tab) == "The spider is out of silk. Cut some away, and tidy up."
  expect spans(tab) == (0, 240)
}
