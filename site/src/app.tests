import test_tabs { css, wait }
import ./audio/speaker { Speaker }
import ./helpers { SilentSpeaker, click, drag, heard, open, open_bridge, point, press_all, remark, sounding, spans, start_drag, sweep, weave }

with test_tabs, Speaker = SilentSpeaker {}

test "the page opens on an orb web, whose spans are all taut" {
  tab = open()
  expect tab.count(css(".span")) == 71 and tab.count(css(".span.slack")) == 0
}

test "a sweep plucks the span that it crosses, which shakes its neighbors and dies away" {
  set_time_limit(120s)
  tab = open()
  sweep(tab, (440, 140), (510, 140))
  expect heard() == ["G5"] and tab.texts(css(".ring text")) == ["G5"]

  // The first knot has three more spans, and the three knots beyond those have three each.
  wait(200ms)
  expect heard().size == 13 and tab.count(css(".tremor")) == 12
  wait(4s)
  expect heard().is_empty() and tab.count(css(".ring")) == 0
}

test "pulling a branch bends its whole chord, which comes back when it's let go" {
  set_time_limit(120s)
  tab = open()
  start_drag(tab, (448, 100), (448, 100))
  _ = heard()
  chord = sounding()
  expect chord.size >= 4

  point(tab, 428, 60)
  wait(300ms)
  bent = sounding()
  expect chord.count((span, hertz) => bent.get(span) is some(now) and now > 1.06 * hertz) >= 3

  tab.pointer_up()
  wait(4s)
  start_drag(tab, (448, 100), (448, 100))
  _ = heard()
  expect chord.all((span, hertz) => sounding()[span].is_near(hertz, 0.5))
}

test "one finger pulls while another plucks, and an interruption lets the branch go" {
  set_time_limit(120s)
  tab = open()
  at_rest = tab.bounding_box(css(".wood .left_top"))
  tab.finger_down(css(".web"), 448.0, 100.0)
  tab.finger_move(css(".web"), 448.0, 50.0)
  wait(6s)
  expect heard().is_empty() and tab.bounding_box(css(".wood .left_top")).y < at_rest.y - 30.0

  tab.finger_down(css(".web"), 690.0, 690.0, finger: 2)
  tab.finger_move(css(".web"), 770.0, 670.0, finger: 2)
  expect not heard().is_empty()
  tab.cancel_touch()
  wait(3s)
  expect tab.bounding_box(css(".wood .left_top")).y.is_near(at_rest.y, 0.2)
}

test "a thread sings the note that it promised, and splits each span that it's tied onto" {
  set_time_limit(120s)
  tab = open(tool: "Spin")
  start_drag(tab, (474, 145), (748, 132))
  promised = tab.texts(css(".promise"))
  tab.pointer_up()

  // 274 units at a tension of 0.135 would sound 268 Hz, and C4 is 262 Hz.
  expect promised == ["C4"] and remark(tab).starts_with("The new thread sings C4. ")
  expect tab.count(css(".span")) == 71 + 3
  wait(1s)
  expect heard().first() == "C4"
  wait(5s)
  expect remark(tab) == "Drag from any branch or thread to another."
}

test "a cast that can't hold says why, and changes nothing" {
  tab = open(tool: "Spin")
  drag(tab, (474, 145), (600, 40))
  expect remark(tab) == "Silk needs a branch or a thread at each end."
  click(tab, (474, 145))
  expect remark(tab) == "Drag further, to another branch or thread."
  drag(tab, (600, 40), (474, 145))
  expect remark(tab) == "Silk needs a branch or a thread at each end."
  expect spans(tab) == (71, 0)
}

test "a cast that's interrupted is dropped" {
  tab = open(tool: "Spin")
  tab.finger_down(css(".web"), 450.0, 100.0)
  tab.finger_move(css(".web"), 770.0, 85.0)
  expect tab.count(css(".cast")) == 1
  tab.cancel_touch()
  expect tab.count(css(".cast")) == 0 and spans(tab) == (71, 0)
}

test "when two fingers cast from one span, the first to land splits it from under the second" {
  tab = open_bridge()
  tab.finger_down(css(".web"), 500.0, 290.0)
  tab.finger_down(css(".web"), 700.0, 285.0, finger: 2)
  tab.finger_move(css(".web"), 455.0, 715.0)
  tab.finger_move(css(".web"), 750.0, 720.0, finger: 2)
  expect tab.count(css(".cast")) == 2
  tab.finger_up()
  expect tab.count(css(".cast")) == 0
  tab.finger_up(finger: 2)
  expect spans(tab) == (3, 0) and remark(tab) == "Silk needs a branch or a thread at each end."
}

test "a thread is drawn between the places that it was tied to" {
  box = open_bridge().bounding_box(css(".span"))

  // The scene is drawn at 0.88 of its size, with its corner at (112, 8).
  expect box.x.is_near(112.0 + 0.88 * 305.0, 5.0) and box.width.is_near(0.88 * 595.0, 10.0)
  expect box.y.is_near(8.0 + 0.88 * 280.0, 5.0) and box.height < 20.0
}

test "bare branches say how to begin, and Undo brings the last web back" {
  tab = open()
  expect tab.is_disabled("Undo")
  weave(tab, "Bare branches")
  expect spans(tab) == (0, 0)
  expect remark(tab) == "The branches are bare. Choose Spin to cast the first thread."
  tab.click("Undo")
  expect spans(tab) == (71, 0)
  tab.click("Redo")
  expect spans(tab) == (0, 0)
}

test "the lyre's long strings climb the chosen scale" {
  tab = open()
  tab.type("Scale", "Midnight")
  weave(tab, "Lyre")
  sweep(tab, (400, 480), (800, 340))
  expect tab.texts(css(".ring text")) == ["B♭2", "C3", "E♭3", "F3", "G3", "B♭3", "C4", "E♭4", "F4"]
  expect heard().size == 9
  tab.press("m")
  expect heard().is_empty()
}

test "Escape drops a thread, and so does undoing the span that it began on" {
  tab = open_bridge()
  for (key, left) in [("escape", 1), ("ctrl+z", 0)] {
    start_drag(tab, (602, 288), (455, 715))
    tab.press(key)
    tab.pointer_up()
    expect spans(tab) == (left, 0)
  }
}

test "the rain plays by itself, and survives a change of web" {
  tab = open()
  tab.click("Rain")
  wait(500ms)
  expect tab.count(css(".drop")) > 0 and heard().is_empty()
  wait(1s)
  expect not heard().is_empty()
  weave(tab, "Lyre")
  wait(1s)
  tab.click("Rain")
  wait(9s)
  expect tab.count(css(".drop")) == 0 and heard().is_empty()
}

test "a thread can be spun and plucked with the keys alone" {
  tab = open()
  weave(tab, "Bare branches")
  tab.press_in(css(".web"), "s")
  press_all(tab, "{"left ".repeat(9)}{"up ".repeat(4)}space {"right ".repeat(19)}space")

  // 320 units at a tension of 0.146 would sound 239 Hz, which is just nearer A3 than C4.
  expect remark(tab) == "The new thread sings A3."
  wait(7s)
  press_all(tab, "left ".repeat(9))
  expect heard().is_empty()
  tab.press("up")
  expect heard() == ["A3"]
}

test "the help lists the keys, and they do nothing while it's open" {
  tab = open()
  tab.click("How to play")
  expect tab.is_visible("Start or stop the rain")
  expect tab.texts(css(".help p b")) == ["Play.", "Spin.", "Cut.", "Reel.", "Beads.", "Tune."]
  tab.press("c")
  tab.click("Close")
  expect not tab.is_visible("Start or stop the rain")
    and tab.attribute("Play", "aria-pressed") == "true"
}

test "random use doesn't break the page" {
  set_time_limit(180s)
  open().run_random_steps(40)
}
