import test_tabs { css, wait }
import ./helpers {
  SilentSpeaker, drag, heard, open, point, remark, sounding, spans, start_drag, sweep,
}

with test_tabs, Speaker = SilentSpeaker {}

test "the page opens on an orb web, whose spans are all taut" {
  tab = open()
  expect tab.count(css(".span")) == 71 and tab.count(css(".span.slack")) == 0
}

test "a sweep plucks the span that it crosses, which shakes its neighbors and dies away" {
  tab = open()
  sweep(tab, (440, 140), (510, 140))
  expect heard() == ["G5"] and tab.texts(css(".ring text")) == ["G5"]

  // The first knot has three more spans, and the three knots beyond those have three each.
  wait(200ms)
  expect heard().size == 13 and tab.count(css(".tremor")) == 12
  wait(4s)
  expect heard().is_empty() and tab.count(css(".ring")) == 0
}

test "pulling a branch bends its whole chord, which comes back when it's let go" {
  tab = open()
  start_drag(tab, (448, 100), (448, 100))
  _ = heard()
  chord = sounding()
  expect chord.size >= 4

  point(tab, 428, 60)
  wait(300ms)
  bent = sounding()
  expect chord.count((span, hertz) => bent.get(span) is some(now) and now > 1.06 * hertz) >= 3

  tab.pointer_up()
  wait(4s)
  start_drag(tab, (448, 100), (448, 100))
  _ = heard()
  expect chord.all((span, hertz) => sounding()[span].is_near(hertz, 0.5))
}

test "one finger pulls while another plucks, and an interruption lets the branch go" {
  tab = open()
  at_rest = tab.bounding_box(css(".wood .left_top"))
  tab.finger_down(css(".web"), 448.0, 100.0)
  tab.finger_move(css(".web"), 448.0, 50.0)
  wait(6s)
  expect heard().is_empty() and tab.bounding_box(css(".wood .left_top")).y < at_rest.y - 30.0

  tab.finger_down(css(".web"), 690.0, 690.0, finger: 2)
  tab.finger_move(css(".web"), 770.0, 670.0, finger: 2)
  expect not heard().is_empty()
  tab.cancel_touch()
  wait(3s)
  expect tab.bounding_box(css(".wood .left_top")).y.is_near(at_rest.y, 0.2)
}

test "a thread sings the note that it promised, and splits each span that it's tied onto" {
  tab = open()
  tab.click("Spin")
  start_drag(tab, (474, 145), (748, 132))
  promised = tab.texts(css(".promise"))
  tab.pointer_up()

  // 274 units at a tension of 0.135 would sound 268 Hz, and C4 is 262 Hz.
  expect promised == ["C4"] and remark(tab).starts_with("The new thread sings C4. ")
  expect tab.count(css(".span")) == 71 + 3
  wait(1s)
  expect heard().first() == "C4"
  wait(5s)
  expect remark(tab) == "Drag from any branch or thread to another."
}

test "a cast that can't hold says why, and changes nothing" {
  tab = open()
  tab.click("Spin")
  drag(tab, (474, 145), (600, 40))
  expect remark(tab) == "Silk needs a branch or a thread at each end."
  drag(tab, (474, 145), (474, 145))
  expect remark(tab) == "Drag further, to another branch or thread."
  drag(tab, (600, 40), (474, 145))
  expect remark(tab) == "Silk needs a branch or a thread at each end."
  expect spans(tab) == (71, 0)
}

test "a cast that's interrupted is dropped" {
  tab = open()
  tab.click("Spin")
  tab.finger_down(css(".web"), 450.0, 100.0)
  tab.finger_move(css(".web"), 770.0, 85.0)
  expect tab.count(css(".cast")) == 1
  tab.cancel_touch()
  expect tab.count(css(".cast")) == 0 and spans(tab) == (71, 0)
}

test "the orb hangs by its last thread, and falls when that's cut too" {
  set_time_limit(120s)
  tab = open()
  tab.click("Cut")

  // This passes just inside the tip of every branch but the top left one.
  start_drag(tab, (700, 110), (800, 110))
  for (x, y) in [(880, 250), (880, 540), (780, 700), (430, 700), (320, 550), (320, 260)] {
    point(tab, x, y)
  }

  tab.pointer_up()
  expect remark(tab).starts_with("Cut 7 spans.") and not remark(tab).contains("fell away")
  expect tab.count(css(".span")) == 71 + 7 and tab.count(css(".scrap")) == 0

  wait(1s)
  drag(tab, (380, 130), (540, 130))
  expect remark(tab) == "Cut 1 span. 71 spans fell away."
  expect spans(tab) == (0, 8) and tab.count(css(".scrap")) == 71
  wait(2.2s)
  expect tab.count(css(".scrap")) == 0
}

test "a click cuts too, and the dangling half flutters without a sound" {
  tab = open()
  tab.click("Cut")
  drag(tab, (474, 145), (474, 145))
  expect tab.count(css(".span")) == 72
  tab.click("Play")
  wait(5s)
  sweep(tab, (430, 130), (465, 130))
  expect heard().is_empty() and tab.count(css(".flutter")) == 1
}
