// The Cut tool, as a player meets it.
import test_tabs { css, wait }
import ../audio/speaker { Speaker }
import ../helpers {
  SilentSpeaker, click, drag, heard, link, lose_release, open, open_bridge, open_fork, point,
  remark, spans, start_drag, sweep, weave,
}
import ../rules/helpers as rules { are_trees_joined, read }

with test_tabs, Speaker = SilentSpeaker {}

test "a cut retunes what remains, and Tidy takes only the loose ends" {
  tab = open_fork()
  expect tab.is_disabled("Tidy loose ends")
  tab.press("c")
  drag(tab, (450, 550), (600, 550))
  expect remark(tab) == "Cut 1 span. 2 spans changed pitch." and spans(tab) == (2, 2)
  tab.click("Tidy loose ends")
  expect spans(tab) == (2, 0)
}

test "cutting one arm of three lets the other two go slack" {
  tab = open_fork()
  tab.click("Cut")
  drag(tab, (800, 200), (800, 400))
  expect remark(tab) == "Cut 1 span. 2 spans went slack."
  wait(4s)
  expect spans(tab) == (0, 4)
}

test "a click cuts a span, and the dangling half flutters without a sound" {
  tab = open(tool: "Cut")
  click(tab, (474, 145))
  expect tab.count(css(".span")) == 72
  tab.click("Play")
  wait(5s)
  sweep(tab, (430, 130), (470, 130))
  expect heard().is_empty() and tab.count(css(".flutter")) == 1
}

test "the orb hangs by its last thread, and falls when that's cut too" {
  set_time_limit(120s)
  tab = open(tool: "Cut")

  // This passes just inside the tip of every branch but the top left one.
  start_drag(tab, (700, 110), (800, 110))
  for (x, y) in [(880, 250), (880, 540), (780, 700), (430, 700), (320, 550), (320, 260)] {
    point(tab, x, y)
  }

  tab.pointer_up()
  expect remark(tab).starts_with("Cut 7 spans.") and not remark(tab).contains("fell away")
  expect tab.count(css(".span")) == 71 + 7 and tab.count(css(".scrap")) == 0

  wait(1s)
  drag(tab, (380, 130), (540, 130))
  expect remark(tab) == "Cut 1 span. 71 spans fell away."
  expect spans(tab) == (0, 8) and tab.count(css(".scrap")) == 71
  wait(2.2s)
  expect tab.count(css(".scrap")) == 0
}

test "a stroke that doubles back doesn't cut its own halves again" {
  tab = open_bridge()
  tab.click("Cut")
  start_drag(tab, (600, 200), (600, 380))
  point(tab, 400, 200)
  tab.pointer_up()
  expect remark(tab) == "Cut 1 span." and tab.count(css(".scrap")) == 0
}

test "a stroke down the orb in one jump cuts 12 spans, and parts it" {
  tab = open(tool: "Cut")
  expect are_trees_joined(read(link(tab)))
  drag(tab, (610, 20), (610, 790))
  expect remark(tab) == "Cut 12 spans. 16 spans changed pitch. 43 spans went slack."
  expect not are_trees_joined(read(link(tab)))
}

test "a stroke down the orb that pauses halfway parts it, and is one step" {
  set_time_limit(120s)
  tab = open(tool: "Cut")
  whole = link(tab)
  start_drag(tab, (610, 20), (610, 340))
  wait(1s)
  point(tab, 610, 790)
  tab.pointer_up()
  expect not are_trees_joined(read(link(tab)))
  tab.click("Undo")
  expect link(tab) == whole and spans(tab) == (71, 0) and tab.is_disabled("Undo")
}

test "a stroke at a steady speed parts the orb and the rosette" {
  set_time_limit(180s)
  tab = open(tool: "Cut")
  weave(tab, each("Orb web", "Rosette"))
  moves = 10 * each(1, 2, 3)
  start_drag(tab, (610, 20), (610, 20))
  for move in 1..=moves {
    wait(100ms)
    point(tab, 610, 20 + 770 * move / moves)
  }

  tab.pointer_up()
  expect not are_trees_joined(read(link(tab)))
}

// The fork's stem holds the middle of the bridge down at (600, 364). Without it, that is at
// (600, 288).
test "silk that springs into a blade is cut there and then, though the hand is still" {
  set_time_limit(120s)
  tab = open_fork()
  wait(2s)
  tab.click("Cut")
  start_drag(tab, (450, 550), (650, 550))
  for (x, y) in [(950, 420), (950, 200), (700, 200), (700, 305)] { point(tab, x, y) }
  expect tab.count(css(".span")) == 3 + 1
  wait(1s)
  expect tab.count(css(".span")) == 3 + 2
  tab.pointer_up()
  expect remark(tab).starts_with("Cut 2 spans.")
}

test "a slow click cuts only one span, when it's let go, though silk springs into it" {
  set_time_limit(120s)
  tab = open_fork()
  wait(2s)
  tab.click("Cut")
  drag(tab, (450, 550), (650, 550))
  start_drag(tab, (700, 300), (700, 300))
  wait(1s)
  expect tab.count(css(".span")) == 3 + 1
  tab.pointer_up()
  expect remark(tab).starts_with("Cut 1 span.") and tab.count(css(".span")) == 3 + 2
}

test "a finger's tap cuts while another finger is in the middle of a stroke" {
  tab = open(tool: "Cut")
  tab.finger_down(css(".web"), 440.0, 140.0)
  tab.finger_move(css(".web"), 510.0, 140.0)
  tab.finger_down(css(".web"), 732.0, 685.0, finger: 2)
  tab.finger_up(finger: 2)
  tab.finger_up()
  expect tab.count(css(".span")) == 71 + 2
}

test "two fingers cut just what each would alone, whichever lands or lifts first" {
  set_time_limit(120s)

  // Threads cross the middle at heights of about 93, 288 and 513.
  tab = open()
  tab.visit("/#moonrise_1.100-6.100-310000_2.100-7.100-580000_3.100-8.100-575000")
  tab.click("Cut")

  // Finger 1 taps the bottom thread. Finger 2 strokes from beside the middle one through the top
  // one, and comes back to where it began, which isn't a tap.
  for finger in each([1, 2], [2, 1]) {
    tab.finger_down(css(".web"), 600.0, if finger == 1 { 513.0 } else { 275.0 }, finger: finger)
    if finger == 2 {
      for y in [50.0, 275.0] { tab.finger_move(css(".web"), 600.0, y, finger: finger) }
    }
  }

  for finger in each([1, 2], [2, 1]) { tab.finger_up(finger: finger) }
  expect spans(tab) == (1, 4)
  expect link(tab).contains("_2.100-7.100-")
}

test "Undo in the middle of a stroke mends all of its cuts, and ends it" {
  tab = open()
  tab.press("c")
  start_drag(tab, (430, 140), (600, 130))
  point(tab, 800, 130)
  expect tab.count(css(".span")) == 73
  tab.press("ctrl+z")
  sweep(tab, (600, 130), (430, 140))
  tab.pointer_up()
  expect spans(tab) == (71, 0) and tab.is_disabled("Undo")
}

test "a cut ends when the context menu opens" {
  tab = open(tool: "Cut")
  start_drag(tab, (820, 20), (820, 20))
  tab.fire_event(css(".web"), "contextmenu")
  point(tab, 820, 680)
  expect spans(tab) == (71, 0)
}

// A fired event is a mouse's, in the middle of the element, with no button down.
test "a cut ends when the mouse moves with no button down" {
  tab = open(tool: "Cut")
  start_drag(tab, (820, 20), (820, 20))
  tab.fire_event(css(".web"), "pointermove")
  point(tab, 820, 680)
  expect spans(tab) == (71, 0)
}

test "a stroke whose release is lost keeps the cuts that it made, as one step" {
  set_time_limit(120s)
  tab = open(tool: "Cut")
  start_drag(tab, (430, 140), (600, 130))
  point(tab, 800, 130)
  lose_release(tab)
  expect remark(tab).starts_with("Cut 2 spans.")
  point(tab, 820, 680)
  tab.pointer_up()
  expect tab.count(css(".span")) == 71 + 2
  tab.click("Undo")
  expect spans(tab) == (71, 0) and tab.is_disabled("Undo")
}
