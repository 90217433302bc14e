import test_tabs { BrowserTab, css, wait }
import ./audio/speaker { Speaker }
import ./helpers {
  SilentSpeaker, drag, heard, link, open, open_bridge, point, remark, spans, start_drag, weave,
}

with test_tabs, Speaker = SilentSpeaker {}

test "a quick sweep plucks harder than a slow one" {
  tab = open_bridge()
  point(tab, 600, 200)
  levels = [(1s, 380), (50ms, 200)].map(((time, y)) => {
    wait(time)
    point(tab, 600, y)
    expect heard() == ["D3"]
    Speaker.play.calls.last()?.args.tones.sum(tone => tone.level) else 0.0
  })

  expect levels[1] > 1.5 * levels[0]
}

test "a thread that lands just beside a knot is tied to that knot" {
  tab = open_bridge()
  drag(tab, (455, 715), (314, 295))
  expect spans(tab) == (2, 0)
}

test "a stroke that doubles back doesn't cut its own halves again" {
  tab = open_bridge()
  tab.click("Cut")
  start_drag(tab, (600, 200), (600, 380))
  point(tab, 400, 200)
  tab.pointer_up()
  expect remark(tab) == "Cut 1 span." and tab.count(css(".scrap")) == 0
}

test "cutting one arm of three lets the other two go slack" {
  tab = open_bridge()
  drag(tab, (602, 288), (455, 715))
  tab.click("Cut")
  drag(tab, (800, 200), (800, 400))
  expect remark(tab) == "Cut 1 span. 2 spans went slack."
  wait(4s)
  expect spans(tab) == (0, 4)
}

test "a new web doesn't carry on the old one's ringing" {
  tab = open_bridge()
  expect heard().size == 1
  weave(tab, "Lyre")
  expect heard().is_empty()
}

test "a finger's tap cuts while another finger is in the middle of a stroke" {
  tab = open(tool: "Cut")
  tab.finger_down(css(".web"), 440.0, 140.0)
  tab.finger_move(css(".web"), 510.0, 140.0)
  tab.finger_down(css(".web"), 732.0, 685.0, finger: 2)
  tab.finger_up(finger: 2)
  tab.finger_up()
  expect tab.count(css(".span")) == 71 + 2
}

test "two fingers cut just what each would alone, whichever lands or lifts first" {
  set_time_limit(120s)

  // Threads cross the middle at heights of about 93, 288 and 513.
  tab = open()
  tab.visit("/#moonrise_1.100-6.100-310000_2.100-7.100-580000_3.100-8.100-575000")
  tab.click("Cut")

  // Finger 1 taps the bottom thread. Finger 2 strokes from beside the middle one through the top
  // one, and comes back to where it began, which isn't a tap.
  for finger in each([1, 2], [2, 1]) {
    tab.finger_down(css(".web"), 600.0, if finger == 1 { 513.0 } else { 275.0 }, finger: finger)
    if finger == 2 {
      for y in [50.0, 275.0] { tab.finger_move(css(".web"), 600.0, y, finger: finger) }
    }
  }

  for finger in each([1, 2], [2, 1]) { tab.finger_up(finger: finger) }
  expect spans(tab) == (1, 4)
  expect link(tab).contains("_2.100-7.100-")
}

test "a thread falls silent while its branch is pushed in, though it's taut at rest" {
  set_time_limit(120s)
  tab = open_bridge()
  tab.click("Play")
  start_drag(tab, (305, 295), (305, 295))
  expect heard().size == 1
  point(tab, 385, 295)
  wait(200ms)
  expect spans(tab) == (0, 1) and heard().is_empty() and tab.count(css(".flutter")) == 1
}

test "a cut ends when the context menu opens" {
  tab = open(tool: "Cut")
  start_drag(tab, (820, 20), (820, 20))
  tab.fire_event(css(".web"), "contextmenu")
  point(tab, 820, 680)
  expect spans(tab) == (71, 0)
}

// A fired event is a mouse's, in the middle of the element, with no button down.
test "a cut ends when the mouse moves with no button down" {
  tab = open(tool: "Cut")
  start_drag(tab, (820, 20), (820, 20))
  tab.fire_event(css(".web"), "pointermove")
  point(tab, 820, 680)
  expect spans(tab) == (71, 0)
}

// Tries each sign that the mouse's release is lost. The menu may open over anything.
fn lose_release(tab: BrowserTab) {
  (target, event) = each((".web", "pointermove"), (".web", "contextmenu"), ("h1", "contextmenu"))
  tab.fire_event(css(target), event)
}

test "a stroke whose release is lost keeps the cuts that it made, as one step" {
  set_time_limit(120s)
  tab = open(tool: "Cut")
  start_drag(tab, (430, 140), (600, 130))
  point(tab, 800, 130)
  lose_release(tab)
  expect remark(tab).starts_with("Cut 2 spans.")
  point(tab, 820, 680)
  tab.pointer_up()
  expect tab.count(css(".span")) == 71 + 2
  tab.click("Undo")
  expect spans(tab) == (71, 0) and tab.is_disabled("Undo")
}

test "a thread whose release is lost is dropped" {
  set_time_limit(120s)
  tab = open_bridge()
  start_drag(tab, (602, 288), (455, 715))
  expect tab.count(css(".cast")) == 1
  lose_release(tab)
  expect tab.count(css(".cast")) == 0
  point(tab, 455, 715)
  tab.pointer_up()
  expect spans(tab) == (1, 0)
}

test "a branch whose release is lost is let go" {
  set_time_limit(120s)
  tab = open_bridge()
  tab.click("Play")
  start_drag(tab, (305, 295), (385, 295))
  wait(200ms)
  expect spans(tab) == (0, 1)
  lose_release(tab)
  point(tab, 385, 295)
  wait(2s)
  expect spans(tab) == (1, 0)
}

test "a finger and the keys' pointer go on through a long press, and whatever the mouse does" {
  set_time_limit(120s)
  tab = open_bridge()
  tab.finger_down(css(".web"), 500.0, 290.0)
  tab.finger_move(css(".web"), 455.0, 715.0)
  tab.focus(css(".web"))
  for _ in 0..8 { tab.press("down") }
  tab.press("space")
  wait(2s)
  lose_release(tab)
  expect tab.count(css(".cast")) == 2
  tab.finger_up()
  expect tab.count(css(".span")) == 3
}
