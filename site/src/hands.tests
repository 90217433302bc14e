import test_tabs { css, wait }
import ./audio/speaker { Speaker }
import ./helpers {
  SilentSpeaker, drag, heard, lose_release, open_bridge, point, spans, start_drag, weave,
}

with test_tabs, Speaker = SilentSpeaker {}

test "a quick sweep plucks harder than a slow one" {
  tab = open_bridge()
  point(tab, 600, 200)
  levels = [(1s, 380), (50ms, 200)].map(((time, y)) => {
    wait(time)
    point(tab, 600, y)
    expect heard() == ["D3"]
    Speaker.play.calls.last()?.args.tones.sum(tone => tone.level) else 0.0
  })

  expect levels[1] > 1.5 * levels[0]
}

test "a thread that lands just beside a knot is tied to that knot" {
  tab = open_bridge()
  drag(tab, (455, 715), (314, 295))
  expect spans(tab) == (2, 0)
}

test "a new web doesn't carry on the old one's ringing" {
  tab = open_bridge()
  expect heard().size == 1
  weave(tab, "Lyre")
  expect heard().is_empty()
}

test "a thread falls silent while its branch is pushed in, though it's taut at rest" {
  set_time_limit(120s)
  tab = open_bridge()
  tab.click("Play")
  start_drag(tab, (305, 295), (305, 295))
  expect heard().size == 1
  point(tab, 385, 295)
  wait(200ms)
  expect spans(tab) == (0, 1) and heard().is_empty() and tab.count(css(".flutter")) == 1
}

test "a thread whose release is lost is dropped" {
  set_time_limit(120s)
  tab = open_bridge()
  start_drag(tab, (602, 288), (455, 715))
  expect tab.count(css(".cast")) == 1
  lose_release(tab)
  expect tab.count(css(".cast")) == 0
  point(tab, 455, 715)
  tab.pointer_up()
  expect spans(tab) == (1, 0)
}

test "a branch whose release is lost is let go" {
  set_time_limit(120s)
  tab = open_bridge()
  tab.click("Play")
  start_drag(tab, (305, 295), (385, 295))
  wait(200ms)
  expect spans(tab) == (0, 1)
  lose_release(tab)
  point(tab, 385, 295)
  wait(2s)
  expect spans(tab) == (1, 0)
}

test "a finger and the keys' pointer go on through a long press, and whatever the mouse does" {
  set_time_limit(120s)
  tab = open_bridge()
  tab.finger_down(css(".web"), 500.0, 290.0)
  tab.finger_move(css(".web"), 455.0, 715.0)
  tab.focus(css(".web"))
  for _ in 0..8 { tab.press("down") }
  tab.press("space")
  wait(2s)
  lose_release(tab)
  expect tab.count(css(".cast")) == 2
  tab.finger_up()
  expect tab.count(css(".span")) == 3
}
