// The Play tool and the rain, as a player meets them.
import test_tabs { css, wait }
import ../audio/speaker { Speaker }
import ../helpers {
  SilentSpeaker, heard, lose_release, open, open_bridge, point, sounding, spans, start_drag, sweep,
  weave,
}

with test_tabs, Speaker = SilentSpeaker {}

test "a sweep plucks the span that it crosses, which shakes its neighbors and dies away" {
  set_time_limit(120s)
  tab = open()
  sweep(tab, (440, 140), (510, 140))
  expect heard() == ["G5"] and tab.texts(css(".ring text")) == ["G5"]

  // The first knot has three more spans, and the three knots beyond those have three each.
  wait(200ms)
  expect heard().size == 13 and tab.count(css(".tremor")) == 12
  wait(4s)
  expect heard().is_empty() and tab.count(css(".ring")) == 0
}

test "a quick sweep plucks harder than a slow one" {
  tab = open_bridge()
  point(tab, 600, 200)
  levels = [(1s, 380), (50ms, 200)].map(((time, y)) => {
    wait(time)
    point(tab, 600, y)
    expect heard() == ["D3"]
    Speaker.play.calls.last()?.args.tones.sum(tone => tone.level) else 0.0
  })

  expect levels[1] > 1.5 * levels[0]
}

test "the lyre's long strings climb the chosen scale" {
  tab = open()
  tab.type("Scale", "Midnight")
  weave(tab, "Lyre")
  sweep(tab, (400, 480), (800, 340))
  expect tab.texts(css(".ring text")) == ["B♭2", "C3", "E♭3", "F3", "G3", "B♭3", "C4", "E♭4", "F4"]
  expect heard().size == 9
  tab.press("m")
  expect heard().is_empty()
}

test "pulling a branch bends its whole chord, which comes back when it's let go" {
  set_time_limit(120s)
  tab = open()
  start_drag(tab, (448, 100), (448, 100))
  _ = heard()
  chord = sounding()
  expect chord.size >= 4

  point(tab, 428, 60)
  wait(300ms)
  bent = sounding()
  expect chord.count((span, hertz) => bent.get(span) is some(now) and now > 1.06 * hertz) >= 3

  tab.pointer_up()
  wait(4s)
  start_drag(tab, (448, 100), (448, 100))
  _ = heard()
  expect chord.all((span, hertz) => sounding()[span].is_near(hertz, 0.5))
}

test "one finger pulls while another plucks, and an interruption lets the branch go" {
  set_time_limit(120s)
  tab = open()
  at_rest = tab.bounding_box(css(".wood .left_top"))
  tab.finger_down(css(".web"), 448.0, 100.0)
  tab.finger_move(css(".web"), 448.0, 50.0)
  wait(6s)
  expect heard().is_empty() and tab.bounding_box(css(".wood .left_top")).y < at_rest.y - 30.0

  tab.finger_down(css(".web"), 690.0, 690.0, finger: 2)
  tab.finger_move(css(".web"), 770.0, 670.0, finger: 2)
  expect not heard().is_empty()
  tab.cancel_touch()
  wait(3s)
  expect tab.bounding_box(css(".wood .left_top")).y.is_near(at_rest.y, 0.2)
}

test "a thread falls silent while its branch is pushed in, though it's taut at rest" {
  set_time_limit(120s)
  tab = open_bridge()
  tab.click("Play")
  start_drag(tab, (305, 295), (305, 295))
  expect heard().size == 1
  point(tab, 385, 295)
  wait(200ms)
  expect spans(tab) == (0, 1) and heard().is_empty() and tab.count(css(".flutter")) == 1
}

test "a branch whose release is lost is let go" {
  set_time_limit(120s)
  tab = open_bridge()
  tab.click("Play")
  start_drag(tab, (305, 295), (385, 295))
  wait(200ms)
  expect spans(tab) == (0, 1)
  lose_release(tab)
  point(tab, 385, 295)
  wait(2s)
  expect spans(tab) == (1, 0)
}

test "the rain plays by itself, and survives a change of web" {
  tab = open()
  tab.click("Rain")
  wait(500ms)
  expect tab.count(css(".drop")) > 0 and heard().is_empty()
  wait(1s)
  expect not heard().is_empty()
  weave(tab, "Lyre")
  wait(1s)
  tab.click("Rain")
  wait(9s)
  expect tab.count(css(".drop")) == 0 and heard().is_empty()
}
