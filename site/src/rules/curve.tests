import ./vector { at }

// Its lowest point is (60, 30).
const sagging = Curve { start: at(0.0, 0.0), control: at(60.0, 60.0), end: at(120.0, 0.0) }

expect sagging.nearest(at(60.0, 45.0)) == 0.5
expect sagging.nearest(at(-20.0, -20.0)) == 0.0

expect sagging.crossing(at(60.0, 20.0), at(60.0, 60.0))
  == Crossing { share: 0.5, stroke_share: 0.25 }

test "a stroke misses a curve that sags below it, or ends beside it" {
  expect sagging.crossing(at(60.0, -20.0), at(60.0, 20.0)) is none
  expect sagging.crossing(at(130.0, -50.0), at(130.0, 50.0)) is none
}

test "a stroke that pauses on the curve crosses it once" {
  stops = [at(60.0, 0.0), at(60.0, 30.0), at(60.0, 30.0), at(60.0, 60.0)]
  expect [0, 1, 2].count(i => sagging.crossing(stops[i], stops[i + 1]) is not none) == 1
}
