// Its lowest point is (60, 30).
const sagging = Curve { start: at(0.0, 0.0), control: at(60.0, 60.0), end: at(120.0, 0.0) }

expect sagging.nearest(at(60.0, 45.0)) == 0.5
expect sagging.nearest(at(-20.0, -20.0)) == 0.0

expect sagging.crossing(at(60.0, 20.0), at(60.0, 60.0))
  == Crossing { share: 0.5, stroke_share: 0.25 }

test "a stroke misses a curve that sags below it, or ends beside it" {
  expect sagging.crossing(at(60.0, -20.0), at(60.0, 20.0)) is none
  expect sagging.crossing(at(130.0, -50.0), at(130.0, 50.0)) is none
}

test "a stroke that pauses on the curve crosses it once" {
  stops = [at(60.0, 0.0), at(60.0, 30.0), at(60.0, 30.0), at(60.0, 60.0)]
  expect [0, 1, 2].count(i => sagging.crossing(stops[i], stops[i + 1]) is not none) == 1
}

test "a curve passes over just the points between where it was and where it is" {
  straight = Curve { ..sagging, control: at(60.0, 0.0) }
  (before, after) = each((straight, sagging), (sagging, straight))
  expect after.has_passed(before, at(60.0, 20.0)) and after.has_passed(before, at(25.0, 5.0))
  expect not [at(60.0, -1.0), at(60.0, 31.0), at(5.0, 20.0), at(130.0, 10.0)].any(
    point => after.has_passed(before, point)
  )
  expect not after.has_passed(after, at(60.0, 30.0))
}
