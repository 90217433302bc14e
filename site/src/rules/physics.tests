import ./spans { Span }
import ./trees { Perch }

fn tip(branch: Branch) -> End { :perch(Perch { branch, percent: 100 }) }

// Spans from the tips of branches to knot 0.
fn star(arms: [(Branch, Int)]) -> Spans {
  var spans = Spans()
  for id, (branch, rest) in arms {
    spans[id] = Span { from: tip(branch), to: :knot(0), silk: rest * 1000 }
  }

  spans
}

fn knot_in_the_middle() -> Pose {
  Pose { knots: Map.of_pairs([(0, Body { position: at(600.0, 400.0) })]) }
}

type Rest = Int where 0 <= it <= 700

fn unbalanced_force(a: Rest, b: Rest, c: Rest) -> F64 {
  spans = star([(:left_top, a), (:right_upper, b), (:left_bottom, c)])
  pose = settled(knot_in_the_middle(), spans)
  var total = at(0.0, Kind.knot.mass * gravity)
  for _, span in spans {
    toward = pose.position(span.from) - pose.position(span.to)
    total += toward.direction() * pitch.tension(toward.length(), span.rest())
  }

  total.length()
}

test "a knot settles where the pulls and its weight balance" (a: Rest, b: Rest, c: Rest) {
  expect unbalanced_force(a, b, c) < pitch.least_tension / 10.0
}

// Among spans this stiff, one step past the balance is too far.
expect unbalanced_force(405, 10, 1) < pitch.least_tension / 10.0

test "a knot on one thread hangs straight below its branch" {
  pose = settled(knot_in_the_middle(), star([(:left_top, 200)]))
  expect pose.position(:knot(0)).distance_to(at(450.0, 300.0)) < 1.0
}

test "a thread draws its branches in, and the rest of each tree leans after them" {
  pose = settled(knot_in_the_middle(), star([(:left_top, 130), (:right_top, 130)]))
  expect pose.position(tip(:left_top)).x > Branch.left_top.tip.x + 2.0
  expect pose.position(tip(:right_top)).x < Branch.right_top.tip.x - 2.0
  expect pose.position(tip(:left_upper)).x > Branch.left_upper.tip.x + 0.1
}

test "a held branch follows the hand, and springs back when it's let go" {
  var pose = Pose {}
  expect advance(edit pose, Spans(), Map.of_pairs([(Branch.left_top, at(0.0, 50.0))]), 1.0)
  expect pose.position(tip(:left_top)).distance_to(at(450.0, 150.0)) < 0.1
  expect not advance(edit pose, Spans(), Grips(), 0.1)
  expect advance(edit pose, Spans(), Grips(), 4.0)
  expect pose.position(tip(:left_top)).distance_to(at(450.0, 100.0)) < 0.1
}
