// The curves that branches and spans are drawn along. A `share` says how far along one a point is,
// from 0 at its start to 1 at its end.
import ./vector { Vector, at }

// A quadratic Bézier curve, as in SVG.
pub data Curve { start: Vector, control: Vector, end: Vector }

// Searches treat a curve as this many straight pieces.
const pieces = 12

pub fn Curve.point(self, share: F64) -> Vector {
  @start.toward(@control, share).toward(@control.toward(@end, share), share)
}

pub fn Curve.direction(self, share: F64) -> Vector {
  (@control - @start).toward(@end - @control, share).direction()
}

fn Curve.corner(self, piece: Int) -> Vector { @point(F64(piece) / F64(pieces)) }

// The share at which the curve comes nearest to `target`.
pub fn Curve.nearest(self, target: Vector) -> F64 {
  var best_share = 0.0, best_distance = F64.infinity()
  for piece in 0..pieces {
    (from, to) = (@corner(piece), @corner(piece + 1))
    run = to - from
    within = ((target - from).dot(run) / max(run.dot(run), 1e-9)).clamp(0.0, 1.0)
    distance = from.toward(to, within).distance_to(target)
    if distance < best_distance {
      best_distance = distance
      best_share = (F64(piece) + within) / F64(pieces)
    }
  }

  best_share
}

// Where a stroke meets a curve, as a share of each.
pub data Crossing { share: F64, stroke_share: F64 }

// A point that's exactly on a line counts as being on one side of it. So a stroke that stops on the
// curve and then goes on crosses it once, and not twice.
pub fn Curve.crossing(self, stroke_start: Vector, stroke_end: Vector) -> Crossing? {
  for piece in 0..pieces {
    (from, to) = (@corner(piece), @corner(piece + 1))
    within = share_at_line(from, to, stroke_start, stroke_end) else continue
    stroke_share = share_at_line(stroke_start, stroke_end, from, to) else continue
    return Crossing { share: (F64(piece) + within) / F64(pieces), stroke_share }
  }

  none
}

// Whether some piece of the curve has passed over a point, on its way here from `before`.
pub fn Curve.has_passed(self, before: Curve, point: Vector) -> Bool {
  for piece in 0..pieces {
    swept = [before.corner(piece), before.corner(piece + 1), @corner(piece + 1), @corner(piece)]
    if encloses(swept, point) { return true }
  }

  false
}

// A point is inside an outline if an odd number of the sides lie directly to its right.
fn encloses(outline: [Vector], point: Vector) -> Bool {
  var is_inside = false
  for i, from in outline {
    to = outline[(i + 1) % outline.size]
    share = share_at_line(from, to, point, point + at(1.0, 0.0)) else continue
    if from.toward(to, share).x > point.x { is_inside = not is_inside }
  }

  is_inside
}

// How far from `from` to `to` the endless line through `a` and `b` is, if it passes between them.
fn share_at_line(from: Vector, to: Vector, a: Vector, b: Vector) -> F64? {
  (before, after) = ((b - a).cross(from - a), (b - a).cross(to - a))
  if (before > 0.0) == (after > 0.0) { return none }
  before / (before - after)
}
