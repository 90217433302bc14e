// Where everything is at one moment.
import ./curve { Curve }
import ./pitch
import ./spans { End, Span }
import ./trees { Branch, scene_height, scene_width }
import ./vector { Vector, at }

pub data Body { position: Vector = Vector {}, velocity: Vector = Vector {} }

pub data Pose {
  // How far each branch's tip is bent from where it would rest, in the order of `Branch.all`.
  bends: [Body; Branch.all.size] = [Body {}; Branch.all.size],
  knots: Map<Int, Body> = Map(),
}

// How much of a tip's bend is felt a share of the way along its branch.
pub fn leverage(share: F64) -> F64 { share * share }

pub fn Pose.bend(self, branch: Branch) -> Vector { @bends[Int(branch)].position }

// A trunk that bends carries its branches along.
pub fn Pose.shape(self, branch: Branch) -> Curve {
  rest = branch.at_rest()
  sway = @bend(branch.trunk()) * leverage(branch.fork)
  Curve {
    start: rest.start + sway,
    control: rest.control + sway,
    end: rest.end + sway + @bend(branch),
  }
}

// Whether the pose says where this end is.
pub fn Pose.has(self, end: End) -> Bool {
  if end is :knot(knot) { @knots.has(knot) } else { true }
}

pub fn Pose.make_room_for(edit self, end: End) {
  if end is :knot(knot) and not @knots.has(knot) {
    @knots[knot] = Body { position: at(scene_width, scene_height) / 2.0 }
  }
}

pub fn Pose.position(self, end: End) -> Vector {
  match end {
    :perch(perch) => @shape(perch.branch).point(perch.share())
    :knot(knot) => @knots[knot].position
  }
}

pub fn Pose.length(self, span: Span) -> F64 { @position(span.from).distance_to(@position(span.to)) }

// A taut span is straight. A slack one sags in a parabola that's about as long as its silk.
pub fn Pose.curve(self, span: Span) -> Curve {
  (start, end) = (@position(span.from), @position(span.to))
  (length, rest) = (start.distance_to(end), span.rest())
  sag = 0.45 * max(rest * rest - length * length, 0.0).sqrt()

  // Silk that's straight but too lightly pulled to sound drifts on the air, so that it looks slack.
  limpness = max(1.0 - pitch.tension(length, rest) / pitch.least_tension, 0.0)
  drift = at(0.09, 0.14) * (limpness * length)
  Curve { start, control: start.toward(end, 0.5) + at(0.0, 2.0 * sag) + drift, end }
}
