// Shapes, written as SVG path data.
import ../rules/curve { Curve }
import ../rules/vector { Vector }

pub fn point(place: Vector) -> Text { "{place.x.round_to(1)} {place.y.round_to(1)}" }

pub fn line(curve: Curve) -> Text {
  "M{point(curve.start)}Q{point(curve.control)} {point(curve.end)}"
}

pub fn ring(center: Vector, radius: F64) -> Text {
  arc = "a{radius} {radius} 0 0 0"
  "M{point(center)}m{-radius} 0{arc} {2.0 * radius} 0{arc} {-2.0 * radius} 0"
}

// The outline of a piece of wood that tapers along the curve.
pub fn limb(curve: Curve, base_width: F64, tip_width: F64) -> Text {
  base = curve.direction(0.0).sideways() * (base_width / 2.0)
  middle = curve.direction(0.5).sideways() * ((base_width + tip_width) / 5.0)
  tip = curve.direction(1.0).sideways() * (tip_width / 2.0)
  "M{point(curve.start + base)}Q{point(curve.control + middle)} {point(curve.end + tip)}"
    + "L{point(curve.end - tip)}Q{point(curve.control - middle)} {point(curve.start - base)}Z"
}

// A shape that's pointed at both ends, such as a leaf or the blur of a ringing string.
pub fn lens(start: Vector, end: Vector, width: F64) -> Text {
  middle = start.toward(end, 0.5)
  bulge = (end - start).direction().sideways() * width
  "M{point(start)}Q{point(middle + bulge)} {point(end)}Q{point(middle - bulge)} {point(start)}"
}
