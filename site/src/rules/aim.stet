// Works out what a pointer is on, or has passed over. `reach` is how near counts as on.
import ./harp { Harp, Spot }
import ./trees { Branch, Perch }
import ./vector { Vector }

// A share of the way along a span.
pub data Touch { span: Int, share: F64 }

// The spans that a stroke crosses, in the order that it meets them.
pub fn crossed(harp: Harp, from: Vector, to: Vector) -> List<Touch> {
  crossings =
    harp.web.spans.filter_map((id, _) => harp.curve(id).crossing(from, to).map(it => (id, it)))
  crossings
    .sorted_by(((_, it)) => it.stroke_share)
    .map(((span, it)) => Touch { span, share: it.share })
}

// The spans that passed over a point, as the web moved from `before` to `after`.
pub fn passed_over(before: Harp, after: Harp, point: Vector) -> List<Touch> {
  after.web.spans.keys()
    .filter(id => before.web.spans.has(id) and after.curve(id).has_passed(before.curve(id), point))
    .map(span => Touch { span, share: after.curve(span).nearest(point) })
}

pub fn span_near(harp: Harp, target: Vector, reach: F64) -> Touch? {
  touches = harp.web.spans.map((span, _) => Touch { span, share: harp.curve(span).nearest(target) })
  nearest(touches, reach, touch => harp.curve(touch.span).point(touch.share).distance_to(target))
}

pub fn perch_near(harp: Harp, target: Vector, reach: F64) -> Perch? {
  perches = Branch.all.map(branch => {
    share = harp.pose.shape(branch).nearest(target)
    Perch { branch, percent: (share * 100.0).round().to_int_clamped(0, 100) }
  })

  nearest(
    perches,
    reach,
    perch => harp.pose.position(:perch(perch)).distance_to(target) - perch.thickness() / 2.0,
  )
}

// Where a thread would be tied. A knot that's already there comes first, so that a near miss
// doesn't leave a sliver of a span beside it.
pub fn spot_near(harp: Harp, target: Vector, reach: F64) -> Spot? {
  ends = harp.web.spans.values().flat_map(span => [span.from, span.to])
  if nearest(ends, 0.7 * reach, end => harp.pose.position(end).distance_to(target)) is some(end) {
    return :end(end)
  }

  var spots = List<Spot>()
  if perch_near(harp, target, reach) is some(perch) { spots.push(:end(:perch(perch))) }
  if span_near(harp, target, reach) is some(touch) { spots.push(:along(touch.span, touch.share)) }
  spots.min_by(spot => harp.position(spot).distance_to(target))
}

fn nearest<T: Copy>(choices: [T], reach: F64, distance: fn(T) -> F64) -> T? {
  best = try choices.min_by(distance)
  if distance(best) <= reach { best } else { none }
}
