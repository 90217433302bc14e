import ./harp { Harp, Spot }
import ./notes { Scale }
import ./pitch
import ./trees { Branch, Perch }

pub fn tip(branch: Branch) -> Spot { :end(:perch(Perch { branch, percent: 100 })) }

// One thread, whose id is 0, from (305, 295) to (900, 280).
pub fn bridge() -> Harp {
  var harp = Harp.bare()
  _ = harp.spin(tip(:left_upper), tip(:right_upper), :moonrise)
  harp.settled()
}

// Whether a span is slack, or so nearly slack that it could have gone either way.
pub fn is_all_but_slack(harp: Harp, id: Int) -> Bool {
  span = harp.web.spans[id]
  pitch.tension(harp.pose.length(span), span.rest()) < 1.01 * pitch.least_tension
}

// Tunes a web that's at rest. Every span that sounded has to go on sounding, on a note of the
// scale, and that's its nearest unless some span couldn't stay taut that way.
pub fn expect_a_whole_tuning(resting: Harp, scale: Scale) {
  var harp = copy resting
  harp.tune(scale)
  (before, after) = (resting.pitches(), harp.settled().pitches())
  expect before.keys().filter(id => not after.has(id)) == []
  expect after.all((_, hertz) => scale.is_in_tune(hertz))

  for id, hertz in before {
    if notes.sound_alike(after[id], scale.nearest(hertz)) { continue }
    var goals = copy after, nearer = copy harp
    goals[id] = scale.nearest(hertz)
    nearer.haul_to(goals)
    outcome = nearer.settled()
    expect before.any((other, _) => is_all_but_slack(outcome, other))
  }
}
