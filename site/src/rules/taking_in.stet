// What a press of Tune does: it tunes the taut spans, and takes in the slack ones. Every harp here
// is at rest.
import ./harp { Harp, most_tuning_rounds }
import ./notes { Scale }
import ./physics { Goals }
import ./pitch
import ./pose { Pose }
import ./reeling
import ./tuning

pub fn press(harp: Harp, scale: Scale) -> Harp {
  var tuned = copy harp
  if harp.out_of_tune(scale) > 0 {
    tuned.tune(scale)
    tuned = tuned.settled()
  }

  var plan = Plan { pose: tuned.pose }
  for id in harp.slack_spans() {
    if plan.is_safely_taut(tuned, id) { continue }
    if plan.taking_in(tuned, id, scale) is some(next) { plan = next }
  }

  if plan.goals.is_empty() { return tuned }
  var taken = Harp(tuned.web, plan.pose)
  haul(edit taken, plan.goals)
  retune(edit taken, scale)

  // The plan only proposes notes. What decides is how the silk itself comes to rest.
  if is_no_worse(tuned, taken, scale) { taken } else { tuned }
}

// The pitches that some spans are to be held at, and where the web balances when they are.
type Plan { goals: Goals = Goals(), pose: Pose }

fn Plan.is_safely_taut(self, harp: Harp, id: Int) -> Bool {
  tuning.tension(@pose, harp.web.spans, id, @goals) >= pitch.safe_tension
}

// The plan with one more span on the lowest note that it can hold, or none if it holds none, or
// would slacken another.
fn Plan.taking_in(self, harp: Harp, id: Int, scale: Scale) -> Plan? {
  var plan = copy self

  // Hauling only shortens a span, so it can hold no note that's too low for its present length.
  while not plan.is_safely_taut(harp, id) {
    plan.goals[id] = try reeling.lowest_taut_pitch(plan.pose.length(harp.web.spans[id]), scale)
    plan.pose = physics.settled(plan.pose, harp.web.spans, plan.goals)
  }

  is_safe = (harp.pitches().keys() + @goals.keys()).all(other => plan.is_safely_taut(harp, other))
  if is_safe { plan } else { none }
}

// Gives these spans the silk for their goals, and lets the web come to rest.
fn haul(edit harp: Harp, goals: Goals) {
  harp = Harp(harp.web, physics.settled(harp.pose, harp.web.spans, goals))
  harp.haul_to(goals)
  harp = harp.settled()
}

// Tuning can pull more spans taut. Each round keeps those taut too, so none is left on the edge.
fn retune(edit harp: Harp, scale: Scale) {
  for _ in 0..most_tuning_rounds {
    pitches = harp.possible_pitches()
    nearest = Map.of_pairs(pitches.map((id, hertz) => (id, tuning.nearest_goal(hertz, scale))))
    goals = tuning.safe_goals(harp.pose, harp.web.spans, pitches.keys(), nearest, scale)
    haul(edit harp, goals)
    if harp.possible_pitches().all((id, _) => pitches.has(id)) { return }
  }
}

// Whether no span has been silenced or put out of tune, and those still slack have the same silk.
fn is_no_worse(before: Harp, after: Harp, scale: Scale) -> Bool {
  before.web.spans.all((id, span) => if after.pitch(id) is none {
    before.pitch(id) is none and after.web.spans.get(id) == span
  } else {
    after.is_in_tune(id, scale) or not before.is_in_tune(id, scale)
  })
}
