// What a press of Tune does: it tunes the taut spans, and takes in the slack ones. Every harp here
// is at rest.
import ./harp { Harp, most_tuning_rounds }
import ./notes { Scale }
import ./physics { Goals }
import ./pitch
import ./pose { Pose }
import ./reeling
import ./tuning

// How many times the spans that another slackens are tightened, before that one is given up.
const most_rescues = 3

pub fn press(harp: Harp, scale: Scale) -> Harp {
  var tuned = copy harp
  if harp.out_of_tune(scale) > 0 {
    tuned.tune(scale)
    tuned = tuned.settled()
  }

  var plan = Plan(tuned, scale), has_found_any = false
  for id in harp.slack_spans() {
    if plan.tension(id) >= pitch.safe_tension { continue }
    plan = plan.taking_in(id) else continue
    has_found_any = true
  }

  if not has_found_any { return tuned }
  var taken = Harp(tuned.web, plan.pose)
  haul(edit taken, plan.goals)
  retune(edit taken, scale, nearest_goals(tuned.pitches(), scale))

  // The plan only proposes notes. What decides is how the silk itself comes to rest.
  if is_no_worse(tuned, taken, scale) { taken } else { tuned }
}

// `goals` has the pitches that some spans of the harp are to be held at, and `pose` is where it
// balances when they are. `needs` has the least tension that each may be left with.
type Plan { harp: Harp, scale: Scale, goals: Goals, pose: Pose, needs: Map<Int, F64> }

// A span that's on its bead's note is held there from the start.
fn Plan.new(harp: Harp, scale: Scale) -> Plan {
  sounding = harp.pitches()
  Plan {
    harp,
    scale,
    goals: sounding.filter((id, _) => is_on_its_bead(harp, id, scale)),
    pose: harp.pose,
    needs: tuning.modest_needs(harp.pose, harp.web.spans, sounding.keys()),
  }
}

fn is_on_its_bead(harp: Harp, id: Int, scale: Scale) -> Bool {
  harp.web.spans[id].bead is not none and harp.is_in_tune(id, scale)
}

fn Plan.tension(self, id: Int) -> F64 { tuning.tension(@pose, @harp.web.spans, id, @goals) }

// The plan with one more span on the lowest note that it can hold, or none if no way is found. Any
// span that this would slacken is held at a note too.
fn Plan.taking_in(self, id: Int) -> Plan? {
  var plan = copy self
  plan.needs[id] = pitch.safe_tension
  for _ in 0..=most_rescues {
    while plan.tension(id) < pitch.safe_tension { plan = try plan.tightening([id]) }
    weak = plan.needs.filter((other, need) => plan.tension(other) < need).keys()
    if weak.is_empty() { return plan }
    plan = try plan.tightening(weak)
  }

  none
}

fn Plan.tightening(take self, weak: [Int]) -> Plan? {
  for id in weak { @goals[id] = try @next_goal(id) }
  @pose = physics.settled(@pose, @harp.web.spans, @goals)
  self
}

// The lowest note that might keep a span taut, from its own or from C2, and up to C8. Hauling only
// shortens a span, so it can hold none that's too low for its present length.
fn Plan.next_goal(self, id: Int) -> F64? {
  if is_on_its_bead(@harp, id, @scale) { return none }
  length = @pose.length(@harp.web.spans[id])
  own = @goals.get(id) else @harp.pitch(id) else notes.hertz_of(reeling.lowest_note)
  var hertz = tuning.nearest_goal(own, @scale)
  while pitch.tension_for(length, hertz) < pitch.safe_tension {
    hertz = @scale.above(hertz)
    if hertz > notes.hertz_of(reeling.highest_note) { return none }
  }

  hertz
}

// Gives these spans the silk for their goals, and lets the web come to rest.
fn haul(edit harp: Harp, goals: Goals) {
  harp = Harp(harp.web, physics.settled(harp.pose, harp.web.spans, goals))
  harp.haul_to(goals)
  harp = harp.settled()
}

// Tuning can pull more spans taut. Each round keeps those taut too, so none is left on the edge.
fn retune(edit harp: Harp, scale: Scale, former: Goals) {
  for _ in 0..most_tuning_rounds {
    nearest = nearest_goals(harp.possible_pitches(), scale)
    goals = tuning.safe_goals(harp.pose, harp.web.spans, nearest.keys(), nearest, scale, former)
    haul(edit harp, goals)
    if harp.possible_pitches().all((id, _) => nearest.has(id)) { return }
  }
}

fn nearest_goals(pitches: Map<Int, F64>, scale: Scale) -> Goals {
  Map.of_pairs(pitches.map((id, hertz) => (id, tuning.nearest_goal(hertz, scale))))
}

// Whether no span has been silenced or put out of tune, and those still slack have the same silk.
fn is_no_worse(before: Harp, after: Harp, scale: Scale) -> Bool {
  before.web.spans.all((id, span) => if after.pitch(id) is none {
    before.pitch(id) is none and after.web.spans.get(id) == span
  } else {
    after.is_in_tune(id, scale) or not before.is_in_tune(id, scale)
  })
}
