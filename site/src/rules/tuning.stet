// Tunes the taut spans, by choosing their notes and giving each the silk for its note. The files in
// tuning/ do the choosing.
import ./harp { Harp }
import ./notes { Scale }
import ./physics { Effort, Goals }
import ./spans { are_tied_alike, keeps_beads }
import ./tuning/bounds { Bounds, nearest_goal }
import ./tuning/raising
import ./tuning/search { Wishes }
import ./tuning/trial { overlaid }

const most_rounds = 6

// A web is tuned first as the player left it. A press tunes it again once it has taken in slack
// spans, which pulls the others off the `former` pitches that they had.
pub type Occasion = first | after_taking_in(former: Map<Int, F64>)

// What choosing a scale does. It brings every taut span to its bead's note, or else to the nearest
// of the scale, as far as that can be done without silencing any.
pub fn tune(edit harp: Harp, scale: Scale) {
  // No span that sounded at rest is silenced.
  claim every id: Int {
    (old harp).settled().is_slack(id) or not harp.settled().is_slack(id)
  }

  // Only the silk changes. No span is added, removed or tied to something else, and no bead
  // changes.
  claim are_tied_alike((old harp).web.spans, harp.web.spans)
  claim keeps_beads((old harp).web.spans, harp.web.spans)

  var effort = Effort {}
  _ = tune_in_rounds(edit harp, :first, Bounds { scale }, edit effort)
}

// Tuning can pull a slack span taut, which then needs a note too, so it goes on until none does.
// Returns the harp at rest.
pub fn tune_in_rounds(
  edit harp: Harp,
  occasion: Occasion,
  bounds: Bounds,
  edit effort: Effort,
) -> Harp {
  claim identical(result, harp.settled())
  claim if occasion is :first {
    every id: Int { (old harp).settled().is_slack(id) or not result.is_slack(id) }
  }

  claim are_tied_alike((old harp).web.spans, result.web.spans)
  claim keeps_beads((old harp).web.spans, result.web.spans)

  before = harp.settled()
  var resting = copy before, wishes = Wishes { taut: before.possible_pitches().keys() }
  for _ in 0..most_rounds {
    if resting.possible_pitches().all((id, _) => wishes.start.has(id)) { break }
    wishes = match occasion {
      :first => with_newly_taut(wishes, resting, bounds.scale)
      :after_taking_in(former) => wishes_to_go_back(former, resting, bounds.scale, edit effort)
    }

    goals = search.taut_goals(resting, wishes, bounds, edit effort)
    var hauled = if occasion is :first { copy harp } else { balanced(resting, goals, edit effort) }
    hauled.haul_to(goals)
    after = hauled.settled()

    // The search only proposes notes. What decides is how the silk itself comes to rest. Taking in
    // is kept or dropped as a whole, so its rounds aren't judged one by one.
    if occasion is :first and silences_any(before, after) { break }
    (harp, resting) = (hauled, after)
  }

  resting
}

// Each span keeps to the note that it was nearest to when it was first seen taut.
fn with_newly_taut(take wishes: Wishes, resting: Harp, scale: Scale) -> Wishes {
  for id, hertz in resting.possible_pitches() {
    if not wishes.start.has(id) { wishes.start[id] = nearest_goal(hertz, scale) }
  }

  wishes
}

// Each round keeps taut all that the last one pulled taut, so that none is left on the edge. Taking
// in leaves many spans barely taut, which the search would be too slow to raise one by one.
fn wishes_to_go_back(
  former: Map<Int, F64>,
  resting: Harp,
  scale: Scale,
  edit effort: Effort,
) -> Wishes {
  pitches = resting.possible_pitches()
  nearest = Map.of(pitches.keys(), id => (id, nearest_goal(pitches[id], scale)))
  Wishes {
    taut: pitches.keys(),
    start: overlaid(nearest, raising.notes_for_all(resting, scale, edit effort) else Goals()),
    preferred: Map.of(
      pitches.keys(),
      id => (id, nearest_goal(former.get(id) else pitches[id], scale)),
    ),
  }
}

// The harp in the shape that it would have with these goals. Hauling would find that by itself, but
// wouldn't count the effort, which taking in has to.
pub fn balanced(harp: Harp, goals: Goals, edit effort: Effort) -> Harp {
  claim identical(result.web, harp.web)

  Harp(harp.web, effort.settled(harp.pose, harp.web.spans, goals))
}

fn silences_any(before: Harp, after: Harp) -> Bool {
  before.web.spans.any((id, _) => before.pitch(id) is not none and after.pitch(id) is none)
}
