// Chooses notes that leave a web's spans taut. A span's nearest note may be too low for it to stay
// taut on, or may draw its knots so far that another span goes slack.
import ./harp { Harp }
import ./notes { Scale }
import ./physics { Effort, Goals }
import ./pitch
import ./spans { End }
import ./tuning/trial { Tensions, Trial, modest_needs, overlaid }

// Each try settles the whole web, and some webs have no answer.
const most_tries = 200

pub fn nearest_goal(hertz: F64, scale: Scale) -> F64 { min(scale.nearest(hertz), pitch.highest) }

// What a search may not give up for the sake of other spans. Choosing a scale sets no bounds.
pub data Bounds {
  // These stay on their beads' notes, or in the scale if they have no beads.
  in_tune: Set<Int> = Set(),
  // These get no note that's too high to hear, even if a bead asks for it.
  audible: Set<Int> = Set(),
}

fn Bounds.allows(self, id: Int, hertz: F64) -> Bool {
  hertz <= pitch.highest_audible or not @audible.has(id)
}

// Each goal that's too high comes down to the highest note that its span may have.
fn Bounds.capped(self, take goals: Goals, scale: Scale) -> Goals {
  for id, edit hertz in goals {
    while not @allows(id, hertz) { hertz = scale.below(hertz) }
  }

  goals
}

// Goals that keep the `sounding` spans taut, and are as like their beads' notes, or else `nearest`,
// as that allows. If no way is found to give every span a note, some are left out, and so keep
// their silk. A span with no bead goes back to its `former` pitch, if no other has to move for
// that, and one whose former pitch is its bead's keeps it. Each stage of the search may spend half
// of the effort that's left.
pub fn safe_goals(
  harp: Harp,
  sounding: [Int],
  take nearest: Goals,
  scale: Scale,
  bounds: Bounds,
  edit effort: Effort,
  former: Goals = Goals(),
) -> Goals {
  fresh = Trial(harp, Map.of(sounding, id => (id, pitch.safe_tension)))
  nearest = bounds.capped(nearest, scale)
  beaded = Map.of_pairs(nearest.filter_map((id, _) => {
    hertz = min(try harp.web.spans[id].chosen_pitch(scale), pitch.highest)
    if bounds.allows(id, hertz) { some((id, hertz)) } else { none }
  }))

  favored = Set.of(beaded.keys())
  kept = beaded.filter((id, hertz) => bounds.in_tune.has(id) or former.get(id) == hertz)
  pinned = Set.of(kept.keys())
  var search = Search { trial: fresh, scale, bounds, favored, pinned, effort: effort.half() }
  var found = search.tightened(overlaid(nearest, beaded))
  effort.spent = search.effort.spent

  // A bead may ask for more than any other notes can make up for.
  if found is none and not beaded.is_empty() {
    search = Search { trial: fresh, scale, bounds, pinned, effort: effort.half() }
    found = search.tightened(nearest)
    effort.spent = search.effort.spent
  }

  var goals = found else {
    search.trial.needs = modest_needs(harp, sounding)
    held_in_tune(harp, bounds, scale)
  }

  // A span that had to leave the note that it wants may not have to, once others have moved.
  wanted = bounds.capped(overlaid(overlaid(nearest, former), beaded), scale)
  search.effort = effort.half()
  loop {
    if search.adopt(edit goals, changes_to(wanted, goals)) { continue }
    second_best = nearest.filter((id, hertz) => not goals.has(id) and hertz != wanted[id])
    if not search.adopt(edit goals, changes_to(second_best, goals)) { break }
  }

  effort.spent = search.effort.spent
  goals
}

// Goals that change nothing yet, but keep the spans that are in tune from being pulled out of it.
fn held_in_tune(harp: Harp, bounds: Bounds, scale: Scale) -> Goals {
  var goals = Goals()
  for id in bounds.in_tune {
    hertz = harp.pitch(id) else continue
    if scale.is_in_tune(hertz) { goals[id] = hertz }
  }

  goals
}

// A span, and a new note for it.
type Change = (Int, F64)

fn changes_to(wanted: Goals, goals: Goals) -> List<Change> {
  wanted.filter((id, hertz) => goals.get(id) != hertz).map((id, hertz) => (id, hertz))
}

// A `favored` span never leaves its note for another's sake, and for its own only as a last resort.
// A `pinned` one never leaves it at all.
type Search {
  trial: Trial,
  scale: Scale,
  bounds: Bounds,
  effort: Effort,
  favored: Set<Int> = Set(),
  pinned: Set<Int>,
  tries: Int = 0,
}

// Tries the goals with these changes, and returns what the spans then lack.
fn Search.try_out(edit self, goals: Goals, changes: [Change]) -> Tensions {
  @trial.hold(overlaid(goals, Map.of_pairs(changes)), edit @effort)
  @tries += 1
  @trial.lacks()
}

// Moves one span by one note at a time, until none lacks tension.
fn Search.tightened(edit self, goals: Goals) -> Goals? {
  var lacks = @try_out(goals, [])
  while lacks.keys().max_by(id => lacks[id]) is some(weakest) {
    lacks = try @remedy(weakest, lacks)
  }

  @trial.goals
}

// Takes the first remedy that makes up a good part of what a span lacks. Failing that it takes the
// very first, since a span may have to rise several notes before it takes up any more of the load.
fn Search.remedy(edit self, weak: Int, lacks: Tensions) -> Tensions? {
  (goals, remedies) = (@trial.goals, @remedies(weak))
  for (id, hertz) in remedies {
    if @tries >= most_tries or @effort.is_spent() { return none }
    if @favored.has(id) { continue }
    left = @try_out(goals, [(id, hertz)])
    if lacks.values().sum() - left.values().sum() > lacks[weak] / 4.0 { return left }
  }

  @try_out(goals, [try remedies.first()])
}

// What might tighten a span: its own next note up, or another note for a neighbor.
fn Search.remedies(self, weak: Int) -> List<Change> {
  knots = @knots_beside(weak)
  var remedies: List<Change> = [(weak, @scale.above(@trial.goals[weak]))]
  for id, hertz in @trial.goals {
    is_neighbor = id != weak and knots.any(knot => @trial.spans[id].touches(knot))
    if is_neighbor and not @favored.has(id) {
      remedies.extend([(id, @scale.above(hertz)), (id, @scale.below(hertz))])
    }
  }

  remedies
    .filter(((id, hertz)) => hertz <= pitch.highest and not @pinned.has(id))
    .filter(((id, hertz)) => @bounds.allows(id, hertz))
}

// A span's own knots, and those that pull on them through silk that's too lightly stretched to have
// a note.
fn Search.knots_beside(self, weak: Int) -> Set<End> {
  var knots = Set<End>()
  loop {
    found = knots.size
    for id, span in @trial.spans {
      is_tied = knots.has(span.from) or knots.has(span.to)
      if id == weak or (is_tied and not @trial.goals.has(id) and @trial.tension(id) > 0.0) {
        knots.extend([span.from, span.to].filter(end => end is :knot(_)))
      }
    }

    if knots.size == found { return knots }
  }
}

// Makes those of the changes that leave no span lacking, and returns whether there were any.
fn Search.adopt(edit self, edit goals: Goals, changes: [Change]) -> Bool {
  if changes.is_empty() or @effort.is_spent() { return false }
  if @try_out(goals, changes).is_empty() {
    goals = copy @trial.goals
    return true
  }

  if changes.size == 1 { return false }
  any_in_first_half = @adopt(edit goals, changes[..changes.size / 2])
  @adopt(edit goals, changes[changes.size / 2..]) or any_in_first_half
}
