// Searches for notes that leave a web's spans taut. A span's nearest note may be too low for it to
// stay taut on, or may draw its knots so far that another span goes slack.
//
// This is the thorough way, which has the last word on every span's note. It moves one span by one
// note at each try, up or down. raising.stet has the quick way.
import ../harp { Harp }
import ../physics { Effort, Goals }
import ../pitch
import ../spans { End }
import ./bounds { Bounds }
import ./trial { Tensions, Trial, modest_needs, overlaid }

// Each try settles the whole web, and some webs have no answer.
const most_tries = 200

// What a search is asked for.
pub data Wishes {
  // The spans that have to stay taut.
  taut: List<Int> = [],
  // Every span that's to be given a note, and the one to try first unless it has a bead.
  start: Goals = Goals(),
  // Some of those, and the note that each would rather end on, if no other has to move for that.
  preferred: Goals = Goals(),
}

// Goals that keep the spans of a harp at rest taut, and are as like their beads' notes, or else the
// wishes, as that allows. If no way is found to give every span a note, some are left out, and so
// keep their silk. Each of the three stages may spend half of the effort that's left.
pub fn taut_goals(harp: Harp, wishes: Wishes, bounds: Bounds, edit effort: Effort) -> Goals {
  start = bounds.capped(wishes.start)
  beads = bounds.bead_goals(harp.web.spans, start.keys())

  // First the spans without beads give way to those that have them.
  var search = Search(harp, wishes, bounds, favored: Set.of(beads.keys()))
  var found = effort.spend_half(half => search.tightened(overlaid(start, beads), edit half))

  // A bead may ask for more than any other notes can make up for, so then none is favored.
  if found is none and not beads.is_empty() {
    search = Search(harp, wishes, bounds)
    found = effort.spend_half(half => search.tightened(start, edit half))
  }

  // Last, a span that had to leave the note that it wants may not have to, now others have moved.
  goals = found else search.settle_for_less(harp)
  wanted = bounds.capped(overlaid(overlaid(start, wishes.preferred), beads))
  effort.spend_half(half => search.brought_toward(goals, wanted, start, edit half))
}

// A span, and a new note for it.
type Change = (Int, F64)

// A `favored` span never leaves its note for another's sake, and for its own only as a last resort.
type Search { trial: Trial, bounds: Bounds, favored: Set<Int>, tries: Int = 0 }

fn Search.new(
  harp: Harp,
  wishes: Wishes,
  bounds: Bounds,
  take favored: Set<Int> = Set(),
) -> Search {
  Search {
    trial: Trial(harp, Map.of(wishes.taut, id => (id, pitch.safe_tension))),
    bounds: bounds.pinning(harp.web.spans, wishes.preferred),
    favored,
  }
}

// Tries the goals with these changes, and returns what the spans then lack.
fn Search.try_out(edit self, goals: Goals, changes: [Change], edit effort: Effort) -> Tensions {
  @trial.hold(overlaid(goals, Map.of_pairs(changes)), edit effort)
  @tries += 1
  @trial.lacks()
}

// Moves one span by one note at a time, until none lacks tension.
fn Search.tightened(edit self, goals: Goals, edit effort: Effort) -> Goals? {
  var lacks = @try_out(goals, [], edit effort)
  while lacks.keys().max_by(id => lacks[id]) is some(weakest) {
    lacks = try @remedy(weakest, lacks, edit effort)
  }

  @trial.goals
}

// Takes the first remedy that makes up a good part of what a span lacks. Failing that it takes the
// very first, since a span may have to rise several notes before it takes up any more of the load.
fn Search.remedy(edit self, weak: Int, lacks: Tensions, edit effort: Effort) -> Tensions? {
  (goals, remedies) = (@trial.goals, @remedies(weak))
  for (id, hertz) in remedies {
    if @tries >= most_tries or effort.is_spent() { return none }
    if @favored.has(id) { continue }
    left = @try_out(goals, [(id, hertz)], edit effort)
    if lacks.values().sum() - left.values().sum() > lacks[weak] / 4.0 { return left }
  }

  @try_out(goals, [try remedies.first()], edit effort)
}

// What might tighten a span: its own next note up, or another note for a neighbor.
fn Search.remedies(self, weak: Int) -> List<Change> {
  knots = @knots_beside(weak)
  var remedies: List<Change> = [(weak, @bounds.scale.above(@trial.goals[weak]))]
  for id, hertz in @trial.goals {
    is_neighbor = id != weak and knots.any(knot => @trial.spans[id].touches(knot))
    if is_neighbor and not @favored.has(id) {
      remedies.extend([(id, @bounds.scale.above(hertz)), (id, @bounds.scale.below(hertz))])
    }
  }

  remedies.filter(((id, hertz)) => @bounds.allows_move(id, hertz))
}

// A span's own knots, and those that pull on them through silk that's too lightly stretched to have
// a note.
fn Search.knots_beside(self, weak: Int) -> Set<End> {
  var knots = Set<End>()
  loop {
    found = knots.size
    for id, span in @trial.spans {
      is_tied = knots.has(span.from) or knots.has(span.to)
      if id == weak or (is_tied and not @trial.goals.has(id) and @trial.tension(id) > 0.0) {
        knots.extend([span.from, span.to].filter(end => end is :knot(_)))
      }
    }

    if knots.size == found { return knots }
  }
}

// Gives up on a note for every span, and from here on only keeps each from being worse off. Returns
// goals that change nothing yet, but keep the spans that are in tune from being pulled out of it.
fn Search.settle_for_less(edit self, harp: Harp) -> Goals {
  @trial.needs = modest_needs(harp, @trial.needs.keys())
  var goals = Goals()
  for id in @bounds.in_tune {
    hertz = harp.pitch(id) else continue
    if @bounds.scale.is_in_tune(hertz) { goals[id] = hertz }
  }

  goals
}

// Moves each span that it can to its `wanted` note. One that still has no goal gets its second
// best.
fn Search.brought_toward(
  edit self,
  take goals: Goals,
  wanted: Goals,
  second_best: Goals,
  edit effort: Effort,
) -> Goals {
  loop {
    if @adopt(edit goals, changes_to(wanted, goals), edit effort) { continue }
    left_out = second_best.filter((id, hertz) => not goals.has(id) and hertz != wanted[id])
    if not @adopt(edit goals, changes_to(left_out, goals), edit effort) { return goals }
  }
}

fn changes_to(wanted: Goals, goals: Goals) -> List<Change> {
  wanted.map((id, hertz) => (id, hertz)).filter(((id, hertz)) => goals.get(id) != hertz)
}

// Makes those of the changes that leave no span lacking, and returns whether there were any.
fn Search.adopt(edit self, edit goals: Goals, changes: [Change], edit effort: Effort) -> Bool {
  if changes.is_empty() or effort.is_spent() { return false }
  if @try_out(goals, changes, edit effort).is_empty() {
    goals = copy @trial.goals
    return true
  }

  if changes.size == 1 { return false }
  any_in_first_half = @adopt(edit goals, changes[..changes.size / 2], edit effort)
  @adopt(edit goals, changes[changes.size / 2..], edit effort) or any_in_first_half
}
