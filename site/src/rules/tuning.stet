// Chooses notes that leave a web's spans taut. A span's nearest note may be too low for it to stay
// taut on, or may draw its knots so far that another span goes slack.
import ./notes { Scale }
import ./physics { Effort, Goals }
import ./pitch
import ./pose { Pose }
import ./spans { End, Spans }

// Each try settles the whole web, and some webs have no answer.
const most_tries = 200

pub fn nearest_goal(hertz: F64, scale: Scale) -> F64 { min(scale.nearest(hertz), pitch.highest) }

// What a search may not give up for the sake of other spans. Choosing a scale sets no bounds.
pub data Bounds {
  // These stay on their beads' notes, or in the scale if they have no beads.
  in_tune: Set<Int> = Set(),
  // These get no note that's too high to hear, even if a bead asks for it.
  audible: Set<Int> = Set(),
}

fn Bounds.allows(self, id: Int, hertz: F64) -> Bool {
  hertz <= pitch.highest_audible or not @audible.has(id)
}

// Each goal that's too high comes down to the highest note that its span may have.
fn Bounds.capped(self, take goals: Goals, scale: Scale) -> Goals {
  for id, edit hertz in goals {
    while not @allows(id, hertz) { hertz = scale.below(hertz) }
  }

  goals
}

// Goals that keep the `sounding` spans taut, and are as like their beads' notes, or else `nearest`,
// as that allows. If no way is found to give every span a note, some are left out, and so keep
// their silk. A span with no bead goes back to its `former` pitch, if no other has to move for
// that, and one whose former pitch is its bead's keeps it. Each stage of the search may spend half
// of the effort that's left.
pub fn safe_goals(
  pose: Pose,
  spans: Spans,
  sounding: [Int],
  take nearest: Goals,
  scale: Scale,
  bounds: Bounds,
  edit effort: Effort,
  former: Goals = Goals(),
) -> Goals {
  needs = Map.of(sounding, id => (id, pitch.safe_tension))
  nearest = bounds.capped(nearest, scale)
  beaded = nearest.filter_map((id, _) => {
    hertz = min(try spans[id].chosen_pitch(scale), pitch.highest)
    if bounds.allows(id, hertz) { some(Change { id, hertz }) } else { none }
  })

  favored = Set.of(beaded.map(it => it.id))
  kept = beaded.filter(it => bounds.in_tune.has(it.id) or former.get(it.id) == it.hertz)
  pinned = Set.of(kept.map(it => it.id))
  var search = Search { pose, spans, needs, scale, bounds, favored, pinned, effort: effort.half() }
  var found = search.tightened(changed(nearest, beaded))
  effort.spent = search.effort.spent

  // A bead may ask for more than any other notes can make up for.
  if found is none and not beaded.is_empty() {
    search = Search { pose, spans, needs, scale, bounds, pinned, effort: effort.half() }
    found = search.tightened(nearest)
    effort.spent = search.effort.spent
  }

  var goals = found else {
    search.needs = modest_needs(pose, spans, sounding)
    held_in_tune(pose, spans, bounds, scale)
  }

  // A span that had to leave the note that it wants may not have to, once others have moved.
  wanted = bounds.capped(changed(nearest, changes_to(former, nearest) + beaded), scale)
  search.effort = effort.half()
  loop {
    if search.adopt(edit goals, changes_to(wanted, goals)) { continue }
    second_best = nearest.filter((id, hertz) => not goals.has(id) and hertz != wanted[id])
    if not search.adopt(edit goals, changes_to(second_best, goals)) { break }
  }

  effort.spent = search.effort.spent
  goals
}

// Goals that change nothing yet, but keep the spans that are in tune from being pulled out of it.
fn held_in_tune(pose: Pose, spans: Spans, bounds: Bounds, scale: Scale) -> Goals {
  var goals = Goals()
  for id in bounds.in_tune {
    hertz = pitch.of_span(pose.length(spans[id]), spans[id].rest()) else continue
    if scale.is_in_tune(hertz) { goals[id] = hertz }
  }

  goals
}

// The tension that each span needs so as to be no worse off than it is. If one that's stuck on the
// edge of slack had to be made safe, no other could be tuned at all.
pub fn modest_needs(pose: Pose, spans: Spans, sounding: [Int]) -> Map<Int, F64> {
  var needs = Map<Int, F64>()
  for id in sounding {
    pull = tension(pose, spans, id, Goals())
    if pull < pitch.least_tension { continue }
    needs[id] = (pull - physics.still_force).clamp(pitch.least_tension, pitch.safe_tension)
  }

  needs
}

// A new note for a span.
type Change { id: Int, hertz: F64 }

fn changed(goals: Goals, changes: [Change]) -> Goals {
  var all = copy goals
  for change in changes { all[change.id] = change.hertz }
  all
}

fn changes_to(wanted: Goals, goals: Goals) -> List<Change> {
  wanted.filter((id, hertz) => goals.get(id) != hertz).map((id, hertz) => Change { id, hertz })
}

// `lacks` has each sounding span that these goals leave short of what it needs, and by how much.
type Outcome { goals: Goals, lacks: Map<Int, F64> }

fn Outcome.total_lack(self) -> F64 { @lacks.values().sum() }

// `pose` is where the web balanced in the last try, which is a near place to start the next from.
// `needs` has the least tension that each sounding span may be left with. A `favored` span
// never leaves its note for another's sake, and for its own only as a last resort. A `pinned` one
// never leaves it at all.
type Search {
  pose: Pose,
  spans: Spans,
  needs: Map<Int, F64>,
  scale: Scale,
  bounds: Bounds,
  effort: Effort,
  favored: Set<Int> = Set(),
  pinned: Set<Int>,
  tries: Int = 0,
}

fn Search.try_out(edit self, take goals: Goals) -> Outcome {
  @pose = @effort.settled(@pose, @spans, goals)
  @tries += 1
  lacks = Map.of_pairs(@needs.map((id, need) => (id, need - @tension(id, goals))))
  Outcome { goals, lacks: lacks.filter((_, lack) => lack > 0.0) }
}

fn Search.tension(self, id: Int, goals: Goals) -> F64 { tension(@pose, @spans, id, goals) }

// A span's tension in a pose where some spans are held at their goals.
pub fn tension(pose: Pose, spans: Spans, id: Int, goals: Goals) -> F64 {
  length = pose.length(spans[id])
  hertz = goals.get(id) else return pitch.tension(length, spans[id].rest())
  pitch.tension_for(length, hertz)
}

// Moves one span by one note at a time, until none lacks tension.
fn Search.tightened(edit self, goals: Goals) -> Goals? {
  var now = @try_out(goals)
  while now.lacks.keys().max_by(id => now.lacks[id]) is some(weakest) {
    now = try @remedied(now, weakest)
  }

  now.goals
}

// Takes the first remedy that makes up a good part of what a span lacks. Failing that it takes the
// very first, since a span may have to rise several notes before it takes up any more of the load.
fn Search.remedied(edit self, now: Outcome, weak: Int) -> Outcome? {
  remedies = @remedies(now.goals, weak)
  for remedy in remedies {
    if @tries >= most_tries or @effort.is_spent() { return none }
    if @favored.has(remedy.id) { continue }
    next = @try_out(changed(now.goals, [remedy]))
    if now.total_lack() - next.total_lack() > now.lacks[weak] / 4.0 { return next }
  }

  @try_out(changed(now.goals, [try remedies.first()]))
}

// What might tighten a span: its own next note up, or another note for a neighbor.
fn Search.remedies(self, goals: Goals, weak: Int) -> List<Change> {
  knots = @knots_beside(goals, weak)
  var remedies: List<Change> = [Change { id: weak, hertz: @scale.above(goals[weak]) }]
  for id, hertz in goals {
    if id == weak or @favored.has(id) or not knots.any(knot => @spans[id].touches(knot)) {
      continue
    }

    remedies.push(Change { id, hertz: @scale.above(hertz) })
    remedies.push(Change { id, hertz: @scale.below(hertz) })
  }

  remedies
    .filter(remedy => remedy.hertz <= pitch.highest and not @pinned.has(remedy.id))
    .filter(remedy => @bounds.allows(remedy.id, remedy.hertz))
}

// A span's own knots, and those that pull on them through silk that's too lightly stretched to have
// a note.
fn Search.knots_beside(self, goals: Goals, weak: Int) -> Set<End> {
  var knots = Set<End>()
  loop {
    found = knots.size
    for id, span in @spans {
      is_tied = knots.has(span.from) or knots.has(span.to)
      if id == weak or (is_tied and not goals.has(id) and @tension(id, goals) > 0.0) {
        knots.extend([span.from, span.to].filter(end => end is :knot(_)))
      }
    }

    if knots.size == found { return knots }
  }
}

// Makes those of the changes that leave no span lacking, and returns whether there were any.
fn Search.adopt(edit self, edit goals: Goals, changes: [Change]) -> Bool {
  if changes.is_empty() or @effort.is_spent() { return false }
  outcome = @try_out(changed(goals, changes))
  if outcome.lacks.is_empty() {
    goals = outcome.goals
    return true
  }

  if changes.size == 1 { return false }
  any_in_first_half = @adopt(edit goals, changes[..changes.size / 2])
  @adopt(edit goals, changes[changes.size / 2..]) or any_in_first_half
}
