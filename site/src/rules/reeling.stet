// Takes one span's silk in or lets it out, a note at a time. Every harp here is at rest.
import ./harp { Harp }
import ./notes { Note, Scale }
import ./physics
import ./pitch
import ./spans { Span, Spans }

// These are C2 and C8.
pub const lowest_note = 36
pub const highest_note = 108

// How many times as long as its silk a span may be stretched.
const most_stretch = 2.0

pub type Direction = up | down

// Why a span can't take a step.
pub type Snag = loose | already_slack | none_higher | none_lower | too_slack | too_tight | unsteady

// Whether every span has the same ends, and all but one have the same silk and bead too.
pub spec fn differ_only_in(before: Spans, after: Spans, id: Int) -> Bool {
  (every other: Int { other == id or after.get(other) == before.get(other) })
    and before.get(id) is some(was)
    and after.get(id) is some(now)
    and now.from == was.from
    and now.to == was.to
}

// Whether the span sings the note, safely taut and stretched to no more than twice its silk.
spec fn holds(harp: Harp, id: Int, note: Note) -> Bool {
  span = harp.web.spans.get(id) else return false
  hertz = harp.pitch(id) else return false
  length = harp.pose.length(span)
  notes.sound_alike(hertz, notes.hertz_of(note))
    and pitch.tension(length, span.rest()) >= pitch.safe_tension
    and length <= 2.0 * span.rest()
}

// Whether the span has a bead for a note of the scale from C2 to C8, and holds that note.
pub spec fn holds_its_bead(harp: Harp, id: Int, scale: Scale) -> Bool {
  note = harp.web.spans.get(id)?.bead else return false
  scale.has(note) and 36 <= note <= 108 and holds(harp, id, note)
}

// A span that's in hand. The harp is kept as it was after each step away from the start, so that a
// step back gives exactly the silk that there was.
pub type Reel {
  pub readonly span: Int,
  pub readonly start: Harp,
  pub readonly scale: Scale,
  direction: Direction = :up,
  taken: List<Harp> = [],
}
  claim @start.web.spans.has(@span)
  // However far it's turned, only that span has changed, and it sings its bead's note.
  claim every harp in @taken {
    differ_only_in(@start.web.spans, harp.web.spans, @span) and holds_its_bead(harp, @span, @scale)
  }

pub fn Reel.new(take start: Harp, span: Int, scale: Scale) -> Reel {
  require start.web.spans.has(span)
  claim identical(result.start, start) and result.span == span and result.steps() == 0

  Reel { span, start, scale }
}

// How many steps it is above the start. Those below are negative.
pub fn Reel.steps(self) -> Int {
  if @direction == :up { @taken.size } else { -@taken.size }
}

pub fn Reel.harp(self) -> Harp {
  claim differ_only_in(@start.web.spans, result.web.spans, @span)
  claim if @steps() == 0 {
    identical(result, @start)
  } else {
    holds_its_bead(result, @span, @scale)
  }

  @taken.last() else @start
}

// Goes as near to so many steps from the start as the span can, and returns what stopped it.
pub fn Reel.turn_to(edit self, steps: Int) -> Snag? {
  claim identical(@start, old @start) and @span == old @span and @scale == old @scale
  claim (result is none) == (@steps() == steps)
  claim min(steps, 0) <= @steps() <= max(steps, 0)

  direction = if steps < 0 { Direction.down } else { Direction.up }
  @taken.truncate(if direction == @direction { steps.abs() } else { 0 })
  @direction = direction
  while @taken.size < steps.abs() {
    next = step(@harp(), @span, direction, @scale) catch found { return found }
    @taken.push(next)
  }

  none
}

// The harp once a span has gone to the next note that it can hold, and has a bead for it.
pub fn step(harp: Harp, id: Int, direction: Direction, scale: Scale) -> Harp {
  require harp.web.spans.has(id)
  claim if succeeds { differ_only_in(harp.web.spans, result.web.spans, id) }
  claim if succeeds { holds_its_bead(result, id, scale) }
  claim if succeeds {
    result.web.spans[id].bead is some(note) and is_beyond(note, harp.pitch(id), direction)
  }

  claim if harp.loose.has(id) or (harp.is_slack(id) and direction == :down) { fails }

  if harp.loose.has(id) { fail Snag.loose }
  choices = notes_beyond(harp.pitch(id), direction, scale)
  if choices.is_empty() { fail out_of_notes(harp, id, direction) }

  // A taut span can nearly always hold the next note, so that's tried before any search.
  falls_short = if direction == :up { Snag.too_slack } else { Snag.too_tight }
  var at = if harp.pitch(id) is none { count_short(harp, id, choices, falls_short) } else { 0 }
  while at < choices.size {
    reeled = reeled_to(harp, id, choices[at]) catch found {
      if found != falls_short { fail found }
      at += 1 + count_short(harp, id, choices[at + 1..], falls_short)
      continue
    }

    return reeled
  }

  fail falls_short
}

// Whether a note lies that way from a span's pitch. A slack span is below them all.
fn is_beyond(note: Note, from: F64?, direction: Direction) -> Bool {
  hertz = from else return direction == :up
  rise = F64(note) - notes.note_of(hertz)
  if direction == :up { rise >= notes.just_noticeable } else { rise <= -notes.just_noticeable }
}

// The notes that a span might step to, from the nearest.
fn notes_beyond(from: F64?, direction: Direction, scale: Scale) -> List<Note> {
  claim every note in result { scale.has(note) and lowest_note <= note <= highest_note }
  claim every note in result { is_beyond(note, from, direction) }

  var found = List<Note>()
  for note in lowest_note..=highest_note {
    if is_beyond(note, from, direction) and scale.has(note) { found.push(note) }
  }

  if direction == :up { found } else { found.reversed() }
}

fn out_of_notes(harp: Harp, id: Int, direction: Direction) -> Snag {
  if direction == :up { return :none_higher }
  if harp.pitch(id) is none { :already_slack } else { :none_lower }
}

// How many of the notes come before those that the span can hold. A higher note is always tighter,
// so those are all in one run. Each try settles the whole web, so the notes are halved.
fn count_short(harp: Harp, id: Int, choices: [Note], falls_short: Snag) -> Int {
  claim 0 <= result <= choices.size

  choices.partition_point(note => foreseen_snag(harp, id, note) == falls_short)
}

// What would keep a span from holding a note, found without changing its silk.
fn foreseen_snag(harp: Harp, id: Int, note: Note) -> Snag? {
  hertz = notes.hertz_of(note)
  pose = physics.settled(harp.pose, harp.web.spans, Map.of_pairs([(id, hertz)]))
  length = pose.length(harp.web.spans[id])
  snag(length, pitch.rest_for(length, hertz))
}

fn snag(length: F64, rest: F64) -> Snag? {
  if not (pitch.tension(length, rest) >= pitch.safe_tension) { return :too_slack }
  if length <= most_stretch * rest { none } else { :too_tight }
}

// The search only proposes a note. What decides is how the silk itself comes to rest.
fn reeled_to(take harp: Harp, id: Int, note: Note) -> Harp {
  require harp.web.spans.has(id)
  claim if succeeds { differ_only_in((old harp).web.spans, result.web.spans, id) }
  claim if succeeds {
    result.web.spans[id].bead == note and holds(result, id, note)
  }

  harp.haul_to(Map.of_pairs([(id, notes.hertz_of(note))]))
  harp.set_bead(id, note)
  resting = harp.settled()
  if snag_at_rest(resting, id, note) is some(found) { fail found }
  resting
}

fn snag_at_rest(harp: Harp, id: Int, note: Note) -> Snag? {
  require harp.web.spans.has(id)
  claim (result is none) == holds(harp, id, note)

  span = harp.web.spans[id]
  if snag(harp.pose.length(span), span.rest()) is some(found) { return found }
  hertz = harp.pitch(id) else return :too_slack
  if notes.sound_alike(hertz, notes.hertz_of(note)) { none } else { :unsteady }
}

// The bead that a click leaves a span with.
pub fn bead_after_click(harp: Harp, id: Int, scale: Scale) -> Note? {
  require harp.web.spans.has(id)
  claim (result is none) == (harp.web.spans[id].bead is not none or harp.is_slack(id))

  if harp.web.spans[id].bead is not none { return none }
  notes.nearest_note(scale.nearest(try harp.pitch(id)))
}
