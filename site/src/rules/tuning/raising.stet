// The quick way to choose notes, for when many spans are weak at once. One try raises them all,
// each to the lowest note that might keep it taut. It never lowers a span or moves a neighbor, so
// it misses much that search.stet finds, but that takes a try for every span that it moves.
import ../harp { Harp }
import ../notes { Scale }
import ../physics { Effort, Goals }
import ../pitch
import ../reeling
import ./bounds { nearest_goal, on_their_beads }
import ./trial { Trial, modest_needs }

// Raising some spans can weaken others. If that hasn't died down after this many tries, it's left
// to the search, which can lower spans too.
const most_raises_of_all = 7

// `sounding` has the pitches that the spans began with. The `pinned` ones are held there, and no
// other is raised above `highest`.
pub type Raising {
  pub trial: Trial,
  scale: Scale,
  sounding: Map<Int, F64>,
  pinned: Set<Int>,
  highest: F64,
}

// The harp is at rest.
pub fn Raising.new(harp: Harp, scale: Scale, highest: F64) -> Raising {
  (sounding, pinned) = (harp.pitches(), on_their_beads(harp, scale))
  held = sounding.filter((id, _) => pinned.has(id))
  trial = Trial(harp, modest_needs(harp, sounding.keys()), held)
  Raising { trial, scale, sounding, pinned, highest }
}

pub fn Raising.weak(self) -> List<Int> { @trial.lacks().keys() }

// Makes one try with these spans raised. Gives none if one of them can't be, or the time is up.
pub fn Raising.raised(take self, ids: [Int], edit effort: Effort) -> Raising? {
  if effort.is_spent() { return none }
  var goals = @trial.goals
  for id in ids { goals[id] = try @next_goal(id) }
  @trial.hold(goals, edit effort)
  self
}

// The lowest note that might keep a span taut, from its own or from C2. Hauling only shortens a
// span, so it can hold none that's too low for its present length.
fn Raising.next_goal(self, id: Int) -> F64? {
  if @pinned.has(id) { return none }
  length = @trial.length(id)
  own = @trial.goals.get(id) else @sounding.get(id) else notes.hertz_of(reeling.lowest_note)
  var hertz = nearest_goal(own, @scale)
  while pitch.tension_for(length, hertz) < pitch.safe_tension {
    hertz = @scale.above(hertz)
    if hertz > @highest { return none }
  }

  hertz
}

// Every taut span's nearest note, or a higher one if it needs that, or none if that doesn't work.
// As in any tuning, that may be above the notes that Reel offers.
pub fn notes_for_all(harp: Harp, scale: Scale, edit effort: Effort) -> Goals? {
  var raising = Raising(harp, scale, highest: pitch.highest)
  unpinned = raising.trial.needs.keys().filter(id => not raising.pinned.has(id))
  raising = try raising.raised(unpinned, edit effort)
  for _ in 0..most_raises_of_all {
    weak = raising.weak()
    if weak.is_empty() { return raising.trial.goals }
    raising = try raising.raised(weak, edit effort)
  }

  none
}
