// Which notes a tuning may give each span.
import ../harp { Harp }
import ../notes { Scale }
import ../physics { Goals }
import ../pitch
import ../spans { Spans }

pub fn nearest_goal(hertz: F64, scale: Scale) -> F64 { min(scale.nearest(hertz), pitch.highest) }

// Choosing a scale has no bound but the scale. A press has them all, which steer its search away
// from the harm that it mustn't do.
pub data Bounds {
  scale: Scale,
  // These stay on their beads' notes, whatever they or others need.
  pinned: Set<Int> = Set(),
  // These stay in the scale, even if no note is found for some other span.
  in_tune: Set<Int> = Set(),
  // These get no note that's too high to hear, even if a bead asks for it.
  audible: Set<Int> = Set(),
}

pub fn Bounds.of_a_press(harp: Harp, scale: Scale) -> Bounds {
  ids = harp.web.spans.keys()
  Bounds {
    scale,
    pinned: on_their_beads(harp, scale),
    in_tune: Set.of(ids.filter(id => harp.is_in_tune(id, scale))),
    audible: Set.of(ids.filter(id => not harp.is_too_high(id))),
  }
}

// The spans that sing their beads' notes.
pub fn on_their_beads(harp: Harp, scale: Scale) -> Set<Int> {
  beaded = harp.web.spans.filter((_, span) => span.bead is not none).keys()
  Set.of(beaded.filter(id => harp.is_in_tune(id, scale)))
}

// The same bounds, but a span is also pinned if the note that it would prefer is its bead's.
pub fn Bounds.pinning(take self, spans: Spans, preferred: Goals) -> Bounds {
  for id, hertz in @bead_goals(spans, preferred.keys()) {
    if hertz == preferred[id] { @pinned.add(id) }
  }

  self
}

// The notes that these spans' beads ask for. A bead that asks for too high a note is ignored.
pub fn Bounds.bead_goals(self, spans: Spans, ids: [Int]) -> Goals {
  var goals = Goals()
  for id in ids {
    hertz = min(spans[id].chosen_pitch(@scale) else continue, pitch.highest)
    if @is_low_enough(id, hertz) { goals[id] = hertz }
  }

  goals
}

// Whether a span may leave its goal for this one.
pub fn Bounds.allows_move(self, id: Int, hertz: F64) -> Bool {
  not @pinned.has(id) and hertz <= pitch.highest and @is_low_enough(id, hertz)
}

// Each goal that's too high comes down to the highest note that its span may have.
pub fn Bounds.capped(self, take goals: Goals) -> Goals {
  for id, edit hertz in goals {
    while not @is_low_enough(id, hertz) { hertz = @scale.below(hertz) }
  }

  goals
}

fn Bounds.is_low_enough(self, id: Int, hertz: F64) -> Bool {
  hertz <= pitch.highest_audible or not @audible.has(id)
}
