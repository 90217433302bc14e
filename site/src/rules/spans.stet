// Spans of silk, and the paths that they make.
import ./notes { Note, Scale }
import ./trees { Branch, Perch }

part lemmas/spans

// Spans that end in the same knot are tied together. A cut end is a knot that has only one span.
pub type End = perch(Perch) | knot(Int)

pub fn End.moves_with(self, branch: Branch) -> Bool {
  self is :perch(perch) and (perch.branch == branch or perch.branch.trunk() == branch)
}

// `silk` is the span's length at rest. It's in thousandths of a unit, so that it divides exactly.
// `bead` is the note that the player chose for it.
pub data Span { from: End, to: End, silk: Size, bead: Note? = none }

// Each span has an id.
pub type Spans = Map<Int, Span>

pub fn Span.rest(self) -> F64 { F64(@silk) / 1000.0 }

pub fn silk_for(rest: F64) -> Size {
  Size((rest * 1000.0).round().to_int() else panic("a length is finite"))
}

// How much of the span's silk lies before the point that's a share of the way along it.
pub fn Span.silk_before(self, share: F64) -> Size { (F64(@silk) * share).to_int_clamped(0, @silk) }

// The pitch that the span's bead asks for in this scale.
pub fn Span.chosen_pitch(self, scale: Scale) -> F64? { notes.hertz_of(scale.stand_in(try @bead)) }

pub fn Span.touches(self, end: End) -> Bool { @from == end or @to == end }

// Whether the same spans are tied to the same things, whatever silk each has.
pub spec fn are_tied_alike(before: Spans, after: Spans) -> Bool {
  (every id, _ in after { before.has(id) }) and every id, span in before {
    after.get(id) is some(now) and now.from == span.from and now.to == span.to
  }
}

pub spec fn keeps_beads(before: Spans, after: Spans) -> Bool {
  every id, span in before { after.get(id) is some(now) and now.bead == span.bead }
}

// Whether a walk along at most `steps` spans leads from `end` to a branch.
pub spec fn reaches_branch(spans: Spans, end: End, steps: Int) -> Bool {
  decreases max(steps, 0)

  if end is :perch(_) { return true }
  steps > 0 and any _, span in spans {
    (span.from == end and reaches_branch(spans, span.to, steps - 1))
      or (span.to == end and reaches_branch(spans, span.from, steps - 1))
  }
}

pub spec data Walk { steps: Int }

pub spec fn has_path_to_branch(spans: Spans, end: End) -> Bool {
  any walk: Walk { walk.steps >= 0 and reaches_branch(spans, end, walk.steps) }
}

pub spec fn is_all_attached(spans: Spans) -> Bool {
  every _, span in spans { has_path_to_branch(spans, span.from) }
}

fn End.is_held(self, held: Set<Int>) -> Bool {
  match self {
    :perch(_) => true
    :knot(knot) => held.has(knot)
  }
}

// The knots that have a path to a branch.
fn held_knots(spans: Spans) -> Set<Int> {
  claim every knot in result { has_path_to_branch(spans, :knot(knot)) }
  claim every _, span in spans { span.from.is_held(result) == span.to.is_held(result) }

  var held = Set<Int>()
  loop {
    var has_grown = false
    for id, span in spans {
      invariant every knot in held { has_path_to_branch(spans, :knot(knot)) }
      invariant has_grown or every done, other in spans {
        _rest.has(done) or other.from.is_held(held) == other.to.is_held(held)
      }

      if span.from.is_held(held) == span.to.is_held(held) { continue }
      proof ends_share_a_path(spans, id)
      if span.from is :knot(knot) { held.add(knot) }
      if span.to is :knot(knot) { held.add(knot) }
      has_grown = true
    }

    if not has_grown { return held }
  }
}

// Sorts spans into those that have a path to a branch and those that don't.
pub fn attached_and_adrift(spans: Spans) -> (Spans, Spans) {
  claim every id: Int {
    if spans.get(id) is some(span) and has_path_to_branch(spans, span.from) {
      result.0.get(id) == span and not result.1.has(id)
    } else {
      result.1.get(id) == spans.get(id) and not result.0.has(id)
    }
  }

  claim every _, span in result.0 { has_path_to_branch(result.0, span.from) }
  claim result.0.size + result.1.size == spans.size

  held = held_knots(spans)
  attached = spans.filter((_, span) => span.from.is_held(held))
  prove every _, span in spans {
    span.from.is_held(held) == has_path_to_branch(spans, span.from)
      and if span.from.is_held(held) { has_path_to_branch(attached, span.from) }
  } by {
    path_is_held(spans, held, attached, span.from)
  }

  proof held_or_not(spans.entry_list(), held)
  (attached, spans.filter((_, span) => not span.from.is_held(held)))
}
