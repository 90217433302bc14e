// Ready-made webs to start from.
import ./harp { Harp }
import ./notes { Scale }
import ./physics { Goals }
import ./pitch
import ./pose { Body, Pose }
import ./spans { End, Span, Spans }
import ./trees { Branch, Percent, Perch }
import ./vector { Vector, at }
import ./web { Web }

pub table Pattern | label: Str {
  orb             | "Orb web"
  rosette         | "Rosette"
  lyre            | "Lyre"
  bare            | "Bare branches"
}

// The pattern at rest, with every span on a note of the scale.
pub fn Pattern.woven(self, scale: Scale) -> Harp {
  draft = @draft(scale)
  web = Web.of(draft.spans, draft.spans.size) else panic("a pattern hangs from the branches")
  var harp = Harp(web, draft.pose)
  harp.haul_to(Map.of_pairs(draft.pitches.map((id, hertz) => (id, scale.nearest(hertz)))))
  harp.settled()
}

pub fn Pattern.span_count(self, scale: Scale) -> Int { @draft(scale).spans.size }

fn Pattern.draft(self, scale: Scale) -> Draft {
  match self {
    :orb => orb()
    :rosette => rosette()
    :lyre => lyre(scale)
    :bare => Draft {}
  }
}

// A sketch of a web, with a rough place for each knot and a rough pitch for each span.
type Draft { spans: Spans = Spans(), pose: Pose = Pose {}, pitches: Goals = Goals() }

fn Draft.knot(edit self, position: Vector) -> End {
  id = @pose.knots.size
  @pose.knots[id] = Body { position }
  :knot(id)
}

fn Draft.string(edit self, from: End, to: End, hertz: F64) {
  id = @spans.size
  @spans[id] = Span { from, to, silk: 0 }
  @pitches[id] = hertz
}

fn Draft.stretch(edit self, from: End, to: End, tension: F64) {
  length = @pose.position(from).distance_to(@pose.position(to))
  @string(from, to, pitch.frequency(length, tension))
}

fn perch(branch: Branch, percent: Percent) -> End { :perch(Perch { branch, percent }) }

const middle = at(600.0, 395.0)

// The branches around the gap between the trees, clockwise.
const rim: List<Branch> = [
  :left_top, :right_top, :right_upper, :right_lower, :right_bottom, :left_bottom, :left_lower,
  :left_upper,
]

// A spiral winds outward over the spokes. Each turn pulls inward, so a spoke is tighter beyond it.
fn orb() -> Draft {
  var draft = Draft {}
  var spoke_ends = List.filled(rim.size, draft.knot(middle))
  for step in 0..4 * rim.size {
    spoke = step % rim.size
    knot = draft.knot(middle.toward(rim[spoke].tip, 0.19 + 0.021 * F64(step)))
    draft.stretch(spoke_ends[spoke], knot, 0.05 + 0.027 * F64(step / rim.size))
    if step > 0 {
      draft.stretch(spoke_ends[(step - 1) % rim.size], knot, 0.035)
    }

    spoke_ends[spoke] = knot
  }

  for spoke, branch in rim { draft.stretch(spoke_ends[spoke], perch(branch, 100), 0.15) }
  draft
}

// Each ring of knots hangs between those of the ring outside it, as in a dreamcatcher.
fn rosette() -> Draft {
  var draft = Draft {}
  var ring = rim.map(branch => perch(branch, 100))
  for tension in [0.11, 0.08, 0.058, 0.042] {
    var inner = List<End>()
    for i, left in ring {
      right = ring[(i + 1) % ring.size]
      between = draft.pose.position(left).toward(draft.pose.position(right), 0.5)
      knot = draft.knot(between.toward(middle, 0.25))
      draft.stretch(left, knot, tension)
      draft.stretch(right, knot, tension)
      inner.push(knot)
    }

    ring = inner
  }

  for i, knot in ring { draft.stretch(knot, ring[(i + 1) % ring.size], 0.05) }
  draft
}

// Plain strings climb the scale, in three sets that each share a pair of branches.
fn lyre(scale: Scale) -> Draft {
  bass = List.filled_by(9, i => (perch(:left_top, 20 + 10 * i), perch(:right_bottom, 100 - 9 * i)))
  alto = List.filled_by(4, i => (perch(:left_lower, 46 + 18 * i), perch(:left_bottom, 64 + 12 * i)))
  treble =
    List.filled_by(4, i => (perch(:right_top, 100 - 12 * i), perch(:right_upper, 100 - 14 * i)))

  var draft = Draft {}, note = 44
  for (from, to) in bass + alto + treble {
    note += 1
    while not scale.has(note) { note += 1 }
    draft.string(from, to, notes.hertz_of(note))
  }

  draft
}
