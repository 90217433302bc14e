// What's tied to what. Every change to a web is made here, and knows nothing of where knots hang.
import ./dangling { is_loose, without_loose }
import ./notes { Note }
import ./spans {
  End, Span, Spans, attached_and_adrift, ends_share_a_path, has_path_to_branch, reaches_branch,
  longer_walks_reach, Walk, walk_is_path,
}

part lemmas/web

// Spans and knots take their ids from the same counter.
pub type Web { pub readonly spans: Spans, pub readonly next_id: Int }
  // No silk floats in the air.
  claim every _, span in @spans { has_path_to_branch(@spans, span.from) }
  claim are_ids_below(@spans, @next_id)

fn is_below(end: End, limit: Int) -> Bool {
  if end is :knot(knot) { knot < limit } else { true }
}

fn are_ids_below(spans: Spans, limit: Int) -> Bool {
  spans.all((id, span) => id < limit and is_below(span.from, limit) and is_below(span.to, limit))
}

pub fn Web.new() -> Web { Web { spans: Spans(), next_id: 0 } }

// Returns none if some of the silk has no path to a branch, or if an id isn't below `next_id`.
pub fn Web.of(spans: Spans, next_id: Int) -> Web? {
  (attached, adrift) = attached_and_adrift(spans)
  if not adrift.is_empty() or not are_ids_below(attached, next_id) { return none }
  Web { spans: attached, next_id }
}

// Whether a thread can be tied to this end.
pub fn Web.can_hold(self, end: End) -> Bool {
  end is :perch(_) or @spans.any((_, span) => span.touches(end))
}

// Adds a thread, and returns its id.
pub fn Web.add(edit self, thread: Span) -> Int {
  require @can_hold(thread.from) and @can_hold(thread.to)
  claim not (old @spans).has(result) and @spans.get(result) == thread
  claim result == old @next_id and @spans.size == (old @spans).size + 1
  claim every other: Int {
    other == result or @spans.get(other) == (old @spans).get(other)
  }

  id = @next_id
  @spans[id] = thread
  @next_id += 1
  proof paths_survive(old @spans, @spans)
  prove every other, _ in old @spans { has_path_to_branch(@spans, (old @spans)[other].to) } by {
    ends_share_a_path(@spans, other)
  }

  id
}

// Takes silk in or lets it out, which tightens or loosens the span.
pub fn Web.set_silk(edit self, id: Int, silk: Size) {
  require @spans.has(id)
  claim @spans.get(id) == Span { ..(old @spans)[id], silk }
  claim every other: Int { other == id or @spans.get(other) == (old @spans).get(other) }

  @spans[id].silk = silk
  proof paths_survive(old @spans, @spans)
}

pub fn Web.set_bead(edit self, id: Int, bead: Note?) {
  require @spans.has(id)
  claim @spans.get(id) == Span { ..(old @spans)[id], bead }
  claim every other: Int { other == id or @spans.get(other) == (old @spans).get(other) }

  @spans[id].bead = bead
  proof paths_survive(old @spans, @spans)
}

// The ids of the two spans that a span became, and of the knot between them.
pub data Tie { knot: Int, first: Int, second: Int }

// Ties a knot in a span, with `silk` of it on the side of its `from` end.
pub fn Web.tie(edit self, id: Int, silk: Size) -> Tie {
  require @spans.has(id) and silk <= @spans[id].silk
  spec span = (old @spans)[id]
  spec knot = End.knot(result.knot)

  // The span is replaced by exactly two, which meet in a new knot and share its silk. Neither has
  // its bead.
  claim @spans.size == (old @spans).size + 1 and not @spans.has(id)
  claim @spans.get(result.first) == Span { from: span.from, to: knot, silk, bead: none }
  claim @spans.get(result.second) is some(second)
    and second.from == knot
    and second.to == span.to
    and silk + second.silk == span.silk
    and second.bead is none
  claim every _, other in old @spans { not other.touches(knot) }
  claim every other_id, other in old @spans { other_id == id or @spans.get(other_id) == other }

  tie = Tie { first: @next_id, second: @next_id + 1, knot: @next_id + 2 }
  @spans = divided(@spans, id, silk, @next_id, tie.knot, tie.knot)
  @next_id += 3
  proof paths_survive(old @spans, @spans)
  proof ends_share_a_path(@spans, tie.first)
  tie
}

// The silk just as a span is cut, with `silk` of it on the side of its `from` end, and before
// anything has fallen.
pub fn Web.severed(self, id: Int, silk: Size) -> Spans {
  require @spans.has(id) and silk <= @spans[id].silk
  spec span = @spans[id]

  // The span is now two halves, which have no bead and whose cut ends are tied to nothing. All else
  // is as it was.
  claim result.size == @spans.size + 1 and not result.has(id)
  claim result.get(@next_id) is some(first)
    and result.get(@next_id + 1) is some(second)
    and first.from == span.from
    and second.to == span.to
    and first.to != second.from
    and first.silk == silk
    and first.silk + second.silk == span.silk
    and first.bead is none
    and second.bead is none
    and first.to is :knot(_)
    and second.from is :knot(_)
    and not @can_hold(first.to)
    and not @can_hold(second.from)
  claim every other_id, other in @spans { other_id == id or result.get(other_id) == other }

  divided(@spans, id, silk, @next_id, @next_id + 2, @next_id + 3)
}

// The ids of the two knots that are the cut ends, and the silk that fell.
pub data Cut { ends: [Int; 2], fallen: Spans }

pub fn Web.cut(edit self, id: Int, silk: Size) -> Cut {
  require @spans.has(id) and silk <= @spans[id].silk
  spec all = (old self).severed(id, silk)

  // Silk with no path to a branch falls away, all the rest stays attached, and none appears.
  claim every other: Int {
    if all.get(other) is some(span) and has_path_to_branch(all, span.from) {
      @spans.get(other) == span and not result.fallen.has(other)
    } else {
      result.fallen.get(other) == all.get(other) and not @spans.has(other)
    }
  }

  claim @spans.size + result.fallen.size == (old @spans).size + 1

  (attached, fallen) = attached_and_adrift(@severed(id, silk))
  cut = Cut { ends: [@next_id + 2, @next_id + 3], fallen }
  @spans = attached
  @next_id += 4
  cut
}

// Replaces a span with two, whose ids start at `first_id` and whose inner ends are the given knots.
fn divided(
  take spans: Spans,
  id: Int,
  silk: Size,
  first_id: Int,
  first_knot: Int,
  second_knot: Int,
) -> Spans {
  var parts = spans
  span = parts.swap_remove(id) else panic("only a span of the web can be divided")
  parts[first_id] = Span { from: span.from, to: :knot(first_knot), silk }
  parts[first_id + 1] = Span { from: :knot(second_knot), to: span.to, silk: span.silk - silk }
  parts
}

// The spans that lead only to a cut end.
pub fn Web.loose_spans(self) -> Set<Int> {
  claim every id: Int { result.has(id) == is_loose(@spans, id) }

  kept = without_loose(@spans)
  Set.of(@spans.keys().filter(id => not kept.has(id)))
}

pub fn Web.remove_loose_spans(edit self) { @spans = without_loose(@spans) }
