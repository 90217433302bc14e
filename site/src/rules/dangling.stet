// Finds the silk that's loose, which is all that leads only to cut ends. Nothing can pull it taut.
import ./spans {
  End, Span, Spans, are_tied_alike, Walk, is_all_attached, longer_walks_reach, reaches_branch,
}

part lemmas/dangling

// Whether the span ends in a knot where all other silk dangles too, at most `depth` spans deep. At
// a cut end there's no other silk. A loop never dangles, and nor does what it hangs by.
spec fn dangles(spans: Spans, id: Int, depth: Int) -> Bool {
  decreases max(depth, 0)

  span = spans.get(id) else return false
  depth > 0 and span.from != span.to and any tip: End {
    tip is :knot(_) and span.touches(tip) and every other_id, other in spans {
      other_id == id or not other.touches(tip) or dangles(spans, other_id, depth - 1)
    }
  }
}

pub spec fn is_loose(spans: Spans, id: Int) -> Bool {
  opaque

  any walk: Walk { dangles(spans, id, walk.steps) }
}

// The spans that aren't loose.
pub fn without_loose(spans: Spans) -> Spans {
  claim every id: Int {
    result.get(id) == if is_loose(spans, id) { none } else { spans.get(id) }
  }

  // Nothing else hangs by loose silk, or is left loose without it.
  claim every id: Int { not is_loose(result, id) }
  claim if is_all_attached(spans) { is_all_attached(result) }

  var kept = copy spans, ties = count_ties(spans)
  loop {
    size = kept.size
    for id, span in spans {
      invariant is_peeled(spans, kept, spans.size - kept.size) and kept.size <= size <= spans.size
      invariant every end: End { (ties.get(end) else 0) == ties_at(kept, end) }
      invariant if is_all_attached(spans) { is_all_attached(kept) }
      invariant kept.size < size
        or every done, _ in kept { _rest.has(done) or not has_cut_end(kept, done) }

      if not kept.has(id) { continue }
      proof one_tie_is_a_cut_end(kept, id, span.from)
      proof one_tie_is_a_cut_end(kept, id, span.to)
      if not [span.from, span.to].any(end => end is :knot(_) and ties[end] == 1) { continue }

      spec before = kept
      kept.swap_remove(id)
      ties[span.from] -= 1
      ties[span.to] -= 1
      proof peeling_goes_deeper(spans, before, kept, id, spans.size - before.size)
      proof peeling_drops_nothing(before, kept, id)
    }

    if kept.size == size {
      proof peeling_is_done(spans, kept, spans.size - kept.size)
      proof peeling_is_done(kept, kept, 0)
      return kept
    }
  }
}

// How many ends of spans meet at each knot or perch.
fn count_ties(spans: Spans) -> Map<End, Int> {
  claim every end: End { (result.get(end) else 0) == ties_at(spans, end) }

  var ties = Map<End, Int>()
  for done, span in spans.values() {
    invariant every end: End {
      (ties.get(end) else 0) == spans.values()[..done].sum(other => ends_at(other, end))
    }

    ties.increment(span.from)
    ties.increment(span.to)
  }

  ties
}
