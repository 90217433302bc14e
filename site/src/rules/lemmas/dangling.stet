// Why peeling off spans that have a cut end, until there are none, takes just the loose silk.
part of dangling

spec fn ends_at(span: Span, end: End) -> Int { Int(span.from == end) + Int(span.to == end) }

spec fn ties_at(spans: Spans, end: End) -> Int { spans.values().sum(span => ends_at(span, end)) }

spec fn is_cut_end(spans: Spans, id: Int, tip: End) -> Bool {
  span = spans.get(id) else return false
  span.from != span.to
    and tip is :knot(_)
    and span.touches(tip)
    and every other_id, other in spans { other_id == id or not other.touches(tip) }
}

spec fn has_cut_end(spans: Spans, id: Int) -> Bool {
  spans.get(id) is some(span)
    and (is_cut_end(spans, id, span.from) or is_cut_end(spans, id, span.to))
}

// Whether `kept` is the spans, less some that dangle at most `depth` deep.
spec fn is_peeled(spans: Spans, kept: Spans, depth: Int) -> Bool {
  depth >= 0 and every id: Int {
    kept.get(id) == spans.get(id) or (not kept.has(id) and dangles(spans, id, depth))
  }
}

spec fn lacks_just(before: Spans, after: Spans, id: Int) -> Bool {
  not after.has(id) and every other: Int { other == id or after.get(other) == before.get(other) }
}

proof fn one_tie_is_a_cut_end(spans: Spans, id: Int, tip: End) {
  require spans.has(id) and spans[id].touches(tip)
  claim is_cut_end(spans, id, tip) == (tip is :knot(_) and ties_at(spans, tip) == 1)
}

proof fn dangles_deeper(spans: Spans, id: Int, depth: Int) {
  claim if dangles(spans, id, depth) { dangles(spans, id, depth + 1) }
  decreases max(depth, 0)

  if depth > 0 {
    prove every other: Int {
      if dangles(spans, other, depth - 1) { dangles(spans, other, depth) }
    } by {
      dangles_deeper(spans, other, depth - 1)
    }
  }
}

proof fn peeling_goes_deeper(spans: Spans, before: Spans, after: Spans, id: Int, depth: Int) {
  require is_peeled(spans, before, depth)
    and has_cut_end(before, id)
    and lacks_just(before, after, id)
  claim is_peeled(spans, after, depth + 1)

  prove every other: Int {
    if dangles(spans, other, depth) { dangles(spans, other, depth + 1) }
  } by {
    dangles_deeper(spans, other, depth)
  }
}

proof fn nothing_kept_dangles(spans: Spans, kept: Spans, depth: Int) {
  require every id, span in kept { spans.get(id) == span and not has_cut_end(kept, id) }
  claim every id, _ in kept { not dangles(spans, id, depth) }
  decreases max(depth, 0)

  if depth > 0 { nothing_kept_dangles(spans, kept, depth - 1) }
}

proof fn peeling_is_done(spans: Spans, kept: Spans, depth: Int) {
  require is_peeled(spans, kept, depth)
  require every id, _ in kept { not has_cut_end(kept, id) }
  claim every id: Int {
    kept.get(id) == if is_loose(spans, id) { none } else { spans.get(id) }
  }

  prove every walk: Walk {
    every id, _ in kept { not dangles(spans, id, walk.steps) }
  } by {
    nothing_kept_dangles(spans, kept, walk.steps)
  }
}

// A walk that goes out to a cut end has to come straight back.
proof fn walks_avoid_cut_end(before: Spans, after: Spans, id: Int, tip: End, steps: Int) {
  require is_cut_end(before, id, tip) and lacks_just(before, after, id)

  spec root = if before[id].from == tip { before[id].to } else { before[id].from }
  claim every end: End {
    if reaches_branch(before, end, steps) {
      reaches_branch(after, if end == tip { root } else { end }, steps)
    }
  }

  decreases max(steps, 0)

  if steps > 0 {
    walks_avoid_cut_end(before, after, id, tip, steps - 1)
    longer_walks_reach(after, root, steps - 1)
  }
}

proof fn peeling_drops_nothing(before: Spans, after: Spans, id: Int) {
  require has_cut_end(before, id) and lacks_just(before, after, id)
  claim if is_all_attached(before) { is_all_attached(after) }

  spec tip = if is_cut_end(before, id, before[id].from) { before[id].from } else { before[id].to }
  prove every walk: Walk {
    every _, span in after {
      if reaches_branch(before, span.from, walk.steps) {
        reaches_branch(after, span.from, walk.steps)
      }
    }
  } by {
    walks_avoid_cut_end(before, after, id, tip, walk.steps)
  }
}

proof fn dangling_ignores_silk(before: Spans, after: Spans, depth: Int) {
  require are_tied_alike(before, after)
  claim every id: Int { dangles(before, id, depth) == dangles(after, id, depth) }
  decreases max(depth, 0)

  if depth > 0 { dangling_ignores_silk(before, after, depth - 1) }
}

pub proof fn looseness_ignores_silk(before: Spans, after: Spans) {
  require are_tied_alike(before, after)
  claim every id: Int { is_loose(before, id) == is_loose(after, id) }

  prove every walk: Walk {
    every id: Int {
      dangles(before, id, walk.steps) == dangles(after, id, walk.steps)
    }
  } by {
    dangling_ignores_silk(before, after, walk.steps)
  }
}
