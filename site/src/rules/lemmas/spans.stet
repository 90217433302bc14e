// Facts about paths, for the proofs in spans.stet and web.stet.
part of spans

pub proof fn walk_is_path(spans: Spans, end: End, walk: Walk) {
  claim if walk.steps >= 0 and reaches_branch(spans, end, walk.steps) {
    has_path_to_branch(spans, end)
  }
}

pub proof fn perch_has_path(spans: Spans, end: End) {
  claim if end is :perch(_) { has_path_to_branch(spans, end) }
}

pub proof fn longer_walks_reach(spans: Spans, end: End, steps: Int) {
  claim if reaches_branch(spans, end, steps) { reaches_branch(spans, end, steps + 1) }
  decreases max(steps, 0)

  if steps > 0 {
    prove every next: End {
      if reaches_branch(spans, next, steps - 1) { reaches_branch(spans, next, steps) }
    } by {
      longer_walks_reach(spans, next, steps - 1)
    }
  }
}

pub proof fn ends_share_a_path(spans: Spans, id: Int) {
  require spans.has(id)

  spec span = spans[id]
  claim has_path_to_branch(spans, span.from) == has_path_to_branch(spans, span.to)
  claim if span.from is :perch(_) or span.to is :perch(_) { has_path_to_branch(spans, span.from) }

  perch_has_path(spans, span.from)
  perch_has_path(spans, span.to)
  prove every walk: Walk {
    if walk.steps >= 0
        and (reaches_branch(spans, span.from, walk.steps)
          or reaches_branch(spans, span.to, walk.steps)) {
      has_path_to_branch(spans, span.from) and has_path_to_branch(spans, span.to)
    }
  } by {
    walk_is_path(spans, span.from, Walk { steps: walk.steps + 1 })
    walk_is_path(spans, span.to, Walk { steps: walk.steps + 1 })
  }
}

// If no span leads out of `held`, a walk from a branch stays in it, and so only uses attached
// spans.
proof fn walk_is_held(spans: Spans, held: Set<Int>, attached: Spans, end: End, steps: Int) {
  require every _, span in spans { span.from.is_held(held) == span.to.is_held(held) }
  require every id, span in spans {
    if span.from.is_held(held) { attached.get(id) == span }
  }

  claim if reaches_branch(spans, end, steps) {
    end.is_held(held) and reaches_branch(attached, end, steps)
  }

  decreases max(steps, 0)

  if steps > 0 {
    prove every next: End {
      if reaches_branch(spans, next, steps - 1) {
        next.is_held(held) and reaches_branch(attached, next, steps - 1)
      }
    } by {
      walk_is_held(spans, held, attached, next, steps - 1)
    }
  }
}

proof fn path_is_held(spans: Spans, held: Set<Int>, attached: Spans, end: End) {
  require every _, span in spans { span.from.is_held(held) == span.to.is_held(held) }
  require every id, span in spans {
    if span.from.is_held(held) { attached.get(id) == span }
  }

  require every knot in held { has_path_to_branch(spans, :knot(knot)) }
  claim has_path_to_branch(spans, end) == end.is_held(held)
  claim if end.is_held(held) { has_path_to_branch(attached, end) }

  prove every walk: Walk {
    if reaches_branch(spans, end, walk.steps) {
      end.is_held(held) and reaches_branch(attached, end, walk.steps)
    }
  } by {
    walk_is_held(spans, held, attached, end, walk.steps)
  }
}

proof fn held_or_not(entries: [MapEntry<Int, Span>], held: Set<Int>) {
  claim entries.size
    == entries.count(entry => entry.value.from.is_held(held))
      + entries.count(entry => not entry.value.from.is_held(held))
}
