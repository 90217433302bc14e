// Why adding, tying and retuning leave every path to a branch in place.
part of web

spec fn are_linked(spans: Spans, from: End, to: End) -> Bool {
  any _, span in spans { span.from == from and span.to == to }
}

// Whatever a span linked before is still linked, by one span or by two.
spec fn keeps_links(before: Spans, after: Spans) -> Bool {
  every _, span in before {
    are_linked(after, span.from, span.to) or any _, first in after {
      first.from == span.from and are_linked(after, first.to, span.to)
    }
  }
}

proof fn walks_survive(before: Spans, after: Spans, end: End, steps: Int) {
  require keeps_links(before, after)
  claim if reaches_branch(before, end, steps) { reaches_branch(after, end, 2 * steps) }
  decreases max(steps, 0)

  if steps > 0 {
    prove every next: End {
      if reaches_branch(before, next, steps - 1) { reaches_branch(after, next, 2 * steps - 2) }
    } by {
      walks_survive(before, after, next, steps - 1)
    }

    prove every _, span in after {
      (if reaches_branch(after, span.from, 2 * steps - 2) {
        reaches_branch(after, span.to, 2 * steps - 1)
      })
        and (if reaches_branch(after, span.to, 2 * steps - 2) {
          reaches_branch(after, span.from, 2 * steps - 1)
        })
    }

    longer_walks_reach(after, end, 2 * steps - 1)
  }
}

proof fn paths_survive(before: Spans, after: Spans) {
  require keeps_links(before, after)
  claim every end: End {
    if has_path_to_branch(before, end) { has_path_to_branch(after, end) }
  }

  prove every end: End {
    if has_path_to_branch(before, end) { has_path_to_branch(after, end) }
  } by {
    prove every walk: Walk {
      if walk.steps >= 0 and reaches_branch(before, end, walk.steps) {
        has_path_to_branch(after, end)
      }
    } by {
      walks_survive(before, after, end, walk.steps)
    }
  }
}
