// Why two ties and a thread add up to a spin.
part of harp

// Whether every span that's new has an id that no span ever had.
spec fn has_fresh_ids(before: Web, after: Web) -> Bool {
  before.next_id <= after.next_id
    and every id, _ in after.spans { before.spans.has(id) or id >= before.next_id }
}

// Whether `after` is `before`, made ready for a thread to be tied to `end` at this spot.
spec fn is_tied(before: Web, after: Web, spot: Spot, end: End) -> Bool {
  spot.became(end, before, after)
    and after.spans.size == before.spans.size + spot.new_spans()
    and has_fresh_ids(before, after)
    and (every id, span in before.spans { spot.is_along(id) or after.spans.get(id) == span })
    and every other: End {
      after.can_hold(other) == (before.can_hold(other) or other == end)
    }
}

proof fn ties_make_a_spin(
  before: Web,
  tied_once: Web,
  tied_twice: Web,
  after: Web,
  from: Spot,
  to: Spot,
  id: Int,
) {
  require after.spans.has(id) and id >= tied_twice.next_id
  require after.spans.size == tied_twice.spans.size + 1
  require every other: Int {
    other == id or after.spans.get(other) == tied_twice.spans.get(other)
  }

  spec thread = after.spans[id]

  require thread.from != thread.to
  require if to is :along(span, _) { before.spans.has(span) and not from.is_along(span) }
  require is_tied(before, tied_once, from, thread.from)
  require is_tied(tied_once, tied_twice, to, thread.to)

  claim is_spun(before, after, from, to, id)

  prove from.became(thread.from, before, after)
  prove to.became(thread.to, before, after)
}
