// With only a few places, spans often share one. Place 0 is on a branch, and the rest are knots.
type Place = Int where 0 <= it <= 8

fn end_at(place: Place) -> End {
  if place == 0 { :perch(Perch { branch: :left_top, percent: 50 }) } else { :knot(place) }
}

test "a span is attached just if merging the groups of tied places brings it to the branch" (
  pairs: List<(Place, Place)>,
) {
  var spans = Spans(), groups = List.filled_by(9, place => place)
  for id, (from, to) in pairs {
    spans[id] = Span { from: end_at(from), to: end_at(to), silk: 1000 }
    (merged, kept) = (groups[from], groups[to])
    groups = groups.map(group => if group == merged { kept } else { group })
  }

  (attached, adrift) = attached_and_adrift(spans)
  for id, (from, _) in pairs {
    expect attached.has(id) == (groups[from] == groups[0])
    expect adrift.has(id) != attached.has(id)
  }
}
