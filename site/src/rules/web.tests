import ./trees { Perch }

const left = End.perch(Perch { branch: :left_top, percent: 100 })
const right = End.perch(Perch { branch: :right_top, percent: 100 })
const below = End.perch(Perch { branch: :left_bottom, percent: 100 })

test "tying onto a thread makes two spans of it, and the new thread hangs from their knot" {
  var web = Web()
  bridge = web.add(Span { from: left, to: right, silk: 300 })
  knot = End.knot(web.tie(bridge, 100).knot)
  _ = web.add(Span { from: knot, to: below, silk: 500 })
  expect web.spans.values() == [
    Span { from: left, to: knot, silk: 100 },
    Span { from: knot, to: right, silk: 200 },
    Span { from: knot, to: below, silk: 500 },
  ]
}

expect Web().can_hold(left) and not Web().can_hold(:knot(0))
