import ./trees { Perch }

const left = End.perch(Perch { branch: :left_top, percent: 100 })
const right = End.perch(Perch { branch: :right_top, percent: 100 })
const below = End.perch(Perch { branch: :left_bottom, percent: 100 })

test "tying onto a thread makes two spans of it, and the new thread hangs from their knot" {
  var web = Web()
  bridge = web.add(Span { from: left, to: right, silk: 300 })
  knot = End.knot(web.tie(bridge, 100).knot)
  _ = web.add(Span { from: knot, to: below, silk: 500 })
  expect web.spans.values() == [
    Span { from: left, to: knot, silk: 100 },
    Span { from: knot, to: right, silk: 200 },
    Span { from: knot, to: below, silk: 500 },
  ]
}

expect Web().can_hold(left) and not Web().can_hold(:knot(0))

test "both halves of a cut thread stay on their branches, until they're tidied away" {
  var web = Web()
  cut = web.cut(web.add(Span { from: left, to: right, silk: 300 }), 100)
  expect cut.fallen.is_empty()
  expect web.spans.map((_, span) => span.silk) == [100, 200]
  expect web.loose_spans().size == 2
  web.remove_loose_spans()
  expect web.spans.is_empty()
}

test "a loop stays while one thread holds it, and falls when that's cut too" {
  var web = Web()
  near = web.tie(web.add(Span { from: left, to: right, silk: 600 }), 100)
  far = web.tie(near.second, 300)
  _ = web.add(Span { from: :knot(near.knot), to: :knot(far.knot), silk: 333 })
  expect web.cut(near.first, 40).fallen.is_empty()
  expect web.loose_spans().map(id => web.spans[id].silk).sorted() == [40, 60]

  fallen = web.cut(far.second, 50).fallen
  expect fallen.map((_, span) => span.silk).sorted() == [50, 60, 300, 333]
  expect web.spans.map((_, span) => span.silk).sorted() == [40, 150]
}

test "tidying takes a whole dangling chain, and leaves the thread that it hung from" {
  var web = Web()
  tie = web.tie(web.add(Span { from: left, to: right, silk: 300 }), 100)
  chain = web.tie(web.add(Span { from: :knot(tie.knot), to: below, silk: 900 }), 400)
  _ = web.cut(chain.second, 10)
  web.remove_loose_spans()
  expect web.spans.keys().sorted() == [tie.first, tie.second]
}
