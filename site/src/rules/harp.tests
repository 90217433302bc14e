import ./helpers { bridge, is_all_but_slack, notes_at_rest, read, sung_by, tip, wait_for_rest }
import ./moves { Moves, made_by, make_move, spot_for }
import ./piece { Piece }
import ./trees { Perch }
import ./webs

// 595 units at a tension of 0.2 would sound 150 Hz, and the nearest note of the scale is 147 Hz.
expect notes_at_rest(bridge()) == ["D3"]

test "a thread between other branches flattens the first, because the trees lean in" {
  var harp = bridge()
  _ = harp.spin(tip(:left_top), tip(:right_top), :moonrise)
  expect harp.settled().pitches()[0] < bridge().pitches()[0] - 0.1
}

test "a thread that's tied onto another settles on its note, and tightens both halves" {
  var harp = bridge()
  id = harp.spin(:along(0, 0.5), tip(:left_bottom), :moonrise)
  pitches = harp.settled().pitches()
  expect pitches.size == 3 and notes.name_of(pitches[id]) == "G3"

  // At the old tension each half would be D4, which is 294 Hz. They're over a semitone above that.
  expect pitches.all((other, hertz) => other == id or hertz > 312.0)
}

test "cutting a stem lets the halves that it was tied to down to about an octave above the whole" {
  var harp = bridge()
  id = harp.spin(:along(0, 0.5), tip(:left_bottom), :moonrise)
  harp = harp.settled()
  expect harp.cut(id, 0.5).is_empty()
  expect harp.pitches().size == 2
  expect harp.web.spans.size == 4 and notes_at_rest(harp) == ["D4", "D4"]
}

test "a cut divides the silk where the blade is, and leaves both cut ends there" {
  var harp = bridge()
  (silk, blade) = (harp.web.spans[0].silk, harp.position(:along(0, 0.25)))
  expect harp.cut(0, 0.25).is_empty()
  [left, right] = harp.web.spans.values() else panic("a cut makes two halves")
  expect left.silk == silk / 4
  expect harp.pose.position(left.to) == blade and harp.pose.position(right.from) == blade
}

fn beads(harp: Harp) -> List<Note> { harp.web.spans.filter_map((_, span) => span.bead) }

test "a bead goes when its span is tied onto or cut, but not when a thread is tied to its end" {
  var harp = bridge()
  harp.set_bead(0, 50)
  stem = harp.spin(:along(0, 0.5), tip(:left_bottom), :moonrise)
  expect beads(harp) == []
  harp.set_bead(stem, 55)
  _ = harp.spin(:end(harp.web.spans[stem].from), tip(:right_bottom), :moonrise)
  expect beads(harp) == [55]
  _ = harp.cut(stem, 0.5)
  expect beads(harp) == []
}

test "a bead weighs nothing" {
  var harp = bridge()
  harp.set_bead(0, 50)
  expect harp.settled().pose == bridge().settled().pose
}

test "pulling a branch away raises the pitch, and pushing it in silences the span" {
  var harp = bridge()
  _ = harp.advance(Map.of_pairs([(:left_upper, Vector { x: -50.0 })]), 1.0)
  expect harp.pitches()[0] > 190.0
  _ = harp.advance(Map.of_pairs([(:left_upper, Vector { x: 70.0 })]), 1.0)
  expect harp.pitch(0) is none
}

test "threads that make no sense are refused" {
  var harp = bridge()
  middle = Spot.end(:perch(Perch { branch: :left_upper, percent: 50 }))
  expect harp.spin(middle, tip(:left_upper), :moonrise) fails :same_branch
  expect harp.spin(middle, middle, :moonrise) fails :too_short
  expect harp.spin(middle, :along(7, 0.5), :moonrise) fails :nothing_there
  expect harp.spin(:along(0, 0.2), :along(0, 0.8), :moonrise) fails :already_spun
  expect harp.spin(tip(:right_upper), tip(:left_upper), :moonrise) fails :already_spun
}

test "a web takes its 240th span, and no more" {
  var harp = read(webs.repeated(webs.one_slack, 238))
  expect harp.spin(:along(0, 0.2), :along(1, 0.8), :moonrise) fails :too_many
  _ = harp.spin(:along(0, 0.2), tip(:left_top), :moonrise)
  expect harp.web.spans.size == 240
  expect harp.spin(tip(:left_top), tip(:right_top), :moonrise) fails :too_many
}

test "a thread can be as short as 30 units, and its knot starts where it was tied" {
  var harp = bridge()
  perch = Spot.end(:perch(Perch { branch: :left_upper, percent: 99 }))
  (near, far) = (Spot.along(0, 0.044), Spot.along(0, 0.048))
  expect harp.position(perch).distance_to(harp.position(near)).is_near(29.0, 1.0)
  expect harp.spin(perch, near, :moonrise) fails :too_short

  place = harp.position(far)
  expect harp.position(perch).distance_to(place).is_near(31.0, 1.0)
  id = harp.spin(perch, far, :moonrise)
  expect harp.pose.position(harp.web.spans[id].to) == place
}

test "whatever is spun and cut, the web comes to rest" (moves: Moves) {
  set_time_limit(180s)
  var harp = bridge()
  for move in moves {
    make_move(edit harp, move)
    expect harp.loose == harp.web.loose_spans()
  }

  saved = Piece { harp, scale: :moonrise }.to_text()
  expect Piece.parse(saved)?.harp.web.spans.size == harp.web.spans.size
  wait_for_rest(edit harp)
}

test "a tie at the very end of a span leaves a span with no silk, and still comes to rest" {
  var harp =
    made_by([:spin(:on_span(0, 0), :on_branch(Perch { branch: :left_trunk, percent: 88 }))])
  expect harp.advance(Grips(), 10.0)
}

test "a thread lands on its note even when what it's tied to is slow to come to rest" {
  // A rope of forty knots dangles from knot 0, which hangs at (450, 416).
  var harp = read("moonrise_1.100-0-300000{webs.rope(40, 6000)}")
  wait_for_rest(edit harp)
  id = harp.spin(:end(:knot(0)), tip(:right_upper), :moonrise)
  wait_for_rest(edit harp)

  // 470 units at a tension of 0.177 would sound 179 Hz, which is just nearer E3 than G3.
  expect sung_by(harp, id) == "E3"
}

fn is_on_wood_or_taut_silk(harp: Harp, spot: Spot) -> Bool {
  match spot {
    :end(:perch(_)) => true
    :end(knot) => harp.pitches().any((id, _) => harp.web.spans[id].touches(knot))
    :along(id, _) => harp.pitches().has(id)
  }
}

// Spins a thread, and compares what it sings at rest with what it promised.
fn expect_a_true_promise(take harp: Harp, from: Spot, to: Spot, scale: Scale) {
  if harp.refusal(from, to) is not none { return }
  resting = harp.settled()
  promise = harp.promise(resting, from, to, scale)
  id = harp.spin(from, to, scale)
  wait_for_rest(edit harp)
  if promise is some(hertz) {
    expect sung_by(harp, id) == notes.name_of(hertz)
  } else if [from, to].all(spot => is_on_wood_or_taut_silk(resting, spot)) {
    expect is_all_but_slack(harp, id)
  }
}

test "whatever is spun and cut, each new thread sings the note that it promised" (
  moves: Moves,
  scale: Scale,
) {
  set_time_limit(180s)
  var harp = bridge()
  for move in moves {
    if move is :spin(a, b) {
      expect_a_true_promise(copy harp, spot_for(harp, a), spot_for(harp, b), scale)
    }

    make_move(edit harp, move)
  }
}

// At 35 Hz these threads are barely taut, and at 55 Hz they're firm. They cross at about 0.59 of
// the first and 0.46 of the second.
test "a short thread between two others sings the note that it promised, however easily they give way" {
  var harp = bridge()
  second = harp.spin(tip(:left_top), tip(:right_lower), :moonrise)
  hertz = each(35.0, 40.0, 45.0, 55.0)
  harp.haul_to(Map.of_pairs([(0, hertz), (second, hertz)]))
  wait_for_rest(edit harp)
  for a in 45..59 {
    for b in 32..46 {
      (from, to) = (Spot.along(0, F64(a) / 100.0), Spot.along(second, F64(b) / 100.0))
      expect_a_true_promise(copy harp, from, to, :moonrise)
    }
  }
}
