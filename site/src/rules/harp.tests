import ./helpers {
  notes_at_rest, read, sung_by, bridge, expect_a_safe_tuning, expect_a_true_press,
  expect_a_whole_tuning, is_all_but_slack, tip, wait_for_rest,
}
import ./piece { Piece }
import ./reeling
import ./taking_in
import ./trees { Percent, Perch }
import ./webs

// 595 units at a tension of 0.2 would sound 150 Hz, and the nearest note of the scale is 147 Hz.
expect notes_at_rest(bridge()) == ["D3"]

test "a thread between other branches flattens the first, because the trees lean in" {
  var harp = bridge()
  _ = harp.spin(tip(:left_top), tip(:right_top), :moonrise)
  expect harp.settled().pitches()[0] < bridge().pitches()[0] - 0.1
}

test "a thread that's tied onto another settles on its note, and tightens both halves" {
  var harp = bridge()
  id = harp.spin(:along(0, 0.5), tip(:left_bottom), :moonrise)
  pitches = harp.settled().pitches()
  expect pitches.size == 3 and notes.name_of(pitches[id]) == "G3"

  // At the old tension each half would be D4, which is 294 Hz. They're over a semitone above that.
  expect pitches.all((other, hertz) => other == id or hertz > 312.0)
}

test "cutting that thread lets the halves down to about an octave above the whole" {
  var harp = bridge()
  id = harp.spin(:along(0, 0.5), tip(:left_bottom), :moonrise)
  harp = harp.settled()
  expect harp.cut(id, 0.5).is_empty()
  expect harp.pitches().size == 2
  expect harp.web.spans.size == 4 and notes_at_rest(harp) == ["D4", "D4"]
}

test "a cut divides the silk where the blade is, and leaves both cut ends there" {
  var harp = bridge()
  (silk, blade) = (harp.web.spans[0].silk, harp.position(:along(0, 0.25)))
  expect harp.cut(0, 0.25).is_empty()
  [left, right] = harp.web.spans.values() else panic("a cut makes two halves")
  expect left.silk == silk / 4
  expect harp.pose.position(left.to) == blade and harp.pose.position(right.from) == blade
}

fn beads(harp: Harp) -> List<Note> { harp.web.spans.filter_map((_, span) => span.bead) }

test "a bead goes when its span is tied onto or cut, but not when a thread is tied to its end" {
  var harp = bridge()
  harp.set_bead(0, 50)
  stem = harp.spin(:along(0, 0.5), tip(:left_bottom), :moonrise)
  expect beads(harp) == []
  harp.set_bead(stem, 55)
  _ = harp.spin(:end(harp.web.spans[stem].from), tip(:right_bottom), :moonrise)
  expect beads(harp) == [55]
  _ = harp.cut(stem, 0.5)
  expect beads(harp) == []
}

test "a bead weighs nothing" {
  var harp = bridge()
  harp.set_bead(0, 50)
  expect harp.settled().pose == bridge().settled().pose
}

test "pulling a branch away raises the pitch, and pushing it in silences the span" {
  var harp = bridge()
  _ = harp.advance(Map.of_pairs([(:left_upper, Vector { x: -50.0 })]), 1.0)
  expect harp.pitches()[0] > 190.0
  _ = harp.advance(Map.of_pairs([(:left_upper, Vector { x: 70.0 })]), 1.0)
  expect harp.pitch(0) is none
}

test "threads that make no sense are refused" {
  var harp = bridge()
  middle = Spot.end(:perch(Perch { branch: :left_upper, percent: 50 }))
  expect harp.spin(middle, tip(:left_upper), :moonrise) fails :same_branch
  expect harp.spin(middle, middle, :moonrise) fails :too_short
  expect harp.spin(middle, :along(7, 0.5), :moonrise) fails :nothing_there
  expect harp.spin(:along(0, 0.2), :along(0, 0.8), :moonrise) fails :already_spun
  expect harp.spin(tip(:right_upper), tip(:left_upper), :moonrise) fails :already_spun
}

test "a web takes its 240th span, and no more" {
  var harp = read(webs.repeated(webs.one_slack, 238))
  expect harp.spin(:along(0, 0.2), :along(1, 0.8), :moonrise) fails :too_many
  _ = harp.spin(:along(0, 0.2), tip(:left_top), :moonrise)
  expect harp.web.spans.size == 240
  expect harp.spin(tip(:left_top), tip(:right_top), :moonrise) fails :too_many
}

test "a thread can be as short as 30 units, and its knot starts where it was tied" {
  var harp = bridge()
  perch = Spot.end(:perch(Perch { branch: :left_upper, percent: 99 }))
  (near, far) = (Spot.along(0, 0.044), Spot.along(0, 0.048))
  expect harp.position(perch).distance_to(harp.position(near)).is_near(29.0, 1.0)
  expect harp.spin(perch, near, :moonrise) fails :too_short

  place = harp.position(far)
  expect harp.position(perch).distance_to(place).is_near(31.0, 1.0)
  id = harp.spin(perch, far, :moonrise)
  expect harp.pose.position(harp.web.spans[id].to) == place
}

type Place = on_branch(Perch) | on_span(u8, Percent) | on_end(u8)
type Move = spin(Place, Place) | cut(u8, Percent) | wait

type Moves = List<Move> where it.size <= 16

fn spot_for(harp: Harp, place: Place) -> Spot {
  spans = harp.web.spans
  match place {
    :on_branch(perch) => :end(:perch(perch))
    _ if spans.is_empty() => tip(:right_top)
    :on_span(n, percent) => :along(spans.key_at(Int(n) % spans.size), F64(percent) / 100.0)
    :on_end(n) => :end(spans.value_at(Int(n) % spans.size).to)
  }
}

fn make_move(edit harp: Harp, move: Move) {
  match move {
    :spin(a, b) => {
      (from, to, count) = (spot_for(harp, a), spot_for(harp, b), harp.web.spans.size)
      _ = harp.spin(from, to, :moonrise) catch _ { return }
      expect harp.web.spans.size == count + 1 + [from, to].count(spot => spot is :along(_, _))
    }
    :cut(n, percent) => if spot_for(harp, :on_span(n, percent)) is :along(id, share) {
      _ = harp.cut(id, share)
    }
    :wait => _ = harp.advance(Grips(), 0.2)
  }
}

test "whatever is spun and cut, the web comes to rest" (moves: Moves) {
  set_time_limit(180s)
  var harp = bridge()
  for move in moves {
    make_move(edit harp, move)
    expect harp.loose == harp.web.loose_spans()
  }

  saved = Piece { harp, scale: :moonrise }.to_text()
  expect Piece.parse(saved)?.harp.web.spans.size == harp.web.spans.size
  wait_for_rest(edit harp)
}

// The spans in order, with the knots numbered as they're met, since a link has its own numbers.
fn renumbered(harp: Harp) -> List<Span> {
  var numbers = Map<Int, Int>(), spans = harp.web.spans.values()
  for edit span in spans {
    if span.from is :knot(knot) { span.from = :knot(numbers.get_or_insert(knot, numbers.size)) }
    if span.to is :knot(knot) { span.to = :knot(numbers.get_or_insert(knot, numbers.size)) }
  }

  spans
}

test "whatever is spun, cut and tidied, its link has the same ties and silk" (
  moves: Moves,
  is_tidied: Bool,
) {
  set_time_limit(180s)
  var harp = bridge()
  for move in moves { make_move(edit harp, move) }
  if is_tidied { harp.tidy() }
  text = Piece { harp, scale: :mist }.to_text()
  reopened = Piece.parse(text)
  expect reopened.map(piece => renumbered(piece.harp)) == renumbered(harp)

  // The page tells one web from another by its text.
  expect reopened?.to_text() == text
}

test "a tie at the very end of a span leaves a span with no silk, and still comes to rest" {
  var harp = bridge()
  make_move(
    edit harp,
    :spin(:on_span(0, 0), :on_branch(Perch { branch: :left_trunk, percent: 88 })),
  )
  expect harp.advance(Grips(), 10.0)
}

test "a thread lands on its note even when what it's tied to is slow to come to rest" {
  // A rope of forty knots dangles from knot 0, which hangs at (450, 416).
  var harp = read("moonrise_1.100-0-300000{webs.rope(40, 6000)}")
  wait_for_rest(edit harp)
  id = harp.spin(:end(:knot(0)), tip(:right_upper), :moonrise)
  wait_for_rest(edit harp)

  // 470 units at a tension of 0.177 would sound 179 Hz, which is just nearer E3 than G3.
  expect sung_by(harp, id) == "E3"
}

fn is_on_wood_or_taut_silk(harp: Harp, spot: Spot) -> Bool {
  match spot {
    :end(:perch(_)) => true
    :end(knot) => harp.pitches().any((id, _) => harp.web.spans[id].touches(knot))
    :along(id, _) => harp.pitches().has(id)
  }
}

// Spins a thread, and compares what it sings at rest with what it promised.
fn expect_a_true_promise(take harp: Harp, from: Spot, to: Spot, scale: Scale) {
  if harp.refusal(from, to) is not none { return }
  resting = harp.settled()
  promise = harp.promise(resting, from, to, scale)
  id = harp.spin(from, to, scale)
  wait_for_rest(edit harp)
  if promise is some(hertz) {
    expect sung_by(harp, id) == notes.name_of(hertz)
  } else if [from, to].all(spot => is_on_wood_or_taut_silk(resting, spot)) {
    expect is_all_but_slack(harp, id)
  }
}

test "whatever is spun and cut, each new thread sings the note that it promised" (
  moves: Moves,
  scale: Scale,
) {
  set_time_limit(180s)
  var harp = bridge()
  for move in moves {
    if move is :spin(a, b) {
      expect_a_true_promise(copy harp, spot_for(harp, a), spot_for(harp, b), scale)
    }

    make_move(edit harp, move)
  }
}

// At 35 Hz these threads are barely taut, and at 55 Hz they're firm. They cross at about 0.59 of
// the first and 0.46 of the second.
test "so does a short thread between two others, however easily they give way" {
  var harp = bridge()
  second = harp.spin(tip(:left_top), tip(:right_lower), :moonrise)
  hertz = each(35.0, 40.0, 45.0, 55.0)
  harp.haul_to(Map.of_pairs([(0, hertz), (second, hertz)]))
  wait_for_rest(edit harp)
  for a in 45..59 {
    for b in 32..46 {
      (from, to) = (Spot.along(0, F64(a) / 100.0), Spot.along(second, F64(b) / 100.0))
      expect_a_true_promise(copy harp, from, to, :moonrise)
    }
  }
}

test "whatever is spun and cut, tuning keeps it sounding" (moves: Moves, scale: Scale) {
  set_time_limit(180s)
  var harp = bridge()
  for move in moves { make_move(edit harp, move) }
  wait_for_rest(edit harp)
  _ = expect_a_safe_tuning(harp, scale)
}

type Playable = Int where 36 <= it <= 108
type Beading = List<(u8, Playable)> where it.size <= 4

test "whatever beads it has, tuning keeps it sounding, and brings them back where it can" (
  moves: Moves,
  beading: Beading,
  scale: Scale,
) {
  set_time_limit(180s)
  var harp = bridge()
  for move in moves { make_move(edit harp, move) }
  for (n, note) in beading {
    if spot_for(harp, :on_span(n, 0)) is :along(id, _) { harp.set_bead(id, note) }
  }

  wait_for_rest(edit harp)
  _ = expect_a_safe_tuning(harp, scale)
}

test "a web that Tune can't finish is tuned as far as is safe" {
  moves: List<Move> = [
    :spin(:on_branch(Perch { branch: :right_top, percent: 1 }), :on_span(11, 30)),
    :spin(:on_span(25, 100), :on_branch(Perch { branch: :left_lower, percent: 92 })),
    :cut(2, 9),
    :cut(19, 100),
    :cut(3, 45),
    :cut(19, 53),
    :wait,
    :cut(9, 81),
    :spin(:on_span(4, 1), :on_end(15)),
    :cut(26, 1),
    :spin(:on_end(2), :on_span(28, 0)),
  ]
  var harp = bridge()
  for move in moves { make_move(edit harp, move) }
  wait_for_rest(edit harp)
  pitches = expect_a_safe_tuning(harp, :midnight).values()
  expect pitches.size == 3 and pitches.count(hertz => Scale.midnight.is_in_tune(hertz)) == 2
}

// Choosing the scale would pull a slack stub with no silk taut, and leave it at 25 kHz.
test "a press lets out a stub that it pulls taut, until it can be heard" {
  moves: List<Move> = [
    :cut(0, 0),
    :wait,
    :spin(:on_end(0), :on_span(1, 0)),
    :spin(:on_end(1), :on_span(0, 0)),
    :spin(:on_span(2, 0), :on_span(0, 40)),
  ]
  var harp = bridge()
  for move in moves { make_move(edit harp, move) }
  for n in [0, 2] { harp.set_bead(harp.web.spans.key_at(n), 36) }
  wait_for_rest(edit harp)
  expect_a_true_press(harp, :midnight)
  expect notes_at_rest(taking_in.press(harp, :midnight).harp).has("F9")
}

// Such a span's pitch is a shade under G10, and it can't be hauled the rest of the way.
test "tuning doesn't count on taking in a span that has no silk" {
  (root, shin) =
    (Perch { branch: :left_trunk, percent: 0 }, Perch { branch: :left_trunk, percent: 4 })
  var harp = bridge()
  make_move(edit harp, :spin(:on_branch(root), :on_span(0, 0)))
  make_move(edit harp, :spin(:on_end(0), :on_branch(shin)))
  make_move(edit harp, :spin(:on_branch(root), :on_end(17)))
  make_move(edit harp, :spin(:on_span(27, 0), :on_end(13)))
  wait_for_rest(edit harp)
  expect_a_whole_tuning(harp, :blossom)
}

test "a loose end that's twice as long as the scene is high comes to rest in the end" {
  var harp = bridge()
  make_move(
    edit harp,
    :spin(:on_branch(Perch { branch: :right_lower, percent: 0 }), :on_span(0, 1)),
  )
  make_move(edit harp, :spin(:on_span(8, 1), :on_branch(Perch { branch: :left_top, percent: 0 })))
  for cut in [Move.cut(0, 0), :cut(1, 1), :cut(2, 0)] { make_move(edit harp, cut) }
  wait_for_rest(edit harp)
  expect_a_whole_tuning(harp, :moonrise)
}

// Tries every note in turn, and gives those that the span can hold. `margin` widens the limits.
fn holdable(resting: Harp, id: Int, scale: Scale, margin: F64) -> List<Int> {
  List.filled_by(73, i => 36 + i).filter(note => {
    if not scale.has(note) or resting.loose.has(id) { return false }
    var trial = copy resting
    trial.haul_to(Map.of_pairs([(id, notes.hertz_of(note))]))
    span = trial.web.spans[id]
    length = trial.settled().pose.length(span)
    pitch.tension(length, span.rest()) * (1.0 + margin) >= 0.01005
      and length <= 2.0 * span.rest() * (1.0 + margin)
  })
}

test "whatever is spun and cut, a step goes to the next note that the span can hold" (
  moves: Moves,
  n: u8,
  direction: reeling.Direction,
  scale: Scale,
) {
  set_time_limit(180s)
  var harp = bridge()
  for move in moves { make_move(edit harp, move) }
  wait_for_rest(edit harp)
  :along(id, _) = spot_for(harp, :on_span(n, 0)) else return
  from = harp.pitch(id).map(notes.note_of) else 0.0
  all = holdable(harp, id, scale, 0.0)
  expected = match direction {
    :up => all.first_where(note => F64(note) > from + 0.08)
    :down => all.last_where(note => F64(note) < from - 0.08)
  }

  reeled = reeling.step(harp, id, direction, scale) catch _ {
    expect expected is none
    return
  }

  note = expected else panic("it holds no such note")

  // The page moves the web from where it was, and not from where the step left it.
  var shown = Harp(reeled.web, harp.pose)
  wait_for_rest(edit shown)
  expect sung_by(shown, id) == notes.name_of(notes.hertz_of(note))
  expect shown.web.spans[id].bead.map(bead => Int(bead)) == note
}

// One span is let out until it's slack. Where it's the only one, it's also reeled and tuned by
// hand.
test "whatever is spun, a press takes a slack span to the note of Reel's first step" (
  moves: Moves,
  n: u8,
  scale: Scale,
) {
  set_time_limit(180s)
  var harp = bridge()
  for move in moves.filter(move => move is not :cut(_, _)) { make_move(edit harp, move) }
  :along(id, _) = spot_for(harp, :on_span(n, 0)) else return
  var web = harp.web
  web.set_silk(id, 2 * web.spans[id].silk + 50_000)
  harp = Harp(web, harp.pose)
  harp.tune(scale)
  wait_for_rest(edit harp)
  if harp.slack_spans() != [id] or harp.out_of_tune(scale) > 0 { return }

  var by_hand = reeling.step(harp, id, :up, scale) catch _ { return }
  first = by_hand.pitches()[id]
  if not by_hand.slack_spans().is_empty() { return }
  by_hand.set_bead(id, none)
  by_hand.tune(scale)
  if not notes.sound_alike(by_hand.settled().pitches()[id], first) { return }
  expect sung_by(taking_in.press(harp, scale).harp, id) == notes.name_of(first)
}

test "whatever is spun, cut and beaded, a press does no harm, and its counts come true" (
  moves: Moves,
  beading: Beading,
  scale: Scale,
) {
  set_time_limit(180s)
  var harp = bridge()
  for move in moves { make_move(edit harp, move) }
  for (n, note) in beading {
    if spot_for(harp, :on_span(n, 0)) is :along(id, _) { harp.set_bead(id, note) }
  }

  wait_for_rest(edit harp)
  expect_a_true_press(harp, scale)
}
