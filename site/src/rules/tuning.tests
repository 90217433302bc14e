import ./helpers {
  bridge, cut_across, expect_a_true_tuning, expect_a_whole_tuning, is_all_taut_and_in_tune,
  notes_at_rest, read, tip,
}
import ./moves { Beading, Move, Moves, at_rest_after }
import ./patterns { Pattern }
import ./trees { Perch }
import ./vector { at }
import ./webs

// The bridge goes slack below 33.61 Hz. C1 is 32.7 Hz, and D1 is 36.7 Hz.
test "a span that would be slack on its nearest note takes the next, even if it's on the edge" {
  var harp = bridge()
  harp.haul_to(Map.of_pairs([(0, each(33.59, 33.63, 34.5))]))
  tune(edit harp, :moonrise)
  expect notes_at_rest(harp) == ["D1"]
}

// Two threads hang side by side, and the second has a knot in it. They share the weight of a rope,
// which is only just enough to keep both taut. The arguments are the three spans' silk.
fn sharing_a_weight(first: Int, above_knot: Int, below_knot: Int) -> Harp {
  read("moonrise_1.100-0-{first}_1.100-7-{above_knot}_7-0-{below_knot}{webs.rope(6, 20_000)}")
}

test "a span leaves its nearest note to keep another taut" {
  var harp = sharing_a_weight(152_000, 69_000, 82_890)
  expect notes_at_rest(harp) == ["C3 +39", "E4 +29", "B3"]
  expect_a_whole_tuning(harp, :moonrise)
  tune(edit harp, :moonrise)
  expect notes_at_rest(harp) == ["C3", "G4", "A3"]
}

test "the span that has to give way may be on the far side of a slack one" {
  (harp, scale) = each(
    (sharing_a_weight(195_240, 5938, 189_840), Scale.blossom),
    (sharing_a_weight(63_000, 1000, 61_910), Scale.moonrise),
  )
  expect harp.pitches().keys() == [0, 1]
  expect_a_whole_tuning(harp, scale)
}

// The stub's tension is a quarter of a percent over the least, or as much under.
test "a span that's stuck on the edge of slack doesn't keep the others from being tuned" {
  (silk, stub) = each((223_245, "G10 "), (223_253, ""))
  var harp = read(webs.stuck_stub(silk))
  expect notes_at_rest(harp).join(" ") == "{stub}G4"
  tune(edit harp, :mist)
  expect notes_at_rest(harp).join(" ") == "{stub}F♯4"
}

test "a span goes back to its bead's note, or to the note that stands in for it" {
  var harp = read("{webs.bridge}-57")
  expect notes_at_rest(harp) == ["D3"] and harp.out_of_tune(:moonrise) == 1
  for (scale, name) in [
    (Scale.moonrise, "A3"),
    (:midnight, "B♭3"),
    (:mist, "A♭3"),
    (:moonrise, "A3"),
  ] {
    tune(edit harp, scale)
    expect notes_at_rest(harp) == [name] and harp.settled().out_of_tune(scale) == 0
    expect harp.web.spans[0].bead == 57
  }
}

test "a span that would be slack on its bead's note takes another, and keeps the bead" {
  var harp = read("{webs.bridge}-24")
  tune(edit harp, :moonrise)
  expect notes_at_rest(harp) == ["D1"] and harp.settled().out_of_tune(:moonrise) == 1
  expect harp.web.spans[0].bead == 24
}

test "a slack span with a bead is left as it is" {
  before = read("{webs.one_slack}-57")
  var harp = copy before
  tune(edit harp, :moonrise)
  expect harp.web == before.web and harp.out_of_tune(:moonrise) == 0
}

// On A3 the first span takes the whole weight, unless the other two rise by several notes.
test "spans without beads give way to one that has a bead" {
  var harp = sharing_a_weight(152_000, 69_000, 82_890)
  harp.set_bead(0, 57)
  tune(edit harp, :moonrise)
  expect notes_at_rest(harp) == ["A3", "G4", "D5"]
}

// No notes would keep the other two taut beside A9.
test "a span whose bead's note would silence others is tuned as if it had no bead" {
  var harp = sharing_a_weight(152_000, 69_000, 82_890)
  harp.set_bead(0, 129)
  tune(edit harp, :moonrise)
  expect notes_at_rest(harp) == ["C3", "G4", "A3"] and harp.web.spans[0].bead == 129
}

test "in a web that Tune can't finish, a span that would be slack on its bead's note takes its nearest" {
  var harp = read("{webs.stuck_stub(223_245)}-12")
  tune(edit harp, :mist)
  expect notes_at_rest(harp) == ["G10", "F♯4"]
}

test "whatever is spun and cut, tuning keeps it sounding" (moves: Moves, scale: Scale) {
  set_time_limit(180s)
  harp = at_rest_after(moves)
  _ = expect_a_true_tuning(harp, scale)
}

test "whatever beads a web has, tuning keeps it sounding, and brings them back where it can" (
  moves: Moves,
  beading: Beading,
  scale: Scale,
) {
  set_time_limit(180s)
  harp = at_rest_after(moves, beading)
  _ = expect_a_true_tuning(harp, scale)
}

test "a web that Tune can't finish is tuned as far as silences no span" {
  moves: List<Move> = [
    :spin(:on_branch(Perch { branch: :right_top, percent: 1 }), :on_span(11, 30)),
    :spin(:on_span(25, 100), :on_branch(Perch { branch: :left_lower, percent: 92 })),
    :cut(2, 9),
    :cut(19, 100),
    :cut(3, 45),
    :cut(19, 53),
    :wait,
    :cut(9, 81),
    :spin(:on_span(4, 1), :on_end(15)),
    :cut(26, 1),
    :spin(:on_end(2), :on_span(28, 0)),
  ]
  harp = at_rest_after(moves)
  pitches = expect_a_true_tuning(harp, :midnight).values()
  expect pitches.size == 3 and pitches.count(hertz => Scale.midnight.is_in_tune(hertz)) == 2
}

// Such a span's pitch is a shade under G10, and it can't be hauled the rest of the way.
test "tuning doesn't count on taking in a span that has no silk" {
  (root, shin) =
    (Perch { branch: :left_trunk, percent: 0 }, Perch { branch: :left_trunk, percent: 4 })
  harp = at_rest_after([
    :spin(:on_branch(root), :on_span(0, 0)),
    :spin(:on_end(0), :on_branch(shin)),
    :spin(:on_branch(root), :on_end(17)),
    :spin(:on_span(27, 0), :on_end(13)),
  ])
  expect_a_whole_tuning(harp, :blossom)
}

test "a loose end that's twice as long as the scene is high comes to rest, and can be tuned" {
  harp = at_rest_after([
    :spin(:on_branch(Perch { branch: :right_lower, percent: 0 }), :on_span(0, 1)),
    :spin(:on_span(8, 1), :on_branch(Perch { branch: :left_top, percent: 0 })),
    :cut(0, 0),
    :cut(1, 1),
    :cut(2, 0),
  ])
  expect_a_whole_tuning(harp, :moonrise)
}

test "a new thread puts a web out of tune, and tuning brings it to any scale" {
  scale = each(Scale.moonrise, :midnight, :blossom, :mist)
  var harp = each(Pattern.orb, :rosette, :lyre).woven(:moonrise)

  // The tie is off the middle, since the halves of a tight string are its octave, and stay in tune.
  _ = harp.spin(:along(8, 0.45), tip(:right_upper), :moonrise)
  expect not is_all_taut_and_in_tune(harp.settled(), :moonrise)
  taut = harp.settled().pitches().keys()

  tune(edit harp, scale)
  tuned = harp.settled().pitches()
  expect tuned.all((_, hertz) => scale.is_in_tune(hertz))
  expect taut.all(id => tuned.has(id))
}

test "one tuning is enough for a web that's half cut down" {
  woven = each(Pattern.orb, :rosette).woven(:moonrise)
  var harp = cut_across(woven, at(860.0, 200.0), at(each(300.0, 500.0, 700.0), 690.0))
  scale = each(Scale.moonrise, :blossom)
  tune(edit harp, scale)
  expect harp.settled().pitches().count((_, hertz) => not scale.is_in_tune(hertz)) == 0
}

test "whichever span of a pattern is cut, tuning to any scale keeps the rest sounding" {
  set_time_limit(180s)
  woven = each(Pattern.orb, :rosette, :lyre).woven(:moonrise)
  scale = each(Scale.moonrise, :midnight, :blossom, :mist)
  for id, _ in woven.web.spans {
    var harp = copy woven
    _ = harp.cut(id, 0.5)
    expect_a_whole_tuning(harp.settled(), scale)
  }
}
