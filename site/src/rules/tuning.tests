import ./harp { Harp }
import ./helpers { bridge, expect_a_whole_tuning, notes_at_rest, read }
import ./webs

// The bridge goes slack below 33.61 Hz. C1 is 32.7 Hz, and D1 is 36.7 Hz.
test "a span that would be slack on its nearest note takes the next, even if it's on the edge" {
  var harp = bridge()
  harp.haul_to(Map.of_pairs([(0, each(33.59, 33.63, 34.5))]))
  harp.tune(:moonrise)
  expect notes_at_rest(harp) == ["D1"]
}

// Two threads hang side by side, and the second has a knot in it. They share the weight of a rope,
// which is only just enough to keep both taut. The arguments are the three spans' silk.
fn sharing_a_weight(first: Int, above_knot: Int, below_knot: Int) -> Harp {
  read("moonrise_1.100-0-{first}_1.100-7-{above_knot}_7-0-{below_knot}{webs.rope(6, 20_000)}")
}

test "a span leaves its nearest note to keep another taut" {
  var harp = sharing_a_weight(152_000, 69_000, 82_890)
  expect notes_at_rest(harp) == ["C3 +39", "E4 +29", "B3"]
  expect_a_whole_tuning(harp, :moonrise)
  harp.tune(:moonrise)
  expect notes_at_rest(harp) == ["C3", "G4", "A3"]
}

test "the span that has to give way may be on the far side of a slack one" {
  (harp, scale) = each(
    (sharing_a_weight(195_240, 5938, 189_840), Scale.blossom),
    (sharing_a_weight(63_000, 1000, 61_910), Scale.moonrise),
  )
  expect harp.pitches().keys() == [0, 1]
  expect_a_whole_tuning(harp, scale)
}

// The stub's tension is a quarter of a percent over the least, or as much under.
test "a span that's stuck on the edge of slack doesn't keep the others from being tuned" {
  (silk, stub) = each((223_245, "G10 "), (223_253, ""))
  var harp = read(webs.stuck_stub(silk))
  expect notes_at_rest(harp).join(" ") == "{stub}G4"
  harp.tune(:mist)
  expect notes_at_rest(harp).join(" ") == "{stub}F♯4"
}

test "a span goes back to its bead's note, or to the note that stands in for it" {
  var harp = read("{webs.bridge}-57")
  expect notes_at_rest(harp) == ["D3"] and harp.out_of_tune(:moonrise) == 1
  for (scale, name) in [
    (Scale.moonrise, "A3"),
    (:midnight, "B♭3"),
    (:mist, "A♭3"),
    (:moonrise, "A3"),
  ] {
    harp.tune(scale)
    expect notes_at_rest(harp) == [name] and harp.settled().out_of_tune(scale) == 0
    expect harp.web.spans[0].bead == 57
  }
}

test "a span that would be slack on its bead's note takes another, and keeps the bead" {
  var harp = read("{webs.bridge}-24")
  harp.tune(:moonrise)
  expect notes_at_rest(harp) == ["D1"] and harp.settled().out_of_tune(:moonrise) == 1
  expect harp.web.spans[0].bead == 24
}

test "a slack span with a bead is left as it is" {
  before = read("{webs.one_slack}-57")
  var harp = copy before
  harp.tune(:moonrise)
  expect harp.web == before.web and harp.out_of_tune(:moonrise) == 0
}

// On A3 the first span takes the whole weight, unless the other two rise by several notes.
test "spans without beads give way to one that has a bead" {
  var harp = sharing_a_weight(152_000, 69_000, 82_890)
  harp.set_bead(0, 57)
  harp.tune(:moonrise)
  expect notes_at_rest(harp) == ["A3", "G4", "D5"]
}

// No notes would keep the other two taut beside A9.
test "a span whose bead's note would silence others is tuned as if it had no bead" {
  var harp = sharing_a_weight(152_000, 69_000, 82_890)
  harp.set_bead(0, 129)
  harp.tune(:moonrise)
  expect notes_at_rest(harp) == ["C3", "G4", "A3"] and harp.web.spans[0].bead == 129
}

test "so is one that would be slack on its bead's note, in a web that Tune can't finish" {
  var harp = read("{webs.stuck_stub(223_245)}-12")
  harp.tune(:mist)
  expect notes_at_rest(harp) == ["G10", "F♯4"]
}
