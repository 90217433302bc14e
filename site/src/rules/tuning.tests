import ./harp { Harp }
import ./helpers { bridge, expect_a_whole_tuning }
import ./piece { Piece }

fn names(harp: Harp) -> List<Text> { harp.settled().pitches().values().map(notes.name_of) }

// The bridge goes slack below 33.61 Hz. C1 is 32.7 Hz, and D1 is 36.7 Hz.
test "a span that would be slack on its nearest note takes the next, even if it's on the edge" {
  var harp = bridge()
  harp.haul_to(Map.of_pairs([(0, each(33.59, 33.63, 34.5))]))
  harp.tune(:moonrise)
  expect names(harp) == ["D1"]
}

// Two threads hang side by side, and the second has a knot in it. They share the weight of a rope,
// which is only just enough to keep both taut. The arguments are the three spans' silk.
fn sharing_a_weight(first: Int, above_knot: Int, below_knot: Int) -> Harp {
  rope = List.filled_by(6, i => "_{i}-{i + 1}-20000").join("")
  text = "moonrise_1.100-0-{first}_1.100-7-{above_knot}_7-0-{below_knot}{rope}"
  Piece.parse(text)?.harp else panic("the rope is a web")
}

test "a span leaves its nearest note to keep another taut" {
  var harp = sharing_a_weight(152_000, 69_000, 82_890)
  expect names(harp) == ["C3 +39", "E4 +29", "B3"]
  expect_a_whole_tuning(harp, :moonrise)
  harp.tune(:moonrise)
  expect names(harp) == ["C3", "G4", "A3"]
}

test "the span that has to give way may be on the far side of a slack one" {
  (harp, scale) = each(
    (sharing_a_weight(195_240, 5938, 189_840), Scale.blossom),
    (sharing_a_weight(63_000, 1000, 61_910), Scale.moonrise),
  )
  expect harp.pitches().keys() == [0, 1]
  expect_a_whole_tuning(harp, scale)
}

// A stub with no silk is held by a thread that's too light to sound, so no note can tighten it. Its
// tension is a quarter of a percent over the least, or as much under. The other tree has an
// ordinary thread.
test "a span that's stuck on the edge of slack doesn't keep the others from being tuned" {
  (silk, stub) = each((223_245, "G10 "), (223_253, ""))
  text = "mist_2.100-0-0_0-3.100-{silk}_6.100-7.100-210000"
  var harp = Piece.parse(text)?.harp else panic("the threads are a web")
  expect names(harp).join(" ") == "{stub}G4"
  harp.tune(:mist)
  expect names(harp).join(" ") == "{stub}F♯4"
}

fn read(text: Str) -> Harp { Piece.parse(text)?.harp else panic("the text is a web") }

test "a span goes back to its bead's note, or to the note that stands in for it" {
  var harp = read("moonrise_2.100-7.100-542420-57")
  expect names(harp) == ["D3"] and harp.out_of_tune(:moonrise) == 1
  for (scale, name) in [
    (Scale.moonrise, "A3"),
    (:midnight, "B♭3"),
    (:mist, "A♭3"),
    (:moonrise, "A3"),
  ] {
    harp.tune(scale)
    expect names(harp) == [name] and harp.settled().out_of_tune(scale) == 0
    expect harp.web.spans[0].bead == 57
  }
}

test "a span that would be slack on its bead's note takes another, and keeps the bead" {
  var harp = read("moonrise_2.100-7.100-542420-24")
  harp.tune(:moonrise)
  expect names(harp) == ["D1"] and harp.settled().out_of_tune(:moonrise) == 1
  expect harp.web.spans[0].bead == 24
}

test "a slack span with a bead is left as it is" {
  before = read("moonrise_2.100-7.100-900000-57")
  var harp = copy before
  harp.tune(:moonrise)
  expect harp.web == before.web and harp.out_of_tune(:moonrise) == 0
}

// On A3 the first span takes the whole weight, unless the other two rise by several notes.
test "spans without beads give way to one that has a bead" {
  var harp = sharing_a_weight(152_000, 69_000, 82_890)
  harp.set_bead(0, 57)
  harp.tune(:moonrise)
  expect names(harp) == ["A3", "G4", "D5"]
}

// No notes would keep the other two taut beside A9.
test "a span whose bead's note would silence others is tuned as if it had no bead" {
  var harp = sharing_a_weight(152_000, 69_000, 82_890)
  harp.set_bead(0, 129)
  harp.tune(:moonrise)
  expect names(harp) == ["C3", "G4", "A3"] and harp.web.spans[0].bead == 129
}

// The first span is a stub that's stuck on the edge of slack.
test "so is one that would be slack on its bead's note, in a web that Tune can't finish" {
  var harp = read("mist_2.100-0-0_0-3.100-223245_6.100-7.100-210000-12")
  harp.tune(:mist)
  expect names(harp) == ["G10", "F♯4"]
}
