import ./helpers { read_piece }
import ./moves { Moves, made_by }
import ./trees { scene_height, scene_width }

test "a web that has been cut reads back with the same spans at the same pitches" {
  var harp = each(Pattern.orb, :rosette, :lyre).woven(:blossom)
  _ = harp.cut(9, 0.3)
  before = harp.settled()
  read = read_piece(Piece { harp: before, scale: :blossom }.to_text())
  expect read.scale == :blossom and read.harp.web.spans.size == before.web.spans.size
  for position, id in before.web.spans.keys() {
    expect (read.harp.pitch(position) else 0.0).is_near(before.pitch(id) else 0.0, 0.5)
  }
}

expect Piece.parse("mist")?.to_text() == "mist"
expect Piece.parse("mist_2.100-0-5000_0-7.45-6000")?.to_text() == "mist_2.100-0-5000_0-7.45-6000"

test "a bead is read and written with its span" {
  text = "mist_2.100-0-5000_0-7.45-6000-{each(0, 69, 200)}"
  expect Piece.parse(text)?.to_text() == text
}

expect Piece.parse("mist_2.100-0-5000-69_0-7.45-6000")?.harp.web.spans.map((_, span) => span.bead)
  == [some(69), none]

expect Summary.parse("mist_2.100-0-5000_0-7.45-6000") == Summary { scale: :mist, spans: 2 }

test "a pattern is known for one once it's read back, but not with the least change" {
  scale = each(Scale.moonrise, :midnight, :blossom, :mist)
  text = Piece { harp: each(Pattern.orb, :rosette, :lyre).woven(scale), scale }.to_text()
  var piece = read_piece(text)
  expect piece.is_pattern()
  expect not Piece { ..piece, scale: if scale == :mist { :blossom } else { :mist } }.is_pattern()
  piece.harp.haul_to(Map.of_pairs([(3, 1.001 * piece.harp.pitches()[3])]))
  expect not piece.is_pattern()
}

test "a pattern with a bead is the player's own" {
  var piece = Piece { harp: Pattern.lyre.woven(:moonrise), scale: :moonrise }
  piece.harp.set_bead(0, 45)
  expect not piece.is_pattern()
  piece.harp.set_bead(0, none)
  expect piece.is_pattern()
}

expect Piece.parse("mist")?.is_pattern() == true

test "damaged text is refused" {
  text = each(
    "",
    "polka",
    "mist_",
    "mist_2.100-7.100",
    "mist_10.5-7.5-1",
    "mist_2.101-7.5-1",
    "mist_2.5-2.5-1",
    "mist_2.5-9-1",
    "mist_2.5-7.5-999999999999",
    "mist_2.5-7.5-1-",
    "mist_2.5-7.5-1-A4",
    "mist_2.5-7.5-1-201",
    "mist_2.5-7.5-1--1",
    "mist_2.5-7.5-1-69-69",
  )
  expect Piece.parse(text) is none and Summary.parse(text) is none
}

test "silk that floats, or more than could be spun, is refused" {
  expect Piece.parse("mist_2.5-7.5-1000_0-1-1000") is none
  expect Piece.parse("mist" + "_2.5-7.5-900000".repeat(481)) is none
}

test "the tightest web that a link can hold stays in the scene" {
  piece = read_piece("mist" + "_1.100-0-0_0-9.100-0".repeat(240))
  knot = piece.harp.pose.position(:knot(0))
  expect 0.0 < knot.x < scene_width and 0.0 < knot.y < scene_height
}

test "the largest web that a link can hold still reads back after a cut" {
  var piece = read_piece("mist" + "_2.5-7.5-2000000".repeat(480))
  _ = piece.harp.cut(0, 0.5)
  expect Piece.parse(piece.to_text())?.harp.web.spans.size == 481
}

type Few = Int where 0 <= it <= 5
type Cuts = List<u8> where it.size <= 4

test "any web that's read, however full, can be cut and read again" (
  loose_ends: Few,
  knotted_threads: Few,
  cuts: Cuts,
) {
  set_time_limit(120s)
  var text = "mist"
  for knot in 0..loose_ends + knotted_threads {
    text.add("_2.100-{knot}-400000")
    if knot >= loose_ends { text.add("_{knot}-7.100-400000") }
  }

  // Plain threads fill whatever room is left.
  texts = List.filled_by(500, count => text + "_2.100-7.100-600000".repeat(count))
  fullest = texts[texts.partition_point(it => Piece.parse(it) is not none) - 1]
  var piece = read_piece(fullest)
  for cut in cuts {
    _ = piece.harp.cut(piece.harp.web.spans.key_at(Int(cut) % 32), 0.5)
  }

  expect Piece.parse(piece.to_text())?.harp.web.spans.size == piece.harp.web.spans.size
}

// The spans in order, with the knots numbered as they're met, since a link has its own numbers.
fn renumbered(harp: Harp) -> List<Span> {
  var numbers = Map<Int, Int>(), spans = harp.web.spans.values()
  for edit span in spans {
    if span.from is :knot(knot) { span.from = :knot(numbers.get_or_insert(knot, numbers.size)) }
    if span.to is :knot(knot) { span.to = :knot(numbers.get_or_insert(knot, numbers.size)) }
  }

  spans
}

test "whatever is spun, cut and tidied, its link has the same ties and silk" (
  moves: Moves,
  is_tidied: Bool,
) {
  set_time_limit(180s)
  var harp = made_by(moves)
  if is_tidied { harp.tidy() }
  text = Piece { harp, scale: :mist }.to_text()
  reopened = Piece.parse(text)
  expect reopened.map(piece => renumbered(piece.harp)) == renumbered(harp)

  // The page tells one web from another by its text.
  expect reopened?.to_text() == text
}
