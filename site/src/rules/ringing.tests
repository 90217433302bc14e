import ./helpers { bridge, tip }
import ./vector { Vector }

// The bridge is spans 1, 5 and 6. Span 4 is tied between the first two, and span 8 between the last
// two. Span 9 shares only a perch with span 1.
fn tied_bridge() -> Harp {
  var harp = bridge()
  _ = harp.spin(:along(0, 0.3), tip(:left_bottom), :moonrise)
  _ = harp.spin(:along(2, 0.6), tip(:right_bottom), :moonrise)
  _ = harp.spin(tip(:left_upper), tip(:left_top), :moonrise)
  harp.settled()
}

expect shaken_by(tied_bridge(), 1) == Map.of_pairs([(4, 1), (5, 1), (6, 2), (8, 2)])

test "a pluck sounds at once, and its tremors come later and weaker at each knot" {
  harp = tied_bridge()
  var ringing = Ringing()
  ringing.pluck(harp, 1, 1.0)
  expect ringing.tones(harp).map(tone => tone.span) == [1]
  ringing.advance(harp, 0.08)
  expect ringing.tones(harp).map(tone => tone.span).sorted() == [1, 4, 5]
  ringing.advance(harp, 0.08)
  expect ringing.rings[1].level > 3.0 * ringing.rings[5].level > 9.0 * ringing.rings[6].level
  ringing.advance(harp, 10.0)
  expect ringing.is_silent()
}

test "a tremor doesn't muffle a neighbor that was plucked too" {
  harp = tied_bridge()
  var ringing = Ringing()
  ringing.pluck(harp, 1, 1.0)
  ringing.pluck(harp, 5, 1.0)
  ringing.advance(harp, 0.08)
  expect ringing.rings[1].level > 0.8 and ringing.rings[5].level > 0.8
}

test "a span that goes slack while it rings falls silent" {
  var harp = bridge(), ringing = Ringing()
  ringing.pluck(harp, 0, 1.0)
  expect ringing.tones(harp).size == 1
  _ = harp.advance(Map.of_pairs([(:left_upper, Vector { x: 70.0 })]), 1.0)
  expect ringing.tones(harp).is_empty()
}

test "a loose end neither takes a tremor nor passes one on" {
  var harp = tied_bridge()
  _ = harp.cut(4, 0.5)
  expect harp.loose.size == 2
  expect harp.loose.all(id => shaken_by(harp, id).is_empty() and not shaken_by(harp, 1).has(id))
}

expect chord(tied_bridge(), :left_bottom).sorted() == [1, 4, 5]
expect chord(tied_bridge(), :right_trunk).sorted() == [5, 6, 8]
expect chord(tied_bridge(), :right_top).is_empty()
