import ./helpers { are_trees_joined, bridge }
import ./patterns { Pattern }
import ./physics { Grips }
import ./vector { at }

// Makes a stroke with the blade at each of these places for one frame.
fn cut_along(edit harp: Harp, places: [Vector]) {
  var stroke = Stroke()
  stroke.press(0, harp, places[0], reach: 18.0)
  for place in places {
    _ = harp.advance(Grips(), 1.0 / 60.0)
    for touch in stroke.move_to(0, harp, place) { _ = stroke.cut(edit harp, touch) }
  }
}

// No branch reaches between these.
type Across = Int where 500 <= it <= 700
type Down = Int where 20 <= it <= 790
type Frames = Int where 0 <= it <= 60

// The blade takes so many frames to get to a place, and then stays there for so many.
data Leg { x: Across, y: Down, moving: Frames, still: Frames }

type Legs = List<Leg> where it.size <= 4

// The web may still be swinging from an earlier cut when the stroke begins.
test "however a stroke gets from above all the silk to below it, it parts the trees" (
  pattern: Pattern,
  snipped: u8?,
  top: Across,
  legs: Legs,
  bottom: Across,
  last: Frames,
) {
  set_time_limit(180s)
  var harp = pattern.woven(:moonrise)
  if snipped is some(n) and not harp.web.spans.is_empty() {
    _ = harp.cut(harp.web.spans.key_at(Int(n) % harp.web.spans.size), 0.5)
  }

  var places: List<Vector> = [at(F64(top), 20.0)]
  for leg in legs + [Leg { x: bottom, y: 790, moving: last, still: 0 }] {
    (from, to) = (places[places.size - 1], at(F64(leg.x), F64(leg.y)))
    places += List.filled_by(leg.moving, i => from.toward(to, F64(i) / F64(leg.moving)))
    places.grow_by(1 + leg.still, to)
  }

  // Silk that has lost its hold may have sagged out of the scene.
  cut_along(edit harp, places + [at(F64(bottom), 5000.0)])
  expect not are_trees_joined(harp)
}

test "a stroke down the scene needn't go further, wherever it pauses and for however long" {
  set_time_limit(180s)
  var harp = each(Pattern.orb, :rosette).woven(:moonrise)
  pause = at(610.0, 140.0 + 40.0 * F64(each(0..14)))
  cut_along(
    edit harp,
    [at(610.0, 20.0)] + List.filled(each(10, 30, 180), pause) + [at(610.0, 790.0)],
  )
  expect not are_trees_joined(harp)
}

// The bridge passes through (600, 288), and this lifts it by about 30 there.
fn lifted_bridge() -> Harp {
  var harp = bridge()
  _ = harp.advance(Map.of_pairs([(:left_upper, at(0.0, -60.0))]), 1.0)
  harp
}

test "a blade that's held still cuts the silk that passes over it, and no other" {
  (height, cuts) = each((240.0, 0), (275.0, 1), (300.0, 0))
  var blade = Blade(bridge(), at(620.0, height), 9.0)
  expect blade.move_to(bridge(), at(600.0, height)).is_empty()
  touches = blade.move_to(lifted_bridge(), at(600.0, height))
  expect touches.size == cuts and touches.all(touch => touch.share.is_near(0.5, 0.02))
}

test "silk that passes over a press is cut only once that turns out not to be a click" {
  press = at(600.0, 275.0)
  var blade = Blade(bridge(), press, 9.0)
  expect blade.move_to(lifted_bridge(), press).is_empty() and blade.is_click(press)
  expect blade.move_to(lifted_bridge(), at(600.0, 400.0)).map(touch => touch.span) == [0]
}

test "a stroke spares its own halves, until one of its fingers is lifted" {
  var harp = bridge(), stroke = Stroke()
  for finger in [0, 1] { stroke.press(finger, harp, at(600.0, 200.0), reach: 18.0) }
  for (finger, x) in [(0, 600.0), (1, 400.0)] {
    [touch] = stroke.move_to(finger, harp, at(x, 380.0)) else panic("it crosses one span")
    _ = stroke.cut(edit harp, touch)
    expect harp.web.spans.size == 2 and stroke.cuts == 1 and stroke.fallen == 0
  }

  // The far end of the half then falls.
  stroke.finish(0)
  for touch in stroke.move_to(1, harp, at(600.0, 200.0)) { _ = stroke.cut(edit harp, touch) }
  expect stroke.cuts == 1 and stroke.fallen == 1
}
