// A stroke of Cut, from the press until the blade is lifted: which silk it meets, which of that it
// cuts, and how much it has cut.
import ./aim { Touch }
import ./curve { Curve }
import ./harp { Harp }
import ./vector { Vector }

// Fingers that cut at the same time share a stroke, and each has a blade, under its pointer's id.
pub type Stroke {
  blades: Map<Int, Blade> = Map(),
  // The spans that its cuts have made.
  halves: Set<Int> = Set(),
  pub readonly cuts: Int = 0,
  pub readonly fallen: Int = 0,
}

pub fn Stroke.new() -> Stroke { Stroke {} }

// `reach` is how near the pointer has to be to count as on a span.
pub fn Stroke.press(edit self, pointer: Int, harp: Harp, position: Vector, reach: F64) {
  @blades[pointer] = Blade(harp, position, leeway: reach / 2.0)
}

// This and the next two return the places where the blade met silk, in order, for `cut`.
pub fn Stroke.move_to(edit self, pointer: Int, harp: Harp, position: Vector) -> List<Touch> {
  @blades[pointer].move_to(harp, position)
}

// Silk can swing into a blade that's held still.
pub fn Stroke.hold_still(edit self, pointer: Int, harp: Harp) -> List<Touch> {
  @move_to(pointer, harp, @blades[pointer].position)
}

// A click meets the one span that it's on.
pub fn Stroke.release(
  edit self,
  pointer: Int,
  harp: Harp,
  position: Vector,
  reach: F64,
) -> List<Touch> {
  // The web may have moved since the last look at it.
  touches = @hold_still(pointer, harp)
  if @blades[pointer].is_click(position) and aim.span_near(harp, position, reach) is some(touch) {
    return [touch]
  }

  touches
}

// An earlier cut may have dropped the span. Or it may be one of the stroke's own halves, which
// shouldn't be minced as it recoils past the blade.
pub fn Stroke.can_cut(self, harp: Harp, span: Int) -> Bool {
  harp.web.spans.has(span) and not @halves.has(span)
}

// Cuts there if it can, and returns the shapes of the silk that falls away.
pub fn Stroke.cut(edit self, edit harp: Harp, touch: Touch) -> List<Curve> {
  if not @can_cut(harp, touch.span) { return [] }
  first_new_id = harp.web.next_id
  fallen = harp.cut(touch.span, touch.share)
  @halves.extend(harp.web.spans.keys().filter(id => id >= first_new_id))
  @cuts += 1
  @fallen += fallen.size
  fallen
}

// Takes a blade away, which ends the stroke. Any blades that are still down go on in a new one.
pub fn Stroke.finish(edit self, pointer: Int) {
  @blades.swap_remove(pointer)
  self = Stroke { blades: @blades }
}

// To get from one side of a span to the other, a blade has to cross it or be passed over by it, so
// it meets the silk in both of those ways.
type Blade {
  start: Vector,
  // How far from the press the hand may be in a click.
  leeway: F64,
  // Where the blade and the silk were at the last move.
  position: Vector,
  seen: Harp,
  // Silk that has passed over the blade. A click cuts only one span, so these wait for a drag.
  waiting: List<Touch> = [],
  has_met_silk: Bool = false,
}

fn Blade.new(take harp: Harp, start: Vector, leeway: F64) -> Blade {
  Blade { start, leeway, position: start, seen: harp }
}

// Moves the blade, or keeps it where it is, and returns the places where it met silk.
fn Blade.move_to(edit self, harp: Harp, position: Vector) -> List<Touch> {
  @waiting += aim.passed_over(@seen, harp, @position)
  passed = if @is_near_start(position) { List<Touch>() } else { replace(edit @waiting, []) }
  touches = passed + aim.crossed(harp, @position, position)
  (@position, @seen) = (position, harp)
  if not touches.is_empty() { @has_met_silk = true }
  touches
}

// Whether letting go here would make it a click.
fn Blade.is_click(self, position: Vector) -> Bool { not @has_met_silk and @is_near_start(position) }

fn Blade.is_near_start(self, position: Vector) -> Bool { @start.distance_to(position) < @leeway }
