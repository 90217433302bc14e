// Works out which silk the blade meets, from a press until its release. To get from one side of a
// span to the other, the blade has to cross it or be passed over by it, so both of those cut.
import ./aim { Touch }
import ./harp { Harp }
import ./vector { Vector }

pub type Slash {
  start: Vector,
  // How far from the press the hand may be in a click.
  leeway: F64,
  // Where the blade and the silk were at the last move.
  pub readonly blade: Vector,
  seen: Harp,
  // Silk that has passed over the blade. A click cuts only one span, so these wait for a drag.
  waiting: List<Touch> = [],
  has_crossed_silk: Bool = false,
}

pub fn Slash.new(take harp: Harp, start: Vector, leeway: F64) -> Slash {
  Slash { start, leeway, blade: start, seen: harp }
}

// Moves the blade, or keeps it where it is, and returns the places to cut.
pub fn Slash.move_to(edit self, harp: Harp, position: Vector) -> List<Touch> {
  @waiting += aim.passed_over(@seen, harp, @blade)
  passed = if @is_near_start(position) { List<Touch>() } else { replace(edit @waiting, []) }
  touches = passed + aim.crossed(harp, @blade, position)
  (@blade, @seen) = (position, harp)
  if not touches.is_empty() { @has_crossed_silk = true }
  touches
}

// Whether letting go here would make it a click.
pub fn Slash.is_click(self, position: Vector) -> Bool {
  not @has_crossed_silk and @is_near_start(position)
}

fn Slash.is_near_start(self, position: Vector) -> Bool { @start.distance_to(position) < @leeway }
