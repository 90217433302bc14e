// Works out which silk the blade meets, from a press until its release.
import ./aim { Touch }
import ./harp { Harp }
import ./vector { Vector }

// `leeway` is how far from the press the hand may be in a click.
pub type Slash { start: Vector, leeway: F64, blade: Vector, has_crossed_silk: Bool = false }

pub fn Slash.new(start: Vector, leeway: F64) -> Slash { Slash { start, leeway, blade: start } }

// Moves the blade, and returns the places to cut.
pub fn Slash.move_to(edit self, harp: Harp, position: Vector) -> List<Touch> {
  touches = aim.crossed(harp, replace(edit @blade, position), position)
  if not touches.is_empty() { @has_crossed_silk = true }
  touches
}

// Whether letting go here would make it a click.
pub fn Slash.is_click(self, position: Vector) -> Bool {
  not @has_crossed_silk and @start.distance_to(position) < @leeway
}
