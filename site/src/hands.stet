// Turns what each pointer does into something done to the web. Several fingers can play at once.
import ./rules/aim
import ./rules/vector { Vector }
import ./session

// One report from a mouse, a pen or a finger. Its position and reach are in the scene's units.
pub data Pointer { id: Int, position: Vector, reach: F64, milliseconds: F64 }

pub data Hand { pointer: Pointer }

pub var all = Map<Int, Hand>()

const tap_strength = 0.8

pub fn press(pointer: Pointer) {
  @all[pointer.id] = Hand { pointer }
  if aim.span_near(session.harp, pointer.position, pointer.reach) is some(touch) {
    session.pluck(touch.span, tap_strength)
  }
}

pub fn move(pointer: Pointer) {
  last = @all.put(pointer.id, Hand { pointer })?.pointer else return
  session.sweep(last.position, pointer.position, strength(last, pointer))
}

// A faster sweep plucks harder.
fn strength(from: Pointer, to: Pointer) -> F64 {
  speed = from.position.distance_to(to.position) / max(to.milliseconds - from.milliseconds, 1.0)
  min(0.4 + 0.3 * speed, 1.0)
}

// Forgets a pointer that has gone, so that its return isn't taken for a sweep.
pub fn withdraw(id: Int) { @all.swap_remove(id) }
