// A pointer that the arrow keys move, so that every tool works without a mouse.
import ./hands { Pointer }
import ./rules/trees { root_y, scene_width }
import ./rules/vector { at }

// No browser gives a real pointer this id.
const id = -100

const step = 16.0
const fine_step = 1.0

pub var position = at(scene_width / 2.0, 160.0)

pub live is_in_use = hands.all.has(id)

pub fn press_key(event: KeyEvent) {
  if event.ctrl or event.meta or event.alt { return }
  distance = if event.shift { fine_step } else { step }
  match event.key {
    "ArrowLeft" => move(-distance, 0.0, event)
    "ArrowRight" => move(distance, 0.0, event)
    "ArrowUp" => move(0.0, -distance, event)
    "ArrowDown" => move(0.0, distance, event)
    " " => if not event.repeat { press_or_release(event) }
    else => return
  }

  event.prevent_default()
}

pub fn put_away() { hands.withdraw(id) }

fn pointer(event: KeyEvent) -> Pointer {
  Pointer {
    id,
    position: @position,
    reach: 1.25 * step,
    milliseconds: event.time_stamp,
    device: :other,
  }
}

fn move(x: F64, y: F64, event: KeyEvent) {
  // The pointer stays on a span that it's reeling, so the scene's edge can't stop it.
  if hands.is_reeling(id) {
    if y != 0.0 {
      hands.reel_by(id, if y < 0.0 { 1 } else { -1 })
    }

    return
  }

  if not @is_in_use { hands.move(pointer(event)) }
  @position = at((@position.x + x).clamp(0.0, scene_width), (@position.y + y).clamp(0.0, root_y))
  hands.move(pointer(event))
}

fn press_or_release(event: KeyEvent) {
  is_down = hands.all.get(id) is some(hand) and hand.gesture is not :hovering
  if is_down { hands.release(pointer(event)) } else { hands.press(pointer(event)) }
}
