// The Cut tool. A stroke's cuts show as they're made, and become one step when it's finished.
import ../narrator
import ../rules/aim { Touch }
import ../rules/report
import ../rules/stroke { Stroke }
import ../rules/vector { Vector }
import ../scene
import ../session
import ../sound

var under_way = Stroke()

// Whether the screen has cuts that the session's web doesn't yet.
pub live is_unfinished = @under_way.cuts > 0

pub fn press(pointer: Int, position: Vector, reach: F64) {
  @under_way.press(pointer, scene.harp, position, reach)
}

pub fn move_to(pointer: Int, position: Vector) {
  cut_at(@under_way.move_to(pointer, scene.harp, position))
}

pub fn hold_still(pointer: Int) { cut_at(@under_way.hold_still(pointer, scene.harp)) }

pub fn release(pointer: Int, position: Vector, reach: F64) {
  cut_at(@under_way.release(pointer, scene.harp, position, reach))
}

fn cut_at(touches: [Touch]) {
  for touch in touches {
    if not @under_way.can_cut(scene.harp, touch.span) { continue }

    // The span is gone before it can sound, but the jolt reaches its neighbors.
    sound.pluck(touch.span, 1.0)
    scene.let_fall(scene.change(harp => @under_way.cut(edit harp, touch)))
  }
}

// Call this for each pointer that was pressed, whether it was released or interrupted.
pub fn finish(pointer: Int) {
  if @is_unfinished {
    before = session.finish_change()
    narrator.say(report.cut(before, session.piece.harp, @under_way.cuts, @under_way.fallen))

    // The web may have stopped while the blade was down, and has yet to be put where it was
    // counted.
    scene.stir()
  }

  @under_way.finish(pointer)
}

pub fn forget_stroke() { @under_way = Stroke() }
