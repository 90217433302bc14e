// The Cut tool.
import ../narrator
import ../rules/aim { Touch }
import ../rules/report
import ../scene
import ../session
import ../sound

// What a stroke of the blade has done so far.
data Stroke { cuts: Int = 0, fallen: Int = 0 }

var stroke = Stroke {}

// The screen has cuts that aren't yet part of the session's web.
pub live is_unfinished = @stroke.cuts > 0

// Makes one cut of a stroke, which `finish` ends.
pub fn at(touch: Touch) {
  // An earlier cut may have dropped this span. Or it may be one of that cut's own halves, which
  // shouldn't be minced as it recoils past the blade.
  if not (scene.harp.web.spans.has(touch.span) and session.piece.harp.web.spans.has(touch.span)) {
    return
  }

  // The span is gone before it can sound, but the jolt reaches its neighbors.
  sound.pluck(touch.span, 1.0)
  var harp = scene.harp
  fallen = harp.cut(touch.span, touch.share)
  scene.show(harp)
  scene.let_fall(fallen)
  @stroke = Stroke { cuts: @stroke.cuts + 1, fallen: @stroke.fallen + fallen.size }
}

pub fn finish() {
  if not @is_unfinished { return }
  before = session.finish_change()
  narrator.say(report.cut(before, session.piece.harp, @stroke.cuts, @stroke.fallen))
  @stroke = Stroke {}

  // The web may have stopped while the blade was down, and has yet to be put where it was counted.
  scene.stir()
}

pub fn forget_stroke() { @stroke = Stroke {} }
