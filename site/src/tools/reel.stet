// The Reel tool, which has one span in hand at a time.
import ../narrator
import ../rules/reeling { Reel }
import ../rules/report
import ../scene
import ../session
import ../sound

pub var in_hand: Reel? = none

// The web at rest. While a span is in hand, that's as it will be if the hand lets go there.
pub live resting = @in_hand?.harp() else session.piece.harp

pub fn start(span: Int) { @in_hand = Reel(session.piece.harp, span, session.scale) }

pub fn turn_to(steps: Int) {
  var turned = @in_hand else return
  (span, steps_before) = (turned.span, turned.steps())
  snag = turned.turn_to(steps)
  has_moved = turned.steps() != steps_before
  @in_hand = turned
  if has_moved {
    scene.show_silk(@resting.web)
    sound.pluck(span, 0.8)
  }

  narrator.say(if snag is some(it) { report.snagged(it) } else { report.turned(@resting, span) })
}

pub fn finish() {
  finished = @in_hand.take() else return
  if finished.steps() == 0 { return }
  before = session.finish_change(resting: finished.harp())
  narrator.say(report.reeled(before, session.piece.harp, finished.span))
}

pub fn put_back() {
  if @in_hand.take() is none { return }
  scene.show_silk(@resting.web)
  narrator.hush()
}

pub fn toggle_bead(span: Int) {
  bead = reeling.bead_after_click(session.piece.harp, span, session.scale)
  scene.change(harp => harp.set_bead(span, bead))
  before = session.finish_change()
  narrator.say(report.clicked(before, session.piece.harp, span))
}
