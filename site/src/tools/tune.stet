// The Tune button, and the list of scales.
import ../narrator
import ../rules/notes { Scale }
import ../rules/report
import ../rules/taking_in
import ../rules/tuning
import ../scene
import ../session
import ../sound

pub live out_of_tune = session.piece.harp.out_of_tune(session.scale)
pub live has_work = @out_of_tune > 0 or not session.piece.harp.slack_spans().is_empty()

// Where the next press goes on from, in a web that's too large to take in at one.
var resume_at = 0

pub fn forget_last_press() { @resume_at = 0 }

pub fn press() {
  if not @has_work { return }
  pressed = taking_in.press(session.piece.harp, session.scale, start_at: @resume_at)
  @resume_at = pressed.resume_at
  if pressed.harp.web != scene.harp.web { scene.show_silk(pressed.harp.web) }
  before = session.finish_change(resting: pressed.harp)
  narrator.say(report.pressed(before, pressed.harp, session.scale))
  sound.strum(:left_trunk)
}

pub fn choose_scale(scale: Scale) {
  claim taking_in.press never called

  if scale == session.scale and @out_of_tune == 0 { return }
  scene.change(harp => tuning.tune(edit harp, scale))
  before = session.finish_change(new_scale: scale)
  narrator.say(report.tuned(before, session.piece.harp, scale))
  sound.strum(:left_trunk)
}
