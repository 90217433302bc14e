// The Tidy button.
import ../narrator
import ../rules/report
import ../scene
import ../session

pub live has_work = not scene.harp.loose.is_empty()

pub fn eat_loose_ends() {
  if not @has_work { return }
  scene.change(harp => harp.tidy())
  before = session.finish_change()
  narrator.say(report.tidied(before, session.piece.harp))
}
