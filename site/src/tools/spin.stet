// The Spin tool.
import ../narrator
import ../rules/harp { Spot }
import ../rules/report
import ../scene
import ../session
import ../sound

pub fn thread_between(from: Spot, to: Spot) {
  thread = scene.change(harp => harp.spin(from, to, session.scale)) catch refusal {
    narrator.say(report.refused(refusal))
    return
  }

  before = session.finish_change()
  narrator.say(report.spun(before, session.piece.harp, thread))
  sound.pluck(thread, 0.8)
  scene.call_spider(:along(thread, 0.8))
}
