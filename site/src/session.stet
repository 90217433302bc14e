// The web that's on the page, and everything that can be done to it.
import ./audio/speaker { Speaker }
import ./narrator
import ./rules/aim
import ./rules/harp { Harp, Spot }
import ./rules/notes { Scale }
import ./rules/report
import ./rules/patterns { Pattern }
import ./rules/physics { Grips }
import ./rules/ringing { Ringing, chord }
import ./rules/trees { Branch }
import ./rules/vector { Vector }

pub var scale = Scale.moonrise
pub var harp = Pattern.orb.woven(@scale)

// The harp as it will be once it stops moving, so that a change can be described straight away.
pub var at_rest = @harp

pub var ringing = Ringing()
pub var is_muted = false

var grips = Grips()
var is_moving = false

// The page asks for no frames while nothing moves or rings.
task animate {
  run while @is_moving or not @ringing.is_silent()

  sound()
  var last_frame = await Window.next_frame()
  loop {
    now = await Window.next_frame()

    // A hidden tab gets no frames, so a long gap counts as a short one.
    advance(min(now - last_frame, 50.0) / 1000.0)
    last_frame = now
  }
}

fn advance(seconds: F64) {
  if @is_moving { @is_moving = not @harp.advance(@grips, seconds) }
  @ringing.advance(@harp, seconds)
  sound()
}

fn sound() {
  Speaker.play(if @is_muted { [] } else { @ringing.tones(@harp) })
}

pub fn toggle_mute() { @is_muted = not @is_muted }

pub fn pluck(span: Int, strength: F64) { @ringing.pluck(@harp, span, strength) }

pub fn sweep(from: Vector, to: Vector, strength: F64) {
  for touch in aim.crossed(@harp, from, to) { pluck(touch.span, strength) }
}

pub fn strum(branch: Branch) {
  for span in chord(@harp, branch) { pluck(span, 0.55) }
}

pub fn hold(branch: Branch, bend: Vector) {
  @grips[branch] = bend
  @is_moving = true
}

pub fn let_go(branch: Branch) {
  @grips.swap_remove(branch)
  @is_moving = true
}

pub fn is_held(branch: Branch) -> Bool { @grips.has(branch) }

// Call this after each change to the web. It returns the harp as it rested before the change.
fn finish_change() -> Harp {
  @is_moving = true
  replace(edit @at_rest, @harp.settled())
}

pub fn spin(from: Spot, to: Spot) {
  thread = @harp.spin(from, to, @scale) catch refusal {
    narrator.say(report.refused(refusal))
    return
  }

  before = finish_change()
  narrator.say(report.spun(before, @at_rest, thread))
  pluck(thread, 0.8)
}
