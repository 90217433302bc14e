// Which spans are ringing, the rain that plucks them, and what the speaker is given.
import ./audio/speaker { Speaker }
import ./rules/aim
import ./rules/rain { Rain }
import ./rules/ringing { Ringing, chord }
import ./rules/trees { Branch }
import ./rules/vector { Vector }
import ./scene

pub var ringing = Ringing()
pub var rain = Rain(Random.below(1_000_000))
pub var is_muted = false

pub live is_over = @ringing.is_silent() and @rain.is_over()

pub fn toggle_rain() { @rain.is_falling = not @rain.is_falling }
pub fn toggle_mute() { @is_muted = not @is_muted }

pub fn pluck(span: Int, strength: F64) { @ringing.pluck(scene.harp, span, strength) }

pub fn sweep(from: Vector, to: Vector, strength: F64) {
  for touch in aim.crossed(scene.harp, from, to) { pluck(touch.span, strength) }
}

pub fn strum(branch: Branch) {
  for span in chord(scene.harp, branch) { pluck(span, 0.55) }
}

pub fn stop_ringing() { @ringing = Ringing() }

pub fn advance(seconds: F64) {
  @ringing.advance(scene.harp, seconds)
  for drop in @rain.advance(scene.harp, seconds) { pluck(drop.target.span, drop.strength) }
  play()
}

pub fn play() {
  // The speaker gets just what the rule for tones allows, so it never gets a slack span's.
  claim before Speaker.play(tones) {
    tones.is_empty() or (last Ringing.tones returned allowed and identical(tones, allowed[..]))
  }

  Speaker.play(if @is_muted { [] } else { @ringing.tones(scene.harp) })
}
