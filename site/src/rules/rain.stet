// Rain that plays the web. Drops land on a beat, and wander up and down the web's pitches.
import random { Rng }
import ./aim { Touch }
import ./harp { Harp }

const seconds_per_beat = 0.27
const beats_per_bar = 8
const seconds_to_land = 1.0

pub data Drop { target: Touch, strength: F64, seconds_left: F64 }

pub type Rain {
  pub is_falling: Bool = false,
  pub readonly drops: List<Drop> = [],
  rng: Rng,
  beat: Int = 0,
  seconds_to_beat: F64 = 0.0,
  // Where the tune has got to, from 0 at the web's lowest pitch to 1 at its highest.
  melody: F64 = 0.5,
}

pub fn Rain.new(seed: Int) -> Rain { Rain { rng: random.new(seed) } }

pub fn Rain.is_over(self) -> Bool { not @is_falling and @drops.is_empty() }

// Lets time pass, and returns the drops that landed on silk.
pub fn Rain.advance(edit self, harp: Harp, seconds: F64) -> List<Drop> {
  for edit drop in @drops { drop.seconds_left -= seconds }
  @drops.retain(drop => harp.web.spans.has(drop.target.span))
  landed = @drops.filter(drop => drop.seconds_left <= 0.0)
  @drops.retain(drop => drop.seconds_left > 0.0)

  if @is_falling { @seconds_to_beat -= seconds }
  if @seconds_to_beat < 0.0 {
    @play_beat(harp)
    @beat += 1
    @seconds_to_beat += seconds_per_beat
  }

  landed
}

// Each bar starts with a low note, and the tune often rests between the strong beats.
fn Rain.play_beat(edit self, harp: Harp) {
  pitches = harp.pitches()
  rising = pitches.keys().sorted_by(span => pitches[span])
  if rising.is_empty() { return }

  if @beat % beats_per_bar == 0 { @aim_at(rising, 0.15 * @rng.float(), 0.8) }
  if @rng.chance(if @beat % 2 == 0 { 0.9 } else { 0.5 }) {
    @melody += 0.2 * (0.5 - @melody) + 0.45 * (@rng.float() - 0.5)
    @aim_at(rising, @melody, 0.4 + 0.3 * @rng.float())
  }
}

fn Rain.aim_at(edit self, rising: [Int], height: F64, strength: F64) {
  span = rising[(height * F64(rising.size)).to_int_clamped(0, rising.size - 1)]
  target = Touch { span, share: 0.3 + 0.4 * @rng.float() }
  @drops.push(Drop { target, strength, seconds_left: seconds_to_land + @seconds_to_beat })
}
