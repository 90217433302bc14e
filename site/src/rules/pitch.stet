// How a span's length gives its tension, and how the two give its pitch. Lengths are in the scene's
// units, and a span's `rest` is its length when nothing pulls on it.

// Silk that's pulled less than this only flaps.
pub const least_tension = 0.01

// A web never comes to rest in quite the same place twice. So a span that rests within this much of
// the least tension may turn out either taut or slack.
pub const tension_in_doubt = 0.00005
pub const safe_tension = least_tension + tension_in_doubt

// How fast a wave runs along silk whose tension is 1, in units a second.
const wave_speed = 400_000.0

// A shorter span is no stiffer than one of this length, so that a stub can't pull without limit.
const stiffest_length = 8.0

// No span sounds higher than this, which is the pitch of one that has no silk at all.
pub const highest = wave_speed / (2.0 * stiffest_length)

// The page plays nothing higher than this.
pub const highest_audible = 12_000.0

// Silk can't push, and it stiffens as it stretches. That's why pulling always raises its pitch,
// even though the span gets longer too.
pub fn tension(length: F64, rest: F64) -> F64 {
  if length <= rest { return 0.0 }
  (length * length - rest * rest) / softness(rest)
}

// How much the tension of a stretched span grows for each unit of length.
pub fn stiffness(length: F64, rest: F64) -> F64 { 2.0 * length / softness(rest) }

fn softness(rest: F64) -> F64 {
  gauge = max(rest, stiffest_length)
  gauge * gauge
}

pub fn is_taut(length: F64, rest: F64) -> Bool {
  claim if result { length > rest }

  tension(length, rest) >= least_tension
}

// Mersenne's law for a string, in hertz.
pub fn frequency(length: F64, pull: F64) -> F64 { wave_speed * pull.sqrt() / (2.0 * length) }

// A span's pitch in hertz. A slack one has none.
pub fn of_span(length: F64, rest: F64) -> F64? {
  claim (result is none) == not is_taut(length, rest)

  if not is_taut(length, rest) { return none }
  frequency(length, tension(length, rest))
}

// The tension at which a span of this length sounds `hertz`.
pub fn tension_for(length: F64, hertz: F64) -> F64 {
  root = 2.0 * length * hertz / wave_speed
  root * root
}

// The rest length at which a span of this length sounds `hertz`.
pub fn rest_for(length: F64, hertz: F64) -> F64 {
  pull = tension_for(length, hertz)
  rest = length / (1.0 + pull).sqrt()
  if rest >= stiffest_length { return rest }
  max(length * length - pull * softness(rest), 0.0).sqrt()
}
