// Which spans are ringing, how a pluck spreads, and what should be heard.
import ./harp { Harp }
import ./notes
import ./trees { Branch, scene_width }

// A tremor keeps this share of its strength at each knot, and takes this long to reach the next.
const share_through_knot = 0.22
const seconds_per_knot = 0.07
const most_knots_crossed = 2

const faintest_level = 0.006
const most_notes_in_chord = 5

// The taut spans that a pluck of this span shakes, and how many knots lie on the way to each. A
// branch or a slack span soaks a tremor up.
pub fn shaken_by(harp: Harp, plucked: Int) -> Map<Int, Int> {
  var shaken = Map<Int, Int>(), front: List<Int> = [plucked]
  if harp.pitch(plucked) is none { return shaken }

  for crossed in 1..=most_knots_crossed {
    ends = front.flat_map(id => [harp.web.spans[id].from, harp.web.spans[id].to])
    knots = ends.filter(end => end is :knot(_))
    front = []
    for id, span in harp.web.spans {
      is_new = id != plucked and not shaken.has(id)
      if is_new and knots.any(knot => span.touches(knot)) and harp.pitch(id) is not none {
        shaken[id] = crossed
        front.push(id)
      }
    }
  }

  shaken
}

// The spans to strum when a branch is pulled, each with a note of its own. Those that are tied to
// the branch come first, and then those that are a knot away.
pub fn chord(harp: Harp, branch: Branch) -> List<Int> {
  tied = harp.web.spans
    .filter((_, span) => span.from.moves_with(branch) or span.to.moves_with(branch))
    .keys()
  beyond = tied.flat_map(id => shaken_by(harp, id).filter((_, crossed) => crossed == 1).keys())

  var chosen = Map<Int, F64>()
  for id in tied + beyond {
    hertz = harp.pitch(id) else continue
    if not chosen.any((_, other) => notes.sound_alike(hertz, other)) { chosen[id] = hertz }
    if chosen.size == most_notes_in_chord { break }
  }

  chosen.keys()
}

// One vibration of a span. Its level is at most 1, and `serial` tells it from the span's next one.
pub data Ring { span: Int, serial: Int, level: F64, is_tremor: Bool, age: F64 }

pub type Ringing {
  pub readonly rings: Map<Int, Ring> = Map(),
  // Tremors that are on their way. Their ages are below zero until they arrive.
  coming: List<Ring> = [],
  next_serial: Int = 0,
}

pub fn Ringing.new() -> Ringing { Ringing {} }

pub fn Ringing.is_silent(self) -> Bool { @rings.is_empty() and @coming.is_empty() }

fn Ringing.new_serial(edit self) -> Int {
  @next_serial += 1
  @next_serial
}

pub fn Ringing.pluck(edit self, harp: Harp, span: Int, strength: F64) {
  @rings[span] = Ring { span, serial: @new_serial(), level: strength, is_tremor: false, age: 0.0 }
  for neighbor, crossed in shaken_by(harp, span) {
    @coming.push(Ring {
      span: neighbor,
      serial: @new_serial(),
      level: strength * share_through_knot.powi(crossed),
      is_tremor: true,
      age: -seconds_per_knot * F64(crossed),
    })
  }
}

// How long a span takes to fade to about a third of its level. Low notes last longer.
pub fn fade_seconds(hertz: F64) -> F64 { min(0.75 * (440.0 / hertz).pow(0.4), 1.5) }

pub fn Ringing.advance(edit self, harp: Harp, seconds: F64) {
  for id, edit ring in @rings {
    ring.age += seconds
    ring.level *= (-seconds / (harp.pitch(id).map(fade_seconds) else 0.25)).exp()
  }

  for edit tremor in @coming {
    tremor.age += seconds

    // A tremor is lost in a span that's already ringing harder.
    if tremor.age >= 0.0 and tremor.level > (@rings.get(tremor.span)?.level else 0.0) {
      @rings[tremor.span] = tremor
    }
  }

  @coming.retain(tremor => tremor.age < 0.0)
  @rings.retain((id, ring) => harp.web.spans.has(id) and ring.level >= faintest_level)
}

// A ring as it should sound. `pan` goes from -1 on the left to 1 on the right.
pub data Tone { span: Int, serial: Int, hertz: F64, level: F64, pan: F64 }

// All that should be heard now.
pub fn Ringing.tones(self, harp: Harp) -> List<Tone> {
  // A slack span never sounds a pitch.
  claim every tone in result { not harp.is_slack(tone.span) }
  claim every tone in result { harp.is_stretched(tone.span) }

  // Every taut span that's ringing is heard, at the pitch that it has now.
  claim every tone in result { identical(harp.pitch(tone.span), some(tone.hertz)) }
  claim every id, _ in @rings {
    harp.is_slack(id) or any tone in result { tone.span == id }
  }

  var tones = List<Tone>()
  for id, ring in @rings {
    hertz = harp.pitch(id) else continue
    pan = (2.0 * harp.curve(id).control.x / scene_width - 1.0).clamp(-1.0, 1.0)
    tones.push(Tone { span: id, serial: ring.serial, hertz, level: ring.level, pan })
  }

  tones
}
