// Makes the sound of plucked silk, a sample at a time. A voice is a few harmonics that fade at
// their own rates, so its pitch can bend freely while it rings.
import math { pi, tau }
import ../rules/pitch { highest_audible }
import ../rules/ringing { Tone, fade_seconds }

// Above this many, the faintest tones are left out.
const most_voices = 32

// How loud each harmonic is when a string is plucked about a fifth of the way along.
const harmonic_levels: List<F64> = [1.0, 0.46, 0.24, 0.1, 0.03, 0.05]

const volume = 0.26
const glide_seconds = 0.012

// A voice that's no longer wanted fades this quickly, since stopping it dead would click.
const damping_seconds = 0.008
const inaudible = 0.0001

// A point that circles the origin, and whose height is the sample. Each sample turns and shrinks
// it.
type Harmonic { x: F64, y: F64 = 0.0 }

type Voice {
  tone: Tone,
  harmonics: List<Harmonic>,
  // This glides after the tone's pitch, which only changes once a frame.
  hertz: F64,
  is_damped: Bool = false,
}

pub type Synth { sample_rate: F64, voices: List<Voice> = [] }

pub fn Synth.new(sample_rate: F64) -> Synth { Synth { sample_rate } }

// Makes these the only tones that sound. New ones are struck, and known ones bend to their pitch.
pub fn Synth.play(edit self, tones: [Tone]) {
  for edit voice in @voices { voice.is_damped = true }

  var loudest = tones.sorted_by(tone => -tone.level)
  loudest.truncate(most_voices)
  for tone in loudest {
    if @voices.find_where(voice => voice.tone.serial == tone.serial) is some(i) {
      @voices[i].tone = tone
      @voices[i].is_damped = false
    } else {
      @voices.push(Voice(tone))
    }
  }
}

fn Voice.new(tone: Tone) -> Voice {
  // The ear is keener for high notes, which would otherwise be shrill.
  level = volume * tone.level / (1.0 + tone.hertz / 1500.0)
  Voice {
    tone,
    hertz: tone.hertz,
    harmonics: harmonic_levels.map(share => Harmonic { x: level * share }),
  }
}

// Fills a block whose left and right samples alternate.
pub fn Synth.fill(edit self, edit block: [F32]) {
  block.fill(0.0)
  for edit voice in @voices { voice.add_to(edit block, @sample_rate) }
  @voices.retain(voice => voice.harmonics[0].is_audible())

  // This leaves one note as it is, and squeezes a whole web's into range.
  for edit sample in block { sample = 0.7 * sample / (0.49 + sample * sample).sqrt() }
}

fn Harmonic.is_audible(self) -> Bool { @x.abs() + @y.abs() > inaudible }

fn Voice.add_to(edit self, edit block: [F32], sample_rate: F64) {
  @hertz += (@tone.hertz - @hertz) * min(F64(block.size / 2) / sample_rate / glide_seconds, 1.0)
  fade = if @is_damped { damping_seconds } else { fade_seconds(@hertz) }
  bearing = (@tone.pan + 1.0) * pi / 4.0
  (left, right) = (bearing.cos(), bearing.sin())

  for i, edit harmonic in @harmonics {
    hertz = @hertz * F64(i + 1)

    // Anything above half the sample rate would come out as a false, lower pitch.
    if hertz > min(highest_audible, sample_rate / 2.0) { harmonic = Harmonic { x: 0.0 } }
    if not harmonic.is_audible() { continue }

    shrink = (-(1.0 + 0.8 * F64(i)) / (fade * sample_rate)).exp()
    angle = tau * hertz / sample_rate
    (cos, sin) = (angle.cos() * shrink, angle.sin() * shrink)
    var x = harmonic.x, y = harmonic.y
    for frame in 0..block.size / 2 {
      turned = x * cos - y * sin
      y = x * sin + y * cos
      x = turned
      block[2 * frame] += F32(y * left)
      block[2 * frame + 1] += F32(y * right)
    }

    harmonic = Harmonic { x, y }
  }
}
