// Connects the synthesizer to the browser's audio.
import browser
import random
import sound
import ../rules/ringing { Tone }
import ./synth { Synth }

// All of the page's sound goes through here, which lets a test listen.
pub port Speaker {
  // Call this at every click and key press, since a phone may suspend the audio at any time.
  wake()

  // Makes these the only tones that sound.
  play(tones: [Tone])
}

pub data BrowserSpeaker {}

pub BrowserSpeaker is Speaker {
  fn wake(self) { start_audio() }
  fn play(self, tones: [Tone]) { send(tones) }
}

// A browser allows sound only after a click or a key press, so it's asleep until then.
pub type Power = asleep | awake | unavailable

pub var power = Power.asleep
var context: AudioContext? = none
var unsent: List<Tone>? = none

fn send(tones: [Tone]) { @unsent = tones.list() }

action start_audio() {
  overlap if running

  if not window.supports("AudioContext") { @power = :unavailable }
  if @power == :asleep {
    @context = AudioContext()
    @power = :awake
  }

  if @context is some(context) and context.state != :running {
    await context.resume() catch _ {}
  }
}

task feed_synth {
  run while @power == :awake

  audio = @context else return
  rate = audio.sample_rate
  var (node, synth) = await sound.keep(audio, () => Synth(rate), Synth.fill, channels: 2) else {
    @power = :unavailable
    return
  }

  connect(audio, node)
  loop {
    await until @unsent is not none
    tones = @unsent.take() else continue
    await synth.run((edit it) => it.play(tones))
  }
}

fn connect(audio: AudioContext, synth: AudioNode) {
  echo = ConvolverNode(audio, buffer: forest_echo(audio))
  echo_volume = GainNode(audio, gain: 0.6)
  limiter = DynamicsCompressorNode(audio, threshold: -16, ratio: 6)
  synth.connect(limiter)
  synth.connect(echo)
  echo.connect(echo_volume)
  echo_volume.connect(limiter)
  limiter.connect(audio.destination)
}

// What a click would sound like among the trees: muffled noise that dies away.
fn forest_echo(audio: AudioContext) -> AudioBuffer {
  length = (2.0 * audio.sample_rate).to_int_clamped(1, 1_000_000)
  echo = audio.create_buffer(2, length, audio.sample_rate)
  var rng = random.new(1), noise = 0.0
  for channel in 0..2 {
    samples = List.filled_by(length, i => {
      noise += 0.3 * (rng.float() - 0.5 - noise)
      F32(noise * (-7.0 * F64(i) / F64(length)).exp())
    })

    echo.copy_to_channel(Float32Array(samples), channel)
  }

  echo
}
