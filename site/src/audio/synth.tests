const rate = 16_000.0

fn tone_at(hertz: F64) -> Tone { Tone { span: 0, serial: 1, hertz, level: 1.0, pan: 0.0 } }

// The left channel's next samples, for a multiple of 8 milliseconds.
fn listen(edit synth: Synth, milliseconds: Int) -> List<F64> {
  var samples = List<F64>(), block = List.filled(256, F32(0.0))
  for _ in 0..milliseconds / 8 {
    synth.fill(edit block)
    for i in 0..256 by 2 { samples.push(F64(block[i])) }
  }

  samples
}

fn peak(samples: [F64]) -> F64 { samples.map(sample => sample.abs()).max() else 0.0 }

// The multiple of 5 Hz, up to 1,000, that the samples hold the most of.
fn strongest_hertz(samples: [F64]) -> Int? {
  List.filled_by(200, i => 5 * i + 5).max_by(hertz => {
    var x = 0.0, y = 0.0
    for i, sample in samples {
      angle = tau * F64(hertz * i) / rate
      x += sample * angle.cos()
      y += sample * angle.sin()
    }

    x.hypot(y)
  })
}

test "a tone sounds at its pitch, and bends without being struck again" {
  var synth = Synth(rate)
  synth.play([tone_at(220.0)])
  struck = listen(edit synth, 200)
  synth.play([tone_at(330.0)])
  bent = listen(edit synth, 200)
  expect strongest_hertz(struck) == 220 and strongest_hertz(bent) == 330
  expect 0.05 < peak(bent) < 0.9 * peak(struck)
}

test "a tone that's withdrawn is silent within 80 milliseconds" {
  var synth = Synth(rate)
  synth.play([tone_at(220.0)])
  synth.play([])
  _ = listen(edit synth, 80)
  expect peak(listen(edit synth, 8)) == 0.0 and synth.voices.is_empty()
}

test "a tone fades by itself if the page stops sending frames" {
  var synth = Synth(rate)
  synth.play([tone_at(880.0)])
  _ = listen(edit synth, 5000)
  expect synth.voices.is_empty()
}

test "a span on the far right isn't heard on the left" {
  var synth = Synth(rate)
  synth.play([Tone { ..tone_at(220.0), pan: 1.0 }])
  expect peak(listen(edit synth, 40)) < 1e-6
}

test "a pitch that's too high to play is left out" {
  var synth = Synth(rate)
  synth.play([tone_at(15_800.0)])
  expect peak(listen(edit synth, 40)) == 0.0
}

test "a whole web that's struck at once doesn't clip" {
  var synth = Synth(rate)
  synth.play(List.filled_by(240, serial => Tone { ..tone_at(220.0), serial }))
  expect 0.5 < peak(listen(edit synth, 40)) < 1.0 and synth.voices.size == most_voices
}
