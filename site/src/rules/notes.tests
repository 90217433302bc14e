expect name_of(440.0) == "A4"
expect name_of(261.63) == "C4"
expect name_of(246.94) == "B3"
expect name_of(445.1) == "A4 +20"
expect name_of(460.0) == "B♭4 −23"

// F4 is a semitone from E4 and two from G4.
expect name_of(Scale.moonrise.nearest(349.23)) == "E4"
expect name_of(Scale.midnight.nearest(349.23)) == "F4"
expect name_of(Scale.blossom.nearest(493.88)) == "C5"

expect name_of(Scale.moonrise.above(440.0)) == "C5"
expect name_of(Scale.moonrise.below(440.0)) == "G4"

// A3 is 57. Midnight has G3 and B♭3, and Mist has A♭3 and B♭3.
expect [Scale.moonrise, :midnight, :mist].map(scale => scale.stand_in(57)) == [57, 58, 56]

test "every note has a stand-in" {
  (scale, note) = (each(Scale.all), each(0..12))
  expect scale.has(scale.stand_in(Note(note)))
}

expect Scale.moonrise.is_in_tune(441.0)
expect not Scale.moonrise.is_in_tune(445.0)
expect not Scale.midnight.is_in_tune(440.0)

type Audible = Int where 20 <= it <= 20_000

test "the nearest pitch is in tune, and at most a whole tone away" (scale: Scale, hertz: Audible) {
  tuned = scale.nearest(F64(hertz))
  expect scale.is_in_tune(tuned)
  expect (note_of(tuned) - note_of(F64(hertz))).abs() <= 2.0
}
