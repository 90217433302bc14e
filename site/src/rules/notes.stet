// Notes and scales. A note is a MIDI number, so 60 is middle C and each step is a semitone.

// The notes that have names.
pub type Note = Int where 0 <= it <= 200

// Each scale is on C, and lists its notes as semitones above that.
pub table Scale | label: Str | steps: [Int] {
  moonrise      | "Moonrise" | [0, 2, 4, 7, 9]
  midnight      | "Midnight" | [0, 3, 5, 7, 10]
  blossom       | "Blossom"  | [0, 2, 3, 7, 8]
  mist          | "Mist"     | [0, 2, 4, 6, 8, 10]
}

const letters: List<Text> = ["C", "C♯", "D", "E♭", "E", "F", "F♯", "G", "A♭", "A", "B♭", "B"]

// Few ears notice a smaller difference than this, in semitones.
pub const just_noticeable = 0.08

pub fn note_of(hertz: F64) -> F64 { 69.0 + 12.0 * (hertz / 440.0).log2() }

pub fn hertz_of(note: Int) -> F64 { 440.0 * (F64(note - 69) / 12.0).exp2() }

pub fn nearest_note(hertz: F64) -> Note { note_of(hertz).round().to_int_clamped(0, 200) }

pub fn name_of_note(note: Note) -> Text { "{letters[note % 12]}{note / 12 - 1}" }

// The nearest note's name, and how many cents off it is if that can be heard, as in "A4 +20".
pub fn name_of(hertz: F64) -> Text {
  note = nearest_note(hertz)
  name = name_of_note(note)
  off = note_of(hertz) - F64(note)
  if off.abs() < just_noticeable { return name }
  sign = if off > 0.0 { "+" } else { "−" }
  "{name} {sign}{(off.abs() * 100.0).to_fixed(0)}"
}

pub fn sound_alike(a: F64, b: F64) -> Bool { (note_of(a) - note_of(b)).abs() < just_noticeable }

pub fn Scale.has(self, note: Int) -> Bool { @steps.has(note.floor_mod(12)) }

// The pitch in the scale that's nearest to `hertz`.
pub fn Scale.nearest(self, hertz: F64) -> F64 {
  exact = note_of(hertz)
  octave = List.filled_by(12, step => nearest_note(hertz) - 6 + step)
  nearest = octave.filter(note => @has(note)).min_by(note => (F64(note) - exact).abs())
  hertz_of(nearest else panic("every octave has a note of the scale"))
}

// The note of the scale that's nearest to `note`, and the lower in a tie.
pub fn Scale.stand_in(self, note: Note) -> Int {
  claim @has(result)
  claim every other: Int {
    if @has(other) and other != result {
      (result - note).abs() < (other - note).abs()
        or ((result - note).abs() == (other - note).abs() and result < other)
    }
  }

  for away in 0..=2 {
    if @has(note - away) { return note - away }
    if @has(note + away) { return note + away }
  }

  panic("no note is more than a whole tone from the scale")
}

// The pitches in the scale on either side of one of its own.
pub fn Scale.above(self, hertz: F64) -> F64 { @next(hertz, 1) }
pub fn Scale.below(self, hertz: F64) -> F64 { @next(hertz, -1) }

fn Scale.next(self, hertz: F64, direction: Int) -> F64 {
  var note = nearest_note(hertz) + direction
  while not @has(note) { note += direction }
  hertz_of(note)
}

pub fn Scale.is_in_tune(self, hertz: F64) -> Bool {
  note = nearest_note(hertz)
  @has(note) and sound_alike(hertz, hertz_of(note))
}
