// Pitches and their names, in scientific notation: C4 is middle C, and A4 is 440 Hz.

// Semitones, numbered as in MIDI. The range is C0 to B9, which is about all that people can hear.
pub type Pitch = Int where 12 <= it <= 131

// A pitch, with the name that the player gave it, so that her Bb3 isn't shown as A#3.
pub data Note { pitch: Pitch, name: Text }

table semitones_above_c(letter: u8) -> Int? {
  'c'  => 0
  'd'  => 2
  'e'  => 4
  'f'  => 5
  'g'  => 7
  'a'  => 9
  'b'  => 11
  else => none
}

table accidental_semitones(accidental: Str) -> Int? {
  ""         => 0
  "#" or "♯" => 1
  "b" or "♭" => -1
  "##"       => 2
  "bb"       => -2
  else       => none
}

// Reads a name such as G3, f#4 or Bb2. The octave is required, so that it's never guessed.
pub fn parse_note(word: Str) -> Note? {
  if word.size < 2 { return none }
  step = try semitones_above_c(word[0].lower_ascii())
  octave = Int(try word[word.size - 1].to_digit(10))
  accidental = try word.slice(1, word.size - 1)
  pitch = try Pitch.of(12 * (octave + 1) + step + try accidental_semitones(accidental))
  Note { pitch, name: "{word.first_bytes(1).upper_ascii()}{accidental}{octave}" }
}

pub fn frequency(pitch: Pitch) -> F64 { 440.0 * (F64(pitch - 69) / 12.0).exp2() }
