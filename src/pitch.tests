fn pitch_of(word: Str) -> Int? { Int((try parse_note(word)).pitch) }

test pitch_of {
  "C4"   => 60
  "A4"   => 69
  "f#3"  => 54
  "F♯3"  => 54
  "Bb2"  => 46
  "B♭2"  => 46
  "bb2"  => 46
  "Bbb2" => 45
  "F##4" => 67
  "C0"   => 12
  "B9"   => 131
}

test "an accidental can cross into the next octave" {
  expect pitch_of("B#3") == pitch_of("C4")
  expect pitch_of("Cb4") == pitch_of("B3")
}

test "the natural notes make a major scale in every octave" {
  octave = each(0..10)
  for degree, letter in ["C", "D", "E", "F", "G", "A", "B"] {
    expect pitch_of("{letter}{octave}") == 12 + 12 * octave + [0, 2, 4, 5, 7, 9, 11][degree]
  }
}

test "every accidental moves every natural note, and never wraps round to another octave" {
  (accidental, semitones) = each(("#", 1), ("♯", 1), ("##", 2), ("b", -1), ("♭", -1), ("bb", -2))
  for octave in 0..10 {
    for letter in ["C", "D", "E", "F", "G", "A", "B"] {
      natural = pitch_of("{letter}{octave}") else panic("a natural note has a pitch")
      name = "{letter}{accidental}{octave}"
      expected = Pitch.of(natural + semitones).map(pitch => Note { pitch, name })
      expect parse_note(name) == expected and parse_note(name.lower_ascii()) == expected
    }
  }
}

test "what isn't a note is refused" {
  expect parse_note(each("", "G", "G#", "4", "H4", "G10", "G-1", "G#b4", "Cb0", "B#9", "é4"))
    is none
}

expect parse_note("bb3") == Note { pitch: 58, name: "Bb3" }
expect frequency(69) == 440.0 and frequency(60).is_near(261.6256, 0.0001)

test "each pitch is an equal-tempered semitone above the one before" {
  for pitch in 13..=131 {
    expect (frequency(pitch) / frequency(pitch - 1)).is_near(1.059_463_094, 0.000_000_001)
  }
}
