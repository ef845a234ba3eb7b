import ./samples { banjo, note, string }

// Strings are numbered from 1 here, as a player numbers them.
fn places_of(instrument: Instrument, name: Str) -> List<(Int, Int)> {
  instrument.places(note(name).pitch).map(place => (place.string + 1, Int(place.fret)))
}

test "a pitch is found on every string that has it" {
  expect places_of(banjo(), "G4") == [(1, 5), (2, 8), (3, 12), (4, 17), (5, 0)]
  expect places_of(banjo(), "D3") == [(4, 0)]
  expect places_of(banjo(), "C6") == [(1, 22), (5, 22)]
}

test "a short string's frets are counted along the neck, and it has none below its nut" {
  expect places_of(banjo(), "A4").has((5, 7))
  expect places_of(banjo(), "F#4").all(place => place.0 != 5)
}

test "a pitch outside the range has no place" {
  expect places_of(banjo(), each("C#3", "C#6")).is_empty()
}

test "frets are counted from the capo, and end where the neck does" {
  clamped = Instrument { ..banjo(), capo: 2 }
  expect places_of(clamped, "E3") == [(4, 0)]
  expect places_of(clamped, "A4") == [(1, 5), (2, 8), (3, 12), (4, 17), (5, 5)]
  expect places_of(clamped, "C6") == [(1, 20), (5, 20)]
  expect places_of(clamped, each("D3", "D#3", "C#6")).is_empty()
}

test "a capo raises a short string only by the frets that it's past that string's start" {
  (capo, open, next, fret) = each((2, "G4", "G#4", 4), (5, "G4", "G#4", 1), (7, "A4", "A#4", 1))
  short = Instrument { strings: [string("G4", 5)], neck: Neck(22, [1]), capo }
  expect places_of(short, open) == [(1, 0)] and places_of(short, next) == [(1, fret)]
}

test "a capo misses a string that starts at or above it, and no other" {
  (capo, is_missed) = each((0, false), (2, true), (5, true), (6, false))
  clamped = Instrument { ..banjo(), capo }
  expect clamped.capo_misses(4) == is_missed and not clamped.capo_misses(each(0..4))
}

test "a capo on a dulcimer gives its fret's pitch, and leaves the other frets where they are" {
  neck = Neck(5, [2, 2, 1, 2, 2, 1, 2])
  dulcimer = Instrument { strings: [string("D4")], neck, capo: 1 }
  for fret, name in ["E4", "F#4", "G4", "A4", "B4"] {
    expect places_of(dulcimer, name) == [(1, fret)]
  }

  expect places_of(dulcimer, each("D4", "D#4", "F4", "C5")).is_empty()
}

test "a dulcimer has only the notes of its scale" {
  dulcimer = Instrument { strings: [string("D4")], neck: Neck(9, [2, 2, 1, 2, 2, 1, 2]) }

  for fret, name in ["D4", "E4", "F#4", "G4", "A4", "B4", "C5", "D5", "E5", "F#5"] {
    expect places_of(dulcimer, name) == [(1, fret)]
  }

  expect places_of(dulcimer, "F4").is_empty()
}
