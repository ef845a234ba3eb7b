import random
import ./hand { Reach }
import ./instrument { Instrument, Neck, String }
import ./melody { ticks_per_beat }
import ./pieces { Course, Piece, Written }
import ./pitch { Note }
import ./samples { banjo, events_of, string }

fn tune_of(events: [Event], instrument: Instrument, reach: Reach) -> Tune {
  Tune { title: "", instrument, reach, tempo: 100, events }
}

// Writes each note as string/fret/finger.
fn fingered(melody: Str, instrument: Instrument = banjo(), reach: Reach = 4) -> Text {
  search_without_repeats(tune_of(events_of(melody), instrument, reach))
    .map(step => match step {
      :play(grip) => "{grip.string + 1}/{grip.fret}/{grip.finger}"
      :rest => "r"
      :unplayable => "?"
    })
    .join(" ")
}

test "a banjo's G scale uses the open strings and stays low" {
  expect fingered("G3 A3 B3 C4 D4 E4 F#4 G4") == "3/0/0 3/2/2 2/0/0 2/1/1 1/0/0 1/2/2 1/4/4 5/0/0"
}

test "a note that's out of range stays in its place, unplayed" {
  expect fingered("C3 D3 r D6") == "? 4/0/0 r ?"
  expect fingered("C3 r") == "? r"
  expect fingered("") == ""
}

test "a repeated note keeps its finger" {
  line = fingered("C4 A3 E3 E3 A3 C4")
  words = line.words().list()
  expect words[2] == words[3]
}

test "the hand comes back down the neck when it has time" {
  expect fingered("C6 r:2 A3").ends_with("r 3/2/1")
  expect fingered("C6 r:1 A3").ends_with("r 4/7/1")
}

test "the short string is pressed only when that helps" {
  expect fingered("A4") == "1/7/1"
  expect fingered("G4 A4 G4") == "5/0/0 1/7/1 5/0/0"
}

fn positions(melody: Str, reach: Reach) -> List<Int> {
  one_string = Instrument { strings: [string("C4")], neck: Neck(12, [1]) }
  search_without_repeats(tune_of(events_of(melody), one_string, reach)).filter_map(step => {
    if step is :play(grip) { Int(grip.position) } else { none }
  })
}

test "a longer reach saves a shift" {
  expect positions("C#4 F4", 5) == [1, 1]
  expect positions("C#4 F4", 4) == [1, 3]
}

test "the hand moves during a rest, ahead of the note that needs it" {
  expect positions("C#4 r E4 G4", 4) == [1, 4, 4]
}

test "an awkward shift is put after a long note" {
  late = positions("C#4:1/2 E4:2 G4:1/2", 4)
  expect late[0] == late[1] and late[1] != late[2]
  early = positions("C#4:2 E4:1/2 G4", 4)
  expect early[0] != early[1] and early[1] == early[2]
}

test "Soldier's Joy has no leap of over six frets" {
  melody = """
    F#4:1/2 G4 | A4 F#4 D4 F#4 A4 F#4 D4 F#4 | A4:1 D5 D5 C#5:1/2 B4 |
    A4 F#4 D4 F#4 A4 F#4 D4 F#4 | G4:1 E4 E4 F#4:1/2 G4 |
    A4 F#4 D4 F#4 A4 F#4 D4 F#4 | A4:1 D5 D5 E5:1/2 G5 | F#5 A5 F#5 D5 E5 G5 E5 C#5 | D5:1 D5 D5
    """
  held = search_without_repeats(tune_of(events_of(melody), banjo(), 4)).filter_map(step => {
    if step is :play(grip) and not grip.is_open() { Int(grip.position) } else { none }
  })

  for at in 1..held.size { expect (held[at] - held[at - 1]).abs() <= 6 }
}

// A small random world, in which notes often have several places and sometimes have none.
type SmallPitch = Int where 59 <= it <= 71
type SmallNut = Int where 0 <= it <= 2
type SmallReach = Int where 1 <= it <= 5
type SmallStrings = List<(SmallPitch, SmallNut)> where 1 <= it.size <= 3
type SmallMelody = List<SmallPitch?> where it.size <= 7
const small_fret_count = 7

fn fewest_awkward(melody: SmallMelody, strings: SmallStrings, reach: SmallReach) -> Int {
  piece = Piece {
    strings: strings.map(((open, nut)) => Course { open, nut }),
    frets: small_fret_count,
    steps: [1],
    reach,
    melody: melody.map(pitch => Written {
      pitch: pitch.map(each => Int(each)),
      name: "",
      beats: "1",
      bar: 1,
    }),
  }

  piece.fewest_awkward_shifts()
}

// How often the search moves the hand straight after a pressed note. In this small world, those are
// just the awkward shifts. Every note and rest lasts a beat at 100 a minute, so any that leaves the
// hand free gives it time for 12 frets, which is more than the neck has.
fn back_to_back_shifts(melody: SmallMelody, strings: SmallStrings, reach: SmallReach) -> Int {
  instrument = Instrument {
    strings: strings.map(((pitch, nut)) => String { open: Note { pitch, name: "" }, nut }),
    neck: Neck(small_fret_count, [1]),
  }

  events = melody.map(written => Event {
    note: written.map(pitch => Note { pitch, name: "" }),
    length: ticks_per_beat,
  })

  steps = search_without_repeats(tune_of(events, instrument, reach))
  var awkward = 0
  for at in 1..steps.size {
    if steps[at - 1] is :play(from) and steps[at] is :play(to) {
      if from.fret > 0 and from.position != to.position { awkward += 1 }
    }
  }

  awkward
}

test "no fingering of a short melody has fewer awkward shifts" (
  melody: SmallMelody,
  strings: SmallStrings,
  reach: SmallReach,
) {
  expect back_to_back_shifts(melody, strings, reach) == fewest_awkward(melody, strings, reach)
}

// Generated melodies are mostly too short or too easy to need a shift.
test "no fingering of a melody that leaps about has fewer awkward shifts" {
  var rng = random.new(1), shifting = 0
  for _ in 0..300 {
    strings: SmallStrings = [(60, 0), (rng.between(60, 66), rng.below(3))]
    melody = List<SmallPitch?>.filled_by(7, _ => rng.between(60, 70))
    reach = rng.between(1, 4)
    fewest = fewest_awkward(melody, strings, reach)
    expect back_to_back_shifts(melody, strings, reach) == fewest
    if fewest > 0 { shifting += 1 }
  }

  expect shifting > 150
}
