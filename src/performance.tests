import ./listening { level_at }
import ./pieces { Piece, Written }
import ./random_pieces { random_piece }
import ./samples { leap, one_string, open_g_banjo, score_of }

fn sound_of(text: Str) -> List<F64> {
  var samples = List<F64>()
  Performance(score_of(text), 100).each_block(block => samples.extend(block))
  samples
}

// Each beat is 11,025 samples.
const quick_banjo = open_g_banjo + "tempo: 240\n"

fn level_in_beat(samples: [F64], beat: Int, hertz: F64) -> F64 {
  level_at(samples[beat * 11_025..(beat + 1) * 11_025], hertz)
}

test "notes start on time, at the practice speed" {
  score = score_of(one_string + "tempo: 120\nC4 D4:1/3 D4 D4 r:2 B3:1 E4 r")
  expect Performance(score, 100).voices.map(voice => voice.start)
    == [0, 22_050, 29_400, 36_750, 110_250]
  expect Performance(score, 50).voices.map(voice => voice.start)
    == [0, 44_100, 58_800, 73_500, 220_500]
  expect Performance(score, 100).sample_count == 7 * 22_050
}

test "an open string rings under later notes, until it's reused" {
  samples = sound_of(quick_banjo + "G3 B3 A3 r")
  expect level_in_beat(samples, 1, 196.0) > 0.1 and level_in_beat(samples, 1, 246.94) > 0.1
  expect level_in_beat(samples, 2, 196.0) < 0.002 and level_in_beat(samples, 2, 220.0) > 0.1
  expect level_in_beat(samples, 2, 246.94) > 0.1
  expect samples[3 * 11_025..].all(sample => sample == 0.0)
}

test "a pressed note rings until the hand leaves" {
  // The hand travels to A4 during the second B3.
  samples = sound_of(quick_banjo + "E3 B3 B3 A4 r")
  expect level_in_beat(samples, 1, 164.81) > 0.1
  expect level_in_beat(samples, 2, 164.81) < 0.002

  // C6 is so far that it sets off at the first.
  expect level_in_beat(sound_of(quick_banjo + "E3 B3 B3 C6 r"), 1, 164.81) < 0.002
}

test "a pressed note's voice stops when the hand sets off, at any practice speed" {
  (tempo, half_beats) = each((60, 4), (120, 3), (240, 2))
  speed = each(50, 100)
  voices = Performance(score_of(leap + "tempo: {tempo}"), speed).voices
  expect voices[0].end == half_beats * 30 * 44_100 * 100 / (tempo * speed)
}

test "an unplayable note makes no sound, in any octave" {
  expect sound_of(quick_banjo + "C3").all(sample => sample == 0.0)
}

table Word | text: Str {
  low      | "E3:1/64"
  open     | "G3:1"
  middle   | "A3:1/3"
  high     | "A4:2"
  top      | "C6:1/20160"
  too_low  | "C2:1"
  rest     | "r:1/2"
}

test "a string never sounds two notes in the same sample" (words: List<Word>, speed: Speed) {
  score = score_of(quick_banjo + "G4 " + words.map(word => word.text).join(" "))
  performance = Performance(score, speed)
  for at, voice in performance.voices {
    expect voice.start <= voice.end <= performance.sample_count
    for later in performance.voices[at + 1..] {
      expect voice.start <= later.start
      if later.string == voice.string { expect voice.end <= later.start }
    }
  }
}

test "a tune can last 13 hours, and no longer" {
  expect Performance(score_of(one_string + "tempo: 1\nC4:780"), 100).sample_count == 2_064_012_300
  expect Performance(score_of(one_string + "tempo: 1\nC4:780 r:1/64"), 100) fails TooLong {}
}

test "the blocks add up to each voice played once, from its start to its end" {
  piece = random_piece(each(0..6), max_strings: 4, max_frets: 12, max_notes: 12)
  rest = Written {
    pitch: none,
    name: "rest",
    beats: "1",
    bar: piece.melody[piece.melody.size - 1].bar,
  }

  text = Piece { ..piece, tempo: 100, melody: piece.melody + [rest] }.text()
  performance = Performance(score_of(text), 700)
  var whole = List.filled(performance.sample_count, 0.0), mixed = List<F64>()
  for voice in performance.voices { voice.add_to(edit whole, 0) }
  performance.each_block(block => mixed.extend(block))

  expect mixed.size == whole.size > 2 * block_size
  expect mixed.any(sample => sample.abs() > 0.1)
  for at, sample in mixed { expect sample.is_near(whole[at], 0.0001) }
}

test "strings that still ring at the end get three more seconds, and others don't" {
  performance = Performance(score_of(quick_banjo + "E3 D3 G3"), 100)
  expect performance.voices.map(voice => voice.end) == [11_025, 165_375, 165_375]
  expect performance.sample_count == 3 * 11_025 + 3 * 44_100
}

test "the first note of each bar is plucked harder" {
  voices = Performance(score_of(quick_banjo + "G3 A3 | B3 C4 D4 | r G4"), 100).voices
  expect voices.map(voice => voice.strength) == [1.0, 0.8, 1.0, 0.8, 0.8, 0.8]
}

test "only a pressed note is damped by a finger, on a short string too" {
  voices = Performance(score_of("strings: G4@5\nfrets: 12\nreach: 4\nG4 A4"), 100).voices
  expect voices.map(voice => voice.semitones_up) == [0, 2]
}

test "a capo sounds just like the raised strings and shorter neck that it makes" {
  melody = "reach: 4\nE3 A3 B3 G4 | A4 C6 D3 E4 " + each("|", ":|")
  expect Performance(score_of("strings: G4@5 D3 G3 B3 D4\nfrets: 22\ncapo: 2\n" + melody), 100)
    == Performance(score_of("strings: G4@3 E3 A3 C#4 E4\nfrets: 20\n" + melody), 100)
}

test "a pick damps a string in 5 ms and a finger in 50, but in no more than a third of the note" {
  voices = Performance(score_of(quick_banjo + "D3 D3 r D3:1/5 r"), 100).voices
  expect voices.map(voice => voice.fade) == [220, 2205, 735]
}

test "a tune with signs sounds just as it does when it's written out" {
  (signed, plain) = each(
    ("G3 E3 :|", "G3 E3 | G3 E3"),
    ("G4 |: E3 G3 |1 B3 C6 :|2 D4", "G4 | E3 G3 | B3 C6 | E3 G3 | D4"),
    ("D3 :|: B3 E3 :| r", "D3 | D3 | B3 E3 | B3 E3 | r"),
  )
  expect Performance(score_of(quick_banjo + signed), 100)
    == Performance(score_of(quick_banjo + plain), 100)
}
