// Random tunes for odd instruments, and a plain model of where their notes are. It uses none of the
// program's code, so that it can't share a mistake with the parser or the table of frets.
import random

pub data Course { open: Int, nut: Int = 0 }

// A note, or a rest if `pitch` is none.
pub data Written { pitch: Int?, name: Text, beats: Text, bar: Int }

pub data Piece {
  strings: List<Course>,  // The first is string 1.
  frets: Int,
  steps: List<Int>,
  reach: Int,
  melody: List<Written>,
}

const sharps: List<Text> = ["C", "C#", "D", "D#", "E", "F", "F#", "G", "G#", "A", "A#", "B"]
const flats: List<Text> = ["C", "D♭", "D", "Eb", "Fb", "F", "G♭", "Abb", "Ab", "A", "Bb", "B"]
const lengths: List<Text> = ["1/3", "1/2", "1/2", "1", "3/2", "2", "4", "1/64", "13/2240"]

pub fn name_of(pitch: Int, names: [Text] = sharps) -> Text { "{names[pitch % 12]}{pitch / 12 - 1}" }

// Walks up the string from its nut. Returns none if the string doesn't have this fret.
pub fn Piece.pitch_at(self, string: Int, fret: Int) -> Int? {
  Course { open, nut } = try @strings.get(string)
  if fret == 0 { return open }
  if not nut < fret <= @frets { return none }
  var pitch = open
  for passed in nut..fret { pitch += @steps[passed % @steps.size] }
  pitch
}

// The frets that give this pitch, on any string.
pub fn Piece.frets_for(self, pitch: Int?) -> List<Int> {
  var found = List<Int>()
  if pitch is none { return found }
  for string in 0..@strings.size {
    for fret in 0..=@frets {
      if @pitch_at(string, fret) == pitch { found.push(fret) }
    }
  }

  found
}

// Tries every string, fret and hand position for every note, so it's only for short melodies.
pub fn Piece.fewest_awkward_shifts(self) -> Int {
  @fewest_after(none, @melody.map(written => @frets_for(written.pitch)))
}

// `notes` has the frets of each note that's left. `held_at` is the hand's position if the previous
// note was a pressed one.
fn Piece.fewest_after(self, held_at: Int?, notes: [List<Int>]) -> Int {
  frets = notes.first() else return 0
  var counts = List<Int>()
  if frets.has(0) { counts.push(@fewest_after(none, notes[1..])) }
  for position in 1..=@frets {
    if not frets.any(fret => position <= fret < position + @reach) { continue }
    shifts = if held_at is none or held_at == position { 0 } else { 1 }
    counts.push(shifts + @fewest_after(position, notes[1..]))
  }

  counts.min() else @fewest_after(none, notes[1..])
}

// The tune's file. Bar n is on line n + 4.
pub fn Piece.text(self) -> Text {
  tuning = @strings.reversed().map(string => "{name_of(string.open)}@{string.nut}").join(" ")
  steps = @steps.map(step => "{step}").join(" ")
  bars = @melody.chunks_by(written => written.bar).map(bar => {
    bar.map(each => "{if each.pitch is none { "r" } else { each.name }}:{each.beats}").join(" ")
  })

  "strings: {tuning}\nfrets: {@frets}\nsteps: {steps}\nreach: {@reach}\n{bars.join(" |\n")}\n"
}

// Most of its notes are somewhere on the neck, and so it usually needs several shifts.
pub fn random_piece(seed: Int, max_strings: Int, max_frets: Int, max_notes: Int) -> Piece {
  var rng = random.new(seed)
  frets = rng.between(1, max_frets)
  lowest = rng.between(12, max(12, 110 - frets))
  strings = List.filled_by(rng.between(1, max_strings), _ => Course {
    open: lowest + rng.below(16),
    nut: if rng.chance(0.25) { rng.between(0, frets) } else { 0 },
  })

  steps: List<Int> = match rng.below(4) {
    0 => [2, 2, 1, 2, 2, 1, 2]
    1 => List.filled_by(rng.between(1, 4), _ => rng.between(1, 3))
    else => [1]
  }

  reach = if rng.chance(0.9) { rng.between(1, 6) } else { rng.between(1, 119) }
  var piece = Piece { strings, frets, steps, reach, melody: [] }, bar = 1
  for at in 0..rng.between(max_notes / 2, max_notes) {
    beats = lengths[rng.below(lengths.size)]
    if at > 0 and rng.chance(0.1) {
      piece.melody.push(Written { pitch: none, name: "rest", beats, bar })
    } else {
      pitch = random_pitch(edit rng, piece)
      name = name_of(pitch, if rng.chance(0.5) { sharps } else { flats })
      piece.melody.push(Written { pitch, name, beats, bar })
    }

    if rng.chance(0.2) { bar += 1 }
  }

  piece
}

fn random_pitch(edit rng: random.Rng, piece: Piece) -> Int {
  string = rng.below(piece.strings.size)
  on_neck = piece.pitch_at(string, rng.between(0, piece.frets)) else piece.strings[string].open
  miss = if rng.chance(0.1) { rng.between(-12, 12) } else { 0 }
  (on_neck + miss).clamp(12, 131)
}

// From a diddley bow to a twelve-string with far more frets than any real one.
pub fn any_piece(seed: Int) -> Piece {
  if seed % 4 == 0 { random_piece(seed, 2, 119, 24) } else { random_piece(seed, 12, 24, 40) }
}
