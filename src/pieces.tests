// Random tunes for odd instruments, and a plain model of where their notes are. It uses none of the
// program's code, so that it can't share a mistake with the parser or the table of frets.
import random

pub data Course { open: Int, nut: Int = 0 }

// A note, or a rest if `pitch` is none.
pub data Written { pitch: Int?, name: Text, beats: Text, bar: Int }

// The sign that stands before the note or rest `at`, or after the last one.
pub data Signed { at: Int, word: Text }

pub data Piece {
  strings: List<Course>,  // The first is string 1.
  frets: Int,
  steps: List<Int>,
  capo: Int = 0,
  reach: Int,
  tempo: Int = 100,
  melody: List<Written>,
  signs: List<Signed> = [],
}

const sharps: List<Text> = ["C", "C#", "D", "D#", "E", "F", "F#", "G", "G#", "A", "A#", "B"]
const flats: List<Text> = ["C", "D♭", "D", "Eb", "Fb", "F", "G♭", "Abb", "Ab", "A", "Bb", "B"]
const lengths: List<Text> = ["1/3", "1/2", "1/2", "1", "3/2", "2", "4", "1/64", "13/2240"]
const tempos = [1, 60, 97, 100, 120, 240, 300, 600, 1200, 10_000]

pub fn name_of(pitch: Int, names: [Text] = sharps) -> Text { "{names[pitch % 12]}{pitch / 12 - 1}" }

// Walks up the string from its nut, to the capo and then `fret` frets further. Returns none if the
// string doesn't have this fret.
pub fn Piece.pitch_at(self, string: Int, fret: Int) -> Int? {
  Course { open, nut } = try @strings.get(string)
  if fret != 0 and not max(nut, @capo) < @capo + fret <= @frets { return none }
  var pitch = open
  for passed in nut..@capo + fret { pitch += @steps[passed % @steps.size] }
  pitch
}

// The frets that give this pitch, on any string.
pub fn Piece.frets_for(self, pitch: Int?) -> List<Int> {
  var found = List<Int>()
  if pitch is none { return found }
  for string in 0..@strings.size {
    for fret in 0..=@frets {
      if @pitch_at(string, fret) == pitch { found.push(fret) }
    }
  }

  found
}

// Each length that these tests use is a whole number of these parts of a beat.
const parts_per_beat = 6720

fn Written.parts(self) -> Int {
  (above, below) = @beats.cut('/')
  (some(count), some(share)) = (above.to_int(), (below else "1").to_int()) else panic("a fraction")
  count * parts_per_beat / share
}

// Whether the notes and rests from `first` up to `end` last a twentieth of a second for each fret.
pub fn Piece.has_time(self, first: Int, end: Int, frets: Int) -> Bool {
  parts = @melody[first..end].sum(written => written.parts())
  parts * 60 * 20 >= frets.abs() * parts_per_beat * @tempo
}

// A pressed note's place in the melody, and the hand's position for it.
pub data Held { at: Int, position: Int }

pub fn Piece.is_awkward(self, from: Held?, to: Held) -> Bool {
  from is some(last) and not @has_time(last.at + 1, to.at, to.position - last.position)
}

// Tries every string, fret and hand position for every note, so it's only for short melodies.
pub fn Piece.fewest_awkward_shifts(self) -> Int {
  @fewest_from(0, none, @melody.map(written => @frets_for(written.pitch)))
}

// `notes` has the frets of each note, and `last` is the last one that was pressed.
fn Piece.fewest_from(self, at: Int, last: Held?, notes: [List<Int>]) -> Int {
  frets = notes.get(at) else return 0
  var counts = List<Int>()
  if frets.has(0) { counts.push(@fewest_from(at + 1, last, notes)) }
  for position in 1..=@frets {
    if not frets.any(fret => position <= fret < position + @reach) { continue }
    held = Held { at, position }
    shifts = if @is_awkward(last, held) { 1 } else { 0 }
    counts.push(shifts + @fewest_from(at + 1, held, notes))
  }

  counts.min() else @fewest_from(at + 1, last, notes)
}

pub fn Piece.sign_at(self, at: Int) -> Text? {
  (try @signs.first_where(each => each.at == at)).word
}

// Follows the signs as a player would, and lists the notes and rests that she comes to.
pub fn Piece.order(self) -> List<Int> {
  var order = List<Int>(), at = 0, start = 0, taken = List<Int>()
  loop {
    word = @sign_at(at) else ""
    if word.starts_with(":") and not taken.has(at) {
      taken.push(at)
      at = start
    } else if word == "|1" and order.has(at) {
      at = taken[taken.size - 1]
    } else if at == @melody.size {
      return order
    } else {
      if word.ends_with(":") { start = at }
      order.push(at)
      at += 1
    }
  }
}

pub fn Piece.as_played(self) -> Piece {
  Piece { ..self, melody: @order().map(at => @melody[at]), signs: [] }
}

// Tries every hand position for every written note, and playing it open, and follows the signs.
pub fn Piece.fewest_awkward_as_played(self) -> Int {
  var fingerings: List<List<Int?>> = [[]]
  for written in @melody {
    frets = @frets_for(written.pitch)
    var positions = List<Int?>()
    if frets.is_empty() or frets.has(0) { positions.push(none) }
    for position in 1..=@frets {
      if frets.any(fret => position <= fret < position + @reach) { positions.push(position) }
    }

    fingerings = fingerings.flat_map(start => positions.map(position => start + [position]))
  }

  (played, order) = (@as_played(), @order())
  counts = fingerings.map(positions => played.awkward_shifts(order.map(at => positions[at])))
  counts.min() else panic("each note has a way")
}

// `positions` has the hand's position for each pressed note.
fn Piece.awkward_shifts(self, positions: [Int?]) -> Int {
  var last: Held? = none, count = 0
  for at, pressed in positions {
    held = Held { at, position: pressed else continue }
    if @is_awkward(last, held) { count += 1 }
    last = held
  }

  count
}

// The tune's file. Bar n is on line n + 4.
pub fn Piece.text(self) -> Text {
  tuning = @strings.reversed().map(string => "{name_of(string.open)}@{string.nut}").join(" ")
  steps = @steps.map(step => "{step}").join(" ")
  var bars = ""
  for at, each in @melody {
    if at > 0 {
      bars.add(if each.bar == @melody[at - 1].bar { " " } else { " |\n" })
    }

    if @sign_at(at) is some(word) { bars.add("{word} ") }
    bars.add("{if each.pitch is none { "r" } else { each.name }}:{each.beats}")
  }

  if @sign_at(@melody.size) is some(word) { bars.add(" {word}") }

  neck = "strings: {tuning}\nfrets: {@frets}\nsteps: {steps}"
  capo = if @capo == 0 { "" } else { "capo: {@capo}\n" }
  "{neck}\nreach: {@reach}\n{bars}\ntempo: {@tempo}\n{capo}"
}

// Most of its notes are somewhere on the neck, and so it usually needs several shifts.
pub fn random_piece(seed: Int, max_strings: Int, max_frets: Int, max_notes: Int) -> Piece {
  var rng = random.new(seed)
  frets = rng.between(1, max_frets)
  lowest = rng.between(12, max(12, 110 - frets))
  strings = List.filled_by(rng.between(1, max_strings), _ => Course {
    open: lowest + rng.below(16),
    nut: if rng.chance(0.25) { rng.between(0, frets) } else { 0 },
  })

  steps: List<Int> = match rng.below(4) {
    0 => [2, 2, 1, 2, 2, 1, 2]
    1 => List.filled_by(rng.between(1, 4), _ => rng.between(1, 3))
    else => [1]
  }

  reach = if rng.chance(0.9) { rng.between(1, 6) } else { rng.between(1, 119) }
  var piece = Piece { strings, frets, steps, reach, melody: [] }, bar = 1
  for at in 0..rng.between(max_notes / 2, max_notes) {
    beats = lengths[rng.below(lengths.size)]
    if at > 0 and rng.chance(0.1) {
      piece.melody.push(Written { pitch: none, name: "rest", beats, bar })
    } else {
      pitch = random_pitch(edit rng, piece)
      name = name_of(pitch, if rng.chance(0.5) { sharps } else { flats })
      piece.melody.push(Written { pitch, name, beats, bar })
    }

    if rng.chance(0.2) { bar += 1 }
  }

  piece.tempo = tempos[rng.below(tempos.size)]
  piece
}

// Gives half the notes the pitch of an open string, so that a shift often has several in which to
// travel, and how long it has depends on which of them are pressed.
pub fn Piece.with_open_strings(take self, seed: Int) -> Piece {
  var rng = random.new(seed)
  for edit written in @melody {
    if rng.chance(0.5) { continue }
    pitch = @strings[rng.below(@strings.size)].open
    written = Written { ..written, pitch, name: name_of(pitch) }
  }

  self
}

// Puts a capo on, which is usually low on the neck. Most of the notes that it's in the way of move
// above it.
pub fn Piece.with_capo(take self, seed: Int) -> Piece {
  var rng = random.new(seed + 2)
  highest = if rng.chance(0.7) { min(5, @frets - 1) } else { @frets - 1 }
  @capo = rng.between(min(1, highest), highest)
  for at in 0..@melody.size {
    written = @melody[at]
    if written.pitch is none or not @frets_for(written.pitch).is_empty() or rng.chance(0.3) {
      continue
    }

    pitch = random_pitch(edit rng, self)
    @melody[at] = Written { ..written, pitch, name: name_of(pitch) }
  }

  self
}

// Adds at least one section. Each part of one has up to `longest` notes and rests.
pub fn Piece.with_repeats(take self, seed: Int, longest: Int) -> Piece {
  var rng = random.new(seed + 1), at = rng.below(min(3, @melody.size))
  if at > 0 or rng.chance(0.5) { @signs.push(Signed { at, word: "|:" }) }
  while at < @melody.size {
    at = min(at + rng.between(1, longest), @melody.size)
    has_endings = at + 2 <= @melody.size and rng.chance(0.5)
    if has_endings {
      @signs.push(Signed { at, word: "|1" })
      at = min(at + rng.between(1, longest), @melody.size - 1)
    }

    if not has_endings and at < @melody.size and rng.chance(0.5) {
      @signs.push(Signed { at, word: ":|:" })
    } else {
      @signs.push(Signed { at, word: if has_endings { ":|2" } else { ":|" } })
      at += rng.between(1, longest)
      if at < @melody.size { @signs.push(Signed { at, word: "|:" }) }
    }
  }

  for sign in @signs {
    if not 0 < sign.at < @melody.size or @melody[sign.at].bar != @melody[sign.at - 1].bar {
      continue
    }

    for edit written in @melody[sign.at..] { written.bar += 1 }
  }

  self
}

fn random_pitch(edit rng: random.Rng, piece: Piece) -> Int {
  string = rng.below(piece.strings.size)
  on_neck = piece.pitch_at(string, rng.between(0, piece.frets)) else piece.strings[string].open
  miss = if rng.chance(0.1) { rng.between(-12, 12) } else { 0 }
  (on_neck + miss).clamp(12, 131)
}

// From a diddley bow to a twelve-string with far more frets than any real one.
pub fn any_piece(seed: Int) -> Piece {
  if seed % 4 == 0 { random_piece(seed, 2, 119, 24) } else { random_piece(seed, 12, 24, 40) }
}

pub fn any_piece_with_repeats(seed: Int) -> Piece {
  piece = if seed % 3 == 0 { any_piece(seed) } else { any_piece(seed).with_open_strings(seed) }
  piece.with_repeats(seed, longest: 1 + seed % 11)
}

pub fn any_piece_with_capo(seed: Int) -> Piece {
  piece = if seed % 5 < 2 { any_piece(seed) } else { any_piece_with_repeats(seed) }
  piece.with_capo(seed)
}
