// Draws random tunes for odd instruments, as the model in pieces.tests describes them.
import random
import ./pieces { Course, Piece, Signed, Written, name_of, sharps }

const flats: List<Text> = ["C", "D♭", "D", "Eb", "Fb", "F", "G♭", "Abb", "Ab", "A", "Bb", "B"]
const lengths: List<Text> = ["1/3", "1/2", "1/2", "1", "3/2", "2", "4", "1/64", "13/2240"]
const tempos = [1, 60, 97, 100, 120, 240, 300, 600, 1200, 10_000]

// Most of its notes are somewhere on the neck, and so it usually needs several shifts.
pub fn random_piece(seed: Int, max_strings: Int, max_frets: Int, max_notes: Int) -> Piece {
  var rng = random.new(seed)
  frets = rng.between(1, max_frets)
  lowest = rng.between(12, max(12, 110 - frets))
  strings = List.filled_by(rng.between(1, max_strings), _ => Course {
    open: lowest + rng.below(16),
    nut: if rng.chance(0.25) { rng.between(0, frets) } else { 0 },
  })

  steps: List<Int> = match rng.below(4) {
    0 => [2, 2, 1, 2, 2, 1, 2]
    1 => List.filled_by(rng.between(1, 4), _ => rng.between(1, 3))
    else => [1]
  }

  reach = if rng.chance(0.9) { rng.between(1, 6) } else { rng.between(1, 119) }
  var piece = Piece { strings, frets, steps, reach, melody: [] }, bar = 1
  for at in 0..rng.between(max_notes / 2, max_notes) {
    beats = lengths[rng.below(lengths.size)]
    if at > 0 and rng.chance(0.1) {
      piece.melody.push(Written { pitch: none, name: "rest", beats, bar })
    } else {
      pitch = random_pitch(edit rng, piece)
      name = name_of(pitch, if rng.chance(0.5) { sharps } else { flats })
      piece.melody.push(Written { pitch, name, beats, bar })
    }

    if rng.chance(0.2) { bar += 1 }
  }

  piece.tempo = tempos[rng.below(tempos.size)]
  piece
}

// Gives half the notes the pitch of an open string, so that a shift often has several in which to
// travel, and how long it has depends on which of them are pressed.
pub fn with_open_strings(take piece: Piece, seed: Int) -> Piece {
  var rng = random.new(seed)
  for edit written in piece.melody {
    if rng.chance(0.5) { continue }
    pitch = piece.strings[rng.below(piece.strings.size)].open
    written = Written { ..written, pitch, name: name_of(pitch) }
  }

  piece
}

// Puts a capo on, which is usually low on the neck. Most of the notes that it's in the way of move
// above it.
pub fn with_capo(take piece: Piece, seed: Int) -> Piece {
  var rng = random.new(seed + 2)
  highest = if rng.chance(0.7) { min(5, piece.frets - 1) } else { piece.frets - 1 }
  piece.capo = rng.between(min(1, highest), highest)
  for at in 0..piece.melody.size {
    written = piece.melody[at]
    if written.pitch is none or not piece.frets_for(written.pitch).is_empty() or rng.chance(0.3) {
      continue
    }

    pitch = random_pitch(edit rng, piece)
    piece.melody[at] = Written { ..written, pitch, name: name_of(pitch) }
  }

  piece
}

// Adds at least one section. Each part of one has up to `longest` notes and rests.
pub fn with_repeats(take piece: Piece, seed: Int, longest: Int) -> Piece {
  var rng = random.new(seed + 1), at = rng.below(min(3, piece.melody.size))
  if at > 0 or rng.chance(0.5) { piece.signs.push(Signed { at, word: "|:" }) }
  while at < piece.melody.size {
    at = min(at + rng.between(1, longest), piece.melody.size)
    has_endings = at + 2 <= piece.melody.size and rng.chance(0.5)
    if has_endings {
      piece.signs.push(Signed { at, word: "|1" })
      at = min(at + rng.between(1, longest), piece.melody.size - 1)
    }

    if not has_endings and at < piece.melody.size and rng.chance(0.5) {
      piece.signs.push(Signed { at, word: ":|:" })
    } else {
      piece.signs.push(Signed { at, word: if has_endings { ":|2" } else { ":|" } })
      at += rng.between(1, longest)
      if at < piece.melody.size { piece.signs.push(Signed { at, word: "|:" }) }
    }
  }

  for sign in piece.signs {
    if not 0 < sign.at < piece.melody.size
        or piece.melody[sign.at].bar != piece.melody[sign.at - 1].bar {
      continue
    }

    for edit written in piece.melody[sign.at..] { written.bar += 1 }
  }

  piece
}

fn random_pitch(edit rng: random.Rng, piece: Piece) -> Int {
  string = rng.below(piece.strings.size)
  on_neck = piece.pitch_at(string, rng.between(0, piece.frets)) else piece.strings[string].open
  miss = if rng.chance(0.1) { rng.between(-12, 12) } else { 0 }
  (on_neck + miss).clamp(12, 131)
}

// From a diddley bow to a twelve-string with far more frets than any real one.
pub fn any_piece(seed: Int) -> Piece {
  if seed % 4 == 0 { random_piece(seed, 2, 119, 24) } else { random_piece(seed, 12, 24, 40) }
}

pub fn any_piece_with_repeats(seed: Int) -> Piece {
  piece = if seed % 3 == 0 { any_piece(seed) } else { with_open_strings(any_piece(seed), seed) }
  with_repeats(piece, seed, longest: 1 + seed % 11)
}

fn any_piece_with_capo(seed: Int) -> Piece {
  piece = if seed % 5 < 2 { any_piece(seed) } else { any_piece_with_repeats(seed) }
  with_capo(piece, seed)
}

// A test that calls this runs once for each kind.
pub fn each_kind_of_piece(seed: Int) -> Piece {
  each(
    any_piece(seed),
    with_open_strings(any_piece(seed), seed),
    any_piece_with_repeats(seed),
    any_piece_with_capo(seed),
  )
}
