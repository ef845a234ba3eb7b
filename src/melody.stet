// A melody's notes and rests, and how they're written.
import ./pitch { Note, parse_note }
import ./repeats { Marker, Sign }

// Time is counted in ticks, so that triplets add up exactly. A beat divides by 64, 9, 5 and 7.
pub const ticks_per_beat = 20_160
pub const max_beats = 10_000

pub type Length = Int where 1 <= it <= max_beats * ticks_per_beat

// A note, or a rest if `note` is none. `line` is the line of the tune's file.
pub data Event { note: Note?, length: Length, bar: Int = 1, line: Int = 1 }

pub type BadWord = not_a_note | not_a_length

pub type Melody {
  pub readonly events: List<Event> = [],
  pub readonly markers: List<Marker> = [],
  bar: Int = 1,
  length: Length = ticks_per_beat,
}

pub fn Melody.new() -> Melody { Melody {} }

// Adds a word such as G4, G4:1/2, r, | or |:. A note with no length is as long as the one before
// it.
pub fn Melody.add_word(edit self, word: Str, line: Int) {
  sign = Sign.from_word(word)
  if sign is some(found) {
    @markers.push(Marker { sign: found, at: @events.size, line })
  }

  if word == "|" or sign is not none {
    if @events.last() is some(last) { @bar = last.bar + 1 }
    return
  }

  (name, beats) = word.cut(':')
  note = if name == "r" or name == "R" {
    none
  } else {
    some(parse_note(name) else fail BadWord.not_a_note)
  }

  if beats is some(text) { @length = parse_length(text) else fail BadWord.not_a_length }
  @events.push(Event { note, length: @length, bar: @bar, line })
}

// Reads a number of beats: 2, 3/4 or 1.5. One that isn't a whole number of ticks is refused, and
// not rounded.
fn parse_length(text: Str) -> Length? {
  (numerator, denominator) = try parse_fraction(text)
  ticks = try numerator.checked_mul(ticks_per_beat)
  if denominator == 0 or ticks % denominator != 0 { return none }
  Length.of(ticks / denominator)
}

fn parse_fraction(text: Str) -> (Int, Int)? {
  if text.cut('/') is (above, some(below)) {
    return (try parse_whole(above), try parse_whole(below))
  }

  if text.cut('.') is (whole, some(decimals)) {
    return (try parse_whole(whole + decimals), try Int(10).checked_pow(decimals.size))
  }

  (try parse_whole(text), 1)
}

fn parse_whole(digits: Str) -> Int? { Int.of(try digits.to_u64()) }

// Writes a length in beats, as a whole number or a fraction.
pub fn beats_text(length: Length) -> Text {
  common = length.gcd(ticks_per_beat)
  if common == ticks_per_beat { return "{length / common}" }
  "{length / common}/{ticks_per_beat / common}"
}
