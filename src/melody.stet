// A melody's notes and rests, and how they're written.
import ./pitch { Note, parse_note }
import ./repeats { Marker, Sign }

// Time is counted in ticks, so that triplets add up exactly. A beat divides by 64, 9, 5 and 7.
pub const ticks_per_beat = 20_160
pub const max_beats = 10_000

pub type Length = Int where 1 <= it <= max_beats * ticks_per_beat

// A note, or a rest if `note` is none. `line` is the line of the tune's file.
pub data Event { note: Note?, length: Length, bar: Int = 1, line: Int = 1 }

pub type BadWord = not_a_note | not_a_length

pub type Melody {
  pub readonly events: List<Event> = [],
  pub readonly markers: List<Marker> = [],
  bar: Int = 1,
  length: Length = ticks_per_beat,
}

pub fn Melody.new() -> Melody { Melody {} }

// Adds a word such as G4, G4:1/2, r, | or |:. A note with no length is as long as the one before
// it.
pub fn Melody.add_word(edit self, word: Str, line: Int) {
  sign = Sign.from_word(word)
  if sign is some(found) {
    @markers.push(Marker { sign: found, at: @events.size, line })
  }

  if word == "|" or sign is not none {
    if @events.last() is some(last) { @bar = last.bar + 1 }
    return
  }

  (name, beats) = word.cut(':')
  note = if name == "r" or name == "R" {
    none
  } else {
    some(parse_note(name) else fail BadWord.not_a_note)
  }

  if beats is some(text) { @length = parse_length(text) else fail BadWord.not_a_length }
  @events.push(Event { note, length: @length, bar: @bar, line })
}

spec fn is_whole(digits: [u8]) -> Bool {
  digits.size > 0 and every digit in digits { '0' <= digit <= '9' }
}

// Whether the text is a whole number, a fraction or a decimal that ends in a digit, and that many
// beats are exactly `ticks`.
spec fn spells_length(text: Str, ticks: Int) -> Bool {
  if text.cut('/') is (above, some(below)) {
    return is_whole(above)
      and is_whole(below)
      and value_of_digits(below, 10) > 0
      and ticks * value_of_digits(below, 10) == value_of_digits(above, 10) * ticks_per_beat
  }

  if text.cut('.') is (whole, some(decimals)) {
    digits = whole.bytes + decimals.bytes
    return is_whole(digits)
      and is_whole(decimals)
      and ticks * Int(10).power(decimals.size) == value_of_digits(digits, 10) * ticks_per_beat
  }

  is_whole(text) and ticks == value_of_digits(text, 10) * ticks_per_beat
}

// Reads a number of beats: 2, 3/4 or 1.5. One that isn't a whole number of ticks is refused, and
// not rounded.
fn parse_length(text: Str) -> Length? {
  claim if result is some(ticks) { spells_length(text, ticks) }

  (numerator, denominator) = try parse_fraction(text)
  ticks = try numerator.checked_mul(ticks_per_beat)
  if denominator == 0 or ticks % denominator != 0 { return none }
  Length.of(ticks / denominator)
}

fn parse_fraction(text: Str) -> (Int, Int)? {
  if text.cut('/') is (above, some(below)) {
    return (try parse_whole(above), try parse_whole(below))
  }

  if text.cut('.') is (whole, some(decimals)) {
    if decimals.is_empty() { return none }  // To a musician, "2." is a dotted note of three beats.
    return (try parse_whole(whole + decimals), try Int(10).checked_pow(decimals.size))
  }

  (try parse_whole(text), 1)
}

fn parse_whole(digits: Str) -> Int? { Int.of(try digits.to_u64()) }

// Writes a length in beats, as a whole number or a fraction.
pub fn beats_text(length: Length) -> Text {
  common = length.gcd(ticks_per_beat)
  if common == ticks_per_beat { return "{length / common}" }
  "{length / common}/{ticks_per_beat / common}"
}
