// A plain model of a tune: where its notes are, how its signs are followed and which shifts are
// awkward. It uses none of the program's code, so that it can't share a mistake with the parser,
// the table of frets or the searches.

pub data Course { open: Int, nut: Int = 0 }

// A note, or a rest if `pitch` is none.
pub data Written { pitch: Int?, name: Text, beats: Text, bar: Int }

// The sign that stands before the note or rest `at`, or after the last one.
pub data Signed { at: Int, word: Text }

pub data Piece {
  strings: List<Course>,  // The first is string 1.
  frets: Int,
  steps: List<Int>,
  capo: Int = 0,
  reach: Int,
  tempo: Int = 100,
  melody: List<Written>,
  signs: List<Signed> = [],
}

pub const sharps: List<Text> = ["C", "C#", "D", "D#", "E", "F", "F#", "G", "G#", "A", "A#", "B"]

pub fn name_of(pitch: Int, names: [Text] = sharps) -> Text { "{names[pitch % 12]}{pitch / 12 - 1}" }

// Walks up the string from its nut, to the capo and then `fret` frets further. Returns none if the
// string doesn't have this fret.
pub fn Piece.pitch_at(self, string: Int, fret: Int) -> Int? {
  Course { open, nut } = try @strings.get(string)
  if fret != 0 and not max(nut, @capo) < @capo + fret <= @frets { return none }
  var pitch = open
  for passed in nut..@capo + fret { pitch += @steps[passed % @steps.size] }
  pitch
}

// The frets that give this pitch, on any string.
pub fn Piece.frets_for(self, pitch: Int?) -> List<Int> {
  var found = List<Int>()
  if pitch is none { return found }
  for string in 0..@strings.size {
    for fret in 0..=@frets {
      if @pitch_at(string, fret) == pitch { found.push(fret) }
    }
  }

  found
}

// Each length that these tests use is a whole number of these parts of a beat.
const parts_per_beat = 6720

fn Written.parts(self) -> Int {
  (above, below) = @beats.cut('/')
  (some(count), some(share)) = (above.to_int(), (below else "1").to_int()) else panic("a fraction")
  count * parts_per_beat / share
}

// Whether the notes and rests from `first` up to `end` last a twentieth of a second for each fret.
pub fn Piece.has_time(self, first: Int, end: Int, frets: Int) -> Bool {
  parts = @melody[first..end].sum(written => written.parts())
  parts * 60 * 20 >= frets.abs() * parts_per_beat * @tempo
}

// A pressed note's place in the melody, and the hand's position for it.
pub data Held { at: Int, position: Int }

pub fn Piece.is_awkward(self, from: Held?, to: Held) -> Bool {
  from is some(last) and not @has_time(last.at + 1, to.at, to.position - last.position)
}

// Tries every string, fret and hand position for every note, so it's only for short melodies.
pub fn Piece.fewest_awkward_shifts(self) -> Int {
  @fewest_from(0, none, @melody.map(written => @frets_for(written.pitch)))
}

// `notes` has the frets of each note, and `last` is the last one that was pressed.
fn Piece.fewest_from(self, at: Int, last: Held?, notes: [List<Int>]) -> Int {
  frets = notes.get(at) else return 0
  var counts = List<Int>()
  if frets.has(0) { counts.push(@fewest_from(at + 1, last, notes)) }
  for position in 1..=@frets {
    if not frets.any(fret => position <= fret < position + @reach) { continue }
    held = Held { at, position }
    shifts = if @is_awkward(last, held) { 1 } else { 0 }
    counts.push(shifts + @fewest_from(at + 1, held, notes))
  }

  counts.min() else @fewest_from(at + 1, last, notes)
}

pub fn Piece.sign_at(self, at: Int) -> Text? {
  (try @signs.first_where(each => each.at == at)).word
}

// Follows the signs as a player would, and lists the notes and rests that she comes to.
pub fn Piece.order(self) -> List<Int> {
  var order = List<Int>(), at = 0, start = 0, taken = List<Int>()
  loop {
    word = @sign_at(at) else ""
    if word.starts_with(":") and not taken.has(at) {
      taken.push(at)
      at = start
    } else if word == "|1" and order.has(at) {
      at = taken[taken.size - 1]
    } else if at == @melody.size {
      return order
    } else {
      if word.ends_with(":") { start = at }
      order.push(at)
      at += 1
    }
  }
}

pub fn Piece.as_played(self) -> Piece {
  Piece { ..self, melody: @order().map(at => @melody[at]), signs: [] }
}

// Tries every hand position for every written note, and playing it open, and follows the signs.
pub fn Piece.fewest_awkward_as_played(self) -> Int {
  var fingerings: List<List<Int?>> = [[]]
  for written in @melody {
    frets = @frets_for(written.pitch)
    var positions = List<Int?>()
    if frets.is_empty() or frets.has(0) { positions.push(none) }
    for position in 1..=@frets {
      if frets.any(fret => position <= fret < position + @reach) { positions.push(position) }
    }

    fingerings = fingerings.flat_map(start => positions.map(position => start + [position]))
  }

  (played, order) = (@as_played(), @order())
  counts = fingerings.map(positions => played.awkward_shifts(order.map(at => positions[at])))
  counts.min() else panic("each note has a way")
}

// `positions` has the hand's position for each pressed note.
fn Piece.awkward_shifts(self, positions: [Int?]) -> Int {
  var last: Held? = none, count = 0
  for at, pressed in positions {
    held = Held { at, position: pressed else continue }
    if @is_awkward(last, held) { count += 1 }
    last = held
  }

  count
}

// The tune's file. Bar n is on line n + 4.
pub fn Piece.text(self) -> Text {
  tuning = @strings.reversed().map(string => "{name_of(string.open)}@{string.nut}").join(" ")
  steps = @steps.map(step => "{step}").join(" ")
  var bars = ""
  for at, each in @melody {
    if at > 0 {
      bars.add(if each.bar == @melody[at - 1].bar { " " } else { " |\n" })
    }

    if @sign_at(at) is some(word) { bars.add("{word} ") }
    bars.add("{if each.pitch is none { "r" } else { each.name }}:{each.beats}")
  }

  if @sign_at(@melody.size) is some(word) { bars.add(" {word}") }

  neck = "strings: {tuning}\nfrets: {@frets}\nsteps: {steps}"
  capo = if @capo == 0 { "" } else { "capo: {@capo}\n" }
  "{neck}\nreach: {@reach}\n{bars}\ntempo: {@tempo}\n{capo}"
}
