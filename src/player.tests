// What a player reads off the tablature, in print or in the picture, and what she needs of it.
import ./pieces { Held, Piece, name_of }
import ./score { Score }

// `hand` is the last position that's shown at or before the note in its row.
pub data Press { string: Int, fret: Int, finger: Int, hand: Int }

pub type Action = open(string: Int) | press(Press) | rest | missing

// Whether a column has a repeat sign's dots before or after it, and any number that's over it.
pub data Dots { before: Bool, after: Bool, ending: Text }

pub data Mark {
  name: Text,
  beats: Text,
  bar: Int,
  action: Action,
  shows_hand: Bool,
  is_awkward: Bool,
  dots: Dots,
}

// `labels` has those of each row's strings, and `sentences` has the text around the rows.
pub data Reading {
  heading: List<Text>,
  labels: List<List<Text>>,
  marks: List<Mark>,
  sentences: List<Text>,
  row_starts: List<Int> = [],
}

// Checks the page against the rules, and against the fingering that they were proved of.
pub fn expect_faithful(reading: Reading, piece: Piece, score: Score) {
  tuning = List.filled_by(piece.strings.size, at => "{at + 1} {name_of(piece.strings[at].open)}")
  expect reading.labels.all(labels => labels == tuning)
  expect reading.marks.map(mark => (mark.name, mark.beats, mark.bar))
    == piece.melody.map(written => (written.name, written.beats, written.bar))
  expect reading.marks.map(mark => mark.action) == actions_of(score)
  for at, mark in reading.marks { expect mark.dots == dots_at(piece, at) }
  expect reading.heading[0] == heading_of(piece)
  expect reading.heading[2..] == cautions_about(piece)
  expect_playable(reading.marks, piece)
  expect_shifts_shown(reading, piece)
  expect reading.sentences.filter(line => line.starts_with("? ")) == complaints_about(piece)
}

fn dots_at(piece: Piece, at: Int) -> Dots {
  sign = piece.sign_at(at) else ""
  is_understood = at == 0 and piece.signs.first() is some(first) and first.word != "|:"
  Dots {
    before: is_understood or sign.ends_with(":"),
    after: (piece.sign_at(at + 1) else "").starts_with(":"),
    ending: if sign == "|1" { "1." } else if sign == ":|2" { "2." } else { "" },
  }
}

fn heading_of(piece: Piece) -> Text {
  tuning = piece.strings.reversed().map(string => {
    name_of(string.open) + if string.nut > 0 { "@{string.nut}" } else { "" }
  })

  reach = piece.reach.with_noun("fret", "frets")
  tempo = piece.tempo.with_noun("beat", "beats")
  capo = if piece.capo > 0 { " capo {piece.capo}," } else { "" }
  "Tuned {tuning.join(" ")},{capo} for a reach of {reach}, at {tempo} a minute."
}

// Unless she's told otherwise, she takes it that a capo raises every string, and that an extra fret
// among uneven ones has no number of its own.
fn cautions_about(piece: Piece) -> List<Text> {
  var lines = List<Text>()
  for at, string in piece.strings {
    if piece.capo > 0 and piece.pitch_at(at, 0) == string.open {
      lines.push(
        "The capo doesn't raise string {at + 1}, which still sounds {name_of(string.open)}."
      )
    }
  }

  if piece.steps.any(step => step > 1) {
    lines.push("Every fret is counted, even an extra one such as a dulcimer's 6+.")
  }

  lines
}

fn actions_of(score: Score) -> List<Action> {
  score.written_steps.map(step => match step {
    :play(grip) if grip.fret == 0 => :open(grip.string)
    :play(grip) => :press(Press {
      string: grip.string,
      fret: grip.fret,
      finger: grip.finger,
      hand: grip.position,
    })
    :rest => :rest
    :unplayable => :missing
  })
}

fn expect_playable(marks: [Mark], piece: Piece) {
  for at, mark in marks {
    written = piece.melody[at].pitch
    expect (written is none) == (mark.action == :rest)
    match mark.action {
      :open(string) => expect piece.pitch_at(string, 0) == written
      :press(press) => {
        expect piece.pitch_at(press.string, press.fret) == written
        expect 1 <= press.hand <= press.fret < press.hand + piece.reach
        expect piece.capo + press.fret <= piece.frets
        expect 2 <= press.finger <= 4 or (press.finger == 1 and press.fret == press.hand)
      }
      :rest | :missing => expect piece.frets_for(written).is_empty()
    }
  }
}

// A ! is wherever the hand hasn't the time to reach a pressed note, and the summary adds them up.
fn expect_shifts_shown(reading: Reading, piece: Piece) {
  var last: Held? = none, shifted = List<Int>(), awkward = List<Int>()
  played = piece.as_played()
  for at, source in piece.order() {
    :press(press) = reading.marks[source].action else continue
    held = Held { at, position: press.hand }
    if played.is_awkward(last, held) { awkward.push(source) }
    if last is some(from) and from.position != press.hand { shifted.push(source) }
    last = held
  }

  var is_position_due = true
  for at, mark in reading.marks {
    if reading.row_starts.has(at) or piece.sign_at(at) == ":|2" { is_position_due = true }
    is_first_pressed = is_position_due and mark.action is :press(_)
    if is_first_pressed { is_position_due = false }
    expect mark.shows_hand == (is_first_pressed or shifted.has(at))
    expect mark.is_awkward == awkward.has(at)
  }

  notes = played.melody.count(written => written.pitch is not none).with_noun("note", "notes")
  moves = shifted.size.with_noun("shift", "shifts")
  expect reading.heading[1] == "{notes}, {moves} of the hand, {awkward.size} awkward."
}

fn complaints_about(piece: Piece) -> List<Text> {
  bare = Piece { ..piece, capo: 0 }
  var range = List<Int>()
  for string in 0..piece.strings.size {
    for fret in 0..=piece.frets {
      if bare.pitch_at(string, fret) is some(pitch) { range.push(pitch) }
    }
  }

  piece.melody.filter_map(written => {
    pitch = try written.pitch
    if not piece.frets_for(pitch).is_empty() { return none }
    reason = if range.has(pitch) {
      "the capo is in its way"
    } else if range.all(other => pitch < other) {
      "it's below the lowest string"
    } else if range.all(other => pitch > other) {
      "it's above the highest fret"
    } else {
      "no string has a fret for it"
    }

    "? {written.name} in bar {written.bar} (line {written.bar + 4}) can't be played: {reason}"
  })
}
