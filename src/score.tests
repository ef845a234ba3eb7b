import ./pieces { Held, Piece }
import ./random_pieces { any_piece, any_piece_with_repeats, with_open_strings }
import ./samples { one_string, open_g_banjo, score_of }

test "a shift is easy after a beat of an open string or silence, and awkward after a pressed note" {
  score = score_of(one_string + "C#4 A4 C4 C#4 r A4 B3 C#4")
  expect score.played_shifts() == [:stay, :awkward, :stay, :easy, :stay, :easy, :stay, :easy]
  expect score.summary() == [
    "Tuned C4, for a reach of 4 frets, at 100 beats a minute.",
    "7 notes, 4 shifts of the hand, 1 awkward.",
  ]
}

test "a shift's time is compared exactly" {
  // At this tempo, one fret takes 1,629.6 ticks, and five frets take just 8,148.
  (note, enough) = each(("D4", 1630), ("F#4", 8148))
  ticks = each(enough - 1, enough)
  score = score_of("strings: C4\nfrets: 12\nreach: 1\ntempo: 97\nC#4 C4:{ticks}/20160 {note}")
  expect score.played_shifts() == [:stay, :stay, if ticks == enough { :easy } else { :awkward }]
}

test "every unplayable note is named as it was written" {
  expect score_of(open_g_banjo + "Db3 D3 |\nC6 C#6 | Db3").complaints() == [
    "Db3 in bar 1 (line 4) can't be played: it's below the lowest string",
    "C#6 in bar 2 (line 5) can't be played: it's above the highest fret",
    "Db3 in bar 3 (line 5) can't be played: it's below the lowest string",
  ]
  expect score_of(one_string + "steps: 2\nC#4 D4").complaints()
    == ["C#4 in bar 1 (line 5) can't be played: no string has a fret for it"]
}

test "the reason for a missing note allows for a short string" {
  expect score_of("strings: G4@5\nfrets: 7\nsteps: 2\nreach: 4\nF#4 A#4 B4 C5").complaints() == [
    "F#4 in bar 1 (line 5) can't be played: it's below the lowest string",
    "A#4 in bar 1 (line 5) can't be played: no string has a fret for it",
    "C5 in bar 1 (line 5) can't be played: it's above the highest fret",
  ]
}

test "a capo may raise a string past the highest note that can be written" {
  score = score_of("strings: B9 C9\nfrets: 119\ncapo: 11\nreach: 4\nA9 B9")
  expect score.played_steps is [:unplayable, :play(grip)] and grip.string == 0 and grip.is_open()
}

test "the line about counting frets goes by the steps as written, even those past the neck" {
  (steps, line_count) = each(("1", 2), ("1 1 1", 2), ("1 1 2", 3), ("2", 3))
  summary = score_of("strings: C4\nfrets: 2\nreach: 1\nsteps: {steps}\nC4").summary()
  expect summary.size == line_count
}

test "the summary has the tune's own tempo" {
  expect score_of(one_string + "tempo: 72\nC4").summary()[0].ends_with("at 72 beats a minute.")
}

test "a finger lets go in time for the hand to travel in an easy shift" {
  // E3 is only at fret 2, and C6 only at fret 22. G3 is an open string, and C3 can't be played.
  score = score_of(open_g_banjo + "E3 {each("G3", "C3")}:2 C6")
  expect score.played_shifts() == [:stay, :stay, :easy]
  expect score.ring_ends[0] == 1
}

// The step at which the hand sets off for each shift: the last from which it still arrives in time,
// or else the first after the pressed note.
fn departures(steps: [Step], piece: Piece) -> List<Int> {
  var found = List<Int>(), last: Held? = none
  for at, step in steps {
    :play(grip) = step else continue
    if grip.fret == 0 { continue }
    if last is some(from) and from.position != grip.position {
      var departure = from.at + 1
      for free in from.at + 1..at {
        if piece.has_time(free, at, grip.position - from.position) { departure = free }
      }

      found.push(departure)
    }

    last = Held { at, position: grip.position }
  }

  found
}

test "a pressed note rings until the hand sets off, unless something else stops it" (seed: u32) {
  piece = each(with_open_strings(any_piece(seed), seed), any_piece_with_repeats(seed))
  score = score_of(piece.text())
  leaving = departures(score.played_steps, piece.as_played())
  for at, step in score.played_steps {
    :play(held) = step else continue
    if held.fret == 0 { continue }
    departure = leaving.first_where(each => each > at) else score.played_steps.size
    stop = score.played_steps[at + 1..departure].find_where(later => match later {
      :play(next) => next.string == held.string
        or next.finger == held.finger
        or (next.pitch - held.pitch).abs() == 1
      :rest => true
      :unplayable => false
    })

    expect score.ring_ends[at] == (stop.map(offset => at + 1 + offset) else departure)
  }
}

test "the notes are played as the signs say, each with its one fingering" (seed: u32) {
  piece = any_piece_with_repeats(seed)
  score = score_of(piece.text())
  expect score.played.events.map(event => Text(event.note?.name else "rest"))
    == piece.as_played().melody.map(written => written.name)
  expect score.played_steps == piece.order().map(at => score.written_steps[at])
}

test "the counts follow the tune as played, but an unplayable note is named once" {
  score = score_of(one_string + "|: C#4 B3 |1 C5 :|2 C#4")
  expect score.summary()[1] == "6 notes, 2 shifts of the hand, 1 awkward."
  expect score.complaints().size == 1
}
