// What the text and the picture both show: a column for each written event, with its repeat signs
// and the hand's position, and the rows that those are broken into.
import ./effort { Shift }
import ./fingering { Step, last_pressed, pressed_position }
import ./melody { Event, beats_text }
import ./score { Score }
import ./tune { Tune }

// One written note or rest, and all that's shown of it.
pub data Column {
  event: read Event,
  beats: Text,
  step: Step,
  shift: Shift,
  signs: Signs,
  ends_bar: Bool,
}

pub fn columns_of(score: Score) -> List<Column> {
  events = score.written.events
  shifts = score.written_shifts()
  signs = find_signs(score.written)
  List.filled_by(events.size, at => Column {
    event: events[at],
    beats: beats_text(events[at].length),
    step: score.written_steps[at],
    shift: shifts[at],
    signs: signs[at],
    ends_bar: ends_bar(events, at),
  })
}

pub fn Column.name(self) -> Str { @event.note?.name else "rest" }

// A pressed note's position, with a ! if the hand's shift to it is awkward. It's empty for any
// other step. `positions_shown` says which of these a row shows.
pub fn Column.hand_label(self) -> Text {
  :play(grip) = @step else return ""
  if grip.is_open() { return "" }
  if @shift == :awkward { "{grip.position}!" } else { "{grip.position}" }
}

// The events from `first` up to but not including `end`.
pub data Row { first: Size, end: Size }

fn ends_bar(events: [Event], at: Size) -> Bool {
  at + 1 == events.size or events[at + 1].bar != events[at].bar
}

pub table Ending | label: Str {
  first          | "1."
  second         | "2."
}

// Whether an event is the first or the last of a section, and which ending it starts.
pub data Signs { opens: Bool = false, closes: Bool = false, ending: Ending? = none }

fn find_signs(tune: Tune) -> List<Signs> {
  var found = List.filled(tune.events.size, Signs {})
  for section in tune.sections {
    found[section.first].opens = true
    found[section.end - 1].closes = true
    if section.ending < section.end {
      found[section.ending].ending = :first
      found[section.end].ending = :second
    }
  }

  found
}

spec fn steps_of(columns: [Column]) -> [Step] { columns.map(column => column.step) }

// The last column before `end` that shows a position, or -1 if there's none.
spec fn last_shown(shown: [Bool], end: Int) -> Int {
  claim result == -1 or (0 <= result < end and shown.get(result) == true)
  claim every between in result + 1..end { shown.get(between) != true }

  if end <= 0 { return -1 }
  if shown.get(end - 1) == true { end - 1 } else { last_shown(shown, end - 1) }
}

// Which of one row's columns show the hand's position. The first pressed note does, so that she can
// start from any row, and so does the first from a second ending on, since she jumps there.
pub fn positions_shown(row: [Column]) -> List<Bool> {
  claim result.size == row.size

  // Every pressed note's position is the last one that's shown at or before it.
  claim every at in 0..row.size {
    if pressed_position(steps_of(row), at) is some(position) {
      pressed_position(steps_of(row), last_shown(result, at + 1)) == position
    }
  }

  // The first pressed note from a second ending's start onward shows its position.
  claim every start, column in row {
    if column.signs.ending is some(:second) {
      every at in start..row.size {
        if pressed_position(steps_of(row), at) is not none
            and last_pressed(steps_of(row), at) < start {
          result[at]
        }
      }
    }
  }

  var shown = List<Bool>(), known: Int? = none
  for at, column in row {
    invariant shown.size == at
    invariant known is none or known == pressed_position(steps_of(row), last_shown(shown, at))
    invariant every start in 0..at {
      if row[start].signs.ending is some(:second) and last_pressed(steps_of(row), at) < start {
        known is none
      }
    }

    if column.signs.ending is some(:second) { known = none }
    if column.step is :play(grip) and not grip.is_open() {
      shown.push(known != grip.position or column.shift != :stay)
      known = grip.position
    } else {
      shown.push(false)
    }
  }

  shown
}

// Fills each row with as many whole bars as fit in `room`. A bar that's too long for a row is
// split, and a row always gets at least one event.
pub fn rows(events: [Event], widths: [Int], room: Int) -> List<Row> {
  require widths.size == events.size

  var found = List<Row>(), first: Size = 0
  while first < events.size {
    end = row_end(events, widths, first, room)
    found.push(Row { first, end })
    first = end
  }

  found
}

fn row_end(events: [Event], widths: [Int], first: Size, room: Int) -> Size {
  var used = 0, after_last_bar: Size? = none
  for at in first..events.size {
    used += widths[at]
    if used > room and at > first { return after_last_bar else at }
    if ends_bar(events, at) { after_last_bar = at + 1 }
  }

  events.size
}
