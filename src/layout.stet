// Breaks tablature into rows and places its repeat signs and hand positions, for both the text and
// the picture.
import ./effort { Shift }
import ./fingering { Step, last_pressed, pressed_position }
import ./melody { Event }
import ./tune { Tune }

// The events from `first` up to but not including `end`.
pub data Row { first: Size, end: Size }

pub fn ends_bar(events: [Event], at: Size) -> Bool {
  at + 1 == events.size or events[at + 1].bar != events[at].bar
}

pub table Ending | label: Str {
  first          | "1."
  second         | "2."
}

// Whether an event is the first or the last of a section, and which ending it starts.
pub data Signs { opens: Bool = false, closes: Bool = false, ending: Ending? = none }

pub fn signs(tune: Tune) -> List<Signs> {
  var found = List.filled(tune.events.size, Signs {})
  for section in tune.sections {
    found[section.first].opens = true
    found[section.end - 1].closes = true
    if section.ending < section.end {
      found[section.ending].ending = :first
      found[section.end].ending = :second
    }
  }

  found
}

// The last step before `end` that shows a position, or -1 if there's none.
spec fn last_shown(shown: [Bool], end: Int) -> Int {
  claim result == -1 or (0 <= result < end and shown.get(result) == true)
  claim every between in result + 1..end { shown.get(between) != true }

  if end <= 0 { return -1 }
  if shown.get(end - 1) == true { end - 1 } else { last_shown(shown, end - 1) }
}

// Which of one row's steps show the hand's position. The first pressed note does, so that she can
// start from any row, and so does the first from a second ending on, since she jumps there.
pub fn positions_shown(steps: [Step], shifts: [Shift], signs: [Signs]) -> List<Bool> {
  require steps.size == shifts.size == signs.size
  claim result.size == steps.size

  // Every pressed note's position is the last one that's shown at or before it.
  claim every at in 0..steps.size {
    if pressed_position(steps, at) is some(position) {
      pressed_position(steps, last_shown(result, at + 1)) == position
    }
  }

  // The first pressed note from a second ending's start onward shows its position.
  claim every start, sign in signs {
    if sign.ending is some(:second) {
      every at in start..steps.size {
        if pressed_position(steps, at) is not none and last_pressed(steps, at) < start {
          result[at]
        }
      }
    }
  }

  var shown = List<Bool>(), known: Int? = none
  for at, step in steps {
    invariant shown.size == at
    invariant known is none or known == pressed_position(steps, last_shown(shown, at))
    invariant every start in 0..at {
      if signs[start].ending is some(:second) and last_pressed(steps, at) < start { known is none }
    }

    if signs[at].ending is some(:second) { known = none }
    if step is :play(grip) and not grip.is_open() {
      shown.push(known != grip.position or shifts[at] != :stay)
      known = grip.position
    } else {
      shown.push(false)
    }
  }

  shown
}

// Fills each row with as many whole bars as fit in `room`. A bar that's too long for a row is
// split, and a row always gets at least one event.
pub fn rows(events: [Event], widths: [Int], room: Int) -> List<Row> {
  require widths.size == events.size

  var found = List<Row>(), first: Size = 0
  while first < events.size {
    end = row_end(events, widths, first, room)
    found.push(Row { first, end })
    first = end
  }

  found
}

fn row_end(events: [Event], widths: [Int], first: Size, room: Int) -> Size {
  var used = 0, after_last_bar: Size? = none
  for at in first..events.size {
    used += widths[at]
    if used > room and at > first { return after_last_bar else at }
    if ends_bar(events, at) { after_last_bar = at + 1 }
  }

  events.size
}
