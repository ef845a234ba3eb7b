import ./samples { banjo, events_of }

// The strings are a fourth apart.
fn play(string: Size, fret: u8, finger: u8, position: u8 = 1) -> Step {
  :play(Grip { pitch: 60 - 5 * string + fret, string, fret, finger, position })
}

// Each step lasts long enough for the hand to go 12 frets.
fn end_of(steps: [Step], at: Size) -> Size {
  events = events_of("r ".repeat(steps.size))
  find_ring_ends(steps, Tune { title: "", instrument: banjo(), reach: 4, tempo: 100, events })[at]
}

test "an open string rings through shifts, until it's plucked again" {
  expect end_of([play(0, 0, 0), play(1, 0, 0), play(1, 7, 1, position: 7), play(0, 0, 0)], 0) == 3
  expect end_of([play(0, 0, 0), play(0, 2, 2)], 0) == 1
}

test "a pressed note rings while other fingers play other strings" {
  expect end_of([play(0, 2, 2), play(1, 0, 0), play(2, 3, 3), :unplayable], 0) == 4
}

test "a pressed note ends when its finger is needed, or the hand moves" {
  expect end_of([play(0, 2, 2), play(1, 0, 0), play(2, 2, 2)], 0) == 2
  expect end_of([play(0, 2, 2), play(1, 0, 0), play(2, 2, 1, position: 2)], 0) == 1
  expect end_of([play(0, 2, 2), play(1, 3, 3), play(2, 2, 1, position: 2)], 0) == 2
}

test "every finger lets go at the last open string or unplayable note before a short shift" {
  free = each(play(2, 0, 0), Step.unplayable)
  steps = [play(0, 2, 2), play(1, 3, 3), free, free, play(3, 7, 1, position: 7)]
  expect end_of(steps, each(0, 1)) == 3
}

test "the fingers let go earlier for a longer shift" {
  free = each(play(2, 0, 0), Step.unplayable)
  (position, end) = each((u8(13), 4), (u8(14), 3))
  steps = [play(0, 2, 2), play(1, 3, 3), free, free, free, play(3, position, 1, position)]
  expect end_of(steps, each(0, 1)) == end
}

test "a finger lifts from a note that would clash, but an open string can't" {
  expect end_of([play(1, 4, 4), play(0, 0, 0)], 0) == 1
  expect end_of([play(1, 3, 3), play(0, 0, 0)], 0) == 2
  expect end_of([play(0, 0, 0), play(1, 4, 4)], 0) == 2
}

test "a rest stops every string" {
  expect end_of([play(0, 0, 0), play(1, 2, 2), :rest, play(2, 0, 0)], each(0, 1)) == 2
}
