// Why pressing a note that an open string has never saves an awkward shift.
part of presses

// The last note before event `at` that has to be pressed, or -1 if there's none.
spec fn last_forced(tune: Tune, at: Int) -> Int {
  claim result == -1 or (0 <= result < at and is_forced(tune, result))

  if at <= 0 { return -1 }
  if is_forced(tune, at - 1) { at - 1 } else { last_forced(tune, at - 1) }
}

pub spec fn is_forced(tune: Tune, at: Int) -> Bool {
  tune.events.get(at) is some(event) and must_press(event, tune.instrument)
}

// 1 if it would be awkward to go straight from step `from` to step `to`, and otherwise 0.
spec fn awkward_leap(steps: [Step], tune: Tune, from: Int, to: Int) -> Int {
  frets = (position_at(steps, to) - position_at(steps, from)).abs()
  if from >= 0 and frets > 0 and not has_time(tune, from + 1, to, frets) { 1 } else { 0 }
}

// The awkward shifts that the steps before `end` would have, if they played open whatever they can.
spec fn forced_shifts(steps: [Step], tune: Tune, end: Int) -> Int {
  if end <= 0 { return 0 }
  at = end - 1
  forced_shifts(steps, tune, at)
    + if is_forced(tune, at) { awkward_leap(steps, tune, last_forced(tune, at), at) } else { 0 }
}

// A hand that has the time for a detour has the time to go straight.
proof fn a_detour_is_no_easier(steps: [Step], tune: Tune, from: Int, via: Int, to: Int) {
  require -1 <= from <= via < to <= tune.events.size
  claim awkward_leap(steps, tune, from, to)
    <= awkward_leap(steps, tune, from, via) + awkward_leap(steps, tune, via, to)
}

proof fn no_fingering_avoids_the_forced_shifts(steps: [Step], tune: Tune, end: Int) {
  require 0 <= end <= tune.events.size
  require every at in 0..end {
    if is_forced(tune, at) { pressed_position(steps, at) is not none }
  }

  decreases end
  claim last_forced(tune, end) <= last_pressed(steps, end)
  claim forced_shifts(steps, tune, end)
      + awkward_leap(steps, tune, last_forced(tune, end), last_pressed(steps, end))
    <= awkward_shifts(steps, tune, end)

  if end > 0 {
    at = end - 1
    no_fingering_avoids_the_forced_shifts(steps, tune, at)
    a_detour_is_no_easier(steps, tune, last_forced(tune, at), last_pressed(steps, at), at)
  }
}

proof fn open_strings_add_no_shifts(steps: [Step], tune: Tune, end: Int) {
  require 0 <= end <= tune.events.size
  require every at in 0..end {
    is_forced(tune, at) == (pressed_position(steps, at) is not none)
  }

  decreases end
  claim last_forced(tune, end) == last_pressed(steps, end)
  claim forced_shifts(steps, tune, end) == awkward_shifts(steps, tune, end)

  if end > 0 { open_strings_add_no_shifts(steps, tune, end - 1) }
}

// Whether the presses have the forced shifts of the first `end` played events, for any fingering.
pub spec fn are_presses(presses: [Press], played: Tune, order: [Size], end: Int) -> Bool {
  every steps: List<Step> {
    awkward_presses(presses, steps, played) == forced_shifts(as_played(steps, order), played, end)
  }
}

pub proof fn every_awkward_press_is_an_awkward_shift(
  steps: List<Step>,
  presses: [Press],
  written: Tune,
  played: Tune,
  order: [Size],
) {
  require is_written_out(played, written, order), are_presses(presses, played, order, order.size)
  require is_fingering(steps, written)
  claim awkward_presses(presses, steps, played)
    <= awkward_shifts(as_played(steps, order), played, order.size)

  no_fingering_avoids_the_forced_shifts(as_played(steps, order), played, order.size)
}

pub proof fn there_are_no_other_awkward_shifts(
  steps: List<Step>,
  presses: [Press],
  written: Tune,
  played: Tune,
  order: [Size],
) {
  require is_written_out(played, written, order), are_presses(presses, played, order, order.size)
  require steps.size == written.events.size
  require every at, event in written.events {
    must_press(event, written.instrument) == (pressed_position(steps, at) is not none)
  }

  claim awkward_presses(presses, steps, played)
    == awkward_shifts(as_played(steps, order), played, order.size)

  open_strings_add_no_shifts(as_played(steps, order), played, order.size)
}
