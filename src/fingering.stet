// What a fingering is, and what makes one faithful, awkward or smoothest. The whole program shares
// these definitions. The two searches that find a fingering are in plain_fingering.stet, for a tune
// with no repeat signs, and in repeat_fingering.stet.
import ./hand { Grip }
import ./melody { Event, ticks_per_beat }
import ./tune { Tune }

// What the player does for one event of the melody.
pub type Step = play(Grip) | rest | unplayable

pub spec fn is_faithful(step: Step, event: Event, tune: Tune) -> Bool {
  match step {
    :play(grip) => event.note is some(note) and grip.plays(tune.instrument, tune.reach, note.pitch)
    :rest => event.note is none
    :unplayable => event.note is some(note) and not tune.instrument.can_play(note.pitch)
  }
}

// The hand's position at step `at`, or none if that isn't a pressed note.
pub spec fn pressed_position(steps: [Step], at: Int) -> Int? {
  if steps.get(at) is some(:play(grip)) and grip.fret > 0 { Int(grip.position) } else { none }
}

// The last pressed note before step `at`, or -1 if there's none.
pub spec fn last_pressed(steps: [Step], at: Int) -> Int {
  claim result == -1 or (0 <= result < at and pressed_position(steps, result) is not none)
  claim every between in result + 1..at { pressed_position(steps, between) is none }

  if at <= 0 { return -1 }
  if pressed_position(steps, at - 1) is none { last_pressed(steps, at - 1) } else { at - 1 }
}

// How many frets the hand shifts to play step `at`. Only a pressed note has a shift.
pub spec fn frets_shifted(steps: [Step], at: Int) -> Int {
  from = pressed_position(steps, last_pressed(steps, at)) else return 0
  to = pressed_position(steps, at) else return 0
  (to - from).abs()
}

pub spec fn start_tick(tune: Tune, at: Int) -> Int {
  tune.events[..max(0, min(at, tune.events.size))].sum(event => event.length)
}

// Whether there's a twentieth of a second for each fret, at the tune's own tempo, from the start of
// step `from` to the start of step `to`.
pub spec fn has_time(tune: Tune, from: Int, to: Int, frets: Int) -> Bool {
  ticks = start_tick(tune, to) - start_tick(tune, from)
  20 * 60 * ticks >= frets * tune.tempo * ticks_per_beat
}

// Whether the hand hasn't the time for its shift to step `at`. This is README.md's definition, and
// shares no code with the costs that the searches add up.
pub spec fn is_awkward(steps: [Step], tune: Tune, at: Int) -> Bool {
  frets = frets_shifted(steps, at)
  frets > 0 and not has_time(tune, last_pressed(steps, at) + 1, at, frets)
}

// How many of the steps before `end` take an awkward shift.
pub spec fn awkward_shifts(steps: [Step], tune: Tune, end: Int) -> Int {
  claim result >= 0

  if end <= 0 { return 0 }
  awkward_shifts(steps, tune, end - 1) + if is_awkward(steps, tune, end - 1) { 1 } else { 0 }
}

pub spec fn is_fingering(steps: [Step], tune: Tune) -> Bool {
  steps.size == tune.events.size
    and every at, step in steps { is_faithful(step, tune.events[at], tune) }
}

// Whether no way to play the melody, with any strings, fingers and positions that are within the
// reach, has fewer awkward shifts than `steps`.
pub spec fn is_smoothest(steps: [Step], tune: Tune) -> Bool {
  every rival: List<Step> {
    if is_fingering(rival, tune) {
      awkward_shifts(steps, tune, steps.size) <= awkward_shifts(rival, tune, rival.size)
    }
  }
}

// The steps that are taken, if each written event has one of these every time that it's played.
pub spec fn as_played(written_steps: [Step], order: [Size]) -> [Step] {
  order.map(at => written_steps.get(at) else Step.rest)
}

// Whether no fingering that plays each written note one way, with any strings, fingers and
// positions that are within the reach, has fewer awkward shifts as played than `steps`.
pub spec fn is_smoothest_as_played(
  steps: [Step],
  written: Tune,
  played: Tune,
  order: [Size],
) -> Bool {
  every rival: List<Step> {
    if is_fingering(rival, written) {
      awkward_shifts(steps, played, order.size)
        <= awkward_shifts(as_played(rival, order), played, order.size)
    }
  }
}
