// How long each plucked note keeps ringing, given the fingering that follows it.
part proofs/in_time

import ./effort { travel_ticks }
import ./fingering { Step, frets_shifted, has_time, is_awkward, pressed_position, start_tick }
import ./hand { Grip }
import ./tune { Tempo, Tune }

// The first pressed note from step `at` on, or `steps.size` if there's none.
pub spec fn next_pressed(steps: [Step], at: Int) -> Int {
  decreases steps.size - at
  claim result == steps.size or (at <= result and pressed_position(steps, result) is not none)
  claim every between in at..result { pressed_position(steps, between) is none }

  if at >= steps.size { return steps.size }
  if pressed_position(steps, at) is none { next_pressed(steps, at + 1) } else { at }
}

// Whether the hand has left `position` by the start of step `at`: either it's pressing a note
// elsewhere, or it would be late for the next one if it waited for this step to end.
pub spec fn has_left(steps: [Step], tune: Tune, at: Int, position: Int) -> Bool {
  arrival = next_pressed(steps, at)
  target = pressed_position(steps, arrival) else return false
  if arrival == at { return target != position }
  not has_time(tune, at + 1, arrival, (target - position).abs())
}

// Whether the note that `held` played can go on ringing through step `at`, in the words of
// NOTES.md. This is what `stops` is checked against, so the two mustn't share any code.
pub spec fn rings_through(held: Grip, steps: [Step], tune: Tune, at: Int) -> Bool {
  later = steps.get(at) else return false
  if held.fret > 0 and has_left(steps, tune, at, held.position) { return false }
  :play(next) = later else return later is :unplayable
  if next.string == held.string { return false }
  if held.fret == 0 { return true }
  next.finger != held.finger and next.pitch != held.pitch + 1 and next.pitch != held.pitch - 1
}

// The next note that the hand has to press, and the time that's left to get there once a step ends.
data Target { grip: Grip, ticks_left: Int }

// Whether a later step ends the note that `held` played. A pressed note is released when its finger
// is needed elsewhere, when it would clash with a note a semitone away, or when the hand can't wait
// for that step to end. A rest releases every string.
fn stops(held: Grip, later: Step, target: Target?, tempo: Tempo) -> Bool {
  leaves = target is some(goal) and goal.ticks_left < travel_ticks(held.frets_to(goal.grip), tempo)
  match later {
    :play(next) => {
      clashes = (next.pitch - held.pitch).abs() == 1
      is_released = next.finger == held.finger or leaves or clashes
      next.string == held.string or (not held.is_open() and is_released)
    }
    :rest => true
    :unplayable => not held.is_open() and leaves
  }
}

// Whether the note that's played at step `at` rings until step `end` begins, and no longer.
pub spec fn rings_until(steps: [Step], tune: Tune, at: Int, end: Int) -> Bool {
  if not 0 <= at < end <= steps.size { return false }
  :play(held) = steps[at] else return end == at + 1
  (end == steps.size or not rings_through(held, steps, tune, end))
    and every between in at + 1..end { rings_through(held, steps, tune, between) }
}

// For each step, the one that stops its note, or `steps.size` if it rings to the end of the tune. A
// step that plays nothing ends at the next.
pub fn find_ring_ends(steps: [Step], tune: Tune) -> List<Size> {
  require steps.size == tune.events.size
  claim result.size == steps.size
  claim every at, end in result { rings_until(steps, tune, at, end) }

  targets = find_targets(steps, tune)
  List.filled_by(steps.size, at => ring_end(steps, targets, tune, at))
}

// A pressed note is its own target, and the steps after the last one have none.
fn find_targets(steps: [Step], tune: Tune) -> List<Target?> {
  require steps.size == tune.events.size
  claim are_targets(result, steps, tune)

  var targets = List<Target?>.filled(steps.size, none), next: Target? = none
  for at, step in reverse steps {
    invariant targets.size == steps.size and is_target_from(next, steps, tune, at)

    if step is :play(grip) and not grip.is_open() {
      next = Target { grip, ticks_left: 0 }
      targets[at] = next
    } else {
      targets[at] = next
      if edit next is some(target) { target.ticks_left += tune.events[at].length }
    }
  }

  targets
}

fn ring_end(steps: [Step], targets: [Target?], tune: Tune, at: Size) -> Size {
  require at < steps.size
  proved require are_targets(targets, steps, tune)
  claim rings_until(steps, tune, at, result)

  :play(held) = steps[at] else return at + 1
  for later in at + 1..steps.size {
    prove is_target(targets[later], steps, tune, later)
    if stops(held, steps[later], targets[later], tune.tempo) { return later }
  }

  steps.size
}

// What has to be true of a note that rings from step `at` to step `end`, if it's pressed and the
// step `later` has an easy shift.
pub spec fn frees_hand_for(steps: [Step], tune: Tune, at: Int, end: Int, later: Int) -> Bool {
  frets = frets_shifted(steps, later)
  is_easy = frets > 0 and not is_awkward(steps, tune, later)
  pressed_position(steps, at) is none or not is_easy or has_time(tune, end, later, frets)
}

// What has to be true of any two notes that sound at once, for one hand on a real instrument.
pub spec fn can_sound_together(first: Step, second: Step, reach: Int) -> Bool {
  :play(a) = first else return true
  :play(b) = second else return true
  if a.string == b.string { return false }
  if a.fret == 0 or b.fret == 0 { return true }
  are_crossed = if a.finger < b.finger { a.fret > b.fret } else { a.fret < b.fret }
  a.finger != b.finger
    and not are_crossed
    and a.position == b.position
    and (a.fret - b.fret).abs() + 1 <= reach
}
