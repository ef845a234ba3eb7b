// Why a note that rings by the rules leaves the hand the time that an easy shift needs.
part of ringing

// Whether `target` is the first pressed note from step `at` on, with the time until it begins.
spec fn is_target_from(target: Target?, steps: [Step], tune: Tune, at: Int) -> Bool {
  arrival = next_pressed(steps, at)
  position = pressed_position(steps, arrival) else return target is none
  target is some(goal)
    and goal.grip.position == position
    and goal.ticks_left == start_tick(tune, arrival) - start_tick(tune, at)
}

spec fn is_target(target: Target?, steps: [Step], tune: Tune, at: Int) -> Bool {
  is_target_from(target, steps, tune, if pressed_position(steps, at) is none { at + 1 } else { at })
}

spec fn are_targets(targets: [Target?], steps: [Step], tune: Tune) -> Bool {
  targets.size == steps.size and every at, target in targets { is_target(target, steps, tune, at) }
}

// Either the note has stopped when the shift's free time begins, or it last rang through a step
// that the hand could afford to wait for.
pub proof fn a_note_stops_in_time(steps: [Step], tune: Tune, at: Int, end: Int, later: Int) {
  require rings_until(steps, tune, at, end), at < later < steps.size
  claim frees_hand_for(steps, tune, at, end, later)
}
