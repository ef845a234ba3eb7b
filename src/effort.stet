// How hard a fingering is to play. The weights are a matter of taste, and no rule depends on them.
import ./hand { Grip, home_offset, Reach }
import ./melody { Length, ticks_per_beat }

// Costs compare field by field, so no saving in effort is worth one more awkward shift.
pub data Cost { awkward_shifts: Int = 0, effort: Int = 0 }

pub Cost is Ordered

pub fn Cost.plus(self, other: Cost) -> Cost {
  Cost { awkward_shifts: @awkward_shifts + other.awkward_shifts, effort: @effort + other.effort }
}

// How a note follows the previous one: straight after it, or after a rest or an unplayable note.
pub type Approach = straight_after(Length) | after_silence

pub type Shift = stay | easy | awkward

// A shift is awkward when the hand has to leave a pressed note and land in time for the next one.
// During an open string or a silence, the hand is free to travel.
pub fn shift_between(from: Grip, to: Grip, approach: Approach) -> Shift {
  if from.position == to.position { return :stay }
  if from.is_open() or approach is :after_silence { :easy } else { :awkward }
}

// Indexed by finger. The ring finger is a little weak, and the little finger more so.
const finger_effort = [0, 2, 2, 3, 6]
const tucked_finger_effort = 4  // For each fret that a finger is behind its own.
const finger_hop_effort = 10    // One finger plays two notes in a row on different strings.
const shift_effort = 16
const travel_effort = 2  // For each fret that the hand moves.
const hurry_effort = 16  // An awkward shift follows a note of less than a beat.

// A beginner does best with open strings, strong fingers and the low end of the neck.
pub fn grip_cost(grip: Grip, reach: Reach) -> Cost {
  if grip.is_open() { return Cost {} }
  tucked = home_offset(grip.finger, reach) - (grip.fret - grip.position)
  Cost { effort: finger_effort[grip.finger] + tucked * tucked_finger_effort + grip.position }
}

pub fn move_cost(from: Grip, to: Grip, approach: Approach) -> Cost {
  shift = shift_between(from, to, approach)
  var effort = (to.string - from.string).abs()
  if shift != :stay {
    effort += shift_effort + travel_effort * (to.position - from.position).abs()

    // The hand waits to move until it has a note to press, so that held notes ring for longer.
    if to.is_open() { effort += 1 }
  }

  if approach is :straight_after(length) {
    is_hop = not to.is_open() and from.finger == to.finger and from.string != to.string
    if is_hop { effort += finger_hop_effort }
    if shift == :awkward and length < ticks_per_beat { effort += hurry_effort }
  }

  Cost { awkward_shifts: if shift == :awkward { 1 } else { 0 }, effort }
}
