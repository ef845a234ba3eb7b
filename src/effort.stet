// How hard a fingering is to play. The weights are a matter of taste, and no rule depends on them.
import ./hand { Grip, home_offset, Reach }
import ./instrument { Fret, Instrument }
import ./melody { Length, ticks_per_beat }
import ./tune { Tempo }

// Costs compare field by field, so no saving in effort is worth one more awkward shift.
pub data Cost { awkward_shifts: Int = 0, effort: Int = 0 }

pub Cost is Ordered

pub fn Cost.plus(self, other: Cost) -> Cost {
  Cost { awkward_shifts: @awkward_shifts + other.awkward_shifts, effort: @effort + other.effort }
}

// How a note follows the previous one: straight after it, or after a rest or an unplayable note.
pub type Approach = straight_after(Length) | after_silence

pub type Shift = stay | easy | awkward

const frets_per_minute = 20 * 60  // How fast the hand travels.

// The fewest whole ticks in which the hand can go this far. Every length is a whole number of
// ticks, so a comparison with this is exact.
pub fn travel_ticks(frets: Fret, tempo: Tempo) -> Int {
  (frets * tempo * ticks_per_beat).ceil_div(frets_per_minute)
}

// `free_ticks` is the time between two pressed notes, in which the hand is free to travel.
pub fn shift_between(from: Grip, to: Grip, free_ticks: Int, tempo: Tempo) -> Shift {
  if from.position == to.position { return :stay }
  if free_ticks >= travel_ticks(from.frets_to(to), tempo) { :easy } else { :awkward }
}

// Indexed by finger. Each is weaker than the one before it.
const finger_effort = [0, 1, 3, 5, 8]
const tucked_finger_effort = 4  // For each fret that a finger is behind its own.
const short_string_effort = 8   // A banjo's short string is a long way round the neck.
const finger_hop_effort = 10    // One finger plays two notes in a row on different strings.
const finger_swap_effort = 16   // A repeated note is pressed by another finger.
const shift_effort = 16
const hurry_effort = 16  // An awkward shift follows a note of less than a beat.

// A beginner does best with open strings, strong fingers and the low end of the neck.
pub fn grip_cost(grip: Grip, instrument: Instrument, reach: Reach) -> Cost {
  if grip.is_open() { return Cost {} }
  tucked = home_offset(grip.finger, reach) - (grip.fret - grip.position)
  var effort = finger_effort[grip.finger] + tucked * tucked_finger_effort + grip.position
  if instrument.strings[grip.string].nut > 0 { effort += short_string_effort }
  Cost { effort }
}

pub fn move_cost(from: Grip, to: Grip, approach: Approach, shift: Shift) -> Cost {
  var effort = (to.string - from.string).abs()
  if shift != :stay {
    // Distance matters little when there's time to travel.
    distance = Int(from.frets_to(to))
    effort += shift_effort + if shift == :awkward { 2 * distance } else { distance / 2 }
  }

  if approach is :straight_after(length) {
    is_hop = not to.is_open() and from.finger == to.finger and from.string != to.string
    if is_hop { effort += finger_hop_effort }
    is_swap = from.string == to.string and from.fret == to.fret and from.finger != to.finger
    if is_swap { effort += finger_swap_effort }
    if shift == :awkward and length < ticks_per_beat { effort += hurry_effort }
  }

  Cost { awkward_shifts: if shift == :awkward { 1 } else { 0 }, effort }
}
