// The notes that have to be pressed as a tune is played, and what each costs.
//
// Pressing a note that an open string has never saves an awkward shift: the hand would have at
// least as far to go, in less time. So here those notes are always open, which settles how long the
// hand has for every shift before any fret is chosen.
part proofs/open_strings

import ./effort { Approach, Cost, grip_cost, move_cost, shift_between }
import ./fingering {
  Step, as_played, awkward_shifts, has_time, is_faithful, is_fingering, last_pressed,
  pressed_position, start_tick,
}
import ./hand { Grip, grips }
import ./instrument { Instrument }
import ./melody { Event, ticks_per_beat }
import ./tune { Tune, is_written_out }

pub spec fn must_press(event: Event, instrument: Instrument) -> Bool {
  event.note is some(note)
    and instrument.can_play(note.pitch)
    and every string in 0..instrument.strings.size { not instrument.sounds(string, 0, note.pitch) }
}

pub spec fn position_at(steps: [Step], at: Int) -> Int { pressed_position(steps, at) else 0 }

// Whether these steps press the note just if they must, and then from every position that could.
pub spec fn are_ways(steps: [Step], event: Event, tune: Tune) -> Bool {
  is_needed = must_press(event, tune.instrument)
  steps.size > 0
    and (every way in 0..steps.size { (pressed_position(steps, way) is not none) == is_needed })
    and every grip: Grip {
      if is_needed and is_faithful(:play(grip), event, tune) {
        any way in 0..steps.size { position_at(steps, way) == grip.position }
      }
    }
}

// Either every way to press the event's note, or else its one step.
pub fn ways_to_play(event: Event, tune: Tune) -> List<Step> {
  claim are_ways(result, event, tune)
  claim every step in result { is_faithful(step, event, tune) }
  claim every step in result {
    if step is :play(grip) { grip.suits_finger(tune.reach) }
  }

  note = event.note else return [:rest]
  options = grips(tune.instrument, tune.reach, note.pitch)
  if options.is_empty() { return [:unplayable] }
  if options.first_where(grip => grip.is_open()) is some(open) { return [:play(open)] }
  prove every string in 0..tune.instrument.strings.size {
    not tune.instrument.sounds(string, 0, note.pitch)
  }

  options.map(grip => Step.play(grip))
}

// One playing of the written note `to`. The hand comes from the written note `from`, which for the
// tune's first press is `to` itself.
pub data Press {
  from: Size,
  to: Size,
  free_ticks: Int,
  approach: Approach,
  open_before: Grip?,  // The note that's plucked just before it, if that's an open string.
  open_after: Grip? = none,
}

// 1 if the hand hasn't the time to make the press, going between these positions, and otherwise 0.
pub spec fn Press.awkwardness(self, from: Int, to: Int, tune: Tune) -> Int {
  frets = (to - from).abs()
  if frets > 0 and 20 * 60 * @free_ticks < frets * tune.tempo * ticks_per_beat { 1 } else { 0 }
}

pub spec fn awkward_presses(presses: [Press], steps: [Step], tune: Tune) -> Int {
  presses.sum(
    press => press.awkwardness(position_at(steps, press.from), position_at(steps, press.to), tune)
  )
}

pub spec fn is_pressed(ways: [List<Step>], note: Int) -> Bool {
  ways.get(note) is some(steps) and pressed_position(steps, 0) is not none
}

// `ways` has those of each written event, and `order` says which of them each played one is.
pub fn find_presses(played: Tune, order: [Size], ways: [List<Step>]) -> List<Press> {
  proved require every at, source in order { is_forced(played, at) == is_pressed(ways, source) }

  claim are_presses(result, played, order, order.size)
  claim every press in result { is_pressed(ways, press.from) and is_pressed(ways, press.to) }

  var presses = List<Press>(), free_ticks = 0
  var approach = Approach.after_silence, open_before: Grip? = none
  for at, source in order {
    invariant are_presses(presses, played, order, at)
    invariant presses.last()?.to == order.get(last_forced(played, at))
    invariant free_ticks == start_tick(played, at) - start_tick(played, last_forced(played, at) + 1)

    length = played.events[at].length
    step = ways[source][0]
    if step is :play(grip) and not grip.is_open() {
      from = presses.last()?.to else source
      presses.push(Press { from, to: source, free_ticks, approach, open_before })
      free_ticks = 0
      open_before = none
    } else {
      free_ticks += length
    }

    if step is :play(grip) and grip.is_open() {
      if open_before is none and not presses.is_empty() {
        presses[presses.size - 1].open_after = grip
      }

      open_before = grip
    }

    approach = if step is :play(_) { :straight_after(length) } else { :after_silence }
  }

  presses
}

// What the press costs, if its two notes are played by these steps.
pub fn Press.cost(self, from: Step, to: Step, tune: Tune) -> Cost {
  claim from is :play(a)
    and to is :play(b)
    and a.fret > 0
    and b.fret > 0
    and result.awkward_shifts == @awkwardness(a.position, b.position, tune)

  (held, grip) = (pressed_grip(from), pressed_grip(to))
  previous = @open_before.map(open => Grip { ..open, position: held.position }) else held
  shift = shift_between(held, grip, @free_ticks, tune.tempo)
  leaving = @open_after.map(open => move_cost(grip, open, :after_silence, :stay)) else Cost {}
  move_cost(previous, grip, @approach, shift)
    .plus(grip_cost(grip, tune.instrument, tune.reach))
    .plus(leaving)
}

fn pressed_grip(step: Step) -> Grip {
  if step is :play(grip) and not grip.is_open() { return grip }
  panic("a press is between notes that no open string has")
}
