// The notes that have to be pressed as a tune is played, and what each costs.
//
// Pressing a note that an open string has never saves an awkward shift: the hand would have at
// least as far to go, in less time. So here those notes are always open, which settles how long the
// hand has for every shift before any fret is chosen.
import ./effort { Approach, Cost, grip_cost, move_cost, shift_between }
import ./fingering { Step, is_faithful }
import ./hand { Grip, grips }
import ./melody { Event }
import ./tune { Tune }

// Either every way to press the event's note, or else its one step.
pub fn ways_to_play(event: Event, tune: Tune) -> List<Step> {
  claim result.size > 0
  claim every step in result { is_faithful(step, event, tune) }
  claim every step in result {
    if step is :play(grip) { grip.suits_finger(tune.reach) }
  }

  note = event.note else return [:rest]
  options = grips(tune.instrument, tune.reach, note.pitch)
  if options.is_empty() { return [:unplayable] }
  if options.first_where(grip => grip.is_open()) is some(open) { return [:play(open)] }
  options.map(grip => Step.play(grip))
}

// One playing of the written note `to`. The hand comes from the written note `from`, which for the
// tune's first press is `to` itself.
pub data Press {
  from: Size,
  to: Size,
  free_ticks: Int,
  approach: Approach,
  open_before: Grip?,  // The note that's plucked just before it, if that's an open string.
  open_after: Grip? = none,
}

// `ways` has those of each written event, and `order` says which of them each played one is.
pub fn find_presses(played: Tune, order: [Size], ways: [List<Step>]) -> List<Press> {
  var presses = List<Press>(), free_ticks = 0
  var approach = Approach.after_silence, open_before: Grip? = none
  for at, source in order {
    length = played.events[at].length
    step = ways[source][0]
    if step is :play(grip) and not grip.is_open() {
      from = presses.last()?.to else source
      presses.push(Press { from, to: source, free_ticks, approach, open_before })
      free_ticks = 0
      open_before = none
    } else {
      free_ticks += length
    }

    if step is :play(grip) and grip.is_open() {
      if open_before is none and not presses.is_empty() {
        presses[presses.size - 1].open_after = grip
      }

      open_before = grip
    }

    approach = if step is :play(_) { :straight_after(length) } else { :after_silence }
  }

  presses
}

// What the press costs, if its two notes are played by these steps.
pub fn Press.cost(self, from: Step, to: Step, tune: Tune) -> Cost {
  (held, grip) = (pressed_grip(from), pressed_grip(to))
  previous = @open_before.map(open => Grip { ..open, position: held.position }) else held
  shift = shift_between(held, grip, @free_ticks, tune.tempo)
  leaving = @open_after.map(open => move_cost(grip, open, :after_silence, :stay)) else Cost {}
  move_cost(previous, grip, @approach, shift)
    .plus(grip_cost(grip, tune.instrument, tune.reach))
    .plus(leaving)
}

fn pressed_grip(step: Step) -> Grip {
  if step is :play(grip) and not grip.is_open() { return grip }
  panic("a press is between notes that no open string has")
}
