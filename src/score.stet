// A tune with its fingering. Everything that's printed, drawn or played is made from a Score.
import ./effort { Shift, shift_between }
import ./fingering {
  Step, as_played, awkward_shifts, frets_shifted, is_awkward, is_faithful, is_fingering,
  is_smoothest, is_smoothest_as_played, last_pressed, pressed_position, start_tick,
}
import ./hand { Grip }
import ./instrument { Instrument }
import ./melody { Event }
import ./plain_fingering { search_without_repeats }
import ./repeat_fingering { search_with_repeats }
import ./repeats { called_for, play_order }
import ./ringing { can_sound_together, find_ring_ends, frees_hand_for, rings_until }
import ./tune { Tune, is_written_out }

// `written` and `played` have the same settings, and differ only in their events and sections. The
// pages show the tune as it's written, and the sound and the counts follow it as it's played.
pub type Score {
  pub readonly written: Tune,
  pub readonly written_steps: List<Step>,  // One for each written event.
  pub readonly order: List<Size>,          // For each played event, the written one.
  pub readonly played: Tune,               // With its repeats written out.
  pub readonly played_steps: List<Step>,   // One for each played event.
  pub readonly ring_ends: List<Size>,      // For each played step, the later one that stops it.
}
  claim @played_steps.size == @played.events.size == @ring_ends.size
  claim @written_steps.size == @written.events.size
  // She hears exactly the notes that the signs call for, in order.
  claim @order == called_for(@written.sections, @written.events.size)
  claim is_written_out(@played, @written, @order)
  // A note that she wrote once is fingered the same way each time.
  claim every at, source in @order { @written_steps.get(source) == @played_steps[at] }
  // Each note is played at its written pitch and within reach, unless no string and fret has it.
  claim every at, step in @played_steps { is_faithful(step, @played.events[at], @played) }
  claim every at, step in @written_steps { is_faithful(step, @written.events[at], @written) }
  // She never presses at or behind the capo, or past the neck's last fret.
  claim every step in @written_steps {
    if step is :play(grip) and grip.finger != 0 {
      Instrument { capo, neck, .. } = @written.instrument
      capo < capo + grip.position <= capo + grip.fret < neck.semitones.size
    }
  }
  // No other such fingering has fewer awkward shifts as played. Without signs, that's any other.
  claim is_smoothest_as_played(@played_steps, @written, @played, @order)
  claim if @written.sections.size == 0 { is_smoothest(@played_steps, @played) }
  // A note rings until its string is plucked again or released, and no longer.
  claim every at, end in @ring_ends { rings_until(@played_steps, @played, at, end) }
  // Nothing sounds during a rest that she wrote.
  claim every at, end in @ring_ends {
    every later in at + 1..end { @played.events[later].note is not none }
  }
  // An open string is never cut off by a note on another string.
  claim every at, end in @ring_ends {
    if end < @played_steps.size
        and @played_steps[at] is :play(held)
        and @played_steps[end] is :play(next) {
      held.fret > 0 or held.string == next.string
    }
  }
  // She never has to hold a fret until the moment that her hand is needed somewhere else, unless
  // that shift is marked as awkward.
  claim every at, end in @ring_ends {
    if end < @played_steps.size
        and @played_steps[at] is :play(held)
        and @played_steps[end] is :play(next) {
      held.fret == 0
        or next.fret == 0
        or held.position == next.position
        or is_awkward(@played_steps, @played, end)
    }
  }
  // In an easy shift, every pressed note has stopped early enough for the hand to arrive in time.
  claim every at, end in @ring_ends {
    every later in at + 1..@played_steps.size {
      frees_hand_for(@played_steps, @played, at, end, later)
    }
  }
  // Notes that sound at once are on different strings, and one hand can hold them, in one
  // position and without crossing its fingers.
  claim every at in 0..@played_steps.size {
    every later in at + 1..@played_steps.size {
      if later < @ring_ends[at] {
        can_sound_together(@played_steps[at], @played_steps[later], @played.reach)
      }
    }
  }

pub fn Score.new(take written: Tune) -> Score {
  claim identical(result.written, old written)
  claim if result.written.sections.size == 0 { identical(result.played, old written) }

  order = play_order(written.sections, written.events.size)
  played = written.written_out(order)
  written_steps = if written.sections.is_empty() {
    search_without_repeats(played)
  } else {
    search_with_repeats(written, played, order)
  }

  played_steps = order.map(at => written_steps[at])
  prove played_steps == as_played(written_steps, order)
  prove if written.sections.size == 0 {
    every rival: List<Step> {
      if is_fingering(rival, written) { as_played(rival, order) == rival }
    }
  }

  ring_ends = find_ring_ends(played_steps, played)
  prove every at, end in ring_ends {
    every later in at + 1..played_steps.size {
      frees_hand_for(played_steps, played, at, end, later)
    }
  } by {
    ringing.a_note_stops_in_time(played_steps, played, at, end, later)
  }

  Score { written, written_steps, order, played, played_steps, ring_ends }
}

// How the hand arrives at each played step.
pub fn Score.played_shifts(self) -> List<Shift> {
  claim result.size == @played_steps.size
  claim every at, shift in result { (shift == :stay) == (frets_shifted(@played_steps, at) == 0) }
  claim every at, shift in result {
    (shift == :awkward) == is_awkward(@played_steps, @played, at)
  }

  claim result.count(shift => shift == :awkward)
    == awkward_shifts(@played_steps, @played, @played_steps.size)

  var shifts = List<Shift>(), pressed: Grip? = none, free_ticks = 0
  for at, step in @played_steps {
    invariant pressed.map(grip => Int(grip.position))
      == pressed_position(@played_steps, last_pressed(@played_steps, at))
    invariant free_ticks
      == start_tick(@played, at) - start_tick(@played, last_pressed(@played_steps, at) + 1)

    if step is :play(grip) and not grip.is_open() {
      shifts.push(
        pressed.map(from => shift_between(from, grip, free_ticks, @played.tempo)) else :stay
      )
      pressed = grip
      free_ticks = 0
    } else {
      shifts.push(:stay)
      free_ticks += @played.events[at].length
    }
  }

  shifts
}

// For each written note, the hardest of the ways that the hand arrives at it.
pub fn Score.written_shifts(self) -> List<Shift> {
  claim result.size == @written_steps.size
  claim every source, shift in result {
    (shift != :stay)
      == any at, each in @order { each == source and frets_shifted(@played_steps, at) != 0 }
  }

  claim every source, shift in result {
    (shift == :awkward)
      == any at, each in @order { each == source and is_awkward(@played_steps, @played, at) }
  }

  var hardest = List.filled(@written_steps.size, Shift.stay)
  for at, shift in @played_shifts() {
    source = @order[at]
    if shift == :awkward or hardest[source] == :stay { hardest[source] = shift }
  }

  hardest
}

// Two lines that say what the fingering is for, and how hard it is, and then any cautions.
pub fn Score.summary(self) -> List<Text> {
  claim result.size == 2 + @cautions().size
  claim result[1].ends_with(
    ", {awkward_shifts(@played_steps, @played, @played_steps.size)} awkward."
  )

  tuning = @written.instrument.strings.reversed().map(string => {
    if string.nut == 0 { string.open.name } else { "{string.open.name}@{string.nut}" }
  })

  capo = if @written.instrument.capo == 0 { "" } else { ", capo {@written.instrument.capo}" }
  reach = @written.reach.with_noun("fret", "frets")
  tempo = @written.tempo.with_noun("beat", "beats")
  notes = @played_steps.count(step => step is not :rest).with_noun("note", "notes")
  shifts = @played_shifts()
  moves = shifts.count(shift => shift != :stay).with_noun("shift", "shifts")
  awkward = shifts.count(shift => shift == :awkward)
  [
    "Tuned {tuning.join(" ")}{capo}, for a reach of {reach}, at {tempo} a minute.",
    "{notes}, {moves} of the hand, {awkward} awkward.",
  ] + @cautions()
}

// A line for each way in which players' habits would have her sound the wrong pitch.
fn Score.cautions(self) -> List<Text> {
  instrument = @written.instrument
  var lines = List<Text>()
  for index, string in instrument.strings {
    if instrument.capo_misses(index) {
      name = string.open.name
      lines.push("The capo doesn't raise string {index + 1}, which still sounds {name}.")
    }
  }

  if instrument.neck.steps.any(step => step != 1) {
    lines.push("Every fret is counted, even an extra one such as a dulcimer's 6+.")
  }

  lines
}

// The notes among these that no string and fret can play, in the order that they're written.
pub spec fn unplayable_notes(events: [Event], instrument: Instrument) -> [Event] {
  events.filter(event => event.note is some(note) and not instrument.can_play(note.pitch))
}

// Whether a message begins with the note's name as she wrote it, its bar and its line.
pub spec fn names(message: Str, event: Event) -> Bool {
  event.note is some(note)
    and message.starts_with("{note.name} in bar {event.bar} (line {event.line}) can't be played")
}

// A line for each note that can't be played, which names it and says why.
pub fn Score.complaints(self) -> List<Text> {
  claim result.size == @written_steps.count(step => step is :unplayable)
  claim result.size == unplayable_notes(@written.events, @written.instrument).size
  claim every at, event in unplayable_notes(@written.events, @written.instrument) {
    names(result[at], event)
  }

  var lines = List<Text>()
  for at, step in @written_steps {
    invariant lines.size == unplayable_notes(@written.events[..at], @written.instrument).size
    invariant every index, event in unplayable_notes(@written.events[..at], @written.instrument) {
      names(lines[index], event)
    }

    if step is not :unplayable { continue }
    event = @written.events[at]
    note = event.note else panic("an unplayable step has a note")
    reason = @written.instrument.why_unplayable(note.pitch)
    lines.push("{note.name} in bar {event.bar} (line {event.line}) can't be played: {reason}")
  }

  lines
}
