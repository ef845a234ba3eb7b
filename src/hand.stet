// The fretting hand: where it can be, and which finger can press which fret from there.
import ./instrument { Fret, Instrument, Place }
import ./pitch { Pitch }

// How many frets the hand covers, from the index finger's to the little finger's, both included.
pub type Reach = Int where 1 <= it <= 119

// 1 is the index finger and 4 the little finger. An open string has 0.
pub type Finger = Int where 0 <= it <= 4

// One way to play a note. `position` is the fret under the index finger. For an open string it's
// only of use to the search, as the position that the hand will set off from.
pub data Grip { pitch: Pitch, string: Size, fret: Fret, finger: Finger, position: Fret }

pub fn Grip.is_open(self) -> Bool { @fret == 0 }

// How far the hand has to go.
pub fn Grip.frets_to(self, other: Grip) -> Fret { (other.position - @position).abs() }

// An open string takes no finger. Any other note takes one, within the frets that the hand covers.
pub spec fn Grip.is_within(self, reach: Int) -> Bool {
  if @fret == 0 { return @finger == 0 }
  @finger >= 1 and 1 <= @position <= @fret < @position + reach
}

pub spec fn Grip.plays(self, instrument: Instrument, reach: Int, pitch: Int) -> Bool {
  @pitch == pitch
    and instrument.sounds(@string, @fret, pitch)
    and @is_within(reach)
    and 1 <= @position <= instrument.last_fret()
}

// Whether one of these grips is at this fret, with the hand in this position.
pub spec fn offers(grips: [Grip], fret: Int, position: Int) -> Bool {
  any grip in grips { grip.fret == fret and grip.position == position }
}

// How many frets above the index finger a finger lies when the hand is spread evenly.
pub fn home_offset(finger: Finger, reach: Reach) -> Int {
  require finger >= 1

  ((finger - 1) * (reach - 1) + 1) / 3
}

// A finger presses its own fret, or tucks back as far as the previous finger's. So two fingers can
// share a fret on different strings, but they never cross.
fn can_press(finger: Finger, offset: Int, reach: Reach) -> Bool {
  require finger >= 1
  claim if result { 0 <= offset < reach }

  if finger == 1 { return offset == 0 }
  home_offset(finger - 1, reach) <= offset <= home_offset(finger, reach)
}

// Whether the note is pressed by a finger that can get to its fret.
pub spec fn Grip.suits_finger(self, reach: Reach) -> Bool {
  @finger == 0 or can_press(@finger, @fret - @position, reach)
}

fn grips_at(pitch: Pitch, place: Place, last_fret: Fret, reach: Reach) -> List<Grip> {
  require last_fret >= 1, place.fret <= last_fret
  claim not result.is_empty()
  claim every grip in result {
    grip.pitch == pitch and grip.string == place.string and grip.fret == place.fret
  }

  claim every grip in result { grip.is_within(reach) and grip.suits_finger(reach) }
  claim every grip in result { 1 <= grip.position <= last_fret }

  // Every position from which the hand covers the fret has a finger for it.
  claim every position in 1..=last_fret {
    if place.fret == 0 or position <= place.fret < position + reach {
      offers(result, place.fret, position)
    }
  }

  Place { string, fret } = place
  var found = List<Grip>()
  if fret == 0 {
    for position in 1..=last_fret {
      found.push(Grip { pitch, string, fret, finger: 0, position })
    }

    return found
  }

  found.push(Grip { pitch, string, fret, finger: 1, position: fret })
  for finger in 2..5 {
    for position in 1..fret + 1 {
      invariant every done in 1..=fret {
        if fret - done <= home_offset(if done < position { finger } else { finger - 1 }, reach) {
          offers(found, fret, done)
        }
      }

      if can_press(finger, fret - position, reach) {
        found.push(Grip { pitch, string, fret, finger, position })
      }
    }
  }

  found
}

// Lists every way to play a pitch.
pub fn grips(instrument: Instrument, reach: Reach, pitch: Pitch) -> List<Grip> {
  claim every grip in result {
    grip.plays(instrument, reach, pitch) and grip.suits_finger(reach)
  }

  claim result.is_empty() == not instrument.can_play(pitch)
  claim every grip: Grip {
    if grip.plays(instrument, reach, pitch) { offers(result, grip.fret, grip.position) }
  }

  instrument.places(pitch).flat_map(place => grips_at(pitch, place, instrument.last_fret(), reach))
}
