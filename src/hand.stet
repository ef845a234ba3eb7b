// The fretting hand: where it can be, and which finger can press which fret from there.
import ./instrument { Fret, Instrument, Place }
import ./pitch { Pitch }

// How many frets the hand covers, from the index finger's to the little finger's, both included.
pub type Reach = Int where 1 <= it <= 119

// 1 is the index finger and 4 the little finger. An open string has 0.
pub type Finger = Int where 0 <= it <= 4

// One way to play a note. `position` is the fret under the index finger. The hand is somewhere
// even while an open string is played.
pub data Grip { pitch: Pitch, string: Size, fret: Fret, finger: Finger, position: Fret }

pub fn Grip.is_open(self) -> Bool { @fret == 0 }

// An open string takes no finger. Any other note takes one, within the frets that the hand covers.
pub spec fn Grip.is_within(self, reach: Int) -> Bool {
  if @fret == 0 { return @finger == 0 }
  @finger >= 1 and 1 <= @position <= @fret < @position + reach
}

pub spec fn Grip.plays(self, instrument: Instrument, reach: Int, pitch: Int) -> Bool {
  @pitch == pitch and instrument.sounds(@string, @fret, pitch) and @is_within(reach)
}

// How many frets above the index finger a finger lies when the hand is spread evenly.
pub fn home_offset(finger: Finger, reach: Reach) -> Int {
  require finger >= 1

  ((finger - 1) * (reach - 1) + 1) / 3
}

// A finger presses its own fret, or tucks back as far as the previous finger's. So two fingers can
// share a fret on different strings, but they never cross.
fn can_press(finger: Finger, offset: Int, reach: Reach) -> Bool {
  require finger >= 1
  claim if result { 0 <= offset < reach }

  if finger == 1 { return offset == 0 }
  home_offset(finger - 1, reach) <= offset <= home_offset(finger, reach)
}

// Whether the note is pressed by a finger that can get to its fret.
pub spec fn Grip.suits_finger(self, reach: Reach) -> Bool {
  @finger == 0 or can_press(@finger, @fret - @position, reach)
}

fn grips_at(pitch: Pitch, place: Place, last_fret: Fret, reach: Reach) -> List<Grip> {
  require last_fret >= 1
  claim not result.is_empty()
  claim every grip in result {
    grip.pitch == pitch and grip.string == place.string and grip.fret == place.fret
  }

  claim every grip in result { grip.is_within(reach) and grip.suits_finger(reach) }

  Place { string, fret } = place
  var found = List<Grip>()
  if fret == 0 {
    for position in 1..=last_fret {
      found.push(Grip { pitch, string, fret, finger: 0, position })
    }

    return found
  }

  found.push(Grip { pitch, string, fret, finger: 1, position: fret })
  for finger in 2..=4 {
    for position in 1..=fret {
      if can_press(finger, fret - position, reach) {
        found.push(Grip { pitch, string, fret, finger, position })
      }
    }
  }

  found
}

// Lists every way to play a pitch.
pub fn grips(instrument: Instrument, reach: Reach, pitch: Pitch) -> List<Grip> {
  claim every grip in result {
    grip.plays(instrument, reach, pitch) and grip.suits_finger(reach)
  }

  claim if result.is_empty() { not instrument.can_play(pitch) }

  instrument.places(pitch).flat_map(place => grips_at(pitch, place, instrument.last_fret(), reach))
}
