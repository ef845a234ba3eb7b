// A fretted instrument, and where on it each pitch can be played.
import ./pitch { Note, Pitch }

// A fret raises a string by at least a semitone, and no two pitches are more than 119 apart.
pub type Fret = Int where 0 <= it <= 119

// `nut` is the fret where the string starts: 0 for most strings, and 5 for a banjo's short one.
pub data String { open: Note, nut: Fret = 0 }

// The frets, and how far apart they are. `steps` is as she wrote it, so a short neck may not use
// all of it. `semitones` is worked out from it, and only this module can make or change either.
pub type Neck {
  pub readonly steps: List<u8>,
  pub readonly semitones: List<u16>,  // From a full-length open string to each fret, from fret 0.
}
  claim has_steps(@semitones, @steps)

// The strings and the neck are as they'd be without the capo.
pub data Instrument {
  strings: List<String>,  // The first is string 1, the top line of the tablature.
  neck: Neck,
  capo: Fret = 0,  // The fret that it's at, or 0 if there's none.
}
  where capo + 2 <= neck.semitones.size <= 120,
    every string in strings { string.nut < neck.semitones.size }

// Fret 0 is the open string. Other frets are counted along the neck from the capo, even on a short
// string.
pub data Place { string: Size, fret: Fret }

// Whether `semitones` is the table for a neck with these steps. `steps` has the semitones from each
// fret to the next, and repeats along the neck. It's [1] for most instruments.
pub spec fn has_steps(semitones: [u16], steps: [u8]) -> Bool {
  if semitones.size == 0 or steps.size == 0 or semitones[0] != 0 { return false }
  every fret in 1..semitones.size {
    semitones[fret] - semitones[fret - 1] == steps[(fret - 1) % steps.size]
  }
}

pub fn Neck.new(fret_count: Fret, steps: [u8]) -> Neck {
  require steps.size > 0
  claim result.semitones.size == fret_count + 1
  claim result.steps == steps

  // On a guitar or a banjo, fret 7 is seven semitones up.
  claim if steps == [1] {
    every fret, above_open in result.semitones { above_open == fret }
  }

  var semitones: List<u16> = [0]
  for fret in 0..fret_count { semitones.push(semitones[fret] + steps[fret % steps.size]) }
  Neck { steps, semitones }
}

// The neck's last fret, counted from the capo.
pub fn Instrument.last_fret(self) -> Fret { @neck.semitones.size - 1 - @capo }

// Whether there's a capo, but it doesn't raise this string, which starts at or above it.
pub fn Instrument.capo_misses(self, string: Size) -> Bool { 0 < @capo <= @strings[string].nut }

// What a string sounds with no finger on it. A capo doesn't touch one that starts above it.
pub fn Instrument.open_pitch(self, string: Size) -> Int {
  String { open, nut } = @strings[string]
  open.pitch + @neck.semitones[max(nut, @capo)] - @neck.semitones[nut]
}

// Whether the instrument has this string and fret, and they give exactly this pitch.
pub spec fn Instrument.sounds(self, string: Int, fret: Int, pitch: Int) -> Bool {
  if not 0 <= string < @strings.size { return false }
  String { open, nut } = @strings[string]
  if fret == 0 and @capo <= nut { return open.pitch == pitch }

  // The capo or a finger holds the string at this fret of the neck.
  held = @capo + fret
  fret >= 0
    and nut < held < @neck.semitones.size
    and open.pitch + @neck.semitones[held] - @neck.semitones[nut] == pitch
}

// A capo moves no fret, and adds no note. Whatever she presses is a fret above it that the string
// has without it, at the same pitch.
pub proof fn a_capo_only_renumbers_frets(instrument: Instrument, place: Place, pitch: Int) {
  require instrument.sounds(place.string, place.fret, pitch)
  claim Instrument { ..instrument, capo: 0 }.can_play(pitch)
  claim if place.fret > 0 {
    Instrument { ..instrument, capo: 0 }.sounds(place.string, instrument.capo + place.fret, pitch)
  }
}

pub spec fn Instrument.can_play(self, pitch: Int) -> Bool {
  any string in 0..@strings.size {
    any fret in 0..@neck.semitones.size { @sounds(string, fret, pitch) }
  }
}

pub fn Instrument.places(self, pitch: Pitch) -> List<Place> {
  claim every place in result { @sounds(place.string, place.fret, pitch) }
  claim if result.is_empty() { not @can_play(pitch) }
  claim every place: Place {
    if @sounds(place.string, place.fret, pitch) { result.has(place) }
  }

  var places = List<Place>()
  for index, string in @strings {
    if @open_pitch(index) == pitch { places.push(Place { string: index, fret: 0 }) }
    wanted = pitch - string.open.pitch + @neck.semitones[string.nut]
    for held in max(string.nut, @capo) + 1..@neck.semitones.size {
      // If nothing has been found, no earlier fret of this string has the pitch.
      invariant if places.is_empty() {
        every fret in 0..held - @capo { not @sounds(index, fret, pitch) }
      }

      if @neck.semitones[held] == wanted {
        places.push(Place { string: index, fret: held - @capo })
      }
    }
  }

  places
}

// Explains why a pitch has no place.
pub fn Instrument.why_unplayable(self, pitch: Pitch) -> Str {
  claim if not @can_play(pitch) {
    (result == "the capo is in its way") == Instrument { ..self, capo: 0 }.can_play(pitch)
  }

  if @capo > 0 and not Instrument { ..self, capo: 0 }.places(pitch).is_empty() {
    return "the capo is in its way"
  }

  top = @neck.semitones[@neck.semitones.size - 1]
  if @strings.all(string => pitch < string.open.pitch) {
    "it's below the lowest string"
  } else if @strings.all(string => pitch > string.open.pitch + top - @neck.semitones[string.nut]) {
    "it's above the highest fret"
  } else {
    "no string has a fret for it"
  }
}
