// Instruments and melodies that several modules' tests use.
import ./instrument { Fret, Instrument, Neck, String }
import ./melody { Event, Melody }
import ./pitch { Note, parse_note }
import ./score { Score }
import ./tune

pub fn note(name: Str) -> Note { parse_note(name) else panic("a test has a bad note") }

pub fn string(name: Str, nut: Fret = 0) -> String { String { open: note(name), nut } }

// A five-string banjo in open G.
pub fn banjo() -> Instrument {
  Instrument {
    strings: [string("D4"), string("B3"), string("G3"), string("D3"), string("G4", 5)],
    neck: Neck(22, [1]),
  }
}

pub fn events_of(text: Str) -> List<Event> {
  var melody = Melody.new()
  for word in text.words() { melody.add_word(word, 1) }
  melody.events
}

// One string, tuned to C4, so that each note has just one place.
pub const one_string = "strings: C4\nfrets: 12\nreach: 4\n"
pub const open_g_banjo = "strings: G4@5 D3 G3 B3 D4\nfrets: 22\nreach: 4\n"

// The hand has to go ten frets, and has three open strings in which to do it.
pub const leap = "strings: D3 G3 B3 D4\nfrets: 12\nreach: 1\nE3:1 G3:1/2 B3 G3 D5:1\n"

pub fn score_of(text: Str) -> Score { Score(tune.parse(text)) }
