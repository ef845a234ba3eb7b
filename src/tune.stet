// A tune's file: settings such as `reach: 4`, one to a line, and the melody on the other lines.
import ./hand { Reach }
import ./instrument { Fret, Instrument, Neck, String, has_steps }
import ./melody { Event, Melody }
import ./pitch { parse_note }
import ./repeats { BadSign, Section, Sign, find_sections }

pub type Tempo = Int where 1 <= it <= 10_000  // Beats a minute.

pub data Tune {
  title: Text,
  instrument: Instrument,
  reach: Reach,
  tempo: Tempo,
  events: List<Event>,
  sections: List<Section> = [],
}

// The same tune with no signs, and with its events in this order.
pub fn Tune.written_out(self, order: [Size]) -> Tune {
  Tune { ..self, events: order.map(at => @events[at]), sections: [] }
}

pub spec fn is_written_out(played: Tune, written: Tune, order: [Size]) -> Bool {
  played.instrument == written.instrument
    and played.reach == written.reach
    and played.tempo == written.tempo
    and played.events.size == order.size
    and every at, source in order { written.events.get(source) == played.events[at] }
}

pub table Setting | wanted: Str {
  title           | "a line of text"
  strings         | "the open strings' notes, with string 1 last, as in G4@5 D3 G3 B3 D4"
  frets           | "the number of frets, from 1 to 119"
  steps           | "the semitones from each fret to the next, from 1 to 12, as in 2 2 1 2 2 1 2"
  capo            | "the fret that it's at, from 0 to one less than the number of frets"
  reach           | "the number of frets that your hand covers, from 1 to 119"
  tempo           | "the beats in a minute, from 1 to 10000"
}

pub type Mistake =
  | not_a_note(line: Int, word: Text)
  | not_a_length(line: Int, word: Text)
  | sharp_first(line: Int, word: Text)
  | bad_sign(BadSign)
  | unknown_setting(line: Int, name: Text)
  | bad_setting(line: Int, Setting)
  | repeated_setting(line: Int, Setting)
  | setting_in_melody(line: Int, Setting)
  | missing_setting(Setting)
  | nut_past_frets(name: Text, nut: Fret)
  | no_notes

pub fn Mistake.message(self) -> Text {
  match self {
    :not_a_note(line, word) =>
      "line {line}: {word} isn't a note from C0 to B9 (as in F#4), a rest (r) or a bar line (|)"
    :not_a_length(line, word) =>
      "line {line}: {word} needs a usual length in beats after its colon, such as 2, 1/3 or 1.5"
    :sharp_first(line, word) => {
      advice = "a sharp goes after its letter (as in F#4), and a comment needs a space after its #"
      "line {line}: {word} isn't a note or a comment: {advice}"
    }
    :bad_sign(problem) => problem.message()
    :unknown_setting(line, name) => {
      known = Setting.all.map(setting => setting.name).join(", ")
      "line {line}: {name} isn't one of the settings: {known}"
    }
    :bad_setting(line, setting) => "line {line}: {setting.name} has to be {setting.wanted}"
    :repeated_setting(line, setting) => "line {line}: {setting.name} is set twice"
    :setting_in_melody(line, setting) => {
      advice = "it has to come before or after the melody"
      "line {line}: {setting.name} applies to the whole tune, so {advice}"
    }
    :missing_setting(setting) =>
      "the tune needs a line with \"{setting.name}:\" and {setting.wanted}"
    :nut_past_frets(name, nut) =>
      "the {name} string starts at fret {nut}, which is past the last fret"
    :no_notes => "the tune has no notes"
  }
}

type Settings {
  title: Text = "",
  strings: List<String>? = none,
  frets: Fret? = none,
  steps: List<u8> = [1],
  capo: Fret = 0,
  reach: Reach? = none,
  tempo: Tempo = 100,
  lines: Map<Setting, Int> = Map(),  // For the mistakes that only a later line can show.
}

// Returns none if the value doesn't suit the setting.
fn Settings.with_value(take self, setting: Setting, value: Str) -> Settings? {
  match setting {
    :title => Settings { ..self, title: try parse_title(value) }
    :strings => Settings { ..self, strings: try parse_strings(value) }
    :frets => Settings { ..self, frets: try parse_fret_count(value) }
    :steps => Settings { ..self, steps: try parse_steps(value) }
    :capo => Settings { ..self, capo: try Fret.of(try value.to_int()) }
    :reach => Settings { ..self, reach: try Reach.of(try value.to_int()) }
    :tempo => Settings { ..self, tempo: try Tempo.of(try value.to_int()) }
  }
}

fn parse_title(text: Str) -> Text? {
  if text.char_list().any(char => char.is_unsafe_to_print()) { none } else { text }
}

// Tunings are written with string 1 last, as in a guitar's E2 A2 D3 G3 B3 E4.
fn parse_strings(text: Str) -> List<String>? {
  var strings = List<String>()
  for word in text.words() {
    (name, start) = word.cut('@')
    nut = try Fret.of(try (start else "0").to_int())
    strings.push(String { open: try parse_note(name), nut })
  }

  if strings.is_empty() { none } else { strings.reversed() }
}

fn parse_fret_count(text: Str) -> Fret? {
  count = try Fret.of(try text.to_int())
  if count == 0 { none } else { count }
}

fn parse_steps(text: Str) -> List<u8>? {
  var steps = List<u8>()
  for word in text.words() {
    step = try word.to_int()
    if not 1 <= step <= 12 { return none }
    steps.push(u8(step))
  }

  if steps.is_empty() { none } else { steps }
}

// A comment starts at a # that begins a word, since any other # is a sharp. If a note's name is
// joined to one or more of them, she may have meant sharps, as on a staff, so that's refused.
fn without_comment(text: Str, line: Int) -> Text {
  words = text.words().list()
  end = words.find_where(word => word.starts_with("#")) else return words.join(" ")
  if starts_with_note(words[end].trim_chars("#")) { fail Mistake.sharp_first(line, words[end]) }
  words[..end].join(" ")
}

fn starts_with_note(text: Str) -> Bool {
  octave_at = text.bytes.find_where(byte => byte.is_digit()) else return false
  parse_note(text.first_bytes(octave_at + 1)) is not none
}

// Splits a setting's line into its name and value. A note can have a colon too, as in G4:2, but
// then the name has a digit, or is a rest's single letter.
fn cut_setting(line: Str) -> (Str, Str)? {
  (before, some(value)) = line.cut(':') else return none
  name = before.trim()
  if name.size < 3 or not name.bytes.all(byte => byte.is_letter()) { return none }
  (name, value.trim())
}

// Pasted text may have any of these, and a comment mustn't run on past one. CR LF has to come
// first.
const other_line_endings: List<Text> = ["\r\n", "\r", "\u{B}", "\u{85}", "\u{2028}", "\u{2029}"]

// Drops byte order marks, and ends every line with LF.
fn plain_text(text: Str) -> Text {
  var plain = text.replace("\u{FEFF}", "")
  for ending in other_line_endings { plain = plain.replace(ending, "\n") }
  plain
}

pub fn parse(text: Str) -> Tune {
  var settings = Settings {}, melody = Melody.new()
  for index, content in plain_text(text).lines() {
    line = index + 1
    if cut_setting(content) is some((name, value)) {
      setting = Setting.from_name(name.lower_ascii()) else fail Mistake.unknown_setting(line, name)
      if settings.lines.has(setting) { fail Mistake.repeated_setting(line, setting) }
      settings.lines[setting] = line

      // A title may well contain a #, as in "Study #2".
      plain: Text = if setting == :title { value } else { without_comment(value, line) }
      settings = settings.with_value(setting, plain) else fail Mistake.bad_setting(line, setting)
    } else {
      add_words(edit melody, without_comment(content, line), line)
    }
  }

  sections = find_sections(melody.markers, melody.events.size) catch problem {
    fail Mistake.bad_sign(problem)
  }

  tune = assemble(settings, melody.events, sections)
  check_has_notes(tune.events)
  check_outside_melody(settings, tune.events)
  tune
}

fn add_words(edit melody: Melody, words: Str, line: Int) {
  for word in words.words() {
    melody.add_word(word, line) catch problem {
      fail match problem {
        :not_a_note => Mistake.not_a_note(line, word)
        :not_a_length => Mistake.not_a_length(line, word)
      }
    }
  }
}

fn assemble(settings: Settings, events: [Event], sections: [Section]) -> Tune {
  // The tune has the instrument, the reach and the melody that were read.
  claim if succeeds {
    result.instrument.strings == settings.strings
      and result.instrument.neck.semitones.size - 1 == settings.frets
      and result.instrument.capo == settings.capo
      and has_steps(result.instrument.neck.semitones, settings.steps)
  }

  claim if succeeds { result.reach == settings.reach and result.events == events }
  claim if succeeds { result.sections == sections }

  (strings, frets, reach) = required_settings(settings)
  instrument = build_instrument(strings, frets, settings)
  Tune { title: settings.title, instrument, reach, tempo: settings.tempo, events, sections }
}

// The strings, the frets and the reach have no defaults, since a wrong guess would give a fingering
// that she can't play.
fn required_settings(settings: Settings) -> (List<String>, Fret, Reach) {
  strings = settings.strings else fail Mistake.missing_setting(:strings)
  frets = settings.frets else fail Mistake.missing_setting(:frets)
  reach = settings.reach else fail Mistake.missing_setting(:reach)
  (strings, frets, reach)
}

// Each string has to start on the neck, and the capo has to leave a fret to press.
fn build_instrument(strings: [String], frets: Fret, settings: Settings) -> Instrument {
  if strings.first_where(string => string.nut > frets) is some(string) {
    fail Mistake.nut_past_frets(string.open.name, string.nut)
  }

  if settings.capo >= frets { fail Mistake.bad_setting(settings.lines[:capo], :capo) }
  Instrument { strings, neck: Neck(frets, settings.steps), capo: settings.capo }
}

fn check_has_notes(events: [Event]) {
  if events.all(event => event.note is none) { fail Mistake.no_notes }
}

// A setting applies to the whole tune, so one in the middle would change the notes before it.
fn check_outside_melody(settings: Settings, events: [Event]) {
  require events.size > 0

  (first, last) = (events[0], events[events.size - 1])
  for setting, line in settings.lines {
    if first.line < line < last.line { fail Mistake.setting_in_melody(line, setting) }
  }
}
