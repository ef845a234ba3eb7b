import random
import ./random_pieces { any_piece }
import ./samples { banjo, open_g_banjo }

test "a tune with every part" {
  tune = parse("""
    # A comment: not a setting
    title: Study #2
    Strings: G4@5 D3 G3 B3 D4  # open G
    frets:22
    steps: 1
    reach: 3
    tempo: 80

    r:2 F#4 | # G4
    G4:1/2
    """)
  expect tune.title == "Study #2" and tune.reach == 3 and tune.tempo == 80
  expect tune.instrument == banjo()
  expect tune.events.map(event => (event.note?.name else "r", event.bar, event.line))
    == [("r", 1, 9), ("F#4", 1, 9), ("G4", 2, 10)]
}

test "the steps repeat along the neck, and are semitones unless they're given" {
  neck = "strings: D4\nfrets: 9\nreach: 4\nD4\n"
  expect parse(neck).instrument.neck.semitones == [0, 1, 2, 3, 4, 5, 6, 7, 8, 9]
  expect parse(neck + "steps: 2 2 1 2 2 1 2").instrument.neck.semitones
    == [0, 2, 4, 5, 7, 9, 10, 12, 14, 16]
}

test "a file from Windows reads the same" {
  text = open_g_banjo + "G4 A4\n"
  expect parse("\u{FEFF}" + text.replace("\n", "\r\n")) == parse(text)
}

test "a comment ends at a carriage return" {
  expect parse(open_g_banjo + "G3 # verse\rA3 B3").events.size == 3
}

test "comments and any mix of line endings change nothing in a tune" (seed: u32) {
  endings = ["\n", "\r\n", "\r", "\u{B}", "\u{85}", "\u{2028}", "\u{2029}"]
  comments = ["", " #", "\t# G4 | tempo: 9"]
  plain = any_piece(seed).text()
  var rng = random.new(seed), mixed = ""
  for line in plain.lines() {
    mixed.add(line + comments[rng.below(comments.size)] + endings[rng.below(endings.size)])
  }

  expect parse(mixed) == parse(plain)
}

// Returns "" if the tune is accepted.
fn refusal(text: Str) -> Text {
  _ = parse(text) catch mistake { return mistake.message() }
  ""
}

test "a sharp before any note's name is refused, at any place in any line" (seed: u32) {
  accidentals = ["", "", "", "#", "♯", "b", "♭", "##", "bb"]
  endings = ["", "", ":1/2", "@5", ":", "|", ",", "4", "th", "é", "#"]
  lines = any_piece(seed).text().lines()
  var rng = random.new(seed)
  for index, line in lines {
    words = line.words().list()
    for at in 0..=words.size {
      letter = Char("ABCDEFGabcdefg"[rng.below(14)])
      name = "{letter}{accidentals[rng.below(accidentals.size)]}{rng.between(1, 8)}"
      word = "#{name}{endings[rng.below(endings.size)]}"
      var changed = lines.map(each => Text(each))
      changed[index] = "{words[..at].join(" ")} {word} {words[at..].join(" ")}"
      expect refusal(changed.join("\n")).starts_with("line {index + 1}: {word} isn't a note or a")
    }
  }
}

test "a sharp written first is refused next to a setting's colon, and at either end of the range" {
  word = each("#C0", "#F3", "#B9")
  expect refusal("strings:{word} A3").starts_with("line 1: {word} isn't a note or a comment")
}

test "a note's name after any number of sharps is refused" {
  word = "#".repeat(each(2, 3, 40)) + each("F4", "A1", "F#4:2", "Bb3#")
  expect parse(open_g_banjo + "G3 {word} B3") fails :sharp_first(4, _)
  expect refusal("strings: D3 {word}").starts_with("line 1: {word} isn't a note or a comment")
}

test "sharps before anything that names no note start a comment" {
  comment = "#".repeat(each(1, 2, 3)) + each("", "F", "B#9", " F4", "Verse")
  expect parse(open_g_banjo + "G3 {comment} B3").events.size == 1
}

test "a comment that begins with no note, its words and a title aren't taken for sharps" {
  comment = each("#", "# A3 #F4", "#verse #F4", "#A part", "#2", "#H3", "#Am7", "#bar2", "#é1")
  tune = parse("title: Study #A3\n{open_g_banjo}tempo: 80 {comment}\n{comment}\nG3 {comment}\nB3")
  expect tune.title == "Study #A3" and tune.tempo == 80
  expect tune.events.map(event => event.note?.name else "r") == ["G3", "B3"]
}

// A line for each setting, in the order of their table.
const settings_lines: List<Text> = [
  "title: Reel", "strings: D3 G3", "frets: 9", "steps: 2 1", "capo: 1", "reach: 3", "tempo: 80",
]

test "any setting is refused between notes or rests, and means the same anywhere else" (seed: u32) {
  timed: List<Text> = ["A3", "r", "| R:2 |", "C0 B9 # unplayable"]
  untimed: List<Text> = ["", "|", "# A3"]
  choices = timed + untimed + untimed
  var rng = random.new(seed), body = List<Text>()
  for fixed in ["|:", "A3", ":|", ""] {
    for _ in 0..rng.below(3) { body.push(choices[rng.below(choices.size)]) }
    body.push(fixed)
  }

  for setting in Setting.all {
    moved = settings_lines[Int(setting)]
    others = settings_lines.filter(line => line != moved).join("\n")
    for at in 0..=body.size {
      (above, below) = (body[..at], body[at..])
      text = (above + [moved] + below + [others]).join("\n")
      if above.any(line => timed.has(line)) and below.any(line => timed.has(line)) {
        expect refusal(text).starts_with("line {at + 1}: {setting.name} ")
      } else {
        expect parse(text) == parse((above + [""] + below + [others, moved]).join("\n"))
      }
    }
  }
}

test "a mistake names its line" {
  expect parse(open_g_banjo + "G4 G") fails :not_a_note(4, "G")
  expect parse(open_g_banjo + "F#:2") fails :not_a_note(4, "F#:2")
  expect parse(open_g_banjo + "\nG4:0") fails :not_a_length(5, "G4:0")
  expect parse(open_g_banjo + "tuning: 2") fails :unknown_setting(4, "tuning")
  expect parse(open_g_banjo + "capo: 0\ncapo: 2") fails :repeated_setting(5, :capo)
  expect parse(open_g_banjo + "reach: 5") fails :repeated_setting(4, :reach)
}

test "a bad value is refused" {
  line = each(
    "strings:",
    "strings: G D G",
    "strings: G4@-1",
    "frets: 0",
    "frets: 120",
    "steps: 2 0",
    "steps: 13",
    "steps:",
    "reach: 0",
    "tempo: 0",
    "title: \u{1b}[2J",
  )
  expect parse(line) fails :bad_setting(1, _)
}

test "a capo is anywhere below the last fret, and 0 is none" {
  fret = each(0, 1, 21)
  expect parse("capo: {fret}\n{open_g_banjo}G4").instrument == Instrument { ..banjo(), capo: fret }
}

test "a capo that isn't a fret below the last is refused with its line, wherever that is" {
  capo = "capo: " + each("22", "23", "119", "120", "-1", "1.5", "2 3", "II", "", "9".repeat(30))
  expect parse("{capo}\n{open_g_banjo}G4") fails :bad_setting(1, :capo)
  expect parse("{open_g_banjo}G4\n{capo}") fails :bad_setting(5, :capo)
}

test "the largest values are accepted" {
  tune = parse("strings: C0@119\nfrets: 119\nsteps: 12\nreach: 119\ntempo: 10000\nB9:10000")
  expect tune.instrument.neck.semitones.last() == 1428
    and tune.reach == 119
    and tune.tempo == 10_000
}

fn message_for(ending: Str) -> Text { refusal("strings: G4@5\nreach: 4\n" + ending) }

test message_for {
  "G4:0"         => "line 3: G4:0 needs a usual length in beats after its colon, such as 2, 1/3 or 1.5"
  "tuning: 2"    => "line 3: tuning isn't one of the settings: title, strings, frets, steps, capo, reach, tempo"
  "frets: 0"     => "line 3: frets has to be the number of frets, from 1 to 119"
  "reach: 5"     => "line 3: reach is set twice"
  "G4"           => "the tune needs a line with \"frets:\" and the number of frets, from 1 to 119"
  "frets: 4\nG4" => "the G4 string starts at fret 5, which is past the last fret"
  "frets: 9"     => "the tune has no notes"
}

test "of several mistakes, a missing setting comes first, and the melody's come last" {
  expect parse("r\nstrings: G4@5\nfrets: 4\ncapo: 4\nr") fails :missing_setting(:reach)
  expect parse("r\nstrings: G4@5\nfrets: 4\ncapo: 4\nreach: 1\nr") fails :nut_past_frets("G4", 5)
  expect parse("r\nstrings: G4\nfrets: 4\ncapo: 4\nreach: 1\nr") fails :bad_setting(4, :capo)
  expect parse("r\nstrings: G4\nfrets: 4\nreach: 1\nr") fails :no_notes
}

test "nothing about the instrument or the hand is guessed" {
  expect parse("frets: 5\nreach: 4\nG4") fails :missing_setting(:strings)
  expect parse("strings: G4\nreach: 4\nG4") fails :missing_setting(:frets)
  expect parse("strings: G4\nfrets: 5\nG4") fails :missing_setting(:reach)
}

expect parse("strings: G4@5\nfrets: 4\nreach: 4\nG4") fails :nut_past_frets("G4", 5)
expect parse(open_g_banjo + "r | r") fails :no_notes
