import ./samples { banjo, open_g_banjo }

test "a tune with every part" {
  tune = parse("""
    # A comment: not a setting
    title: Study #2
    Strings: G4@5 D3 G3 B3 D4  # open G
    frets:22
    steps: 1
    reach: 3
    tempo: 80

    r:2 F#4 | # G4
    G4:1/2
    """)
  expect tune.title == "Study #2" and tune.reach == 3 and tune.tempo == 80
  expect tune.instrument == banjo()
  expect tune.events.map(event => (event.note?.name else "r", event.bar, event.line))
    == [("r", 1, 9), ("F#4", 1, 9), ("G4", 2, 10)]
}

test "the steps repeat along the neck, and are semitones unless they're given" {
  neck = "strings: D4\nfrets: 9\nreach: 4\nD4\n"
  expect parse(neck).instrument.semitones == [0, 1, 2, 3, 4, 5, 6, 7, 8, 9]
  expect parse(neck + "steps: 2 2 1 2 2 1 2").instrument.semitones
    == [0, 2, 4, 5, 7, 9, 10, 12, 14, 16]
}

test "a file from Windows reads the same" {
  text = open_g_banjo + "G4 A4\n"
  expect parse("\u{FEFF}" + text.replace("\n", "\r\n")) == parse(text)
}

test "a mistake names its line" {
  expect parse(open_g_banjo + "G4 G") fails :not_a_note(4, "G")
  expect parse(open_g_banjo + "F#:2") fails :not_a_note(4, "F#:2")
  expect parse(open_g_banjo + "\nG4:0") fails :not_a_length(5, "G4:0")
  expect parse(open_g_banjo + "capo: 2") fails :unknown_setting(4, "capo")
  expect parse(open_g_banjo + "reach: 5") fails :repeated_setting(4, :reach)
}

test "a bad value is refused" {
  line = each(
    "strings:",
    "strings: G D G",
    "strings: G4@-1",
    "frets: 0",
    "frets: 120",
    "steps: 2 0",
    "steps:",
    "reach: 0",
    "tempo: 0",
    "title: \u{1b}[2J",
  )
  expect parse(line) fails :bad_setting(1, _)
}

test "nothing about the instrument or the hand is guessed" {
  expect parse("frets: 5\nreach: 4\nG4") fails :missing_setting(:strings)
  expect parse("strings: G4\nreach: 4\nG4") fails :missing_setting(:frets)
  expect parse("strings: G4\nfrets: 5\nG4") fails :missing_setting(:reach)
}

expect parse("strings: G4@5\nfrets: 4\nreach: 4\nG4") fails :nut_past_frets("G4", 5)
expect parse(open_g_banjo + "r | r") fails :no_notes
