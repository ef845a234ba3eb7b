// Which tunes the command accepts, and how it refuses the others.
import server/scenarios { CommandResult, run_command, write_file }
import /src/main { expect_page, with_tool }
import /src/samples { open_g_banjo }

test "a tune that can all be played exits with 0" with scenarios {
  with_tool(() => {
    result = run_command("-", input: open_g_banjo + "G4 A4")
    expect result.exit_code == 0 and result.stderr == ""
  })
}

test "comments and a title may have sharps in them" with scenarios {
  with_tool(() => {
    tune = """
      title: Study #A3
      strings: G4@5 D3 G3 B3 D4
      frets: 22
      reach: 4
      tempo: 100
      #A part
      G3 # A3 #F4
      B3 #verse #F4
      D4 #2
      """
    expect_page("-", tune, exit_code: 0, """
      Study #A3
      Tuned G4@5 D3 G3 B3 D4, for a reach of 4 frets, at 100 beats a minute.
      3 notes, 0 shifts of the hand, 0 awkward.

      bar 1
      note     G3    B3    D4
      beats    1     1     1
      1 D4   |-------------0-----|
      2 B3   |-------0-----------|
      3 G3   |-0-----------------|
      4 D3   |-------------------|
      5 G4   |-------------------|
      finger
      hand
      """)
  })
}

test "a tune from Windows is read, in either case and with any accidentals" with scenarios {
  with_tool(() => {
    tune = "\u{FEFF}Strings: g3\r\nFRETS:12\r\nreach: 1\r\n"
      + "g3:1/3 a♭3 F##3 R:0.25 b♭3:6/4 | #F G3\r\n"
    expect_page("-", tune, exit_code: 0, """
      Tuned G3, for a reach of 1 fret, at 100 beats a minute.
      4 notes, 1 shift of the hand, 0 awkward.

      bar 1
      note     G3  A♭3 F##3 rest B♭3
      beats    1/3 1/3 1/3  1/4  3/2
      1 G3   |-0---1---0---------3-----|
      finger       1             1
      hand         1             3
      """)
  })
}

test "decimals, settings after the melody, and saving over old outputs all work" with scenarios {
  with_tool(() => {
    write_file("old.svg", "<svg width=\"1\" height=\"1\"></svg>\n")
    write_file("empty.wav", "")
    tune = "strings: G3\nfrets: 12\nG3:1.5 A3:.5 G3:1.0 |\nreach: 1\ntempo: 120\n"
    expect_page("- --svg old.svg --wav empty.wav", tune, exit_code: 0, """
      Tuned G3, for a reach of 1 fret, at 120 beats a minute.
      3 notes, 0 shifts of the hand, 0 awkward.

      bar 1
      note     G3    A3  G3
      beats    3/2   1/2 1
      1 G3   |-0-----2---0-----|
      finger         1
      hand           2
      """)
  })
}

test "a mistake in the tune exits with 2 and prints no tablature" with scenarios {
  with_tool(() => {
    expect run_command("-", input: open_g_banjo + "G4 H4") == CommandResult {
      exit_code: 2,
      stderr: "pluck: line 4: H4 isn't a note from C0 to B9 (as in F#4), a rest (r) or a bar line (|)\n",
    }

    expect run_command("-", input: [255])
      == CommandResult { exit_code: 2, stderr: "pluck: the tune isn't UTF-8 text\n" }
    expect run_command("x")
      == CommandResult { exit_code: 2, stderr: "pluck: \"x\": no such file or folder\n" }
  })
}

test "a note or a string with its sharp first is refused" with scenarios {
  with_tool(() => {
    (text, line, word) = each(
      (open_g_banjo + "tempo: 100\nG3 #A3 B3\n", 5, "#A3"),
      (open_g_banjo + "tempo: 120\nG3 ##F4 B3\n", 5, "##F4"),
      ("strings: A4@5 D3 #F3 A3 D4\nfrets: 22\nreach: 4\ntempo: 100\nD3 F#3 A3 D4\n", 1, "#F3"),
    )
    advice = "a sharp goes after its letter (as in F#4), and a comment needs a space after its #"
    expect run_command("-", input: text) == CommandResult {
      exit_code: 2,
      stderr: "pluck: line {line}: {word} isn't a note or a comment: {advice}\n",
    }
  })
}

test "a length that ends in a dot is refused" with scenarios {
  with_tool(() => {
    word = each("G3:2.", "r:1.", "G3:1/2.", "G3:1.5.")
    advice = "needs a usual length in beats after its colon, such as 2, 1/3 or 1.5"
    expect run_command("-", input: open_g_banjo + "{word} B3:1 |\n")
      == CommandResult { exit_code: 2, stderr: "pluck: line 4: {word} {advice}\n" }
  })
}

test "a setting in the middle of the melody is refused" with scenarios {
  with_tool(() => {
    (name, value) = each(("tempo", 200), ("capo", 2))
    advice = "applies to the whole tune, so it has to come before or after the melody"
    expect run_command("-", input: open_g_banjo + "G3 A3 |\n{name}: {value}\nB3 D4\n")
      == CommandResult { exit_code: 2, stderr: "pluck: line 5: {name} {advice}\n" }
  })
}

test "a capo at the last fret is refused for that, even in the middle of the melody"
    with scenarios {
  with_tool(() => {
    wanted = "the fret that it's at, from 0 to one less than the number of frets"
    expect run_command("-", input: "strings: G3\nfrets: 12\nreach: 1\nG3\ncapo: 12\nA3\n")
      == CommandResult { exit_code: 2, stderr: "pluck: line 5: capo has to be {wanted}\n" }
  })
}

test "a section that's never closed is refused" with scenarios {
  with_tool(() => {
    tune = open_g_banjo + "tempo: 120\n|: G3 A3 :|\n|: B3 D4 |\n"
    expect run_command("-", input: tune) == CommandResult {
      exit_code: 2,
      stderr: "pluck: line 6: |: opens a section that's never closed\n",
    }
  })
}
