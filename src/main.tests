// These tests run the real main on a simulated machine.
import random
import server/scenarios { CommandResult, read_file, read_file_bytes, run_command, write_file }
import ./samples { open_g_banjo }

const short_tune = "title: Test\n" + open_g_banjo + "E3:1/2 D5 G3 r | C3:2 G4:1 A3 |\n"

fn with_tool(scene: fn()) {
  scenarios.run(main, autostart: false, files: [("tune.txt", short_tune)], scene)
}

test "an unplayable note is named, and the rest of the tune is printed" with scenarios {
  with_tool(() => {
    expect run_command("tune.txt") == CommandResult {
      exit_code: 1,
      stdout: """
        Test
        Tuned G4@5 D3 G3 B3 D4, for a reach of 4 frets, at 100 beats a minute.
        6 notes, 2 shifts of the hand, 1 awkward.

        bar 1
        note     E3  D5  G3  rest   C3      G4    A3
        beats    1/2 1/2 1/2 1/2    2       1     1
        1 D4   |-----12-----------|-?-------------------|
        2 B3   |------------------|-?-------------------|
        3 G3   |---------0--------|-?-------------2-----|
        4 D3   |-2----------------|-?-------------------|
        5 G4   |------------------|-?-------0-----------|
        finger   1   4                            1
        hand     2   9!                           2

        finger: 1 is the index finger, 4 the little one.
        hand: the fret under the index finger. A ! marks an awkward shift.

        ? C3 in bar 2 (line 5) can't be played: it's below the lowest string

        """,
      stderr: "pluck: C3 in bar 2 (line 5) can't be played: it's below the lowest string\n",
    }
  })
}

test "every unplayable note is named on standard error, even if none can be played" with scenarios {
  with_tool(() => {
    result = run_command("- --wav a.wav --speed 1000", input: open_g_banjo + "C3 |\nD6 C3")
    expect result.exit_code == 1 and read_file_bytes("a.wav") is not none
    expect result.stderr.lines() == [
      "pluck: C3 in bar 1 (line 4) can't be played: it's below the lowest string",
      "pluck: D6 in bar 2 (line 5) can't be played: it's above the highest fret",
      "pluck: C3 in bar 2 (line 5) can't be played: it's below the lowest string",
    ]
  })
}

test "a tune that can all be played exits with 0" with scenarios {
  with_tool(() => {
    result = run_command("-", input: open_g_banjo + "G4 A4")
    expect result.exit_code == 0 and result.stderr == ""
  })
}

test "a mistake in the tune exits with 2 and prints no tablature" with scenarios {
  with_tool(() => {
    expect run_command("-", input: open_g_banjo + "G4 H4") == CommandResult {
      exit_code: 2,
      stderr: "pluck: line 4: H4 isn't a note from C0 to B9 (as in F#4), a rest (r) or a bar line (|)\n",
    }

    expect run_command("-", input: [255])
      == CommandResult { exit_code: 2, stderr: "pluck: the tune isn't UTF-8 text\n" }
    expect run_command("x")
      == CommandResult { exit_code: 2, stderr: "pluck: \"x\": no such file or folder\n" }
  })
}

test "a note or a string with its sharp first is refused" with scenarios {
  with_tool(() => {
    (text, line, word) = each(
      (open_g_banjo + "tempo: 100\nG3 #A3 B3\n", 5, "#A3"),
      (open_g_banjo + "tempo: 120\nG3 ##F4 B3\n", 5, "##F4"),
      ("strings: A4@5 D3 #F3 A3 D4\nfrets: 22\nreach: 4\ntempo: 100\nD3 F#3 A3 D4\n", 1, "#F3"),
    )
    advice = "a sharp goes after its letter (as in F#4), and a comment needs a space after its #"
    expect run_command("-", input: text) == CommandResult {
      exit_code: 2,
      stderr: "pluck: line {line}: {word} isn't a note or a comment: {advice}\n",
    }
  })
}

test "a length that ends in a dot is refused" with scenarios {
  with_tool(() => {
    word = each("G3:2.", "r:1.", "G3:1/2.", "G3:1.5.")
    advice = "needs a usual length in beats after its colon, such as 2, 1/3 or 1.5"
    expect run_command("-", input: open_g_banjo + "{word} B3:1 |\n")
      == CommandResult { exit_code: 2, stderr: "pluck: line 4: {word} {advice}\n" }
  })
}

test "a setting in the middle of the melody is refused" with scenarios {
  with_tool(() => {
    (name, value) = each(("tempo", 200), ("capo", 2))
    advice = "applies to the whole tune, so it has to come before or after the melody"
    expect run_command("-", input: open_g_banjo + "G3 A3 |\n{name}: {value}\nB3 D4\n")
      == CommandResult { exit_code: 2, stderr: "pluck: line 5: {name} {advice}\n" }
  })
}

test "the sound is saved at practice speed" with scenarios {
  with_tool(() => {
    tune = open_g_banjo + "tempo: 600\nG3:7/8 r"
    expect run_command("- --wav slow.wav", input: tune).exit_code == 0
    expect read_file_bytes("slow.wav")?.size == 44 + 2 * 11_025
    expect run_command("- --wav fast.wav --speed 175", input: tune).exit_code == 0
    expect read_file_bytes("fast.wav")?.size == 44 + 2 * 4410
    expect run_command("- --wav fast.wav --speed 0", input: tune).exit_code == 2
  })
}

test "a sound that's too long for a WAV file is refused" with scenarios {
  with_tool(() => {
    expect run_command("- --wav a.wav", input: open_g_banjo + "tempo: 1\nG3:600") == CommandResult {
      exit_code: 2,
      stderr: "pluck: the sound would last over 13 hours, which is too long for a WAV file\n",
    }

    expect read_file_bytes("a.wav") is none
  })
}

test "the tune is never overwritten" with scenarios {
  with_tool(() => {
    expect run_command("tune.txt --wav ./tune.txt")
      == CommandResult { exit_code: 2, stderr: "pluck: --wav would overwrite the tune\n" }
    expect run_command("tune.txt --svg tune.txt")
      == CommandResult { exit_code: 2, stderr: "pluck: --svg would overwrite the tune\n" }
    expect read_file("tune.txt") == short_tune
  })
}

test "nor is a tune that comes through a pipe" with scenarios {
  with_tool(() => {
    result = run_command("- --svg tune.txt", input: short_tune)
    expect result.exit_code == 2 and read_file("tune.txt") == short_tune
  })
}

// It may be another tune, or one of several files that she joins or edits on their way to the pipe.
test "no output replaces a tune or a part of one, wherever the input came from" with scenarios {
  with_tool(() => {
    option = each("--svg", "--wav")
    space = each("", "\u{FEFF}", "\u{2028}", "\u{FEFF}\r\n\t ", "\n".repeat(65_534))
    parts: List<Text> = [
      short_tune,
      open_g_banjo,
      "Reach : 4",
      "#Verse",
      "# Verse",
      "f♯4:1/2 G4",
      "R:2",
      "| G4",
      "|: G4",
      ":|2 G4",
      "G4",
    ]
    for part in parts {
      write_file("mine", space + part)
      result = run_command("- {option} mine --speed 1000", input: open_g_banjo + "G3 r")
      expect result.exit_code == 2 and read_file("mine") == space + part
    }
  })
}

test "nor a tune that begins with a bare title or a typing mistake, or is in UTF-16"
    with scenarios {
  with_tool(() => {
    option = each("--svg", "--wav")
    other = each(
      concat(["Cripple Creek\n", open_g_banjo, "G4 G4 D4 B3 |\n"]),
      concat(["RIFF IN G\n", open_g_banjo, "G3 Bb3 B3 D4 |\n"]),
      concat(["titel: x\n", open_g_banjo, "G3\n"]),
      concat([[0xFF, 0xFE], short_tune.bytes.flat_map(byte => [byte, 0])]),
    )
    write_file("other.txt", other)
    result = run_command("- {option} other.txt --speed 1000", input: open_g_banjo + "G3 B3 |\n")
    expect result.exit_code == 2 and result.stdout == ""
    expect result.stderr.starts_with("pluck: {option} would overwrite ")
    expect read_file_bytes("other.txt") == other
  })
}

// Saves both outputs, with `option` naming a file that has these contents.
fn expect_saving_over(contents: [u8], option: Str, is_replaced: Bool) {
  (other_option, start) = if option == "--svg" { ("--wav", "<svg") } else { ("--svg", "RIFF") }
  write_file("old", contents)
  write_file("empty", "")
  command = "- {option} old {other_option} empty --speed 1000"
  result = run_command(command, input: open_g_banjo + "G3:1/64 r")
  if is_replaced {
    expect result.exit_code == 0
    expect read_file_bytes("old") is some(saved) and saved != contents and saved.starts_with(start)
  } else {
    expect result.exit_code == 2 and result.stdout == ""
    expect result.stderr.starts_with("pluck: {option} would overwrite ")
    expect read_file_bytes("old") == contents and read_file("empty") == ""
  }
}

test "a file is replaced just if it's empty, or has the whole start of a picture or a sound" (
  seed: u32,
) with scenarios {
  with_tool(() => {
    option = each("--svg", "--wav")
    pattern = each("<svg", "RIFF????WAVE")  // A ? stands for any byte.
    var rng = random.new(seed)
    start = pattern.bytes.map(byte => if byte == '?' { u8(rng.below(256)) } else { byte })
    rest = List.filled_by(rng.below(20), _ => u8(rng.below(256)))
    expect_saving_over([], option, is_replaced: true)
    expect_saving_over(start, option, is_replaced: true)
    expect_saving_over(start + rest, option, is_replaced: true)
    expect_saving_over(concat(["\n", start, rest]), option, is_replaced: false)
    expect_saving_over(List.filled_by(40, _ => u8(rng.below(256))), option, is_replaced: false)
    for size in 1..start.size {
      expect_saving_over(start[..size], option, is_replaced: false)
    }

    for at in 0..start.size {
      var changed = start + rest
      changed[at] ^= u8(1 << rng.below(8))
      expect_saving_over(changed, option, is_replaced: pattern[at] == '?')
    }
  })
}

test "an empty file is replaced, and so is an earlier picture or sound" with scenarios {
  with_tool(() => {
    write_file("out", "")
    for (option, start) in [("svg", "<svg"), ("wav", "RIFF"), ("wav", "RIFF"), ("svg", "<svg")] {
      result = run_command("- --{option} out --speed 1000", input: open_g_banjo + "G3 r")
      expect result.exit_code == 0
      expect read_file_bytes("out") is some(saved) and saved.starts_with(start)
    }
  })
}

test "a blank line, a word and another program's picture are kept" with scenarios {
  with_tool(() => {
    contents = each("\n", "old", "<?xml version='1.0'?>")
    expect_saving_over(contents, each("--svg", "--wav"), is_replaced: false)
  })
}

test "a file that can't be saved exits with 3" with scenarios {
  with_tool(() => {
    result = run_command("tune.txt --wav missing/a.wav --speed 1000")
    expect result.exit_code == 3 and result.stderr.contains("no such file or folder")
  })
}

test "the picture is saved, even with an unplayable note, but not over the sound" with scenarios {
  with_tool(() => {
    expect run_command("tune.txt --svg a.svg").exit_code == 1
    expect read_file("a.svg") is some(svg) and svg.contains("? C3 in bar 2")
    expect run_command("- --svg b --wav ./b --speed 1000", input: open_g_banjo + "G3 r")
      == CommandResult { exit_code: 2, stderr: "pluck: --svg would overwrite the sound\n" }
  })
}

test "naming one file for both outputs changes nothing" with scenarios {
  with_tool(() => {
    write_file("old.svg", "<svg/>")
    name = each("old.svg", "new.svg")
    expect run_command("- --svg {name} --wav ./{name} --speed 1000", input: open_g_banjo + "G3 r")
      == CommandResult { exit_code: 2, stderr: "pluck: --svg would overwrite the sound\n" }
    expect read_file_bytes("old.svg")?.size == 6 and read_file_bytes("new.svg") is none
  })
}

test "an unplayable note is named even if an output is lost" with scenarios {
  with_tool(() => {
    result = run_command("tune.txt --wav a.wav --svg missing/a.svg --speed 1000")
    expect result.exit_code == 3 and read_file_bytes("a.wav") is not none
    expect result.stderr.lines() == [
      "pluck: C3 in bar 2 (line 5) can't be played: it's below the lowest string",
      "pluck: \"missing/a.svg\": no such file or folder",
    ]
  })
}

// Checks the exit code and the page, apart from its key.
fn expect_page(command: Str, tune: Str, exit_code: u8, page: Str) {
  key = """


    finger: 1 is the index finger, 4 the little one.
    hand: the fret under the index finger. A ! marks an awkward shift.
    """
  result = run_command(command, input: tune)
  expect result.exit_code == exit_code and result.stdout.replace(key, "") == page + "\n"
}

test "decimals, settings after the melody, and saving over old outputs all work" with scenarios {
  with_tool(() => {
    write_file("old.svg", "<svg width=\"1\" height=\"1\"></svg>\n")
    write_file("empty.wav", "")
    tune = "strings: G3\nfrets: 12\nG3:1.5 A3:.5 G3:1.0 |\nreach: 1\ntempo: 120\n"
    expect_page("- --svg old.svg --wav empty.wav", tune, exit_code: 0, """
      Tuned G3, for a reach of 1 fret, at 120 beats a minute.
      3 notes, 0 shifts of the hand, 0 awkward.

      bar 1
      note     G3    A3  G3
      beats    3/2   1/2 1
      1 G3   |-0-----2---0-----|
      finger         1
      hand           2
      """)
  })
}

test "comments and a title may have sharps in them" with scenarios {
  with_tool(() => {
    tune = """
      title: Study #A3
      strings: G4@5 D3 G3 B3 D4
      frets: 22
      reach: 4
      tempo: 100
      #A part
      G3 # A3 #F4
      B3 #verse #F4
      D4 #2
      """
    expect_page("-", tune, exit_code: 0, """
      Study #A3
      Tuned G4@5 D3 G3 B3 D4, for a reach of 4 frets, at 100 beats a minute.
      3 notes, 0 shifts of the hand, 0 awkward.

      bar 1
      note     G3    B3    D4
      beats    1     1     1
      1 D4   |-------------0-----|
      2 B3   |-------0-----------|
      3 G3   |-0-----------------|
      4 D3   |-------------------|
      5 G4   |-------------------|
      finger
      hand
      """)
  })
}

test "a leap of 20 frets in a quarter beat is awkward" with scenarios {
  with_tool(() => {
    tune = "strings: G4@5 D3 G3 B3 D4\nfrets: 22\nreach: 1\ntempo: 100\nE3:1/4 G3 C6\n"
    expect_page("-", tune, exit_code: 0, """
      Tuned G4@5 D3 G3 B3 D4, for a reach of 1 fret, at 100 beats a minute.
      3 notes, 1 shift of the hand, 1 awkward.

      bar 1
      note     E3  G3  C6
      beats    1/4 1/4 1/4
      1 D4   |---------22--|
      2 B3   |-------------|
      3 G3   |-----0-------|
      4 D3   |-2-----------|
      5 G4   |-------------|
      finger   1       1
      hand     2       22!
      """)
  })
}

test "a quarter second is enough for five frets and not six, at any --speed" with scenarios {
  with_tool(() => {
    tune = "strings: G3\nfrets: 22\nreach: 1\ntempo: 120\nA3:1 G3:1/2 D4:1 G3:1/2 G#4:1\n"
    expect_page("- --speed 50", tune, exit_code: 0, """
      Tuned G3, for a reach of 1 fret, at 120 beats a minute.
      5 notes, 2 shifts of the hand, 1 awkward.

      bar 1
      note     A3    G3  D4    G3  G#4
      beats    1     1/2 1     1/2 1
      1 G3   |-2-----0---7-----0---13----|
      finger   1         1         1
      hand     2         7         13!
      """)
  })
}

test "a slower tempo makes a shift easy, at any --speed" with scenarios {
  with_tool(() => {
    tune = "strings: G3\nfrets: 22\nreach: 1\ntempo: 100\nA3:1 G3:1/2 D4:1 G3:1/2 G#4:1\n"
    expect_page("- --speed 200", tune, exit_code: 0, """
      Tuned G3, for a reach of 1 fret, at 100 beats a minute.
      5 notes, 2 shifts of the hand, 0 awkward.

      bar 1
      note     A3    G3  D4    G3  G#4
      beats    1     1/2 1     1/2 1
      1 G3   |-2-----0---7-----0---13----|
      finger   1         1         1
      hand     2         7         13
      """)
  })
}

test "open strings, rests and unplayable notes add up to a shift's time" with scenarios {
  with_tool(() => {
    tune = """
      strings: G3
      frets: 22
      reach: 1
      tempo: 120
      A3:1 G3:1/2 r:1/4 C3 | G4:1 G3:1/2 r:1/4 A3:1
      """
    expect_page("-", tune, exit_code: 1, """
      Tuned G3, for a reach of 1 fret, at 120 beats a minute.
      6 notes, 2 shifts of the hand, 1 awkward.

      bar 1
      note     A3    G3  rest C3    G4    G3  rest A3
      beats    1     1/2 1/4  1/4   1     1/2 1/4  1
      1 G3   |-2-----0--------?---|-12----0--------2-----|
      finger   1                    1              1
      hand     2                    12             2!

      ? C3 in bar 1 (line 5) can't be played: it's below the lowest string
      """)
  })
}

test "another string is chosen if that leaves the hand enough time" with scenarios {
  with_tool(() => {
    tune = "strings: G3 D4\nfrets: 12\nreach: 1\ntempo: 120\nE4:1 G3:1/4 C5:1\n"
    expect_page("-", tune, exit_code: 0, """
      Tuned G3 D4, for a reach of 1 fret, at 120 beats a minute.
      3 notes, 1 shift of the hand, 0 awkward.

      bar 1
      note     E4    G3  C5
      beats    1     1/4 1
      1 D4   |-----------10----|
      2 G3   |-9-----0---------|
      finger   1         1
      hand     9         10
      """)
  })
}

test "an awkward way back is marked" with scenarios {
  with_tool(() => {
    tune = """
      strings: G3
      frets: 22
      reach: 1
      tempo: 120
      |: A3 G3 D4 :|
      """
    expect_page("-", tune, exit_code: 0, """
      Tuned G3, for a reach of 1 fret, at 120 beats a minute.
      6 notes, 3 shifts of the hand, 1 awkward.

      bar 1
      note     A3    G3    D4
      beats    1     1     1
      1 G3   |:2-----0-----7----:|
      finger   1           1
      hand     2!          7
      """)
  })
}

test "the way back decides a section's first string" with scenarios {
  with_tool(() => {
    tune = """
      strings: G3 D4
      frets: 12
      reach: 1
      tempo: 120
      |: E4:1 G3:2 C5:1 G3:1/4 :|
      """
    expect_page("-", tune, exit_code: 0, """
      Tuned G3 D4, for a reach of 1 fret, at 120 beats a minute.
      8 notes, 3 shifts of the hand, 0 awkward.

      bar 1
      note     E4    G3      C5    G3
      beats    1     2       1     1/4
      1 D4   |:--------------10-------:|
      2 G3   |:9-----0-------------0--:|
      finger   1             1
      hand     9             10
      """)
  })
}

test "a shift inside a section counts twice" with scenarios {
  with_tool(() => {
    tune = """
      strings: G3 D4
      frets: 12
      reach: 1
      tempo: 120
      A3:1 r:1/4 |: E4:1 r:1/4 C5:1 r:2 :|
      """
    expect_page("-", tune, exit_code: 0, """
      Tuned G3 D4, for a reach of 1 fret, at 120 beats a minute.
      5 notes, 4 shifts of the hand, 1 awkward.

      bar 1
      note     A3    rest   E4    rest C5    rest
      beats    1     1/4    1     1/4  1     2
      1 D4   |------------|:-----------10-----------:|
      2 G3   |-2----------|:9-----------------------:|
      finger   1            1          1
      hand     2            9!         10
      """)
  })
}

test "the jump to a second ending counts" with scenarios {
  with_tool(() => {
    tune = """
      strings: G3 D4
      frets: 12
      reach: 1
      tempo: 120
      A3:1 r:1/4 |: E4:1 r:1/4 |1 r:1 C5 r:1/4 :|2 C5:1 |
      """
    expect_page("-", tune, exit_code: 0, """
      Tuned G3 D4, for a reach of 1 fret, at 120 beats a minute.
      5 notes, 4 shifts of the hand, 1 awkward.

      bar 1
      ending                             1.                 2.
      note     A3    rest   E4    rest   rest  C5    rest   C5
      beats    1     1/4    1     1/4    1     1     1/4    1
      1 D4   |------------|:-----------|-------10--------:|-10----|
      2 G3   |-2----------|:9----------|-----------------:|-------|
      finger   1            1                  1            1
      hand     2            9!                 10           10
      """)
  })
}

test "a first |: is understood, and an unplayable note is named once" with scenarios {
  with_tool(() => {
    tune = """
      strings: G3
      frets: 22
      reach: 1
      tempo: 120
      G3 A3 G3 G4:1/2 :|: C3 A3 :|
      """
    expect_page("-", tune, exit_code: 1, """
      Tuned G3, for a reach of 1 fret, at 120 beats a minute.
      12 notes, 4 shifts of the hand, 1 awkward.

      bar 1
      note     G3    A3    G3    G4    C3  A3
      beats    1     1     1     1/2   1/2 1/2
      1 G3   |:0-----2-----0-----12-:|:?---2--:|
      finger         1           1         1
      hand           2           12        2!

      ? C3 in bar 2 (line 5) can't be played: it's below the lowest string
      """)
  })
}

test "only a row in which an ending starts has a line for it" with scenarios {
  with_tool(() => {
    tune = """
      strings: D3 G3
      frets: 4
      reach: 1
      tempo: 120
      |: D3 E3 G3 A3 | G3 E3 D3 D3 :|
      |: G3 A3 G3 B3 |
      |1 G3 A3 :|2 A3:2 |
      """
    expect_page("-", tune, exit_code: 0, """
      Tuned D3 G3, for a reach of 1 fret, at 120 beats a minute.
      27 notes, 4 shifts of the hand, 1 awkward.

      bar 1
      note     D3    E3    G3    A3      G3    E3    D3    D3
      beats    1     1     1     1       1     1     1     1
      1 G3   |:------------0-----2-----|-0----------------------:|
      2 D3   |:0-----2-----------------|-------2-----0-----0----:|
      finger         1           1             1
      hand           2

      bar 3
      ending                             1.            2.
      note     G3    A3    G3    B3      G3    A3      A3
      beats    1     1     1     1       1     1       2
      1 G3   |:0-----2-----0-----4-----|-0-----2----:|-2-------|
      2 D3   |:------------------------|------------:|---------|
      finger         1           1             1       1
      hand           2           4             2       2!
      """)
  })
}

test "a section that's never closed is refused" with scenarios {
  with_tool(() => {
    tune = open_g_banjo + "tempo: 120\n|: G3 A3 :|\n|: B3 D4 |\n"
    expect run_command("-", input: tune) == CommandResult {
      exit_code: 2,
      stderr: "pluck: line 6: |: opens a section that's never closed\n",
    }
  })
}

test "a second ending shows its position, though the hand doesn't shift to it" with scenarios {
  with_tool(() => {
    tune = """
      strings: G3
      frets: 22
      reach: 1
      tempo: 120
      |: A3 |1 G3 D4 G3 :|2 G3 A3 |
      """
    expect_page("-", tune, exit_code: 0, """
      Tuned G3, for a reach of 1 fret, at 120 beats a minute.
      7 notes, 2 shifts of the hand, 0 awkward.

      bar 1
      ending           1.                  2.
      note     A3      G3    D4    G3      G3    A3
      beats    1       1     1     1       1     1
      1 G3   |:2-----|-0-----7-----0----:|-0-----2-----|
      finger   1             1                   1
      hand     2             7                   2
      """)
  })
}

test "a capo raises the open strings, which keep their names" with scenarios {
  with_tool(() => {
    tune = """
      strings: E2 A2 D3 G3 B3 E4
      frets: 19
      reach: 4
      tempo: 120
      capo: 3
      G2 C3 F3 Bb3 | D4 G4 |
      """
    expect_page("-", tune, exit_code: 0, """
      Tuned E2 A2 D3 G3 B3 E4, capo 3, for a reach of 4 frets, at 120 beats a minute.
      6 notes, 0 shifts of the hand, 0 awkward.

      bar 1
      note     G2    C3    F3    Bb3     D4    G4
      beats    1     1     1     1       1     1
      1 E4   |-------------------------|-------0-----|
      2 B3   |-------------------------|-0-----------|
      3 G3   |-------------------0-----|-------------|
      4 D3   |-------------0-----------|-------------|
      5 A2   |-------0-----------------|-------------|
      6 E2   |-0-----------------------|-------------|
      finger
      hand
      """)
  })
}

test "frets and positions are counted from the capo" with scenarios {
  with_tool(() => {
    tune = """
      strings: C3 G3 D4 A4
      frets: 19
      reach: 4
      tempo: 120
      capo: 2
      D3 Eb3 E3 F3 F#3 A3 |
      """
    expect_page("-", tune, exit_code: 0, """
      Tuned C3 G3 D4 A4, capo 2, for a reach of 4 frets, at 120 beats a minute.
      6 notes, 0 shifts of the hand, 0 awkward.

      bar 1
      note     D3    Eb3   E3    F3    F#3   A3
      beats    1     1     1     1     1     1
      1 A4   |-------------------------------------|
      2 D4   |-------------------------------------|
      3 G3   |-------------------------------0-----|
      4 C3   |-0-----1-----2-----3-----4-----------|
      finger         1     2     3     4
      hand           1
      """)
  })
}

test "the capo is blamed only for the notes that it takes away" with scenarios {
  with_tool(() => {
    tune = """
      strings: G3
      frets: 12
      reach: 1
      tempo: 120
      capo: 2
      F#3 G3 G#3 A3 G4 G#4 |
      """
    expect_page("-", tune, exit_code: 1, """
      Tuned G3, capo 2, for a reach of 1 fret, at 120 beats a minute.
      6 notes, 0 shifts of the hand, 0 awkward.

      bar 1
      note     F#3   G3    G#3   A3    G4    G#4
      beats    1     1     1     1     1     1
      1 G3   |-?-----?-----?-----0-----10----?-----|
      finger                           1
      hand                             10

      ? F#3 in bar 1 (line 6) can't be played: it's below the lowest string
      ? G3 in bar 1 (line 6) can't be played: the capo is in its way
      ? G#3 in bar 1 (line 6) can't be played: the capo is in its way
      ? G#4 in bar 1 (line 6) can't be played: it's above the highest fret
      """)
  })
}

test "a capo works with repeats" with scenarios {
  with_tool(() => {
    tune = """
      strings: G3
      frets: 22
      reach: 1
      tempo: 120
      capo: 5
      |: D4 C4 G4 :|
      """
    expect_page("-", tune, exit_code: 0, """
      Tuned G3, capo 5, for a reach of 1 fret, at 120 beats a minute.
      6 notes, 3 shifts of the hand, 1 awkward.

      bar 1
      note     D4    C4    G4
      beats    1     1     1
      1 G3   |:2-----0-----7----:|
      finger   1           1
      hand     2!          7
      """)
  })
}

test "a capo at 0 isn't mentioned" with scenarios {
  with_tool(() => {
    tune = """
      strings: G3
      frets: 12
      reach: 1
      tempo: 120
      capo: 0
      G3 A3 |
      """
    expect_page("-", tune, exit_code: 0, """
      Tuned G3, for a reach of 1 fret, at 120 beats a minute.
      2 notes, 0 shifts of the hand, 0 awkward.

      bar 1
      note     G3    A3
      beats    1     1
      1 G3   |-0-----2-----|
      finger         1
      hand           2
      """)
  })
}

test "a capo may leave just one fret" with scenarios {
  with_tool(() => {
    tune = """
      strings: G3
      frets: 12
      reach: 1
      tempo: 120
      capo: 11
      F#4 G4 |
      """
    expect_page("-", tune, exit_code: 0, """
      Tuned G3, capo 11, for a reach of 1 fret, at 120 beats a minute.
      2 notes, 0 shifts of the hand, 0 awkward.

      bar 1
      note     F#4   G4
      beats    1     1
      1 G3   |-0-----1-----|
      finger         1
      hand           1
      """)
  })
}

test "a capo at the last fret is refused" with scenarios {
  with_tool(() => {
    tune = "capo: 12\nstrings: G3\nfrets: 12\nreach: 1\ntempo: 120\nG4 |\n"
    wanted = "the fret that it's at, from 0 to one less than the number of frets"
    expect run_command("-", input: tune)
      == CommandResult { exit_code: 2, stderr: "pluck: line 1: capo has to be {wanted}\n" }
  })
}

test "the page says that a capo doesn't raise a banjo's short string" with scenarios {
  with_tool(() => {
    expect_page("-", open_g_banjo + "tempo: 120\ncapo: 2\nA3 G4 |\n", exit_code: 0, """
      Tuned G4@5 D3 G3 B3 D4, capo 2, for a reach of 4 frets, at 120 beats a minute.
      2 notes, 0 shifts of the hand, 0 awkward.
      The capo doesn't raise string 5, which still sounds G4.

      bar 1
      note     A3    G4
      beats    1     1
      1 D4   |-------------|
      2 B3   |-------------|
      3 G3   |-0-----------|
      4 D3   |-------------|
      5 G4   |-------0-----|
      finger
      hand
      """)
  })
}

test "each string that starts at or above the capo gets a line, in order" with scenarios {
  with_tool(() => {
    tune = """
      strings: Bb4@7 G4@5 E4@4 D3
      frets: 12
      reach: 1
      tempo: 120
      steps: 1
      capo: 5
      G3 F4 G4 Bb4 |
      """
    expect_page("-", tune, exit_code: 0, """
      Tuned Bb4@7 G4@5 E4@4 D3, capo 5, for a reach of 1 fret, at 120 beats a minute.
      4 notes, 0 shifts of the hand, 0 awkward.
      The capo doesn't raise string 3, which still sounds G4.
      The capo doesn't raise string 4, which still sounds Bb4.

      bar 1
      note     G3    F4    G4    Bb4
      beats    1     1     1     1
      1 D3   |-0-----------------------|
      2 E4   |-------0-----------------|
      3 G4   |-------------0-----------|
      4 Bb4  |-------------------0-----|
      finger
      hand
      """)
  })
}

test "the page says how a dulcimer's frets are counted" with scenarios {
  with_tool(() => {
    tune = """
      strings: D3 A3 D4
      frets: 10
      reach: 1
      tempo: 120
      steps: 2 2 1 2 2 1 1 1
      D3 D5 |
      """
    expect_page("-", tune, exit_code: 0, """
      Tuned D3 A3 D4, for a reach of 1 fret, at 120 beats a minute.
      2 notes, 0 shifts of the hand, 0 awkward.
      Every fret is counted, even an extra one such as a dulcimer's 6+.

      bar 1
      note     D3    D5
      beats    1     1
      1 D4   |-------8-----|
      2 A3   |-------------|
      3 D3   |-0-----------|
      finger         1
      hand           8
      """)
  })
}
