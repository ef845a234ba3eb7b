// How the command reports the notes that the instrument can't play.
import server/scenarios { CommandResult, read_file_bytes, run_command }
import /src/main { with_tool }
import /src/samples { open_g_banjo }

test "an unplayable note is named, and the rest of the tune is printed" with scenarios {
  with_tool(() => {
    expect run_command("tune.txt") == CommandResult {
      exit_code: 1,
      stdout: """
        Test
        Tuned G4@5 D3 G3 B3 D4, for a reach of 4 frets, at 100 beats a minute.
        6 notes, 2 shifts of the hand, 1 awkward.

        bar 1
        note     E3  D5  G3  rest   C3      G4    A3
        beats    1/2 1/2 1/2 1/2    2       1     1
        1 D4   |-----12-----------|-?-------------------|
        2 B3   |------------------|-?-------------------|
        3 G3   |---------0--------|-?-------------2-----|
        4 D3   |-2----------------|-?-------------------|
        5 G4   |------------------|-?-------0-----------|
        finger   1   4                            1
        hand     2   9!                           2

        finger: 1 is the index finger, 4 the little one.
        hand: the fret under the index finger. A ! marks an awkward shift.

        ? C3 in bar 2 (line 5) can't be played: it's below the lowest string

        """,
      stderr: "pluck: C3 in bar 2 (line 5) can't be played: it's below the lowest string\n",
    }
  })
}

test "every unplayable note is named on standard error, even if none can be played" with scenarios {
  with_tool(() => {
    result = run_command("- --wav a.wav --speed 1000", input: open_g_banjo + "C3 |\nD6 C3")
    expect result.exit_code == 1 and read_file_bytes("a.wav") is not none
    expect result.stderr.lines() == [
      "pluck: C3 in bar 1 (line 4) can't be played: it's below the lowest string",
      "pluck: D6 in bar 2 (line 5) can't be played: it's above the highest fret",
      "pluck: C3 in bar 2 (line 5) can't be played: it's below the lowest string",
    ]
  })
}

test "an unplayable note is named even if an output is lost" with scenarios {
  with_tool(() => {
    result = run_command("tune.txt --wav a.wav --svg missing/a.svg --speed 1000")
    expect result.exit_code == 3 and read_file_bytes("a.wav") is not none
    expect result.stderr.lines() == [
      "pluck: C3 in bar 2 (line 5) can't be played: it's below the lowest string",
      "pluck: \"missing/a.svg\": no such file or folder",
    ]
  })
}
