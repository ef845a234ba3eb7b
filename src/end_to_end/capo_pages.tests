// Whole pages for tunes with a capo, and where a capo can't go.
import server/scenarios { CommandResult, run_command }
import /src/main { expect_page, with_tool }
import /src/samples { open_g_banjo }

test "a capo raises the open strings, which keep their names" with scenarios {
  with_tool(() => {
    tune = """
      strings: E2 A2 D3 G3 B3 E4
      frets: 19
      reach: 4
      tempo: 120
      capo: 3
      G2 C3 F3 Bb3 | D4 G4 |
      """
    expect_page("-", tune, exit_code: 0, """
      Tuned E2 A2 D3 G3 B3 E4, capo 3, for a reach of 4 frets, at 120 beats a minute.
      6 notes, 0 shifts of the hand, 0 awkward.

      bar 1
      note     G2    C3    F3    Bb3     D4    G4
      beats    1     1     1     1       1     1
      1 E4   |-------------------------|-------0-----|
      2 B3   |-------------------------|-0-----------|
      3 G3   |-------------------0-----|-------------|
      4 D3   |-------------0-----------|-------------|
      5 A2   |-------0-----------------|-------------|
      6 E2   |-0-----------------------|-------------|
      finger
      hand
      """)
  })
}

test "frets and positions are counted from the capo" with scenarios {
  with_tool(() => {
    tune = """
      strings: C3 G3 D4 A4
      frets: 19
      reach: 4
      tempo: 120
      capo: 2
      D3 Eb3 E3 F3 F#3 A3 |
      """
    expect_page("-", tune, exit_code: 0, """
      Tuned C3 G3 D4 A4, capo 2, for a reach of 4 frets, at 120 beats a minute.
      6 notes, 0 shifts of the hand, 0 awkward.

      bar 1
      note     D3    Eb3   E3    F3    F#3   A3
      beats    1     1     1     1     1     1
      1 A4   |-------------------------------------|
      2 D4   |-------------------------------------|
      3 G3   |-------------------------------0-----|
      4 C3   |-0-----1-----2-----3-----4-----------|
      finger         1     2     3     4
      hand           1
      """)
  })
}

test "the capo is blamed only for the notes that it takes away" with scenarios {
  with_tool(() => {
    tune = """
      strings: G3
      frets: 12
      reach: 1
      tempo: 120
      capo: 2
      F#3 G3 G#3 A3 G4 G#4 |
      """
    expect_page("-", tune, exit_code: 1, """
      Tuned G3, capo 2, for a reach of 1 fret, at 120 beats a minute.
      6 notes, 0 shifts of the hand, 0 awkward.

      bar 1
      note     F#3   G3    G#3   A3    G4    G#4
      beats    1     1     1     1     1     1
      1 G3   |-?-----?-----?-----0-----10----?-----|
      finger                           1
      hand                             10

      ? F#3 in bar 1 (line 6) can't be played: it's below the lowest string
      ? G3 in bar 1 (line 6) can't be played: the capo is in its way
      ? G#3 in bar 1 (line 6) can't be played: the capo is in its way
      ? G#4 in bar 1 (line 6) can't be played: it's above the highest fret
      """)
  })
}

test "a capo works with repeats" with scenarios {
  with_tool(() => {
    tune = """
      strings: G3
      frets: 22
      reach: 1
      tempo: 120
      capo: 5
      |: D4 C4 G4 :|
      """
    expect_page("-", tune, exit_code: 0, """
      Tuned G3, capo 5, for a reach of 1 fret, at 120 beats a minute.
      6 notes, 3 shifts of the hand, 1 awkward.

      bar 1
      note     D4    C4    G4
      beats    1     1     1
      1 G3   |:2-----0-----7----:|
      finger   1           1
      hand     2!          7
      """)
  })
}

test "the page says that a capo doesn't raise a banjo's short string" with scenarios {
  with_tool(() => {
    expect_page("-", open_g_banjo + "tempo: 120\ncapo: 2\nA3 G4 |\n", exit_code: 0, """
      Tuned G4@5 D3 G3 B3 D4, capo 2, for a reach of 4 frets, at 120 beats a minute.
      2 notes, 0 shifts of the hand, 0 awkward.
      The capo doesn't raise string 5, which still sounds G4.

      bar 1
      note     A3    G4
      beats    1     1
      1 D4   |-------------|
      2 B3   |-------------|
      3 G3   |-0-----------|
      4 D3   |-------------|
      5 G4   |-------0-----|
      finger
      hand
      """)
  })
}

test "each string that starts at or above the capo gets a line, in order" with scenarios {
  with_tool(() => {
    tune = """
      strings: Bb4@7 G4@5 E4@4 D3
      frets: 12
      reach: 1
      tempo: 120
      steps: 1
      capo: 5
      G3 F4 G4 Bb4 |
      """
    expect_page("-", tune, exit_code: 0, """
      Tuned Bb4@7 G4@5 E4@4 D3, capo 5, for a reach of 1 fret, at 120 beats a minute.
      4 notes, 0 shifts of the hand, 0 awkward.
      The capo doesn't raise string 3, which still sounds G4.
      The capo doesn't raise string 4, which still sounds Bb4.

      bar 1
      note     G3    F4    G4    Bb4
      beats    1     1     1     1
      1 D3   |-0-----------------------|
      2 E4   |-------0-----------------|
      3 G4   |-------------0-----------|
      4 Bb4  |-------------------0-----|
      finger
      hand
      """)
  })
}

test "a capo at 0 isn't mentioned" with scenarios {
  with_tool(() => {
    tune = """
      strings: G3
      frets: 12
      reach: 1
      tempo: 120
      capo: 0
      G3 A3 |
      """
    expect_page("-", tune, exit_code: 0, """
      Tuned G3, for a reach of 1 fret, at 120 beats a minute.
      2 notes, 0 shifts of the hand, 0 awkward.

      bar 1
      note     G3    A3
      beats    1     1
      1 G3   |-0-----2-----|
      finger         1
      hand           2
      """)
  })
}

test "a capo may leave just one fret" with scenarios {
  with_tool(() => {
    tune = """
      strings: G3
      frets: 12
      reach: 1
      tempo: 120
      capo: 11
      F#4 G4 |
      """
    expect_page("-", tune, exit_code: 0, """
      Tuned G3, capo 11, for a reach of 1 fret, at 120 beats a minute.
      2 notes, 0 shifts of the hand, 0 awkward.

      bar 1
      note     F#4   G4
      beats    1     1
      1 G3   |-0-----1-----|
      finger         1
      hand           1
      """)
  })
}

test "a capo at the last fret is refused" with scenarios {
  with_tool(() => {
    tune = "capo: 12\nstrings: G3\nfrets: 12\nreach: 1\ntempo: 120\nG4 |\n"
    wanted = "the fret that it's at, from 0 to one less than the number of frets"
    expect run_command("-", input: tune)
      == CommandResult { exit_code: 2, stderr: "pluck: line 1: capo has to be {wanted}\n" }
  })
}

test "a capo on a dulcimer with a short string gets both cautions" with scenarios {
  with_tool(() => {
    tune = """
      strings: A4@4 D4
      frets: 7
      reach: 1
      steps: 2 2 1 2 2 1 2
      capo: 1
      D4 E4 F4 G4 A4 |
      """
    expect_page("-", tune, exit_code: 1, """
      Tuned A4@4 D4, capo 1, for a reach of 1 fret, at 100 beats a minute.
      5 notes, 0 shifts of the hand, 0 awkward.
      The capo doesn't raise string 2, which still sounds A4.
      Every fret is counted, even an extra one such as a dulcimer's 6+.

      bar 1
      note     D4    E4    F4    G4    A4
      beats    1     1     1     1     1
      1 D4   |-?-----0-----?-----2-----------|
      2 A4   |-?-----------?-----------0-----|
      finger                     1
      hand                       2

      ? D4 in bar 1 (line 6) can't be played: the capo is in its way
      ? F4 in bar 1 (line 6) can't be played: no string has a fret for it
      """)
    expect run_command("-", input: tune).stderr.contains("no string has a fret for it")
  })
}
