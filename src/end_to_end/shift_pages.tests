// Whole pages that show which shifts are awkward.
import server/scenarios
import /src/main { expect_page, with_tool }

test "a leap of 20 frets in a quarter beat is awkward" with scenarios {
  with_tool(() => {
    tune = "strings: G4@5 D3 G3 B3 D4\nfrets: 22\nreach: 1\ntempo: 100\nE3:1/4 G3 C6\n"
    expect_page("-", tune, exit_code: 0, """
      Tuned G4@5 D3 G3 B3 D4, for a reach of 1 fret, at 100 beats a minute.
      3 notes, 1 shift of the hand, 1 awkward.

      bar 1
      note     E3  G3  C6
      beats    1/4 1/4 1/4
      1 D4   |---------22--|
      2 B3   |-------------|
      3 G3   |-----0-------|
      4 D3   |-2-----------|
      5 G4   |-------------|
      finger   1       1
      hand     2       22!
      """)
  })
}

test "a quarter second is enough for five frets and not six, at any --speed" with scenarios {
  with_tool(() => {
    tune = "strings: G3\nfrets: 22\nreach: 1\ntempo: 120\nA3:1 G3:1/2 D4:1 G3:1/2 G#4:1\n"
    expect_page("- --speed 50", tune, exit_code: 0, """
      Tuned G3, for a reach of 1 fret, at 120 beats a minute.
      5 notes, 2 shifts of the hand, 1 awkward.

      bar 1
      note     A3    G3  D4    G3  G#4
      beats    1     1/2 1     1/2 1
      1 G3   |-2-----0---7-----0---13----|
      finger   1         1         1
      hand     2         7         13!
      """)
  })
}

test "a slower tempo makes a shift easy, at any --speed" with scenarios {
  with_tool(() => {
    tune = "strings: G3\nfrets: 22\nreach: 1\ntempo: 100\nA3:1 G3:1/2 D4:1 G3:1/2 G#4:1\n"
    expect_page("- --speed 200", tune, exit_code: 0, """
      Tuned G3, for a reach of 1 fret, at 100 beats a minute.
      5 notes, 2 shifts of the hand, 0 awkward.

      bar 1
      note     A3    G3  D4    G3  G#4
      beats    1     1/2 1     1/2 1
      1 G3   |-2-----0---7-----0---13----|
      finger   1         1         1
      hand     2         7         13
      """)
  })
}

test "open strings, rests and unplayable notes add up to a shift's time" with scenarios {
  with_tool(() => {
    tune = """
      strings: G3
      frets: 22
      reach: 1
      tempo: 120
      A3:1 G3:1/2 r:1/4 C3 | G4:1 G3:1/2 r:1/4 A3:1
      """
    expect_page("-", tune, exit_code: 1, """
      Tuned G3, for a reach of 1 fret, at 120 beats a minute.
      6 notes, 2 shifts of the hand, 1 awkward.

      bar 1
      note     A3    G3  rest C3    G4    G3  rest A3
      beats    1     1/2 1/4  1/4   1     1/2 1/4  1
      1 G3   |-2-----0--------?---|-12----0--------2-----|
      finger   1                    1              1
      hand     2                    12             2!

      ? C3 in bar 1 (line 5) can't be played: it's below the lowest string
      """)
  })
}

test "another string is chosen if that leaves the hand enough time" with scenarios {
  with_tool(() => {
    tune = "strings: G3 D4\nfrets: 12\nreach: 1\ntempo: 120\nE4:1 G3:1/4 C5:1\n"
    expect_page("-", tune, exit_code: 0, """
      Tuned G3 D4, for a reach of 1 fret, at 120 beats a minute.
      3 notes, 1 shift of the hand, 0 awkward.

      bar 1
      note     E4    G3  C5
      beats    1     1/4 1
      1 D4   |-----------10----|
      2 G3   |-9-----0---------|
      finger   1         1
      hand     9         10
      """)
  })
}
