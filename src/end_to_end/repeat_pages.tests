// Whole pages for tunes with repeats and endings.
import server/scenarios
import /src/main { expect_page, with_tool }

test "an awkward way back is marked" with scenarios {
  with_tool(() => {
    tune = """
      strings: G3
      frets: 22
      reach: 1
      tempo: 120
      |: A3 G3 D4 :|
      """
    expect_page("-", tune, exit_code: 0, """
      Tuned G3, for a reach of 1 fret, at 120 beats a minute.
      6 notes, 3 shifts of the hand, 1 awkward.

      bar 1
      note     A3    G3    D4
      beats    1     1     1
      1 G3   |:2-----0-----7----:|
      finger   1           1
      hand     2!          7
      """)
  })
}

test "the way back decides a section's first string" with scenarios {
  with_tool(() => {
    tune = """
      strings: G3 D4
      frets: 12
      reach: 1
      tempo: 120
      |: E4:1 G3:2 C5:1 G3:1/4 :|
      """
    expect_page("-", tune, exit_code: 0, """
      Tuned G3 D4, for a reach of 1 fret, at 120 beats a minute.
      8 notes, 3 shifts of the hand, 0 awkward.

      bar 1
      note     E4    G3      C5    G3
      beats    1     2       1     1/4
      1 D4   |:--------------10-------:|
      2 G3   |:9-----0-------------0--:|
      finger   1             1
      hand     9             10
      """)
  })
}

test "a shift inside a section counts twice" with scenarios {
  with_tool(() => {
    tune = """
      strings: G3 D4
      frets: 12
      reach: 1
      tempo: 120
      A3:1 r:1/4 |: E4:1 r:1/4 C5:1 r:2 :|
      """
    expect_page("-", tune, exit_code: 0, """
      Tuned G3 D4, for a reach of 1 fret, at 120 beats a minute.
      5 notes, 4 shifts of the hand, 1 awkward.

      bar 1
      note     A3    rest   E4    rest C5    rest
      beats    1     1/4    1     1/4  1     2
      1 D4   |------------|:-----------10-----------:|
      2 G3   |-2----------|:9-----------------------:|
      finger   1            1          1
      hand     2            9!         10
      """)
  })
}

test "a first |: is understood, and an unplayable note is named once" with scenarios {
  with_tool(() => {
    tune = """
      strings: G3
      frets: 22
      reach: 1
      tempo: 120
      G3 A3 G3 G4:1/2 :|: C3 A3 :|
      """
    expect_page("-", tune, exit_code: 1, """
      Tuned G3, for a reach of 1 fret, at 120 beats a minute.
      12 notes, 4 shifts of the hand, 1 awkward.

      bar 1
      note     G3    A3    G3    G4    C3  A3
      beats    1     1     1     1/2   1/2 1/2
      1 G3   |:0-----2-----0-----12-:|:?---2--:|
      finger         1           1         1
      hand           2           12        2!

      ? C3 in bar 2 (line 5) can't be played: it's below the lowest string
      """)
  })
}

test "the jump to a second ending counts" with scenarios {
  with_tool(() => {
    tune = """
      strings: G3 D4
      frets: 12
      reach: 1
      tempo: 120
      A3:1 r:1/4 |: E4:1 r:1/4 |1 r:1 C5 r:1/4 :|2 C5:1 |
      """
    expect_page("-", tune, exit_code: 0, """
      Tuned G3 D4, for a reach of 1 fret, at 120 beats a minute.
      5 notes, 4 shifts of the hand, 1 awkward.

      bar 1
      ending                             1.                 2.
      note     A3    rest   E4    rest   rest  C5    rest   C5
      beats    1     1/4    1     1/4    1     1     1/4    1
      1 D4   |------------|:-----------|-------10--------:|-10----|
      2 G3   |-2----------|:9----------|-----------------:|-------|
      finger   1            1                  1            1
      hand     2            9!                 10           10
      """)
  })
}

test "a second ending shows its position, though the hand doesn't shift to it" with scenarios {
  with_tool(() => {
    tune = """
      strings: G3
      frets: 22
      reach: 1
      tempo: 120
      |: A3 |1 G3 D4 G3 :|2 G3 A3 |
      """
    expect_page("-", tune, exit_code: 0, """
      Tuned G3, for a reach of 1 fret, at 120 beats a minute.
      7 notes, 2 shifts of the hand, 0 awkward.

      bar 1
      ending           1.                  2.
      note     A3      G3    D4    G3      G3    A3
      beats    1       1     1     1       1     1
      1 G3   |:2-----|-0-----7-----0----:|-0-----2-----|
      finger   1             1                   1
      hand     2             7                   2
      """)
  })
}

test "only a row in which an ending starts has a line for it" with scenarios {
  with_tool(() => {
    tune = """
      strings: D3 G3
      frets: 4
      reach: 1
      tempo: 120
      |: D3 E3 G3 A3 | G3 E3 D3 D3 :|
      |: G3 A3 G3 B3 |
      |1 G3 A3 :|2 A3:2 |
      """
    expect_page("-", tune, exit_code: 0, """
      Tuned D3 G3, for a reach of 1 fret, at 120 beats a minute.
      27 notes, 4 shifts of the hand, 1 awkward.

      bar 1
      note     D3    E3    G3    A3      G3    E3    D3    D3
      beats    1     1     1     1       1     1     1     1
      1 G3   |:------------0-----2-----|-0----------------------:|
      2 D3   |:0-----2-----------------|-------2-----0-----0----:|
      finger         1           1             1
      hand           2

      bar 3
      ending                             1.            2.
      note     G3    A3    G3    B3      G3    A3      A3
      beats    1     1     1     1       1     1       2
      1 G3   |:0-----2-----0-----4-----|-0-----2----:|-2-------|
      2 D3   |:------------------------|------------:|---------|
      finger         1           1             1       1
      hand           2           4             2       2!
      """)
  })
}
