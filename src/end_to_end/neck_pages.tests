// Whole pages for necks whose frets aren't all a semitone apart.
import server/scenarios
import /src/main { expect_page, with_tool }

test "the page says how a dulcimer's frets are counted" with scenarios {
  with_tool(() => {
    tune = """
      strings: D3 A3 D4
      frets: 10
      reach: 1
      tempo: 120
      steps: 2 2 1 2 2 1 1 1
      D3 D5 |
      """
    expect_page("-", tune, exit_code: 0, """
      Tuned D3 A3 D4, for a reach of 1 fret, at 120 beats a minute.
      2 notes, 0 shifts of the hand, 0 awkward.
      Every fret is counted, even an extra one such as a dulcimer's 6+.

      bar 1
      note     D3    D5
      beats    1     1
      1 D4   |-------8-----|
      2 A3   |-------------|
      3 D3   |-0-----------|
      finger         1
      hand           8
      """)
  })
}

test "the page says how frets are counted, even if the wide step is past the neck" with scenarios {
  with_tool(() => {
    tune = """
      strings: G3
      frets: 2
      reach: 1
      steps: 1 1 2
      G3 A3 |
      """
    expect_page("-", tune, exit_code: 0, """
      Tuned G3, for a reach of 1 fret, at 100 beats a minute.
      2 notes, 0 shifts of the hand, 0 awkward.
      Every fret is counted, even an extra one such as a dulcimer's 6+.

      bar 1
      note     G3    A3
      beats    1     1
      1 G3   |-0-----2-----|
      finger         1
      hand           2
      """)
  })
}
