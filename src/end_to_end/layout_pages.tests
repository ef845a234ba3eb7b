// Whole pages that show how wide the columns are, and where the rows break.
import server/scenarios { write_file }
import /src/main { expect_page, with_tool }

test "a bar that's too long for a row goes on in the next, with its position" with scenarios {
  with_tool(() => {
    tune = "strings: G3\nfrets: 12\nreach: 1\n{"A3 ".repeat(13)}|\n"
    write_file("tune.txt", tune)
    expect_page("tune.txt", "", exit_code: 0, """
      Tuned G3, for a reach of 1 fret, at 100 beats a minute.
      13 notes, 0 shifts of the hand, 0 awkward.

      bar 1
      note     A3    A3    A3    A3    A3    A3    A3    A3    A3    A3    A3
      beats    1     1     1     1     1     1     1     1     1     1     1
      1 G3   |-2-----2-----2-----2-----2-----2-----2-----2-----2-----2-----2-----
      finger   1     1     1     1     1     1     1     1     1     1     1
      hand     2

      bar 1
      note     A3    A3
      beats    1     1
      1 G3   |-2-----2-----|
      finger   1     1
      hand     2
      """)
  })
}

test "a column widens for a ! after a position of three digits" with scenarios {
  with_tool(() => {
    tune = """
      strings: C0
      frets: 119
      reach: 1
      C9:1/2 D9 D9 E9 |
      """
    expect_page("-", tune, exit_code: 0, """
      Tuned C0, for a reach of 1 fret, at 100 beats a minute.
      4 notes, 2 shifts of the hand, 2 awkward.

      bar 1
      note     C9  D9   D9  E9
      beats    1/2 1/2  1/2 1/2
      1 C0   |-108-110--110-112--|
      finger   1   1    1   1
      hand     108 110!     112!
      """)
  })
}
