import ./samples { note, open_g_banjo, score_of }

// Reads the pitches off printed tablature as a player would, from the string lines alone.
fn pitches_shown(tab: Str) -> List<Int> {
  var pitches = List<Int>()
  for row in tab.split_text("\n\n") {
    var marks = List<(Int, Int)>()
    for line in row.lines().filter(each => each.contains("|")) {
      open = note(line[2..4]).pitch
      nut = if line.starts_with("5") { 5 } else { 0 }
      for at in 8..line.size {
        if not line[at].is_digit() or line[at - 1].is_digit() { continue }
        fret = line[at..].cut('-').0.to_int() else panic("a fret is a number")
        marks.push((at, if fret == 0 { open } else { open + fret - nut }))
      }
    }

    pitches.append(marks.sorted().map(mark => mark.1))
  }

  pitches
}

// D3 to C6, which is the banjo's whole range.
type BanjoPitch = Int where 50 <= it <= 84
const names = ["C", "C#", "D", "Eb", "E", "F", "F#", "G", "G#", "A", "Bb", "B"]

test "the printed frets give the written pitches, on lines that fit the page" (
  melody: List<(BanjoPitch, Bool)>,
) {
  words = melody.map(((pitch, has_line)) => {
    "{names[pitch % 12]}{pitch / 12 - 1}" + if has_line { ":2 |" } else { ":1/3" }
  })

  tab = render(score_of(open_g_banjo + "G4 " + words.join(" ")))
  expect pitches_shown(tab) == [67] + melody.map(item => Int(item.0))
  expect tab.lines().all(line => line.size <= 80)
}
