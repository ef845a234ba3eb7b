import ./samples { one_string }
import ./tune

// The sections of a melody that begins on line 4, or why it's refused.
fn outcome(melody: Str) -> Text {
  parsed = tune.parse(one_string + melody) catch mistake { return mistake.message() }
  parsed.sections.map(each => "{each.first}-{each.ending}-{each.end}").join(" ")
}

test outcome {
  "C4 | D4"                           => ""
  "C4 |: D4 r :| E4"                  => "1-3-3"
  "C4 :|: D4 |1 r :|2 E4 |: F4 :|"    => "0-1-1 1-2-3 4-5-5"
  "| |: | C4 | |1 | D4 |\n:|2 | E4 |" => "0-1-2"
  "C4 |1 D4 :|2 r"                    => "0-1-2"
  "|: C4 :|\n|: D4 |\nE4"             => "line 5: |: opens a section that's never closed"
  "C4 :|:"                            => "line 4: :|: opens a section that's never closed"
  "|: C4\n|1 D4"                      => "line 5: |1 needs a :|2 after it, to close the section from the |: on line 4"
  "C4 |1 D4\n:|2 |"                   => "line 5: :|2 needs a note or a rest after it"
  ":| C4"                             => "line 4: :| needs a note or a rest between it and the tune's start"
  "C4 |1 r :|2\n|: r :|"              => "line 5: |: needs a note or a rest between it and the :|2 on line 4"
  "|: C4\n|: D4 :| :|"                => "line 5: |: can't follow the |: on line 4: a section is |: A :| or |: A |1 B :|2 C"
}

// The rules under "Repeats and endings" in README.md, applied by rewriting. In `shape`, n is a
// note, and ( ) 1 2 are the signs.
fn is_well_formed(shape: Str) -> Bool {
  var left: Text = shape
  while left.contains("nn") { left = left.replace("nn", "n") }
  if left.replace("n", "").get(0) is some(sign) and sign != '(' { left = "(" + left }
  left.replace("(n1n2n", "s").replace("(n)", "s").trim_chars(ascii_set("ns")).is_empty()
}

test "every short mix of notes and signs is accepted just if it's made of whole sections" {
  words = [
    ("C4", "n"),
    ("|:", "("),
    (":|", ")"),
    (":|:", ")("),
    ("|1", "1"),
    (":|2", "2"),
    ("|", ""),
  ]
  for number in 0..Int(7).pow(6) {
    var melody = "", shape = ""
    for digit in 0..6 {
      (word, letters) = words[number / Int(7).pow(digit) % 7]
      melody.add("{word} ")
      shape.add(letters)
    }

    if shape.contains("n") {
      expect outcome(melody).starts_with("line 4: ") != is_well_formed(shape)
    }
  }
}

test "a sign is a bar line, and lengths and bars go by the written order" {
  events = tune.parse(one_string + "C4:2 | |: D4 |1 E4:3 :|2 | F4 |: r:1 :|: G4 :|").events
  expect events.map(event => (event.bar, event.length / 20_160))
    == [(1, 2), (2, 2), (3, 3), (4, 3), (5, 1), (6, 1)]
}
