import ./pieces { Course, Piece }
import ./player { Action, Dots, Mark, Press, Reading, expect_faithful }
import ./random_pieces {
  each_kind_of_piece, random_piece, with_capo, with_open_strings, with_repeats,
}
import ./samples { open_g_banjo, score_of }

// What's written in this column of a line, up to the next gap.
fn cell(line: [Char], column: Int) -> Text {
  var text = ""
  for at in column..line.size {
    if line[at] is ' ' | '-' | '|' { break }
    text.push_char(line[at])
  }

  text
}

// Reads down from each note's name. She may start at any row, so nothing carries over from another.
fn read_row(row: Str, edit reading: Reading) {
  var texts = row.lines(), endings = List<Char>()
  if texts[1].starts_with("ending") {
    endings = texts.remove(1).char_list()
    expect endings.has('.')
  }

  lines = texts.map(line => line.char_list())
  [heading, notes, beats, ..] = lines else panic("a row has its names and beats")
  [.., fingers, hands] = lines else panic("a row has its fingers and hand")
  strings = lines[3..lines.size - 2]
  reading.labels.push(texts[3..lines.size - 2].map(line => Text(line.cut('|').0.trim())))

  var bar = cell(heading, 4).to_int() else panic("a row starts with its bar")
  var hand: Int? = none
  reading.row_starts.push(reading.marks.size)
  for column in 9..strings[0].size {
    if strings[0][column] == '|' { bar += 1 }
    name = cell(notes, column)
    if name.is_empty() or notes[column - 1] != ' ' { continue }
    position = cell(hands, column)
    shows_hand = not position.is_empty()
    dots = read_dots(strings, notes, column, cell(endings, column))
    if shows_hand { hand = position.trim_suffix("!").to_int() }
    action = read_action(strings.map(line => cell(line, column)), cell(fingers, column), hand)
    is_awkward = position.ends_with("!")
    reading.marks.push(Mark {
      name,
      beats: cell(beats, column),
      bar,
      action,
      shows_hand,
      is_awkward,
      dots,
    })
  }
}

fn read_dots(strings: [List<Char>], notes: [Char], column: Int, ending: Str) -> Dots {
  var next = column + cell(notes, column).char_count()
  while next < strings[0].size and (notes.get(next) else ' ') == ' ' { next += 1 }
  found = strings.map(line => Dots {
    before: line[column - 2] == '|' and line[column - 1] == ':',
    after: line[column..next].find('|') is some(bar) and line[column + bar - 1] == ':',
    ending,
  })

  expect found.all(dots => dots == found[0])
  found[0]
}

fn read_action(frets: [Text], finger: Str, hand: Int?) -> Action {
  string = frets.find_where(fret => fret.to_int() is not none) else {
    expect finger == ""
    if frets.all(fret => fret == "?") { return :missing }
    expect frets.all(fret => fret == "")
    return :rest
  }

  expect frets.count(fret => fret != "") == 1
  if frets[string] == "0" and finger == "" { return :open(string) }
  :press(Press {
    string,
    fret: frets[string].to_int() else panic("a fret is a number"),
    finger: finger.to_int() else panic("a pressed note has a finger"),
    hand: hand else panic("a pressed note has a position"),
  })
}

fn read_page(tab: Str) -> Reading {
  heading = tab.cut_text("\n\n").0.lines().map(line => Text(line))
  var reading = Reading { heading, labels: [], marks: [], sentences: [] }
  for block in tab.split_text("\n\n") {
    if block.starts_with("bar ") {
      read_row(block, edit reading)
    } else {
      for line in block.lines() { reading.sentences.push(line) }
    }
  }

  reading
}

test "every row can be played as it's printed, on any instrument and with any reach" (seed: u32) {
  piece = each_kind_of_piece(seed)
  score = score_of(piece.text())
  expect_faithful(read_page(render(score)), piece, score)
}

// D3 to C6, which is the banjo's whole range.
type BanjoPitch = Int where 50 <= it <= 84
const names = ["C", "C#", "D", "Eb", "E", "F", "F#", "G", "G#", "A", "Bb", "B"]

const banjo = Piece {
  strings: [
    Course { open: 62 },
    Course { open: 59 },
    Course { open: 55 },
    Course { open: 50 },
    Course { open: 67, nut: 5 },
  ],
  frets: 22,
  steps: [1],
  reach: 4,
  melody: [],
}

fn on_banjo(action: Action) -> Int? {
  match action {
    :open(string) => banjo.pitch_at(string, 0)
    :press(press) => banjo.pitch_at(press.string, press.fret)
    :rest | :missing => none
  }
}

test "the printed frets give the written pitches, on lines that fit the page" (
  melody: List<(BanjoPitch, Bool)>,
) {
  words = melody.map(((pitch, has_line)) => {
    "{names[pitch % 12]}{pitch / 12 - 1}" + if has_line { ":2 |" } else { ":1/3" }
  })

  tab = render(score_of(open_g_banjo + "G4 " + words.join(" ")))
  reading = read_page(tab)
  expect reading.labels.all(labels => labels == ["1 D4", "2 B3", "3 G3", "4 D3", "5 G4"])
  pitches = reading.marks.map(mark => on_banjo(mark.action) else panic("a fret is shown"))
  expect pitches == [67] + melody.map(item => Int(item.0))
  expect tab.lines().all(line => line.size <= 80)
}

test "the printed count and ! marks are the fewest that brute force finds, on any neck" {
  var shifting = 0, shifting_on_wide_frets = 0
  for seed in 0..600 {
    piece = random_piece(seed, max_strings: 3, max_frets: 14, max_notes: 7)
    fewest = piece.fewest_awkward_shifts()
    reading = read_page(render(score_of(piece.text())))
    expect reading.marks.count(mark => mark.is_awkward) == fewest
    expect reading.sentences[1].ends_with(", {fewest} awkward.")
    if fewest > 0 { shifting += 1 }
    if fewest > 0 and piece.steps.any(step => step > 1) { shifting_on_wide_frets += 1 }
  }

  // The comparison would show little if these pieces seldom needed a shift.
  expect shifting > 150 and shifting_on_wide_frets > 60
}

test "the printed ! marks are the fewest among many open strings, where the tempo decides" {
  var hurried = 0
  for seed in 0..2000 {
    piece = with_open_strings(random_piece(seed, max_strings: 3, max_frets: 20, max_notes: 8), seed)
    fewest = piece.fewest_awkward_shifts()
    expect read_page(render(score_of(piece.text()))).marks.count(mark => mark.is_awkward) == fewest
    if fewest > 0 and fewest > Piece { ..piece, tempo: 1 }.fewest_awkward_shifts() { hurried += 1 }
  }

  expect hurried > 100
}

test "the printed count of awkward shifts is the fewest with a capo, with repeats or without" {
  var shifting = 0, blocked = 0
  for seed in 0..600 {
    drawn = with_capo(random_piece(seed, max_strings: 3, max_frets: 20, max_notes: 6), seed)
    plain = Piece { ..drawn, reach: 1 + seed % 3 }
    piece = if seed % 2 == 0 { plain } else { with_repeats(plain, seed, longest: 3) }
    fewest = piece.fewest_awkward_as_played()
    tab = render(score_of(piece.text()))
    expect read_page(tab).sentences[1].ends_with(", {fewest} awkward.")
    if fewest > 0 { shifting += 1 }
    if tab.contains("the capo is in its way") { blocked += 1 }
  }

  expect shifting > 150 and blocked > 60
}

test "awkward shifts past fret 99 don't run together" {
  tab = render(score_of("strings: C0\nfrets: 119\nreach: 1\nC9:1/2 D9 E9"))
  expect tab.lines().has("hand     108 110! 112!")
}

test "a second ending with no pressed note leaves its position to the next one, wherever that is" {
  tab = render(score_of("strings: G3\nfrets: 5\nreach: 1\n|: A3 |1 r :|2 G3 |: r |1 A3 A3 :|2 r"))
  expect read_page(tab).marks.map(mark => mark.shows_hand)
    == [true, false, false, false, true, false, false]
  expect tab.contains(" 0 shifts of the hand")
}
