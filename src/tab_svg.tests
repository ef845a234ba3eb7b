import ./effort { Shift }
import ./player { Action, Dots, Mark, Press, Reading, expect_faithful }
import ./random_pieces { any_piece, any_piece_with_repeats, each_kind_of_piece }
import ./samples { leap, one_string, open_g_banjo, score_of }

fn elements(svg: Str, class: Str) -> List<Text> {
  svg.replace("'", "\"")
    .lines()
    .filter(line => line.contains("class=\"{class}"))
    .map(line => Text(line))
}

fn attribute(element: Str, name: Str) -> Int? {
  rest = try element.cut_text(" {name}=\"").1
  rest.cut('"').0.to_int()
}

fn content(element: Str) -> Text? { Text((try element.cut('>').1).cut('<').0) }

test "each fret is drawn on its own string's line" {
  svg = render(score_of(open_g_banjo + "E3 A3 C4 F4 G4"))
  lines = elements(svg, "string").map(line => attribute(line, "y1"))
  shown = elements(svg, "fret").map(fret => {
    (lines.find(attribute(fret, "y").map(y => y - 5)).map(index => index + 1), content(fret))
  })

  expect shown.map(((string, fret)) => "{string else 0}/{fret else ""}").join(" ")
    == "4/2 3/2 2/1 1/3 5/0"
}

test "a band follows a ringing string into later rows, and stops with it" {
  bars = "E3 E3 E3 E3 | ".repeat(10)
  ringing = render(score_of(open_g_banjo + "G4 | " + bars))
  rows = elements(ringing, "string").size / 5
  expect rows > 1 and elements(ringing, "band finger0").size == rows
  expect elements(render(score_of(open_g_banjo + "G4 r | " + bars)), "band finger0").size == 1
}

test "an awkward shift is marked" {
  svg = render(score_of(one_string + "C#4 C#4 C5"))
  expect elements(svg, "bracket stay").size == 1 and elements(svg, "bracket awkward").size == 1
}

test "a new position gets a new bracket, whether or not it's given a shift" {
  score = score_of(one_string + "C#4 C4 A4")
  var columns = columns_of(score)
  for at, shift in [Shift.stay, :easy, :stay] { columns[at].shift = shift }
  row = Row { first: 0, end: 3 }
  staff = Staff { row, columns, top: 0, bottom: 0, edges: [0, 50, 100, 150] }
  var parts = List<Html>()
  draw_hand(edit parts, staff)
  expect parts.size == 2
}

test "a second ending gets a bracket and a number, even if the hand never moves" {
  svg = render(score_of(one_string + "|: C#4 |1 C#4 :|2 C4 C#4 C#4"))
  expect elements(svg, "bracket stay").size == 2
  expect elements(svg, "stay").map(label => content(label) else "") == ["1", "1"]
}

test "a title can't add markup" {
  expect render(score_of(one_string + "title: <b> & co\nC4")).contains("&lt;b&gt; &amp; co")
}

test "a long title in capitals isn't cut off" {
  title = "THE WONDERFUL WOMAN WHO WANDERED HOME FROM MOHAWK MOUNTAIN"
  lines = elements(render(score_of(one_string + "title: {title}\nC4")), "left title")
  expect lines.filter_map(line => content(line)).join(" ") == title

  // Bold capitals average seven tenths of the font's size, and the margins are 940 apart.
  for line in lines {
    expect content(line) is some(text)
      and attribute(line, "font-size") is some(size)
      and 7 * text.size * size <= 9400
  }
}

// Whether the line ends within the margins, if each character is this share of the font's size.
fn fits(line: Str, percent: Int) -> Bool {
  text = content(line) else return false
  text.char_count() * (attribute(line, "font-size") else 14) * percent <= 940 * 100
}

test "the whole heading fits the page, whatever the title and the tuning" {
  title = each("W", "桜", "Mmm ", "a-b/").repeat(each(1, 8, 31, 60, 300))
  strings = "G4@5 ".repeat(each(1, 12, 40))
  score = score_of("title: {title}\nstrings: {strings}\nfrets: 9\nreach: 4\nG4")
  svg = render(score)

  // A title may be all wide letters, but a tuning always has its digits and spaces.
  lines = elements(svg, "left title")
  expect lines.all(line => fits(line, 110))
  expect lines.filter_map(line => content(line)).join("").replace(" ", "") == title.replace(" ", "")
  expect elements(svg, "left").any(line => content(line) == score.summary()[0] and fits(line, 65))
}

// An element that covers x to `right`, at height y. The tests below find each one by where it is.
data Shape { class: Text, x: Int, right: Int, y: Int, text: Text }

fn shape_of(element: Str) -> Shape? {
  class = (element.cut_text("class=\"").1 else "").cut('"').0
  if element.cut_text(" d=\"M").1 is some(path) {
    [x, _, y, right, ..] =
      path.split_in(ascii_set(" VH")).map(word => word.to_int()) else return none
    return Shape { class, x: try x, right: try right, y: try y, text: "" }
  }

  x = try (attribute(element, "x") else attribute(element, "x1") else attribute(element, "cx"))
  y = try (attribute(element, "y") else attribute(element, "y1") else attribute(element, "cy"))
  right = attribute(element, "x2") else (x + (attribute(element, "width") else 0))
  Shape { class, x, right, y, text: (try content(element)).replace("&#39;", "'") }
}

fn shapes_of(svg: Str) -> List<Shape> {
  svg.replace("'", "\"").lines().filter_map(element => shape_of(element))
}

// One row of the picture. `lines` has its strings' lines, and `columns` its notes' names.
data Drawn { bar: Int, lines: List<Shape>, columns: List<Shape>, shapes: List<Shape> }

fn drawn_rows(shapes: [Shape]) -> List<Drawn> {
  starts = shapes.filter(shape => shape.text.starts_with("bar "))
  ends = shapes.filter(shape => shape.text == "hand")
  List.filled_by(starts.size, at => {
    inside = shapes.filter(
      shape => starts[at].y <= shape.y <= ends[at].y
        or (shape.class == "ending" and 0 < starts[at].y - shape.y < 40)
    )
    lines = inside.filter(shape => shape.class == "string").sorted_by(line => line.y)
    Drawn {
      bar: starts[at].text[4..].to_int() else panic("a row starts with its bar"),
      lines,
      columns: inside.filter(shape => shape.y == starts[at].y and shape.x > lines[0].x),
      shapes: inside.sorted_by(shape => shape.x),
    }
  })
}

// What's written at x, level with a label in the margin.
fn Drawn.beside(self, label: Str, x: Int) -> Text {
  y = @shapes.first_where(shape => shape.text == label)?.y
  @shapes.filter(shape => shape.x == x and shape.y == y).map(shape => shape.text).join(" ")
}

// A bracket's position is written under its first note.
fn Drawn.position_at(self, x: Int) -> Int? {
  [bracket] = @shapes.filter(each => each.class.starts_with("bracket") and each.x < x < each.right)
    else return none
  first = try @columns.first_where(column => column.x > bracket.x)
  @beside("hand", first.x).trim_suffix("!").to_int()
}

// Whether the nearest bar line on this side of x is a double one with two dots, which face x.
fn Drawn.has_dots(self, x: Int, side: Int) -> Bool {
  beside = (@shapes.filter(shape => shape.class.starts_with("repeat")) + @columns)
    .filter(shape => (shape.x - x) * side > 0)
    .sorted_by(shape => (shape.x - x) * side)
    .first_items(4)
    .map(shape => shape.class)
  beside.join(",") == "repeat,repeat,repeat thin,repeat thick"
}

fn Drawn.dots_at(self, x: Int) -> Dots {
  number = @shapes.first_where(shape => shape.class == "ending" and shape.x == x)
  Dots { before: @has_dots(x, -1), after: @has_dots(x, 1), ending: number?.text else "" }
}

fn Drawn.action_at(self, x: Int) -> Action {
  frets = @shapes.filter(shape => shape.x == x and shape.class.starts_with("fret"))
  finger = @beside("finger", x)
  if frets.is_empty() and finger == "" { return :rest }
  [fret] = frets else panic("a note has one fret")
  if fret.text == "?" and finger == "" { return :missing }
  string = @lines.find_where(line => line.y == fret.y - 5) else panic("a fret is on a string")

  // A fret's number is white, so it can't be seen without its dot, which has the finger's color.
  dots = @shapes.filter(shape => shape.x == x and shape.class.starts_with("dot"))
  expect dots.map(dot => (dot.y, dot.class))
    == [(@lines[string].y, "dot finger{finger.to_int() else 0}")]
  if fret.text == "0" and finger == "" { return :open(string) }
  :press(Press {
    string,
    fret: fret.text.to_int() else panic("a fret is a number"),
    finger: finger.to_int() else panic("a pressed note has a finger"),
    hand: @position_at(x) else panic("a pressed note has one bracket"),
  })
}

fn expect_on_paper(svg: Str, shapes: [Shape]) {
  width = attribute(svg, "width") else panic("a picture has a width")
  height = attribute(svg, "height") else panic("a picture has a height")
  expect shapes.all(shape => 0 < shape.x <= shape.right < width and 0 < shape.y < height)
}

// The lines above the key. Each has to be clear of all that's drawn after it.
fn read_heading(shapes: [Shape]) -> List<Text> {
  key = shapes.find_where(shape => shape.class.starts_with("dot")) else panic("a picture has a key")
  for at, line in shapes[..key] { expect shapes[at + 1..].all(shape => shape.y >= line.y + 20) }
  shapes[..key].map(line => line.text)
}

fn read_picture(svg: Str) -> Reading {
  shapes = shapes_of(svg)
  expect_on_paper(svg, shapes)
  var reading = Reading {
    heading: read_heading(shapes),
    labels: [],
    marks: [],
    sentences: shapes.map(shape => shape.text),
  }

  for row in drawn_rows(shapes) {
    reading.labels.push(row.lines.map(line => {
      row.shapes.first_where(shape => shape.y == line.y + 5 and shape.x < line.x)?.text else ""
    }))

    reading.row_starts.push(reading.marks.size)
    for column in row.columns {
      bar_lines =
        row.shapes.count(each => each.class == "bar" and row.lines[0].x < each.x < column.x)
      dots = row.dots_at(column.x)
      reading.marks.push(Mark {
        name: column.text,
        beats: row.beside("beats", column.x),
        bar: row.bar + bar_lines,
        action: row.action_at(column.x),
        shows_hand: row.beside("hand", column.x) != "",
        is_awkward: row.beside("hand", column.x).ends_with("!"),
        dots,
      })
    }
  }

  reading
}

test "every row can be played as it's drawn, on any instrument and with any reach" (seed: u32) {
  piece = each_kind_of_piece(seed)
  score = score_of(piece.text())
  expect_faithful(read_picture(render(score)), piece, score)
}

// For each note or rest, the string and the class of each band that runs through it.
fn bands_drawn(svg: Str) -> List<List<(Int, Text)>> {
  drawn_rows(shapes_of(svg)).flat_map(row => row.columns.map(column => {
    row.shapes
      .filter(shape => shape.class.starts_with("band") and shape.x <= column.x < shape.right)
      .map(band => (row.lines.find_where(line => line.y == band.y + 4) else -1, band.class))
      .sorted()
  }))
}

test "under each note, there's one band on each string that rings, and no other" (seed: u32) {
  piece = each(any_piece(seed), any_piece_with_repeats(seed))
  score = score_of(piece.text())
  order = piece.order()
  var ringing = List.filled(piece.melody.size, List<(Int, Text)>())
  for at, step in score.played_steps {
    :play(grip) = step else continue
    if order.find(order[at]) != at { continue }
    for during in order[at..score.ring_ends[at]] {
      ringing[during].push((grip.string, "band finger{grip.finger}"))
      if piece.sign_at(during + 1) is some(sign) and sign.starts_with(":") { break }
    }
  }

  expect bands_drawn(render(score)) == ringing.map(bands => bands.sorted())
}

test "a pressed note's band ends where the hand sets off" {
  (tempo, notes, mark) = each((60, 3, "easy"), (120, 2, "easy"), (240, 1, "awkward"))
  svg = render(score_of(leap + "tempo: {tempo}"))
  expect bands_drawn(svg).count(bands => bands.any(band => band.0 == 3)) == notes
  expect elements(svg, "bracket {mark}").size == 1
}

test "a band stops at the bar line that closes its section" {
  shapes = shapes_of(render(score_of(open_g_banjo + "G4 |: B3 {each(":|", "|1 D4 :|2")} G3")))
  closing = shapes.last_where(shape => shape.class == "repeat thick")?.x
  bands = shapes.filter(shape => shape.class.starts_with("band"))
  expect bands.size > 2 and bands[..bands.size - 1].all(band => band.right == closing)
}

test "a repeat's dots are clear of the strings' lines" {
  strings = "G3 ".repeat(each(1..8))
  shapes = shapes_of(render(score_of("strings: {strings}\nfrets: 5\nreach: 4\nG3 :|")))
  dots = shapes.filter(shape => shape.class == "repeat")
  lines = shapes.filter(shape => shape.class == "string")
  expect dots.size == 4 and dots.all(dot => lines.all(line => (line.y - dot.y).abs() > 4))
}
