import ./samples { one_string, open_g_banjo, score_of }

fn elements(svg: Str, class: Str) -> List<Text> {
  svg.replace("'", "\"")
    .lines()
    .filter(line => line.contains("class=\"{class}"))
    .map(line => Text(line))
}

fn attribute(element: Str, name: Str) -> Int? {
  rest = try element.cut_text(" {name}=\"").1
  rest.cut('"').0.to_int()
}

fn content(element: Str) -> Text? { Text((try element.cut('>').1).cut('<').0) }

test "each fret is drawn on its own string's line" {
  svg = render(score_of(open_g_banjo + "E3 A3 C4 F4 G4"))
  lines = elements(svg, "string").map(line => attribute(line, "y1"))
  shown = elements(svg, "fret").map(fret => {
    (lines.find(attribute(fret, "y").map(y => y - 5)).map(index => index + 1), content(fret))
  })

  expect shown.map(((string, fret)) => "{string else 0}/{fret else ""}").join(" ")
    == "4/2 3/2 2/1 1/3 5/0"
}

test "a band follows a ringing string into later rows, and stops with it" {
  bars = "E3 E3 E3 E3 | ".repeat(10)
  ringing = render(score_of(open_g_banjo + "G4 | " + bars))
  rows = elements(ringing, "string").size / 5
  expect rows > 1 and elements(ringing, "band finger0").size == rows
  expect elements(render(score_of(open_g_banjo + "G4 r | " + bars)), "band finger0").size == 1
}

test "an awkward shift is marked" {
  svg = render(score_of(one_string + "C#4 C#4 C5"))
  expect elements(svg, "bracket stay").size == 1 and elements(svg, "bracket awkward").size == 1
}

test "a title can't add markup" {
  expect render(score_of(one_string + "title: <b> & co\nC4")).contains("&lt;b&gt; &amp; co")
}
