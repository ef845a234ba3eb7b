// Tablature as plain text.
import ./effort { Shift }
import ./fingering { Step }
import ./layout { Row, Signs, ends_bar }
import ./melody { Event, beats_text, ticks_per_beat }
import ./score { Score }

const page_width = 80
const margin_width = 9

// What's printed for one event. `width` leaves out the bar line.
data Column {
  name: Text,
  beats: Text,
  step: Step,
  shift: Shift,
  width: Int,
  ends_bar: Bool,
  signs: Signs,
}

pub fn render(score: Score) -> Text {
  events = score.written.events
  shifts = score.written_shifts()
  signs = layout.signs(score.written)
  columns = List.filled_by(
    events.size,
    at => column(events, at, score.written_steps[at], shifts[at], signs[at]),
  )
  widths = columns.map(each => each.width + if each.ends_bar { 2 } else { 0 })

  var lines = List<Text>()
  if not score.written.title.is_empty() { lines.push(score.written.title) }
  lines.append(score.summary())
  for row in layout.rows(events, widths, page_width - margin_width) {
    lines.push("")
    lines.append(row_lines(score, row, columns[row.first..row.end]))
  }

  lines.push("")
  lines.push("finger: 1 is the index finger, 4 the little one.")
  lines.push("hand: the fret under the index finger. A ! marks an awkward shift.")
  complaints = score.complaints()
  if not complaints.is_empty() { lines.push("") }
  for complaint in complaints { lines.push("? {complaint}") }

  lines.join("\n") + "\n"
}

fn column(events: [Event], at: Size, step: Step, shift: Shift, signs: Signs) -> Column {
  event = events[at]
  name = event.note?.name else "rest"
  beats = beats_text(event.length)

  // Longer notes get more room. The least is enough for any fret and a space.
  room = if event.length < ticks_per_beat {
    4
  } else if event.length < 2 * ticks_per_beat {
    6
  } else {
    8
  }

  hand = hand_mark(step, shift, is_shown: shift != :stay)
  width = max(room, max(name.char_count(), max(beats.size, hand.size)) + 1)
  Column { name, beats, step, shift, width, ends_bar: ends_bar(events, at), signs }
}

fn row_lines(score: Score, row: Row, columns: [Column]) -> List<Text> {
  var lines: List<Text> = ["bar {score.written.events[row.first].bar}"]
  if columns.any(each => each.signs.ending is not none) {
    lines.push(label_line("ending", columns, at => columns[at].signs.ending?.label else ""))
  }

  lines.push(label_line("note", columns, at => columns[at].name))
  lines.push(label_line("beats", columns, at => columns[at].beats))

  for index, string in score.written.instrument.strings {
    lines.push(string_line("{index + 1} {string.open.name}", index, columns))
  }

  lines.push(label_line("finger", columns, at => {
    if columns[at].step is :play(grip) and not grip.is_open() { "{grip.finger}" } else { "" }
  }))

  shown = layout.positions_shown(
    score.written_steps[row.first..row.end],
    columns.map(each => each.shift),
    columns.map(each => each.signs),
  )
  lines.push(label_line("hand", columns, at => {
    hand_mark(columns[at].step, columns[at].shift, shown[at])
  }))

  lines
}

fn hand_mark(step: Step, shift: Shift, is_shown: Bool) -> Text {
  :play(grip) = step else return ""
  if not is_shown { return "" }
  if shift == :awkward { "{grip.position}!" } else { "{grip.position}" }
}

fn label_line(title: Str, columns: [Column], label: fn(Size) -> Text) -> Text {
  var line = title.pad_end(margin_width)
  for at, each in columns {
    line.add(label(at).pad_end(each.width))
    if each.ends_bar { line.add("  ") }
  }

  line.trim_end()
}

fn string_line(title: Str, string: Size, columns: [Column]) -> Text {
  var line = title.pad_end(margin_width - 2) + "|-"
  for each in columns {
    mark = match each.step {
      :play(grip) => if grip.string == string { "{grip.fret}" } else { "" }
      :rest => ""
      :unplayable => "?"
    }

    if each.signs.opens { end_with_dots(edit line) }
    line.add(mark.pad_end(each.width, '-'))
    if each.signs.closes { end_with_dots(edit line) }
    if each.ends_bar { line.add("|-") }
  }

  if line.ends_with("|-") { line.truncate(line.size - 1) }
  line
}

// A repeat sign's dots take the place of the last dash.
fn end_with_dots(edit line: Text) {
  line.truncate(line.size - 1)
  line.add(":")
}
