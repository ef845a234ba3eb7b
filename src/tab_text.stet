// Tablature as plain text.
import ./layout { Column, columns_of }
import ./melody { ticks_per_beat }
import ./score { Score }

const page_width = 80
const margin_width = 9

// One row's columns, and the width of each without its bar line.
data Staff { columns: [Column], widths: [Int] }

pub fn render(score: Score) -> Text {
  columns = columns_of(score)
  widths = columns.map(column => column_width(column))
  with_bar_lines =
    List.filled_by(columns.size, at => widths[at] + if columns[at].ends_bar { 2 } else { 0 })

  var lines = List<Text>()
  if not score.written.title.is_empty() { lines.push(score.written.title) }
  lines.append(score.summary())
  for row in layout.rows(score.written.events, with_bar_lines, page_width - margin_width) {
    staff = Staff { columns: columns[row.first..row.end], widths: widths[row.first..row.end] }
    lines.push("")
    lines.append(row_lines(score, staff))
  }

  lines.push("")
  lines.push("finger: 1 is the index finger, 4 the little one.")
  lines.push("hand: the fret under the index finger. A ! marks an awkward shift.")
  complaints = score.complaints()
  if not complaints.is_empty() { lines.push("") }
  for complaint in complaints { lines.push("? {complaint}") }

  lines.join("\n") + "\n"
}

fn column_width(column: Column) -> Int {
  // Longer notes get more room. The least is enough for any fret and a space.
  room = if column.event.length < ticks_per_beat {
    4
  } else if column.event.length < 2 * ticks_per_beat {
    6
  } else {
    8
  }

  // A position is a fret, so it fits whether it's shown or not. Only a ! can make it too wide.
  hand = if column.shift == :awkward { column.hand_label().size } else { 0 }
  longest = max(column.name().char_count(), max(column.beats.size, hand))
  max(room, longest + 1)
}

fn row_lines(score: Score, staff: Staff) -> List<Text> {
  columns = staff.columns
  var lines: List<Text> = ["bar {columns[0].event.bar}"]
  if columns.any(column => column.signs.ending is not none) {
    lines.push(label_line("ending", staff, at => columns[at].signs.ending?.label else ""))
  }

  lines.push(label_line("note", staff, at => columns[at].name()))
  lines.push(label_line("beats", staff, at => columns[at].beats))

  for index, string in score.written.instrument.strings {
    lines.push(string_line("{index + 1} {string.open.name}", index, staff))
  }

  lines.push(label_line("finger", staff, at => {
    if columns[at].step is :play(grip) and not grip.is_open() { "{grip.finger}" } else { "" }
  }))

  shown = layout.positions_shown(columns)
  lines.push(label_line("hand", staff, at => if shown[at] { columns[at].hand_label() } else { "" }))
  lines
}

fn label_line(title: Str, staff: Staff, label: fn(Size) -> Text) -> Text {
  var line = title.pad_end(margin_width)
  for at, column in staff.columns {
    line.add(label(at).pad_end(staff.widths[at]))
    if column.ends_bar { line.add("  ") }
  }

  line.trim_end()
}

fn string_line(title: Str, string: Size, staff: Staff) -> Text {
  var line = title.pad_end(margin_width - 2) + "|-"
  for at, column in staff.columns {
    mark = match column.step {
      :play(grip) => if grip.string == string { "{grip.fret}" } else { "" }
      :rest => ""
      :unplayable => "?"
    }

    if column.signs.opens { end_with_dots(edit line) }
    line.add(mark.pad_end(staff.widths[at], '-'))
    if column.signs.closes { end_with_dots(edit line) }
    if column.ends_bar { line.add("|-") }
  }

  if line.ends_with("|-") { line.truncate(line.size - 1) }
  line
}

// A repeat sign's dots take the place of the last dash.
fn end_with_dots(edit line: Text) {
  line.truncate(line.size - 1)
  line.add(":")
}
