// Tablature as a picture. It shows what the text does, and also how long each note rings.
import markup
import unicode/wrapping
import ./hand { Grip }
import ./layout { Column, Ending, Row, columns_of }
import ./melody { ticks_per_beat }
import ./score { Score }

const page_width = 1000
const margin = 30
const staff_left = 90
const staff_right = page_width - margin
const bar_padding = 24  // From a bar line to the next note.
const beat_width = 52   // The room for a note of one beat.
const string_gap = 24
const dot_radius = 11  // Of the dot behind a fret's number.
const band_gap = 2     // From the end of a band to the next dot.
const above_staff = 62
const ending_height = 20  // What a row needs above that, if an ending starts in it.
const below_staff = 76
const line_height = 20
const title_row_chars = 30  // This many fit across the page, even if each is a W.

// The most that a summary line's length times its font's size can be. A character takes about 0.65
// of that size, and the margins are 940 apart.
const summary_room = 1440

// Repeat signs have their color on each shape, so a tune without them carries no styles for them.
const ink = "#26221c"

const style: Html = embed "tab_style.html"
const finger_names: List<Text> = ["open string", "1 index", "2 middle", "3 ring", "4 little"]

// One row, and where it is on the page. `edges` has the left edge of each of its columns, then the
// right edge of the last. Its methods take an event's place in the whole tune.
data Staff { row: Row, columns: [Column], top: Int, bottom: Int, edges: List<Int> }

fn Staff.column(self, at: Size) -> read Column { @columns[at - @row.first] }
fn Staff.edge(self, at: Size) -> Int { @edges[at - @row.first] }
fn Staff.x(self, at: Size) -> Int { @edge(at) + bar_padding }
fn Staff.y(self, string: Size) -> Int { @top + string * string_gap }
fn Staff.right(self) -> Int { @edges[@edges.size - 1] }

pub fn render(score: Score) -> Text {
  columns = columns_of(score)
  band_ends = find_band_ends(score)
  widths = columns.map(column => column_width(column))

  var parts = List<Html>(), y = heading(edit parts, score)
  var ringing = List<Size>()
  for row in layout.rows(score.written.events, widths, staff_right - staff_left) {
    in_row = columns[row.first..row.end]
    if in_row.any(column => column.signs.ending is not none) { y += ending_height }
    top = y + above_staff
    bottom = top + (score.written.instrument.strings.size - 1) * string_gap
    staff = Staff { row, columns: in_row, top, bottom, edges: edges(widths[row.first..row.end]) }

    ringing.retain(at => band_ends[at] > row.first)
    for at in row.first..row.end { ringing.push(at) }
    for at in ringing { parts.push(ring_band(columns[at], staff, at, band_ends[at])) }

    draw_lines(edit parts, score, staff)
    draw_signs(edit parts, staff)
    for at in row.first..row.end { parts.push(event_marks(staff, at)) }
    draw_hand(edit parts, staff)
    y = bottom + below_staff
  }

  for complaint in score.complaints() {
    y += line_height
    parts.push("<text class='left alert' x='{margin}' y='{y}'>? {complaint}</text>\n")
  }

  height = y + margin
  page: Html = """
    <svg xmlns="http://www.w3.org/2000/svg" width="{page_width}" height="{height}" viewBox="0 0 {page_width} {height}">
    {style}<rect class="paper" width="{page_width}" height="{height}"/>
    {parts}</svg>

    """
  page.xml()
}

// As in printed music, a note's room grows with the square root of its length, up to four beats.
fn column_width(column: Column) -> Int {
  length = min(column.event.length, 4 * ticks_per_beat)
  for_length = (beat_width * beat_width * length / ticks_per_beat).isqrt()
  for_label = 8 * max(column.beats.size, 4) + 4
  max(for_length, for_label) + if column.ends_bar { bar_padding / 2 } else { 0 }
}

// Stretches a row to the right margin, unless it's a short one.
fn edges(widths: [Int]) -> List<Int> {
  natural = widths.sum()
  room = staff_right - staff_left
  full = if 2 * natural > room { room } else { natural }
  List.filled_by(widths.size + 1, at => staff_left + widths[..at].sum() * full / natural)
}

// Draws the title, the summary and the key, and returns the height that they take.
fn heading(edit parts: List<Html>, score: Score) -> Int {
  var y = margin
  for row in title_rows(score.written.title) {
    y += line_height
    parts.push("<text class='left title' x='{margin}' y='{y}' font-size='28'>{row}</text>\n")
    y += line_height / 2
  }

  for line in score.summary() {
    y += line_height

    // A long tuning shrinks to fit the page.
    size = (summary_room / line.char_count()).clamp(1, 14)
    parts.push("<text class='left' x='{margin}' y='{y}' font-size='{size}'>{line}</text>\n")
  }

  y += line_height + 10
  var x = margin + 7
  for finger, name in finger_names {
    parts.push("""
      <circle class="dot finger{finger}" cx="{x}" cy="{y - 5}" r="7"/>
      <text class="left faint" x="{x + 12}" y="{y}">{name}</text>

      """)
    x += 42 + 6 * name.size
  }

  parts.push("""
    <text class="left faint" x="{x}" y="{y}">Bands show ringing. Brackets show the index finger's fret. ! is an awkward shift.</text>

    """)
  y + 10
}

// Breaks a title at its spaces, and inside any word that's longer than a row.
fn title_rows(title: Str) -> List<Text> {
  var rows = List<Text>()
  for words in wrapping.at_spaces(title, F64(title_row_chars), word => F64(word.char_count())) {
    for chars in words.char_list().chunks(title_row_chars) {
      rows.push(chars.map(char => "{char}").join(""))
    }
  }

  rows
}

// For each written note, the written step that stops it the first time that it's played, or the end
// of a section that closes before then.
fn find_band_ends(score: Score) -> List<Size> {
  sections = score.written.sections
  var ends = List<Size>()
  for at, source in score.order {
    if source < ends.size { continue }
    end = source + score.ring_ends[at] - at
    closing = sections.get(sections.partition_point(section => section.end <= source))
    ends.push(if closing is some(section) { min(end, section.end) } else { end })
  }

  ends
}

// The band runs from the note, which may be in an earlier row, to the step that stops it.
fn ring_band(plucked: Column, staff: Staff, at: Size, end: Size) -> Html {
  :play(grip) = plucked.step else return ""
  from = if at < staff.row.first { staff_left } else { staff.x(at) }
  until = if end >= staff.row.end {
    staff.right()
  } else if staff.column(end - 1).signs.closes {
    staff.edge(end)
  } else {
    staff.x(end) - dot_radius - band_gap
  }

  y = staff.y(grip.string) - 4
  "<rect class='band finger{grip.finger}' x='{from}' y='{y}' width='{until - from}' height='8'/>\n"
}

fn draw_lines(edit parts: List<Html>, score: Score, staff: Staff) {
  for index, string in score.written.instrument.strings {
    y = staff.y(index)
    parts.push("""
      <text class="left" x="{margin}" y="{y + 5}">{index + 1} {string.open.name}</text>
      <line class="string" x1="{staff_left}" y1="{y}" x2="{staff.right()}" y2="{y}"/>

      """)
  }

  parts.push("""
    <text class="left faint" x="{margin}" y="{staff.top - 36}">bar {staff.columns[0].event.bar}</text>
    <text class="left faint" x="{margin}" y="{staff.top - 20}">beats</text>
    <text class="left faint" x="{margin}" y="{staff.bottom + 30}">finger</text>
    <text class="left faint" x="{margin}" y="{staff.bottom + 56}">hand</text>
    {bar_line(staff, staff_left)}
    """)
  for at in staff.row.first..staff.row.end {
    if staff.column(at).ends_bar { parts.push(bar_line(staff, staff.edge(at + 1))) }
  }
}

fn bar_line(staff: Staff, x: Int) -> Html {
  "<line class='bar' x1='{x}' y1='{staff.top - 4}' x2='{x}' y2='{staff.bottom + 4}'/>\n"
}

fn draw_signs(edit parts: List<Html>, staff: Staff) {
  for at in staff.row.first..staff.row.end {
    signs = staff.column(at).signs
    if signs.opens { parts.push(repeat_bar(staff, staff.edge(at), inward: 1)) }
    if signs.closes {
      parts.push(repeat_bar(staff, staff.edge(at + 1), inward: -1))
    }

    if signs.ending is some(ending) { parts.push(ending_bracket(ending, at, staff)) }
  }
}

// A thick line at x, and then a thin one and two dots. `inward` is 1 if the section is to the
// right, and -1 if it's to the left.
fn repeat_bar(staff: Staff, x: Int, inward: Int) -> Html {
  (thin, dots) = (x + 5 * inward, x + 10 * inward)
  middle = (staff.top + staff.bottom) / 2
  (top, bottom) = (min(staff.top - 4, middle - 12), max(staff.bottom + 4, middle + 12))

  // The dots mustn't be on a string's line.
  gaps = (staff.bottom - staff.top) / string_gap
  offset = if gaps < 2 {
    string_gap / 4
  } else if gaps % 2 == 0 {
    string_gap / 2
  } else {
    string_gap
  }

  """
    <line class="repeat thick" x1="{x}" y1="{top}" x2="{x}" y2="{bottom}" stroke="{ink}" stroke-width="4"/>
    <line class="repeat thin" x1="{thin}" y1="{top}" x2="{thin}" y2="{bottom}" stroke="{ink}"/>
    <circle class="repeat" cx="{dots}" cy="{middle - offset}" r="2.5" fill="{ink}"/>
    <circle class="repeat" cx="{dots}" cy="{middle + offset}" r="2.5" fill="{ink}"/>

    """
}

// A first ending's bracket hooks down where its section closes, and a second's covers one bar.
// Neither goes on into the next row.
fn ending_bracket(ending: Ending, first: Size, staff: Staff) -> Html {
  var last = first
  while last + 1 < staff.row.end and not staff.column(last).signs.closes {
    if ending == :second and staff.column(last).ends_bar { break }
    last += 1
  }

  (from, y) = (staff.edge(first) + 3, staff.top - 70)
  hook = if staff.column(last).signs.closes { 16 } else { 0 }
  """
    <path class="ending" d="M{from} {y + 16}V{y}H{staff.edge(last + 1) - 3}V{y + hook}" fill="none" stroke="{ink}"/>
    <text class="ending" x="{staff.x(first)}" y="{y + 15}">{ending.label}</text>

    """
}

fn event_marks(staff: Staff, at: Size) -> Html {
  column = staff.column(at)
  x = staff.x(at)
  marks: Html = match column.step {
    :play(grip) => grip_marks(grip, staff, x)
    :rest => ""
    :unplayable => """
      <rect class="gap" x="{x - 10}" y="{staff.top - 10}" width="20" height="{staff.bottom - staff.top + 20}" rx="6"/>
      <text class="fret alert" x="{x}" y="{(staff.top + staff.bottom) / 2 + 5}">?</text>

      """
  }

  """
    <text x="{x}" y="{staff.top - 36}">{column.name()}</text>
    <text class="faint" x="{x}" y="{staff.top - 20}">{column.beats}</text>
    {marks}
    """
}

fn grip_marks(grip: Grip, staff: Staff, x: Int) -> Html {
  y = staff.y(grip.string)
  finger: Html = if grip.is_open() {
    ""
  } else {
    "<text class='finger{grip.finger}' x='{x}' y='{staff.bottom + 30}'>{grip.finger}</text>\n"
  }

  """
    <circle class="dot finger{grip.finger}" cx="{x}" cy="{y}" r="{dot_radius}"/>
    <text class="fret on{grip.finger}" x="{x}" y="{y + 5}">{grip.fret}</text>
    {finger}
    """
}

// A note that shows its position, and the pressed notes in its row until the next that does.
data Stay { first: Size, last: Size }

fn draw_hand(edit parts: List<Html>, staff: Staff) {
  Row { first, end } = staff.row
  shown = layout.positions_shown(staff.columns)
  var stays = List<Stay>()
  for at in first..end {
    :play(grip) = staff.column(at).step else continue
    if grip.is_open() { continue }
    if shown[at - first] { stays.push(Stay { first: at, last: at }) }
    stays[stays.size - 1].last = at
  }

  y = staff.bottom + 41
  for stay in stays {
    from = staff.x(stay.first) - dot_radius
    until = staff.x(stay.last) + dot_radius
    column = staff.column(stay.first)
    parts.push("""
      <path class="bracket {column.shift.name}" d="M{from} {y - 5}V{y}H{until}V{y - 5}"/>
      <text class="{column.shift.name}" x="{staff.x(stay.first)}" y="{y + 15}">{column.hand_label()}</text>

      """)
  }
}
