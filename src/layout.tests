import ./samples { events_of }

fn row_sizes(melody: Str, room: Int) -> List<Int> {
  events = events_of(melody)
  rows(events, events.map(_ => 1), room).map(row => row.end - row.first)
}

test row_sizes {
  "r r | r r | r r", 5 => [4, 2]
  "r r | r r | r r", 6 => [6]
  "r | r r r r r", 3   => [1, 3, 2]
  "r r", 0             => [1, 1]
}

test "the rows hold every event once, in order" (items: List<(u8, Bool)>, room: u8) {
  events = events_of(items.map(((_, has_line)) => if has_line { "r |" } else { "r" }).join(" "))
  var next = 0
  for row in rows(events, items.map(((width, _)) => Int(width)), room) {
    expect row.first == next and row.end > next
    next = row.end
  }

  expect next == events.size
}
