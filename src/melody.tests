import ./samples { events_of }

test "a length holds until the next one" {
  lengths = events_of("G4 A4:1/2 B4 r | r:1.5 C5 D5:.25").map(event => beats_text(event.length))
  expect lengths == ["1", "1/2", "1/2", "1/2", "3/2", "3/2", "1/4"]
}

test "a bar line with no notes before it starts no bar" {
  expect events_of("| G4 A4 | | B4 | r |").map(event => event.bar) == [1, 1, 2, 3]
}

test "a bad length is refused" {
  beats = each("", "0", "-1", "1/0", "1/11", "0.333", "10001", "1/2/3", ".", "9223372036854775807")
  expect events_of("G4:{beats}") fails :not_a_length
}

test parse_length {
  "1.5" => 30_240
  "1.0" => 20_160
  ".5"  => 10_080
  "2."  => none
}

test "a length reads back as it's written" (length: Length) {
  expect parse_length(beats_text(length)) == length
}

expect events_of("G4 H4") fails :not_a_note
expect events_of("r")[0].note is none
