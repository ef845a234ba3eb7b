// Repeat signs, the sections that they mark, and the order in which those are played.

pub table Sign   | word: Str {
  open           | "|:"
  close          | ":|"
  close_and_open | ":|:"
  first_ending   | "|1"
  second_ending  | ":|2"
}

pub fn Sign.from_word(word: Str) -> Sign? { Sign.all.first_where(sign => sign.word == word) }

// A sign that has `at` notes and rests before it, on this line of the tune's file.
pub data Marker { sign: Sign, at: Size, line: Int }

// The events from `first` up to `end` are played, and then those from `first` up to `ending` again.
// So any from `ending` on are the first ending, and the second then begins at `end`.
pub data Section { first: Size, ending: Size, end: Size } where first < ending <= end

// `previous` and `opening` are none for the |: that's understood at the tune's start.
pub type BadSign =
  | out_of_place(Marker, previous: Marker?)
  | nothing_before(Marker, previous: Marker?)
  | nothing_after(Marker)
  | never_closed(Marker)
  | no_second_ending(Marker, opening: Marker?)

pub fn BadSign.message(self) -> Text {
  forms = "a section is |: A :| or |: A |1 B :|2 C"
  match self {
    :out_of_place(marker, previous) => "{marker.subject()} can't follow {place(previous)}: {forms}"
    :nothing_before(marker, previous) =>
      "{marker.subject()} needs a note or a rest between it and {place(previous)}"
    :nothing_after(marker) => "{marker.subject()} needs a note or a rest after it"
    :never_closed(marker) => "{marker.subject()} opens a section that's never closed"
    :no_second_ending(marker, opening) =>
      "{marker.subject()} needs a :|2 after it, to close the section from {place(opening)}"
  }
}

fn Marker.subject(self) -> Text { "line {@line}: {@sign.word}" }

fn place(marker: Marker?) -> Text {
  written = marker else return "the tune's start"
  "the {written.sign.word} on line {written.line}"
}

table may_follow(previous: Sign, next: Sign) -> Bool {
  :open or :close_and_open | :close or :close_and_open or :first_ending => true
  :first_ending            | :second_ending => true
  :close or :second_ending | :open          => true
  _                        | _              => false
}

// The sections of a melody of `count` notes and rests, in order.
pub fn find_sections(markers: [Marker], count: Size) -> List<Section> {
  var sections = List<Section>(), opening: Marker? = none, previous: Marker? = none
  for marker in markers {
    check_marker(marker, previous)
    if marker.sign is :close | :close_and_open | :second_ending {
      ending = if previous is some(last) and last.sign == :first_ending {
        last.at
      } else {
        marker.at
      }

      sections.push(Section { first: opening?.at else 0, ending, end: marker.at })
    }

    if marker.sign is :open | :close_and_open { opening = marker }
    previous = marker
  }

  last = previous else return sections
  match last.sign {
    :open | :close_and_open => fail BadSign.never_closed(last)
    :first_ending => fail BadSign.no_second_ending(last, opening)
    :second_ending if last.at == count => fail BadSign.nothing_after(last)
    :second_ending | :close => sections
  }
}

fn check_marker(marker: Marker, previous: Marker?) {
  // Only a |: that no section or second ending is waiting on can do without a note before it.
  if marker.sign == :open and previous?.sign is none | some(:close) { return }
  if not may_follow(previous?.sign else :open, marker.sign) {
    fail BadSign.out_of_place(marker, previous)
  }

  if marker.at == (previous?.at else 0) { fail BadSign.nothing_before(marker, previous) }
}

// Which of the first `count` events are played, in order. This is README.md's rule: whatever comes
// before |: A |1 B :|2 C, and then A B A C. Without endings, B is empty.
pub spec fn called_for(sections: [Section], count: Int) -> [Int] {
  last = sections.last() else return range_list(0, count)
  a = range_list(last.first, last.ending)
  b = range_list(last.ending, last.end)
  c = range_list(last.end, count)
  called_for(sections[..sections.size - 1], last.first) + a + b + a + c
}

// For each event as it's played, its place among the `count` that are written.
pub fn play_order(sections: [Section], count: Size) -> List<Size> {
  require every section in sections { section.end <= count }
  require every index in 1..sections.size { sections[index - 1].end <= sections[index].first }
  claim result == called_for(sections, count)
  claim every at in result { at < count }

  // No written note is left out.
  claim every at in 0..count { result.has(at) }

  var order = List<Size>(), next: Size = 0
  for index, section in sections {
    invariant next == (sections[..index].last()?.end else 0)
    invariant order == called_for(sections[..index], next)
    invariant every at in 0..next { order.has(at) }

    order.append(span(next, section.first))
    order.append(span(section.first, section.end))
    order.append(span(section.first, section.ending))
    next = section.end
  }

  order + span(next, count)
}

fn span(first: Size, end: Size) -> List<Size> {
  require first <= end
  claim result == range_list(first, end)
  claim every at in first..end { result.has(at) }

  var found = List<Size>()
  for at in first..end { found.push(at) }
  found
}
