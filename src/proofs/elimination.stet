// Why eliminating the notes finds a fingering with the fewest awkward shifts.
//
// Whatever is chosen, a note's terms add up to at least the table that replaces them, and to just
// that if its decision is followed. So nothing beats the choices that follow every decision.
part of repeat_fingering

spec fn are_choices(choices: [Size], ways: [List<Step>]) -> Bool {
  choices.size == ways.size and every note, way in choices { way < ways[note].size }
}

spec fn way_of(choices: [Size], note: Size?) -> Int {
  at = note else return 0
  choices.get(at) else 0
}

spec fn entry(rows: [List<Cost>], row: Int, way: Int) -> Int {
  costs = rows.get(row) else return 0
  costs.get(way)?.awkward_shifts else 0
}

spec fn Term.awkwardness(self, other_way: Int, way: Int, ways: [List<Step>], tune: Tune) -> Int {
  row = if @other is none { 0 } else { other_way }
  match @costs {
    :table(rows) => entry(rows, row, way)
    :press(press) => {
      from = position_of(ways, press.from, if press.from == @note { way } else { row })
      to = position_of(ways, press.to, if press.to == @note { way } else { row })
      press.awkwardness(from, to, tune)
    }
  }
}

spec fn position_of(ways: [List<Step>], note: Int, way: Int) -> Int {
  steps = ways.get(note) else return 0
  position_at(steps, way)
}

spec fn sum_at(terms: [Term], other_way: Int, way: Int, ways: [List<Step>], tune: Tune) -> Int {
  terms.sum(term => term.awkwardness(other_way, way, ways, tune))
}

spec fn sum_of(terms: [Term], choices: [Size], ways: [List<Step>], tune: Tune) -> Int {
  terms.sum(
    term => term.awkwardness(way_of(choices, term.other), way_of(choices, term.note), ways, tune)
  )
}

proof fn terms_split(terms: [Term], near: Size?, choices: [Size], ways: [List<Step>], tune: Tune) {
  claim sum_of(terms, choices, ways, tune)
    == sum_of(terms.filter(term => term.other == near), choices, ways, tune)
      + sum_of(terms.filter(term => term.other != near), choices, ways, tune)
}

spec fn is_least(
  best: [List<u32>],
  least: [List<Cost>],
  by_far: [List<Cost>],
  by_near: [List<Cost>],
  far_way: Int,
  near_way: Int,
) -> Bool {
  row = best.get(far_way) else return false
  way = row.get(near_way) else return false
  costs = by_far.get(far_way) else return false
  bound = entry(least, far_way, near_way)
  way < costs.size
    and bound == entry(by_far, far_way, way) + entry(by_near, near_way, way)
    and every other in 0..costs.size {
      bound <= entry(by_far, far_way, other) + entry(by_near, near_way, other)
    }
}

spec fn total_of(terms: [List<Term>], choices: [Size], ways: [List<Step>], tune: Tune) -> Int {
  terms.sum(own => sum_of(own, choices, ways, tune))
}

spec fn Decision.is_followed(self, note: Int, choices: [Size]) -> Bool {
  choices.get(note) is some(way)
    and @best.get(way_of(choices, @far)) is some(row)
    and row.get(way_of(choices, @near)) is some(best)
    and best == way
}

spec fn Decision.is_among(self, ways: [List<Step>], note: Int) -> Bool {
  0 <= note < ways.size and every row in @best {
    every way in row { way < ways[note].size }
  }
}

spec fn follows_from(first: Int, choices: [Size], decisions: [Decision]) -> Bool {
  every note, decision in decisions { note < first or decision.is_followed(note, choices) }
}

// How many more awkward shifts the terms have for `rival` than for `choices`.
spec fn lead(
  terms: [List<Term>],
  choices: [Size],
  rival: [Size],
  ways: [List<Step>],
  tune: Tune,
) -> Int {
  total_of(terms, rival, ways, tune) - total_of(terms, choices, ways, tune)
}

// Whether `least` stands for the note's terms, once its decision is made.
spec fn replaces(
  least: [List<Cost>],
  decision: Decision,
  note: Int,
  terms: [Term],
  choices: [Size],
  ways: [List<Step>],
  tune: Tune,
) -> Bool {
  bound = entry(least, way_of(choices, decision.far), way_of(choices, decision.near))
  sum = sum_of(terms, choices, ways, tune)
  bound <= sum and if decision.is_followed(note, choices) { bound == sum }
}

spec fn awkward_choices(presses: [Press], choices: [Size], ways: [List<Step>], tune: Tune) -> Int {
  presses.sum(press => {
    from = position_of(ways, press.from, way_of(choices, press.from))
    press.awkwardness(from, position_of(ways, press.to, way_of(choices, press.to)), tune)
  })
}

spec fn is_best(choices: [Size], presses: [Press], ways: [List<Step>], tune: Tune) -> Bool {
  every rival: List<Size> {
    if are_choices(rival, ways) {
      awkward_choices(presses, choices, ways, tune) <= awkward_choices(presses, rival, ways, tune)
    }
  }
}

// Whether the choices and the steps have the hand in the same position for each note that has to be
// pressed.
spec fn agree(choices: [Size], steps: [Step], ways: [List<Step>]) -> Bool {
  every note in 0..ways.size {
    if is_pressed(ways, note) {
      position_of(ways, note, way_of(choices, note)) == position_at(steps, note)
    }
  }
}

proof fn only_positions_count(
  choices: [Size],
  steps: [Step],
  presses: [Press],
  ways: [List<Step>],
  tune: Tune,
) {
  require agree(choices, steps, ways)
  require every press in presses { is_pressed(ways, press.from) and is_pressed(ways, press.to) }
  claim awkward_choices(presses, choices, ways, tune) == awkward_presses(presses, steps, tune)
}

// The choices that put the hand where the rival does.
spec fn stand_in(rival: [Step], ways: [List<Step>]) -> [Int] {
  range_list(0, ways.size).map(note => way_to(ways.get(note) else [], position_at(rival, note)))
}

spec fn way_to(steps: [Step], position: Int) -> Int {
  claim result == 0 or 0 <= result < steps.size
  claim if (any way in 0..steps.size { position_at(steps, way) == position }) {
    position_at(steps, result) == position
  }

  range_list(0, steps.size).find_where(way => position_at(steps, way) == position) else 0
}
