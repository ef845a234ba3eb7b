// The search for a tune with repeat signs. It chooses one fingering for each written note.
//
// The way back ties a section's end to its start, so the notes don't form the chain that
// plain_fingering.stet needs. This search eliminates them one at a time, from the last: it works
// out a note's best way for each choice of the earlier notes that it's tied to, and leaves what
// that costs with them. There are at most two of those: the pressed note from which the hand first
// comes to it, and the first pressed note of its section.
part proofs/elimination

import ./effort { Cost }
import ./fingering { Step, as_played, awkward_shifts, is_fingering, is_smoothest_as_played }
import ./presses {
  Press, awkward_presses, every_awkward_press_is_an_awkward_shift, find_presses, is_pressed,
  position_at, there_are_no_other_awkward_shifts, ways_to_play,
}
import ./tune { Tune, is_written_out }

// Returns the fingering with the fewest awkward shifts as played. Of those that play open whatever
// they can, it has the least effort.
pub fn search_with_repeats(written: Tune, played: Tune, order: [Size]) -> List<Step> {
  proved require is_written_out(played, written, order)
  claim is_fingering(result, written)
  claim every step in result {
    if step is :play(grip) { grip.suits_finger(written.reach) }
  }

  claim is_smoothest_as_played(as_played(result, order), written, played, order)

  ways = written.events.map(event => ways_to_play(event, written))
  presses = find_presses(played, order, ways)
  choices = cheapest_choices(presses, ways, played)
  steps = List.filled_by(ways.size, note => ways[note][choices[note]])

  proof there_are_no_other_awkward_shifts(steps, presses, written, played, order)
  proof only_positions_count(choices, steps, presses, ways, played)
  prove every rival: List<Step> {
    if is_fingering(rival, written) {
      awkward_presses(presses, steps, played)
        <= awkward_shifts(as_played(rival, order), played, order.size)
    }
  } by {
    prove are_choices(stand_in(rival, ways), ways)
    only_positions_count(stand_in(rival, ways), rival, presses, ways, played)
    every_awkward_press_is_an_awkward_shift(rival, presses, written, played, order)
  }

  steps
}

// A part of the tune's cost. It depends only on which way is chosen for `note`, and for `other`,
// which is written earlier.
data Term { note: Size, other: Size?, costs: Costs }

// A table has a row for each way of the other note, or just one if there's no other.
type Costs = press(Press) | table(List<List<Cost>>)

// A note's best way is `best[far's way][near's way]`. Of the two, `near` is written later.
data Decision { near: Size?, far: Size?, best: List<List<u32>> }

// Returns which of its ways to use for each written event.
fn cheapest_choices(presses: [Press], ways: [List<Step>], tune: Tune) -> List<Size> {
  claim are_choices(result, ways)
  claim is_best(result, presses, ways, tune)

  decisions = eliminate_all(terms_by_note(presses, ways, proof_only(tune)), ways, tune)
  var choices = List<Size>()
  for note, decision in decisions {
    invariant choices.size == note
    invariant every done in 0..note {
      choices[done] < ways[done].size
        and decisions[done].is_followed(done, choices)
        and (decisions[done].near else -1) < done
        and (decisions[done].far else -1) < done
    }

    choices.push(decision.best[chosen(choices, decision.far)][chosen(choices, decision.near)])
  }

  choices
}

fn chosen(choices: [Size], note: Size?) -> Size { choices[note else return 0] }

fn terms_by_note(presses: [Press], ways: [List<Step>], tune: ProofOnly<Tune>) -> List<List<Term>> {
  claim result.size == ways.size
  claim every choices: List<Size> {
    total_of(result, choices, ways, tune) == awkward_choices(presses, choices, ways, tune)
  }

  var terms = List.filled(ways.size, List<Term>())
  for at, press in presses {
    invariant every choices: List<Size> {
      total_of(terms, choices, ways, tune) == awkward_choices(presses[..at], choices, ways, tune)
    }

    note = max(press.from, press.to)
    other: Size? = if press.from == press.to { none } else { min(press.from, press.to) }
    terms[note].push(Term { note, other, costs: :press(press) })
  }

  terms
}

fn eliminate_all(take terms: List<List<Term>>, ways: [List<Step>], tune: Tune) -> List<Decision> {
  claim result.size == (old terms).size
  claim every note, decision in result { decision.is_among(ways, note) }
  claim every choices: List<Size> {
    every rival: List<Size> {
      if are_choices(choices, ways)
          and are_choices(rival, ways)
          and follows_from(0, choices, result) {
        lead(old terms, choices, rival, ways, tune) >= 0
      }
    }
  }

  var decisions = List.filled(terms.size, Decision { near: none, far: none, best: [] })
  while terms.pop() is some(own) {
    // Choices that follow the decisions so far lose nothing by the terms that were replaced.
    invariant every choices: List<Size> {
      every rival: List<Size> {
        if are_choices(choices, ways)
            and are_choices(rival, ways)
            and follows_from(terms.size, choices, decisions) {
          lead(old terms, choices, rival, ways, tune) >= lead(terms, choices, rival, ways, tune)
        }
      }
    }

    (decision, least) = eliminate(terms.size, own, ways, tune)
    if decision.near is some(note) {
      terms[note].push(Term { note, other: decision.far, costs: :table(least) })
    }

    decisions[terms.size] = decision
  }

  decisions
}

// Returns the note's best ways, and a table of what its terms then add up to.
fn eliminate(
  note: Size,
  terms: [Term],
  ways: [List<Step>],
  tune: Tune,
) -> (Decision, List<List<Cost>>) {
  claim result.0.is_among(ways, note)
  claim if result.0.near is none { result.0.far is none }
  claim every choices: List<Size> {
    if are_choices(choices, ways) {
      replaces(result.1, result.0, note, terms, choices, ways, tune)
    }
  }

  others = terms.filter_map(term => term.other)
  near = others.max()
  far = others.filter(other => other != near).max()
  by_near = add_up(terms.filter(term => term.other == near), note, near, ways, tune)
  by_far = add_up(terms.filter(term => term.other != near), note, far, ways, tune)
  (best, least) = cheapest_ways(by_far, by_near)
  decision = Decision { near, far, best }

  prove every choices: List<Size> {
    if are_choices(choices, ways) { replaces(least, decision, note, terms, choices, ways, tune) }
  } by {
    terms_split(terms, near, choices, ways, tune)
  }

  (decision, least)
}

// For each pair of rows, the way for which their sum is least, and that sum.
fn cheapest_ways(
  by_far: [List<Cost>],
  by_near: [List<Cost>],
) -> (List<List<u32>>, List<List<Cost>>) {
  claim result.0.size == by_far.size and every row in result.0 { row.size == by_near.size }
  claim every far_way in 0..by_far.size {
    every near_way in 0..by_near.size {
      is_least(result.0, result.1, by_far, by_near, far_way, near_way)
    }
  }

  best = by_far.map(far_row => by_near.map(near_row => cheapest_way(far_row, near_row)))
  least = List.filled_by(by_far.size, far_way => List.filled_by(by_near.size, near_way => {
    way = best[far_way][near_way]
    by_far[far_way][way].plus(by_near[near_way][way])
  }))

  (best, least)
}

// Makes one table of terms that depend on no notes but these two.
fn add_up(
  terms: [Term],
  note: Size,
  other: Size?,
  ways: [List<Step>],
  tune: Tune,
) -> List<List<Cost>> {
  require note < ways.size
  require every term in terms {
    term.note == note and (term.other is none or term.other == other)
  }

  claim every row in result { row.size == ways[note].size }
  claim every choices: List<Size> {
    if are_choices(choices, ways) {
      way_of(choices, other) < result.size
        and entry(result, way_of(choices, other), way_of(choices, note))
          == sum_of(terms, choices, ways, tune)
    }
  }

  rows = other.map(earlier => ways[earlier].size) else 1
  List.filled_by(rows, other_way => List.filled_by(ways[note].size, way => {
    total_cost(terms, other_way, way, ways, tune)
  }))
}

fn total_cost(terms: [Term], other_way: Size, way: Size, ways: [List<Step>], tune: Tune) -> Cost {
  claim result.awkward_shifts == sum_at(terms, other_way, way, ways, tune)

  var total = Cost {}
  for term in terms { total = total.plus(term.cost(other_way, way, ways, tune)) }
  total
}

fn Term.cost(self, other_way: Size, way: Size, ways: [List<Step>], tune: Tune) -> Cost {
  claim result.awkward_shifts == @awkwardness(other_way, way, ways, tune)

  row = if @other is none { 0 } else { other_way }
  match @costs {
    :table(rows) => rows[row][way]
    :press(press) => {
      from = ways[press.from][if press.from == @note { way } else { row }]
      to = ways[press.to][if press.to == @note { way } else { row }]
      press.cost(from, to, tune)
    }
  }
}

// Where the sum of the two rows is least.
fn cheapest_way(first: [Cost], second: [Cost]) -> u32 {
  require first.size == second.size > 0
  claim result < first.size
  claim every way in 0..first.size {
    first[result].awkward_shifts + second[result].awkward_shifts
      <= first[way].awkward_shifts + second[way].awkward_shifts
  }

  var best: Size = 0, least = first[0].plus(second[0])
  for way in 1..first.size {
    invariant best < first.size
      and least.awkward_shifts == first[best].awkward_shifts + second[best].awkward_shifts

    // No way so far has fewer awkward shifts.
    invariant every done in 0..way {
      least.awkward_shifts <= first[done].awkward_shifts + second[done].awkward_shifts
    }

    cost = first[way].plus(second[way])
    if cost < least {
      best = way
      least = cost
    }
  }

  u32(best)
}
