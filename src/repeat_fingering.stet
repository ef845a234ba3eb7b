// Chooses one fingering for each written note of a tune with repeats.
//
// The way back ties a section's end to its start, so the notes don't form the chain that
// fingering.search needs. This search eliminates them one at a time, from the last: it works out a
// note's best way for each choice of the earlier notes that it's tied to, and leaves what that
// costs with them. There are at most two of those: the pressed note from which the hand first comes
// to it, and the first pressed note of its section.
import ./effort { Cost }
import ./fingering { Step, is_fingering }
import ./presses { Press, find_presses, ways_to_play }
import ./tune { Tune, is_written_out }

// Returns the fingering with the fewest awkward shifts as played. Of those that play open whatever
// they can, it has the least effort.
pub fn search_with_repeats(written: Tune, played: Tune, order: [Size]) -> List<Step> {
  proved require is_written_out(played, written, order)
  claim is_fingering(result, written)
  claim every step in result {
    if step is :play(grip) { grip.suits_finger(written.reach) }
  }

  ways = written.events.map(event => ways_to_play(event, written))
  choices = cheapest_choices(find_presses(played, order, ways), ways, played)
  List.filled_by(ways.size, note => ways[note][choices[note]])
}

// A part of the tune's cost. It depends only on which way is chosen for `note`, and for `other`,
// which is written earlier.
data Term { note: Size, other: Size?, costs: Costs }

// A table has a row for each way of the other note, or just one if there's no other.
type Costs = press(Press) | table(List<List<Cost>>)

// A note's best way is `best[far's way][near's way]`. Of the two, `near` is written later.
data Decision { near: Size?, far: Size?, best: List<List<u32>> }

// Returns which of its ways to use for each written event.
fn cheapest_choices(presses: [Press], ways: [List<Step>], tune: Tune) -> List<Size> {
  decisions = eliminate_all(terms_by_note(presses, ways.size), ways, tune)
  var choices = List<Size>()
  for decision in decisions {
    choices.push(decision.best[chosen(choices, decision.far)][chosen(choices, decision.near)])
  }

  choices
}

fn chosen(choices: [Size], note: Size?) -> Size { choices[note else return 0] }

fn terms_by_note(presses: [Press], count: Size) -> List<List<Term>> {
  var terms = List.filled(count, List<Term>())
  for press in presses {
    note = max(press.from, press.to)
    other: Size? = if press.from == press.to { none } else { min(press.from, press.to) }
    terms[note].push(Term { note, other, costs: :press(press) })
  }

  terms
}

fn eliminate_all(take terms: List<List<Term>>, ways: [List<Step>], tune: Tune) -> List<Decision> {
  var decisions = List<Decision>()
  while terms.pop() is some(own) {
    (decision, least) = eliminate(terms.size, own, ways, tune)
    if decision.near is some(note) {
      terms[note].push(Term { note, other: decision.far, costs: :table(least) })
    }

    decisions.push(decision)
  }

  decisions.reverse()
  decisions
}

// Returns the note's best ways, and a table of what its terms then add up to.
fn eliminate(
  note: Size,
  terms: [Term],
  ways: [List<Step>],
  tune: Tune,
) -> (Decision, List<List<Cost>>) {
  others = terms.filter_map(term => term.other)
  near = others.max()
  far = others.filter(other => other != near).max()
  by_near = add_up(terms.filter(term => term.other == near), note, near, ways, tune)
  by_far = add_up(terms.filter(term => term.other != near), note, far, ways, tune)
  best = by_far.map(far_row => by_near.map(near_row => cheapest_way(far_row, near_row)))
  least = List.filled_by(by_far.size, far_way => List.filled_by(by_near.size, near_way => {
    way = best[far_way][near_way]
    by_far[far_way][way].plus(by_near[near_way][way])
  }))

  (Decision { near, far, best }, least)
}

// Makes one table of terms that depend on no notes but these two.
fn add_up(
  terms: [Term],
  note: Size,
  other: Size?,
  ways: [List<Step>],
  tune: Tune,
) -> List<List<Cost>> {
  require every term in terms {
    term.note == note and (term.other is none or term.other == other)
  }

  rows = other.map(earlier => ways[earlier].size) else 1
  List.filled_by(rows, other_way => List.filled_by(ways[note].size, way => {
    total_cost(terms, other_way, way, ways, tune)
  }))
}

fn total_cost(terms: [Term], other_way: Size, way: Size, ways: [List<Step>], tune: Tune) -> Cost {
  var total = Cost {}
  for term in terms { total = total.plus(term.cost(other_way, way, ways, tune)) }
  total
}

fn Term.cost(self, other_way: Size, way: Size, ways: [List<Step>], tune: Tune) -> Cost {
  row = if @other is none { 0 } else { other_way }
  match @costs {
    :table(rows) => rows[row][way]
    :press(press) => {
      from = ways[press.from][if press.from == @note { way } else { row }]
      to = ways[press.to][if press.to == @note { way } else { row }]
      press.cost(from, to, tune)
    }
  }
}

// Where the sum of the two rows is least.
fn cheapest_way(first: [Cost], second: [Cost]) -> u32 {
  require first.size == second.size > 0

  var best: Size = 0, least = first[0].plus(second[0])
  for way in 1..first.size {
    cost = first[way].plus(second[way])
    if cost < least {
      best = way
      least = cost
    }
  }

  u32(best)
}
