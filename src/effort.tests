// Both searches are compared with a brute-force search for the fingering of least effort.
import ./fingering { Step }
import ./hand { grips }
import ./melody { Event }
import ./pieces { Held, Piece }
import ./random_pieces { random_piece, with_open_strings, with_repeats }
import ./samples { score_of }
import ./tune { Tune }

// Returns none for a rest or an unplayable note.
fn every_grip(event: Event, tune: Tune) -> List<Grip>? {
  found = grips(tune.instrument, tune.reach, (try event.note).pitch)
  if found.is_empty() { none } else { found }
}

// What step `at` adds to the cost of those before it. Its shift comes from the tests' model.
fn step_cost(steps: [Step], at: Int, piece: Piece, tune: Tune) -> Cost {
  :play(grip) = steps[at] else return Cost {}
  var from: Grip? = none, last: Held? = none
  for earlier, step in steps[..at] {
    :play(played) = step else continue
    if not played.is_open() { last = Held { at: earlier, position: played.position } }
    from = Grip { ..played, position: last?.position else 1 }
  }

  own_cost = grip_cost(grip, tune.instrument, tune.reach)
  previous = from else return own_cost
  var shift = Shift.stay, approach = Approach.after_silence
  if steps[at - 1] is :play(_) { approach = :straight_after(tune.events[at - 1].length) }
  if not grip.is_open() and last is some(held) and held.position != grip.position {
    shift = if piece.is_awkward(held, Held { at, position: grip.position }) {
      :awkward
    } else {
      :easy
    }
  }

  own_cost.plus(move_cost(previous, grip, approach, shift))
}

// Tries every way to go on from `steps`, by the steps that each event has in `options`.
fn least_cost(edit steps: List<Step>, options: [List<Step>], piece: Piece, tune: Tune) -> Cost {
  ways = options.get(steps.size) else return Cost {}
  var costs = List<Cost>()
  for step in ways {
    steps.push(step)
    cost = step_cost(steps, steps.size - 1, piece, tune)
    costs.push(cost.plus(least_cost(edit steps, options, piece, tune)))
    _ = steps.pop()
  }

  costs.min() else panic("each event has a step")
}

test "without repeats, the search takes the least effort that has the fewest awkward shifts" {
  for seed in 0..600 {
    drawn = with_open_strings(random_piece(seed, max_strings: 3, max_frets: 16, max_notes: 6), seed)
    piece = Piece { ..drawn, reach: 1 + seed % 3 }
    score = score_of(piece.text())
    options = score.played.events.map(event => {
      all = every_grip(event, score.played) else return List.filled(1, Step.rest)
      all.filter(grip => not grip.is_open() or grip.position == 1).map(grip => Step.play(grip))
    })

    var cost = Cost {}, steps = List<Step>()
    for at in 0..score.played_steps.size {
      cost = cost.plus(step_cost(score.played_steps, at, piece, score.played))
    }

    expect cost == least_cost(edit steps, options, piece, score.played)
  }
}

fn cost_as_played(steps: [Step], order: [Int], played: Piece, tune: Tune) -> Cost {
  taken = order.map(at => steps[at])
  var cost = Cost {}
  for at in 0..taken.size { cost = cost.plus(step_cost(taken, at, played, tune)) }
  cost
}

test "with repeats, the search takes the cheapest fingering that plays open whatever it can" {
  for seed in 0..600 {
    drawn = random_piece(seed, max_strings: 3, max_frets: 16, max_notes: 6)
    varied = if seed % 2 == 0 { with_open_strings(drawn, seed) } else { drawn }
    piece = with_repeats(Piece { ..varied, reach: 1 + seed % 3 }, seed, longest: 3)
    score = score_of(piece.text())
    options = score.written.events.map(event => {
      all = every_grip(event, score.played) else return List.filled(1, Step.rest)
      open = all.first_where(grip => grip.is_open())
      all.filter(grip => open is none or grip == open).map(grip => Step.play(grip))
    })

    // Trying every fingering of more would take too long.
    if options.count(ways => ways.size > 1) > 4 { continue }
    var rivals: List<List<Step>> = [[]]
    for ways in options {
      rivals = rivals.flat_map(start => ways.map(step => start + [step]))
    }

    (order, played) = (piece.order(), piece.as_played())
    expect cost_as_played(score.written_steps, order, played, score.played)
      == rivals.map(rival => cost_as_played(rival, order, played, score.played)).min()
  }
}
