// Chooses a string, a fret and a finger for each note of a melody.
part proofs/fewest_shifts

import ./effort { Approach, Cost, grip_cost, move_cost }
import ./hand { Grip, Reach, grips }
import ./instrument { Instrument }
import ./melody { Event }

// What the player does for one event of the melody.
pub type Step = play(Grip) | rest | unplayable

pub spec fn is_faithful(step: Step, event: Event, instrument: Instrument, reach: Int) -> Bool {
  match step {
    :play(grip) => event.note is some(note) and grip.plays(instrument, reach, note.pitch)
    :rest => event.note is none
    :unplayable => event.note is some(note) and not instrument.can_play(note.pitch)
  }
}

// Whether the hand has to go straight from a pressed note to another position to play step `at`.
// This is README.md's definition, and shares no code with the costs that the search adds up.
pub spec fn is_awkward(steps: [Step], at: Int) -> Bool {
  if not 1 <= at < steps.size { return false }
  steps[at - 1] is :play(from)
    and steps[at] is :play(to)
    and from.fret > 0
    and from.position != to.position
}

// How many of the steps before `end` take an awkward shift.
pub spec fn awkward_shifts(steps: [Step], end: Int) -> Int {
  claim result >= 0

  if end <= 0 { return 0 }
  awkward_shifts(steps, end - 1) + if is_awkward(steps, end - 1) { 1 } else { 0 }
}

pub spec fn is_fingering(
  steps: [Step],
  events: [Event],
  instrument: Instrument,
  reach: Int,
) -> Bool {
  steps.size == events.size
    and every at, step in steps { is_faithful(step, events[at], instrument, reach) }
}

// Whether no way to play the melody, with any strings, fingers and positions that are within the
// reach, has fewer awkward shifts than `steps`.
pub spec fn is_smoothest(
  steps: [Step],
  events: [Event],
  instrument: Instrument,
  reach: Int,
) -> Bool {
  every rival: List<Step> {
    if is_fingering(rival, events, instrument, reach) {
      awkward_shifts(steps, steps.size) <= awkward_shifts(rival, rival.size)
    }
  }
}

// Returns the fingering with the fewest awkward shifts, and among those, the least effort.
pub fn search(events: [Event], instrument: Instrument, reach: Reach) -> List<Step> {
  claim result.size == events.size
  claim every at, step in result { is_faithful(step, events[at], instrument, reach) }
  claim every step in result {
    if step is :play(grip) { grip.suits_finger(reach) }
  }

  claim is_smoothest(result, events, instrument, reach)

  (choices, layers) = cheapest_choices(events, instrument, reach)
  steps = List.filled_by(events.size, at => chosen_step(events[at], choices[at], instrument, reach))

  proof a_traced_fingering_costs_its_route(
    steps, choices, layers, events, instrument, reach, events.size,
  )
  prove every rival: List<Step> {
    if is_fingering(rival, events, instrument, reach) {
      awkward_shifts(steps, events.size) <= awkward_shifts(rival, events.size)
    }
  } by {
    no_fingering_beats_a_layer(rival, layers, events, instrument, reach, events.size)
  }

  steps
}

// The ways to play an event, or none if it's a rest or can't be played.
fn grips_for(event: Event, instrument: Instrument, reach: Reach) -> List<Grip>? {
  options = grips(instrument, reach, (try event.note).pitch)
  if options.is_empty() { none } else { options }
}

fn chosen_step(event: Event, choice: Size, instrument: Instrument, reach: Reach) -> Step {
  claim is_faithful(result, event, instrument, reach)
  claim if result is :play(grip) { grip.suits_finger(reach) }
  claim if result is :play(grip) {
    grips_for(event, instrument, reach) is some(options) and options.get(choice) == grip
  }

  if event.note is none { return :rest }
  options = grips_for(event, instrument, reach) else return :unplayable
  :play(options[choice])
}

// The cheapest way to play the melody so far that ends with this grip. `previous` says which of
// the previous note's routes it continues.
data Route { grip: Grip, cost: Cost, previous: Size }

// For each event that has grips, says which of them to use. This is the Viterbi algorithm: a cost
// depends only on two notes in a row, so one route for each grip is enough. Only the proof gets the
// routes of every event, which would take too much memory to keep.
fn cheapest_choices(
  events: [Event],
  instrument: Instrument,
  reach: Reach,
) -> (List<Size>, ProofOnly<List<List<Route>>>) {
  claim are_layers(result.1, events, instrument, reach)
  claim is_traced(result.0, result.1, events, instrument)

  var routes = List<Route>(), approach = Approach.after_silence
  var links = List<List<Size>>()
  spec var layers: List<List<Route>> = [[]]
  for at, event in events {
    // Each layer so far has the best way to reach each of its event's grips.
    invariant are_layers(layers, events, instrument, reach)
    invariant layers.size == at + 1 and links.size == at and layers[at] == routes
    invariant (approach is :straight_after(_)) == is_played(events, at - 1, instrument)
    invariant every done, previous in links {
      are_links(previous, layers[done + 1], is_played(events, done, instrument))
    }

    if grips_for(event, instrument, reach) is some(options) {
      routes = options.map(grip => {
        cheapest_route(routes, approach, grip, grip_cost(grip, instrument, reach))
      })

      links.push(routes.map(route => route.previous))
      approach = :straight_after(event.length)
    } else {
      links.push([])
      approach = :after_silence
    }

    spec layers = layers + [routes]
  }

  var choices = List<Size>.filled(events.size, 0)
  var choice: Size = routes.find_min_by(route => route.cost) else 0
  for at, previous in reverse links {
    // The choices from `at` on follow the cheapest route back from the end.
    invariant is_cheapest(routes, if at == events.size { choice } else { choices[events.size - 1] })
    invariant if at < events.size {
      leads_to(layers, events, instrument, at, choice, choices[at])
    }

    invariant every later in at + 1..events.size {
      leads_to(layers, events, instrument, later, choices[later - 1], choices[later])
    }

    choices[at] = choice
    if not previous.is_empty() { choice = previous[choice] }
  }

  (choices, proof_only(layers))
}

fn cheapest_route(routes: [Route], approach: Approach, grip: Grip, own_cost: Cost) -> Route {
  claim result.grip == grip
  claim if own_cost.awkward_shifts == 0 {
    continues_best(routes, result, approach is :straight_after(_))
  }

  costs = routes.map(route => route.cost.plus(move_cost(route.grip, grip, approach)))
  previous = costs.find_min_by(cost => cost) else return Route { grip, cost: own_cost, previous: 0 }
  Route { grip, cost: costs[previous].plus(own_cost), previous }
}
