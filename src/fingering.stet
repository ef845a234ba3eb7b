// Chooses a string, a fret and a finger for each note of a melody.
part proofs/fewest_shifts

import ./effort { Approach, Cost, grip_cost, move_cost }
import ./hand { Grip, grips }
import ./melody { Event, ticks_per_beat }
import ./tune { Tune }

// What the player does for one event of the melody.
pub type Step = play(Grip) | rest | unplayable

pub spec fn is_faithful(step: Step, event: Event, tune: Tune) -> Bool {
  match step {
    :play(grip) => event.note is some(note) and grip.plays(tune.instrument, tune.reach, note.pitch)
    :rest => event.note is none
    :unplayable => event.note is some(note) and not tune.instrument.can_play(note.pitch)
  }
}

// The hand's position at step `at`, or none if that isn't a pressed note.
pub spec fn pressed_position(steps: [Step], at: Int) -> Int? {
  if steps.get(at) is some(:play(grip)) and grip.fret > 0 { Int(grip.position) } else { none }
}

// The last pressed note before step `at`, or -1 if there's none.
pub spec fn last_pressed(steps: [Step], at: Int) -> Int {
  claim result == -1 or (0 <= result < at and pressed_position(steps, result) is not none)
  claim every between in result + 1..at { pressed_position(steps, between) is none }

  if at <= 0 { return -1 }
  if pressed_position(steps, at - 1) is none { last_pressed(steps, at - 1) } else { at - 1 }
}

// How many frets the hand shifts to play step `at`. Only a pressed note has a shift.
pub spec fn frets_shifted(steps: [Step], at: Int) -> Int {
  from = pressed_position(steps, last_pressed(steps, at)) else return 0
  to = pressed_position(steps, at) else return 0
  (to - from).abs()
}

pub spec fn start_tick(tune: Tune, at: Int) -> Int {
  tune.events[..max(0, min(at, tune.events.size))].sum(event => event.length)
}

// Whether there's a twentieth of a second for each fret, at the tune's own tempo, from the start of
// step `from` to the start of step `to`.
pub spec fn has_time(tune: Tune, from: Int, to: Int, frets: Int) -> Bool {
  ticks = start_tick(tune, to) - start_tick(tune, from)
  20 * 60 * ticks >= frets * tune.tempo * ticks_per_beat
}

// Whether the hand hasn't the time for its shift to step `at`. This is README.md's definition, and
// shares no code with the costs that the search adds up.
pub spec fn is_awkward(steps: [Step], tune: Tune, at: Int) -> Bool {
  frets = frets_shifted(steps, at)
  frets > 0 and not has_time(tune, last_pressed(steps, at) + 1, at, frets)
}

// How many of the steps before `end` take an awkward shift.
pub spec fn awkward_shifts(steps: [Step], tune: Tune, end: Int) -> Int {
  claim result >= 0

  if end <= 0 { return 0 }
  awkward_shifts(steps, tune, end - 1) + if is_awkward(steps, tune, end - 1) { 1 } else { 0 }
}

pub spec fn is_fingering(steps: [Step], tune: Tune) -> Bool {
  steps.size == tune.events.size
    and every at, step in steps { is_faithful(step, tune.events[at], tune) }
}

// Whether no way to play the melody, with any strings, fingers and positions that are within the
// reach, has fewer awkward shifts than `steps`.
pub spec fn is_smoothest(steps: [Step], tune: Tune) -> Bool {
  every rival: List<Step> {
    if is_fingering(rival, tune) {
      awkward_shifts(steps, tune, steps.size) <= awkward_shifts(rival, tune, rival.size)
    }
  }
}

// Returns the fingering with the fewest awkward shifts, and among those, the least effort.
pub fn search(tune: Tune) -> List<Step> {
  claim result.size == tune.events.size
  claim every at, step in result { is_faithful(step, tune.events[at], tune) }
  claim every step in result {
    if step is :play(grip) { grip.suits_finger(tune.reach) }
  }

  claim is_smoothest(result, tune)

  (choices, layers) = cheapest_choices(tune)
  steps = List.filled_by(tune.events.size, at => chosen_step(tune.events[at], choices[at], tune))

  proof a_traced_fingering_costs_its_route(steps, choices, layers, tune, tune.events.size)
  prove every rival: List<Step> {
    if is_fingering(rival, tune) {
      awkward_shifts(steps, tune, tune.events.size) <= awkward_shifts(rival, tune, tune.events.size)
    }
  } by {
    no_fingering_beats_a_layer(rival, layers, tune, tune.events.size)
  }

  steps
}

// The ways to play an event, or none if it's a rest or can't be played.
fn grips_for(event: Event, tune: Tune) -> List<Grip>? {
  options = grips(tune.instrument, tune.reach, (try event.note).pitch)
  if options.is_empty() { none } else { options }
}

fn chosen_step(event: Event, choice: Size, tune: Tune) -> Step {
  claim is_faithful(result, event, tune)
  claim if result is :play(grip) { grip.suits_finger(tune.reach) }
  claim if result is :play(grip) {
    grips_for(event, tune) is some(options) and options.get(choice) == grip
  }

  if event.note is none { return :rest }
  options = grips_for(event, tune) else return :unplayable
  :play(options[choice])
}

// The cheapest way to play the melody so far that ends with this grip. `previous` says which of
// the previous note's routes it continues.
data Route { grip: Grip, cost: Cost, previous: Size }

// For each event that has grips, says which of them to use. This is the Viterbi algorithm: a cost
// depends only on two notes in a row, so one route for each grip is enough. Only the proof gets the
// routes of every event, which would take too much memory to keep.
fn cheapest_choices(tune: Tune) -> (List<Size>, ProofOnly<List<List<Route>>>) {
  claim are_layers(result.1, tune)
  claim is_traced(result.0, result.1, tune)

  var routes = List<Route>(), approach = Approach.after_silence
  var links = List<List<Size>>()
  spec var layers: List<List<Route>> = [[]]
  for at, event in tune.events {
    // Each layer so far has the best way to reach each of its event's grips.
    invariant are_layers(layers, tune)
    invariant layers.size == at + 1 and links.size == at and layers[at] == routes
    invariant (approach is :straight_after(_)) == is_played(tune, at - 1)
    invariant every done, previous in links {
      are_links(previous, layers[done + 1], is_played(tune, done))
    }

    if grips_for(event, tune) is some(options) {
      routes = options.map(grip => {
        cheapest_route(routes, approach, grip, grip_cost(grip, tune.instrument, tune.reach))
      })

      links.push(routes.map(route => route.previous))
      approach = :straight_after(event.length)
    } else {
      links.push([])
      approach = :after_silence
    }

    spec layers = layers + [routes]
  }

  var choices = List<Size>.filled(tune.events.size, 0)
  var choice: Size = routes.find_min_by(route => route.cost) else 0
  for at, previous in reverse links {
    // The choices from `at` on follow the cheapest route back from the end.
    invariant is_cheapest(routes, if at == links.size { choice } else { choices[links.size - 1] })
    invariant if at < tune.events.size { leads_to(layers, tune, at, choice, choices[at]) }

    invariant every later in at + 1..tune.events.size {
      leads_to(layers, tune, later, choices[later - 1], choices[later])
    }

    choices[at] = choice
    if not previous.is_empty() { choice = previous[choice] }
  }

  (choices, proof_only(layers))
}

fn cheapest_route(routes: [Route], approach: Approach, grip: Grip, own_cost: Cost) -> Route {
  claim result.grip == grip
  claim if own_cost.awkward_shifts == 0 {
    continues_best(routes, result, approach is :straight_after(_))
  }

  costs = routes.map(route => route.cost.plus(move_cost(route.grip, grip, approach)))
  previous = costs.find_min_by(cost => cost) else return Route { grip, cost: own_cost, previous: 0 }
  Route { grip, cost: costs[previous].plus(own_cost), previous }
}
