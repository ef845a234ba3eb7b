// Why the search finds a fingering with the fewest awkward shifts.
//
// The proof keeps the routes that the search throws away: `layers[at]` has those that it held
// before event `at`. No fingering is cheaper than every route of a layer, and the chosen one costs
// just what the cheapest route of the last layer does.
part of fingering

spec fn is_played(tune: Tune, at: Int) -> Bool {
  0 <= at < tune.events.size
    and tune.events[at].note is some(note)
    and tune.instrument.can_play(note.pitch)
}

// The awkward shifts of a route once it has gone on to `grip`.
spec fn shifts_via(route: Route, grip: Grip, is_straight: Bool) -> Int {
  must_hurry = is_straight and route.grip.fret > 0 and route.grip.position != grip.position
  route.cost.awkward_shifts + if must_hurry { 1 } else { 0 }
}

// Whether `route` continues the one of `before` that gives it the fewest awkward shifts.
spec fn continues_best(before: [Route], route: Route, is_straight: Bool) -> Bool {
  shifts = route.cost.awkward_shifts
  if before.size == 0 { return shifts == 0 }
  route.previous < before.size
    and shifts == shifts_via(before[route.previous], route.grip, is_straight)
    and every other in before { shifts <= shifts_via(other, route.grip, is_straight) }
}

// Whether `after` has the routes that event `at` makes from those in `before`.
spec fn is_next_layer(before: [Route], after: [Route], tune: Tune, at: Int) -> Bool {
  if not is_played(tune, at) { return after == before }
  some(options) = grips_for(tune.events[at], tune) else return false
  is_straight = is_played(tune, at - 1)
  after.size == options.size and every index, route in after {
    route.grip == options[index] and continues_best(before, route, is_straight)
  }
}

spec fn are_layers(layers: [List<Route>], tune: Tune) -> Bool {
  layers.size >= 1
    and layers[0].size == 0
    and every at in 0..layers.size - 1 { is_next_layer(layers[at], layers[at + 1], tune, at) }
}

// Whether route `choice`, of those after event `at`, continues route `earlier` of those before it.
spec fn leads_to(layers: [List<Route>], tune: Tune, at: Int, earlier: Int, choice: Int) -> Bool {
  if not 0 <= at < layers.size - 1 { return false }
  if not is_played(tune, at) { return earlier == choice }
  0 <= choice < layers[at + 1].size and earlier == layers[at + 1][choice].previous
}

// Whether the search has kept what it needs of a layer to find its way back.
spec fn are_links(links: [Size], layer: [Route], is_played_note: Bool) -> Bool {
  if not is_played_note { return links.size == 0 }
  links.size == layer.size > 0 and every index, link in links { link == layer[index].previous }
}

spec fn is_cheapest(routes: [Route], choice: Int) -> Bool {
  routes.size == 0
    or (0 <= choice < routes.size and every other in routes {
      routes[choice].cost.awkward_shifts <= other.cost.awkward_shifts
    })
}

// Whether `choices` follows the cheapest of the last routes back to the start.
spec fn is_traced(choices: [Size], layers: [List<Route>], tune: Tune) -> Bool {
  if not (choices.size == tune.events.size and layers.size == tune.events.size + 1) { return false }
  if tune.events.size == 0 { return true }
  is_cheapest(layers[tune.events.size], choices[tune.events.size - 1])
    and every at in 1..tune.events.size { leads_to(layers, tune, at, choices[at - 1], choices[at]) }
}

// Whether the route leaves the hand where the rival's first `end` steps do, with no more awkward
// shifts.
spec fn stands_in(route: Route, rival: [Step], tune: Tune, end: Int) -> Bool {
  if not 1 <= end <= rival.size { return false }
  if route.cost.awkward_shifts > awkward_shifts(rival, tune, end) { return false }
  :play(grip) = rival[end - 1] else return true
  route.grip.fret == grip.fret and route.grip.position == grip.position
}

proof fn no_fingering_beats_a_layer(rival: [Step], layers: [List<Route>], tune: Tune, end: Int) {
  require is_fingering(rival, tune)
  require are_layers(layers, tune), layers.size == tune.events.size + 1
  require 0 <= end <= tune.events.size
  decreases end
  claim layers[end].size == 0 or any route in layers[end] { stands_in(route, rival, tune, end) }

  if end > 0 {
    no_fingering_beats_a_layer(rival, layers, tune, end - 1)
    prove is_next_layer(layers[end - 1], layers[end], tune, end - 1)
    prove is_faithful(rival[end - 1], tune.events[end - 1], tune)
    prove (rival[end - 1] is :play(_)) == is_played(tune, end - 1)
    prove (end > 1 and rival[end - 2] is :play(_)) == is_played(tune, end - 2)
  }
}

proof fn a_traced_fingering_costs_its_route(
  steps: [Step],
  choices: [Size],
  layers: [List<Route>],
  tune: Tune,
  end: Int,
) {
  require is_fingering(steps, tune)
  require are_layers(layers, tune), is_traced(choices, layers, tune)
  require every at, step in steps {
    if step is :play(grip) {
      choices[at] < layers[at + 1].size and grip == layers[at + 1][choices[at]].grip
    }
  }

  require 0 <= end <= tune.events.size
  decreases end
  claim if layers[end].size == 0 {
    awkward_shifts(steps, tune, end) == 0
  } else if choices[end - 1] < layers[end].size {
    awkward_shifts(steps, tune, end) == layers[end][choices[end - 1]].cost.awkward_shifts
  } else {
    true
  }

  if end > 0 {
    a_traced_fingering_costs_its_route(steps, choices, layers, tune, end - 1)
    prove is_next_layer(layers[end - 1], layers[end], tune, end - 1)
    prove if end > 1 {
      leads_to(layers, tune, end - 1, choices[end - 2], choices[end - 1])
    }
  }
}
