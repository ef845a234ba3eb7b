// Why `search_without_repeats` finds a fingering with the fewest awkward shifts.
//
// The proof keeps the routes that the search throws away: `layers[at]` has those that it held
// before event `at`. No fingering is cheaper than every route of a layer, and the chosen one costs
// no more than the cheapest route of the last layer does.
part of plain_fingering

spec fn is_played(tune: Tune, at: Int) -> Bool {
  0 <= at < tune.events.size
    and tune.events[at].note is some(note)
    and tune.instrument.can_play(note.pitch)
}

// The awkward shifts of a route once it has gone on to `grip`, for a note that begins at `start`.
spec fn shifts_via(route: Route, grip: Grip, start: Int, tune: Tune) -> Int {
  frets = route.grip.frets_to(grip)
  must_hurry = frets > 0 and start - route.free_since < travel_ticks(frets, tune.tempo)
  route.cost.awkward_shifts + if must_hurry { 1 } else { 0 }
}

// A hand that has been free since this tick can be anywhere by `tick`, or has never pressed a note.
spec fn long_before(tick: Int, tune: Tune) -> Int {
  max(0, tick - travel_ticks(tune.instrument.last_fret(), tune.tempo))
}

// Whether `route` continues one of `before`, with a note that lasts from `start` to `end`.
spec fn continues(before: [Route], route: Route, start: Int, end: Int, tune: Tune) -> Bool {
  if route.grip.fret > 0 and route.free_since < end { return false }
  if before.size == 0 { return route.cost.awkward_shifts == 0 }
  earlier = before.get(route.previous) else return false
  route.cost.awkward_shifts == shifts_via(earlier, route.grip, start, tune)
    and route.free_since >= earlier.free_since
    and (route.grip.fret > 0 or route.grip.position == earlier.grip.position)
}

spec fn is_as_good(route: Route, other: Route) -> Bool {
  route.cost.awkward_shifts <= other.cost.awkward_shifts and route.free_since <= other.free_since
}

// Whether a route leaves the hand in this position, with no more awkward shifts and no less time.
spec fn has_route(routes: [Route], position: Int, shifts: Int, free_since: Int) -> Bool {
  any route in routes {
    route.grip.position == position
      and route.cost.awkward_shifts <= shifts
      and route.free_since <= free_since
  }
}

// From when the hand is free, at the earliest, once it has played `grip` until `end`.
spec fn freed_by(grip: Grip, end: Int, tune: Tune) -> Int {
  if grip.fret == 0 { long_before(end, tune) } else { end }
}

// Whether `after` has a route that's as good as going on from `route` to `grip`, if it may.
spec fn has_best_route(
  after: [Route],
  grip: Grip,
  route: Route,
  start: Int,
  end: Int,
  tune: Tune,
) -> Bool {
  if grip.fret == 0 and grip.position != route.grip.position { return true }
  free_since = max(route.free_since, freed_by(grip, end, tune))
  has_route(after, grip.position, shifts_via(route, grip, start, tune), free_since)
}

spec fn has_best_routes(
  after: [Route],
  grip: Grip,
  before: [Route],
  start: Int,
  end: Int,
  tune: Tune,
) -> Bool {
  if before.size == 0 {
    return has_route(after, grip.position, 0, freed_by(grip, end, tune))
  }

  every route in before { has_best_route(after, grip, route, start, end, tune) }
}

// Whether `after` has the routes that event `at` makes from those in `before`.
spec fn is_next_layer(before: [Route], after: [Route], tune: Tune, at: Int) -> Bool {
  if not is_played(tune, at) { return after == before }
  some(options) = grips_for(tune.events[at], tune) else return false
  (start, end) = (start_tick(tune, at), start_tick(tune, at + 1))
  after.size > 0
    and (every route in after {
      options.has(route.grip) and continues(before, route, start, end, tune)
    })
    and every grip in options { has_best_routes(after, grip, before, start, end, tune) }
}

// A route can go on to any pressed note, and an open string has a grip for every position.
proof fn a_played_note_has_a_route(
  before: [Route],
  after: [Route],
  options: [Grip],
  tune: Tune,
  at: Int,
) {
  require 0 <= at < tune.events.size,
    grips_for(tune.events[at], tune) is some(all) and all == options
  require every route in before { 1 <= route.grip.position <= tune.instrument.last_fret() }
  require every grip in options {
    has_best_routes(after, grip, before, start_tick(tune, at), start_tick(tune, at + 1), tune)
  }

  claim after.size > 0

  if before.size > 0 and options[0].fret == 0 {
    waiting = Grip { ..options[0], position: before[0].grip.position }
    prove waiting.plays(tune.instrument, tune.reach, options[0].pitch)
  }
}

spec fn are_layers(layers: [List<Route>], tune: Tune) -> Bool {
  layers.size >= 1
    and layers[0].size == 0
    and every at in 0..layers.size - 1 { is_next_layer(layers[at], layers[at + 1], tune, at) }
}

// Whether route `choice`, of those after event `at`, continues route `earlier` of those before it.
spec fn leads_to(layers: [List<Route>], tune: Tune, at: Int, earlier: Int, choice: Int) -> Bool {
  if not 0 <= at < layers.size - 1 { return false }
  if not is_played(tune, at) { return earlier == choice }
  0 <= choice < layers[at + 1].size and earlier == layers[at + 1][choice].previous
}

// Whether the search has kept what it needs of a layer to find its way back.
spec fn are_links(links: [Link], layer: [Route], tune: Tune, at: Int) -> Bool {
  if not is_played(tune, at) { return links.size == 0 }
  some(options) = grips_for(tune.events[at], tune) else return false
  links.size == layer.size > 0 and every index, link in links {
    options.get(link.option) == layer[index].grip and link.previous == layer[index].previous
  }
}

spec fn is_cheapest(routes: [Route], choice: Int) -> Bool {
  routes.size == 0
    or (0 <= choice < routes.size and every other in routes {
      routes[choice].cost.awkward_shifts <= other.cost.awkward_shifts
    })
}

// Whether `choices` follows the cheapest of the last routes back to the start.
spec fn is_traced(choices: [Size], layers: [List<Route>], tune: Tune) -> Bool {
  if not (choices.size == tune.events.size and layers.size == tune.events.size + 1) { return false }
  if tune.events.size == 0 { return true }
  is_cheapest(layers[tune.events.size], choices[tune.events.size - 1])
    and every at in 1..tune.events.size { leads_to(layers, tune, at, choices[at - 1], choices[at]) }
}

// Where the rival's hand is after `end` steps. Until it presses a note, it's at `start`.
spec fn hand_position(rival: [Step], end: Int, start: Int) -> Int {
  pressed_position(rival, last_pressed(rival, end)) else start
}

// Whether the route leaves the hand where the rival's first `end` steps do, with no more awkward
// shifts and as much time as it could use.
spec fn stands_in(route: Route, rival: [Step], tune: Tune, end: Int, start: Int) -> Bool {
  free_since = start_tick(tune, last_pressed(rival, end) + 1)
  route.grip.position == hand_position(rival, end, start)
    and route.cost.awkward_shifts <= awkward_shifts(rival, tune, end)
    and route.free_since <= max(free_since, long_before(start_tick(tune, end), tune))
}

// If `route` stands in for the rival before it plays `grip`, the best way on from it does
// afterward.
proof fn a_stand_in_keeps_up(
  route: Route,
  grip: Grip,
  after: [Route],
  rival: [Step],
  tune: Tune,
  at: Int,
  start: Int,
) {
  require 0 <= at < rival.size, rival.size == tune.events.size
  require rival[at] is :play(played) and played.fret == grip.fret
  require grip.position == hand_position(rival, at + 1, start)
  require route.grip.frets_to(grip) <= tune.instrument.last_fret()
  require stands_in(route, rival, tune, at, pressed_position(rival, at) else start)
  require has_best_route(after, grip, route, start_tick(tune, at), start_tick(tune, at + 1), tune)
  claim any next in after { stands_in(next, rival, tune, at + 1, start) }

  now = start_tick(tune, at)
  prove shifts_via(route, grip, now, tune) <= awkward_shifts(rival, tune, at + 1)
}

proof fn no_fingering_beats_a_layer(
  rival: [Step],
  layers: [List<Route>],
  tune: Tune,
  end: Int,
  start: Int,
) {
  require is_fingering(rival, tune)
  require are_layers(layers, tune), layers.size == tune.events.size + 1
  require 0 <= end <= tune.events.size, 1 <= start <= tune.instrument.last_fret()
  decreases end
  claim if layers[end].size == 0 {
    last_pressed(rival, end) == -1
  } else {
    any route in layers[end] { stands_in(route, rival, tune, end, start) }
  }

  if end > 0 {
    at = end - 1
    from = pressed_position(rival, at) else start
    no_fingering_beats_a_layer(rival, layers, tune, at, from)
    prove is_next_layer(layers[at], layers[end], tune, at)
    if rival[at] is :play(played) and grips_for(tune.events[at], tune) is some(options) {
      position = hand_position(rival, end, start)
      prove Grip { ..played, position }.plays(tune.instrument, tune.reach, played.pitch)

      // The search has a grip at the rival's fret and position.
      prove offers(options, played.fret, position)
      found = options.first_where(each => each.fret == played.fret and each.position == position)
      stand_in = layers[at].first_where(each => stands_in(each, rival, tune, at, from))
      if found is some(grip) and stand_in is some(route) {
        a_stand_in_keeps_up(route, grip, layers[end], rival, tune, at, start)
      }
    }
  }
}

// Whether the route counts all the awkward shifts of the first `end` steps, and has the hand where
// they leave it, with no more time.
spec fn accounts_for(route: Route, steps: [Step], tune: Tune, end: Int) -> Bool {
  last = last_pressed(steps, end)
  awkward_shifts(steps, tune, end) <= route.cost.awkward_shifts
    and if pressed_position(steps, last) is some(position) {
      route.grip.position == position and route.free_since >= start_tick(tune, last + 1)
    }
}

proof fn a_traced_fingering_costs_no_more_than_its_route(
  steps: [Step],
  choices: [Size],
  layers: [List<Route>],
  tune: Tune,
  end: Int,
) {
  require is_fingering(steps, tune)
  require are_layers(layers, tune), is_traced(choices, layers, tune)
  require every at, step in steps {
    if step is :play(grip) {
      choices[at] < layers[at + 1].size and grip == layers[at + 1][choices[at]].grip
    }
  }

  require 0 <= end <= tune.events.size
  decreases end
  claim if layers[end].size == 0 {
    awkward_shifts(steps, tune, end) == 0 and last_pressed(steps, end) == -1
  } else if choices[end - 1] < layers[end].size {
    accounts_for(layers[end][choices[end - 1]], steps, tune, end)
  } else {
    true
  }

  if end > 0 {
    a_traced_fingering_costs_no_more_than_its_route(steps, choices, layers, tune, end - 1)
    prove is_next_layer(layers[end - 1], layers[end], tune, end - 1)
    prove if end > 1 {
      leads_to(layers, tune, end - 1, choices[end - 2], choices[end - 1])
    }
  }
}
