// The search for a tune with no repeat signs. It chooses a string, a fret and a finger for each
// note. A tune with signs is searched by repeat_fingering.stet.
part proofs/fewest_shifts

import ./effort { Approach, Cost, grip_cost, move_cost, shift_between, travel_ticks }
import ./fingering {
  Step, awkward_shifts, is_faithful, is_fingering, is_smoothest, last_pressed, pressed_position,
  start_tick,
}
import ./hand { Grip, grips, offers }
import ./melody { Event }
import ./tune { Tune }

// Returns the fingering with the fewest awkward shifts, and among those, the least effort.
// `worth_keeping` says when the effort may be above the least.
pub fn search_without_repeats(tune: Tune) -> List<Step> {
  claim result.size == tune.events.size
  claim every at, step in result { is_faithful(step, tune.events[at], tune) }
  claim every step in result {
    if step is :play(grip) { grip.suits_finger(tune.reach) }
  }

  claim is_smoothest(result, tune)

  (choices, links, layers) = cheapest_choices(tune)
  steps =
    List.filled_by(links.size, at => chosen_step(tune.events[at], links[at], choices[at], tune))

  proof a_traced_fingering_costs_no_more_than_its_route(steps, choices, layers, tune, steps.size)
  prove every rival: List<Step> {
    if is_fingering(rival, tune) {
      awkward_shifts(steps, tune, tune.events.size) <= awkward_shifts(rival, tune, tune.events.size)
    }
  } by {
    no_fingering_beats_a_layer(rival, layers, tune, tune.events.size, start: 1)
  }

  steps
}

// The ways to play an event, or none if it's a rest or can't be played.
fn grips_for(event: Event, tune: Tune) -> List<Grip>? {
  options = grips(tune.instrument, tune.reach, (try event.note).pitch)
  if options.is_empty() { none } else { options }
}

fn chosen_step(event: Event, links: [Link], choice: Size, tune: Tune) -> Step {
  claim is_faithful(result, event, tune)
  claim if result is :play(grip) { grip.suits_finger(tune.reach) }
  claim if result is :play(grip) {
    grips_for(event, tune) is some(options)
      and links.get(choice) is some(link)
      and options.get(link.option) == grip
  }

  if event.note is none { return :rest }
  options = grips_for(event, tune) else return :unplayable
  :play(options[links[choice].option])
}

// A way to play the melody so far that ends with this grip. `previous` says which of the previous
// note's routes it continues, and the hand has pressed nothing from tick `free_since` on.
data Route { grip: Grip, cost: Cost, previous: Size, free_since: Int }

// What the search keeps of a route, to find its way back: which of its event's grips it ends with,
// and which route it continues.
data Link { option: u32, previous: u32 }

fn Route.link(self, options: [Grip]) -> Link {
  option = options.find(@grip) else panic("a route ends with one of its event's grips")
  Link { option: u32(option), previous: u32(@previous) }
}

// When a note starts and ends, in ticks, and how it follows the previous one.
data Timing { start: Int, end: Int, approach: Approach }

// Returns which link to use for each event that has any, and the links. This is the Viterbi
// algorithm: what a route will cost from here on depends only on its grip and on how long the hand
// has been free. Only the proof gets the routes of every event, which would take too much memory to
// keep.
fn cheapest_choices(tune: Tune) -> (List<Size>, List<List<Link>>, ProofOnly<List<List<Route>>>) {
  claim are_layers(result.2, tune)
  claim is_traced(result.0, result.2, tune)
  claim result.1.size == tune.events.size
    and every at, kept in result.1 { are_links(kept, result.2[at + 1], tune, at) }

  var routes = List<Route>(), approach = Approach.after_silence, now = 0
  var links = List<List<Link>>()
  spec var layers: List<List<Route>> = [[]]
  for at, event in tune.events {
    // Each layer so far has the best ways to reach each of its event's grips.
    invariant are_layers(layers, tune)
    invariant layers.size == at + 1 and links.size == at and layers[at] == routes
    invariant every done, kept in links { are_links(kept, layers[done + 1], tune, done) }

    timing = Timing { start: now, end: now + event.length, approach }
    prove timing.end == start_tick(tune, at + 1)
    if grips_for(event, tune) is some(options) {
      routes = next_routes(routes, options, timing, tune)
      proof a_played_note_has_a_route(layers[at], routes, options, tune, at)
      links.push(routes.map(route => route.link(options)))
      approach = :straight_after(event.length)
    } else {
      links.push([])
      approach = :after_silence
    }

    now = timing.end
    prove is_next_layer(layers[at], routes, tune, at)
    spec layers = layers + [routes]
  }

  var choices = List<Size>.filled(tune.events.size, 0)
  var choice: Size = routes.find_min_by(route => route.cost) else 0
  for at, kept in reverse links {
    // The choices from `at` on follow the cheapest route back from the end.
    invariant is_cheapest(routes, if at == links.size { choice } else { choices[links.size - 1] })
    invariant if at < tune.events.size { leads_to(layers, tune, at, choice, choices[at]) }

    invariant every later in at + 1..tune.events.size {
      leads_to(layers, tune, later, choices[later - 1], choices[later])
    }

    choices[at] = choice
    if not kept.is_empty() { choice = kept[choice].previous }
  }

  (choices, links, proof_only(layers))
}

fn next_routes(routes: [Route], options: [Grip], timing: Timing, tune: Tune) -> List<Route> {
  claim every route in result {
    options.has(route.grip) and continues(routes, route, timing.start, timing.end, tune)
  }

  claim every grip in options {
    has_best_routes(result, grip, routes, timing.start, timing.end, tune)
  }

  options.flat_map(grip => routes_to(grip, routes, timing, tune))
}

// The ways to go on from `routes` to this grip that may turn out to be the best.
fn routes_to(grip: Grip, routes: [Route], timing: Timing, tune: Tune) -> List<Route> {
  claim every route in result {
    route.grip == grip and continues(routes, route, timing.start, timing.end, tune)
  }

  claim has_best_routes(result, grip, routes, timing.start, timing.end, tune)

  // Any more time than it takes to cross the neck is of no use.
  long_ago = max(0, timing.end - travel_ticks(tune.instrument.last_fret(), tune.tempo))
  free_since = if grip.is_open() { long_ago } else { timing.end }
  own_cost = grip_cost(grip, tune.instrument, tune.reach)
  if routes.is_empty() {
    return [Route { grip, cost: own_cost, previous: 0, free_since }]
  }

  var found = List<Route>()
  for previous, route in routes {
    invariant every each in found {
      each.grip == grip and continues(routes, each, timing.start, timing.end, tune)
    }

    invariant previous == 0
      or has_best_routes(found, grip, routes[..previous], timing.start, timing.end, tune)

    // A shift belongs to the pressed note that ends it.
    if grip.is_open() and route.grip.position != grip.position { continue }
    shift = shift_between(route.grip, grip, timing.start - route.free_since, tune.tempo)
    cost = route.cost.plus(move_cost(route.grip, grip, timing.approach, shift)).plus(own_cost)
    since = max(route.free_since, free_since)

    // Most are no better than the last one, and it's quicker not to store those.
    if found.last() is some(last) and last.cost <= cost and last.free_since <= since { continue }
    found.push(Route { grip, cost, previous, free_since: since })
  }

  worth_keeping(found, travel_ticks(1, tune.tempo))
}

// Of the routes to one grip, keeps the cheapest, and those whose hand has been free for longer than
// that of every cheaper one, since that may save an awkward shift later.
//
// In a long run of very short notes, there could be one of those for each note. So of three that
// were freed within `fret_ticks`, the time to go one fret, the middle one is dropped unless it has
// fewer awkward shifts than the freest. That can only cost effort.
fn worth_keeping(routes: [Route], fret_ticks: Int) -> List<Route> {
  claim every kept in result { routes.has(kept) }
  claim every route in routes {
    any kept in result { is_as_good(kept, route) }
  }

  cheapest = routes.min_by(route => route.cost) else return []
  freer = routes
    .filter(route => route.free_since < cheapest.free_since)
    .sorted_by(route => (route.cost, route.free_since))
  var kept: List<Route> = [cheapest]
  for at, route in freer {
    invariant kept.size > 0 and kept[0] == cheapest
    invariant every later in at..freer.size {
      kept[kept.size - 1].cost.awkward_shifts <= freer[later].cost.awkward_shifts
    }

    invariant every done in 0..at {
      any each in kept { is_as_good(each, freer[done]) }
    }

    last = kept[kept.size - 1]
    if route.free_since >= last.free_since { continue }
    is_crowded = kept.size > 1 and kept[kept.size - 2].free_since - route.free_since < fret_ticks
    if is_crowded and route.cost.awkward_shifts == last.cost.awkward_shifts {
      kept[kept.size - 1] = route
    } else {
      kept.push(route)
    }
  }

  kept
}
