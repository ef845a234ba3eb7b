// Chooses a string, a fret and a finger for each note of a melody.
import ./effort { Approach, Cost, grip_cost, move_cost }
import ./hand { Grip, Reach, grips }
import ./instrument { Instrument }
import ./melody { Event }

// What the player does for one event of the melody.
pub type Step = play(Grip) | rest | unplayable

pub spec fn is_faithful(step: Step, event: Event, instrument: Instrument, reach: Int) -> Bool {
  match step {
    :play(grip) => event.note is some(note) and grip.plays(instrument, reach, note.pitch)
    :rest => event.note is none
    :unplayable => event.note is some(note) and not instrument.can_play(note.pitch)
  }
}

// Whether the hand has to go straight from a pressed note to another position to play step `at`.
// This is README.md's definition, and shares no code with the costs that the search adds up.
pub spec fn is_awkward(steps: [Step], at: Int) -> Bool {
  if not 1 <= at < steps.size { return false }
  steps[at - 1] is :play(from)
    and steps[at] is :play(to)
    and from.fret > 0
    and from.position != to.position
}

// How many of the steps before `end` take an awkward shift.
pub spec fn awkward_shifts(steps: [Step], end: Int) -> Int {
  claim result >= 0

  if end <= 0 { return 0 }
  awkward_shifts(steps, end - 1) + if is_awkward(steps, end - 1) { 1 } else { 0 }
}

// Returns the fingering with the fewest awkward shifts, and among those, the least effort.
pub fn search(events: [Event], instrument: Instrument, reach: Reach) -> List<Step> {
  claim result.size == events.size
  claim every at, step in result { is_faithful(step, events[at], instrument, reach) }
  claim every step in result {
    if step is :play(grip) { grip.suits_finger(reach) }
  }

  choices = cheapest_choices(events, instrument, reach)
  List.filled_by(events.size, at => chosen_step(events[at], choices[at], instrument, reach))
}

fn chosen_step(event: Event, choice: Size, instrument: Instrument, reach: Reach) -> Step {
  claim is_faithful(result, event, instrument, reach)
  claim if result is :play(grip) { grip.suits_finger(reach) }

  note = event.note else return :rest
  options = grips(instrument, reach, note.pitch)
  if options.is_empty() { :unplayable } else { :play(options[choice]) }
}

// The cheapest way to play the melody so far that ends with this grip. `previous` says which of
// the previous note's routes it continues.
data Route { grip: Grip, cost: Cost, previous: Size }

// For each event, says which of its grips to use, or 0 if it has none. This is the Viterbi
// algorithm: a cost depends only on two notes in a row, so one route for each grip is enough.
fn cheapest_choices(events: [Event], instrument: Instrument, reach: Reach) -> List<Size> {
  var routes = List<Route>(), approach = Approach.after_silence
  var links = List<List<Size>>()
  for event in events {
    options = event.note.map(note => grips(instrument, reach, note.pitch)) else []
    if options.is_empty() {
      links.push([])
      approach = :after_silence
    } else {
      routes = options.map(grip => {
        cheapest_route(routes, approach, grip, grip_cost(grip, instrument, reach))
      })

      links.push(routes.map(route => route.previous))
      approach = :straight_after(event.length)
    }
  }

  var choices = List<Size>.filled(events.size, 0)
  var choice: Size = routes.find_min_by(route => route.cost) else return choices
  for at, previous in reverse links {
    if previous.is_empty() { continue }
    choices[at] = choice
    choice = previous[choice]
  }

  choices
}

fn cheapest_route(routes: [Route], approach: Approach, grip: Grip, own_cost: Cost) -> Route {
  costs = routes.map(route => route.cost.plus(move_cost(route.grip, grip, approach)))
  previous = costs.find_min_by(cost => cost) else return Route { grip, cost: own_cost, previous: 0 }
  Route { grip, cost: costs[previous].plus(own_cost), previous }
}
