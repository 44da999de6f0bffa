// Puts notices in one order that both their evidence and the transitions allow.
//
// The result is a list of *stops*, which are the steps that a path has to take, in order. The path
// may visit other states between them.

part proofs/itinerary, proofs/stages

import ./chains { Place, are_places }
import ./declaration { Lifecycle, Walk, connections_join, route_connects }
import ./fitting { Step, Terrain, includes, route_leads_to }
import ./links { Links, Numbering }
import ./notice { Clue }
import ./ordering { Evidence, Ordering, has_just_steps, keeps_evidence, step_at, step_of }

// Returns stops that account for all the notices if a path makes them in this order. The notices
// have to fit a path.
internal fn itinerary(lifecycle: Lifecycle, clues: [Clue], found: Ordering) -> List<Step> {
  spec evidence = Evidence { clues, clock_skew: lifecycle.timing.clock_skew }

  proved require evidence.ties_agree(), evidence.is_linked_by(found.chains.links)
  proved require has_just_steps(clues, found.outline.steps)
  claim every stop in result { found.outline.steps.has(stop) }
  claim any stop_of: Numbering { accounts_for(result, evidence, stop_of) }

  steps = clues.map(clue => step_of(clue.notice))
  stages = Map.of(found.outline.steps, step => (step, stage(lifecycle, step)))

  // Where nothing else decides, the notices stay in the order that they're listed in.
  ranks = List.filled_by(steps.size, at => stages[steps[at]] * steps.size + at)
  places = found.chains.places(ranks)
  proof places_keep_evidence(evidence, found.chains.links, steps, places)
  stops_by_place(steps, places)
}

// A number that never goes down along a path. Steps that share one can be taken in either order.
internal fn stage(lifecycle: Lifecycle, step: Step) -> Int {
  claim is_stage(lifecycle, step, result)

  // There are ever fewer states ahead, except that those on one loop all have the same.
  ahead = lifecycle.reached_from([step.state], avoided: none)

  // A step from a state that there's no way back to comes before the others on its loop.
  is_entrance = step.previous is some(previous) and not ahead.has(previous)
  -2 * ahead.size + if is_entrance { 0 } else { 1 }
}

// Neighbors share a stop wherever they can, since a second one would take a needless loop.
fn stops_by_place(steps: [Step], places: [Place]) -> List<Step> {
  proved require ties_coincide(steps, places)
  claim every stop in result { steps.has(stop) }
  claim any stop_of: Numbering {
    assigns(stop_of, steps, result) and keeps_places(stop_of, places)
  }

  // A tie begins with its most detailed step, so that the others join that one's stop.
  sorted =
    List.filled_by(steps.size, at => at).sorted_by(at => (places[at], steps[at].previous is none))

  var stops = List<Step>()
  spec var numbers: List<Int> = []
  for done, at in sorted {
    // Each step so far has the number of its stop, and those keep the order of the places.
    invariant numbers.size == done, are_assigned(numbers, sorted, steps, stops)
    invariant are_rising(numbers, sorted, places)

    step = steps[at]
    if stops.is_empty() or not stops[stops.size - 1].can_coincide(step) {
      stops.push(step)
    } else if step.previous is not none {
      stops[stops.size - 1] = step
    }

    spec numbers = numbers + [stops.size - 1]
  }

  proof numbers_keep_places(numbers, sorted, steps, places, stops)
  stops
}
