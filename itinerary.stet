// Puts notices in one order that both their evidence and the transitions allow.

import ./chains { Place }
import ./declaration { Lifecycle }
import ./fitting { Step }
import ./notice { Clue }
import ./ordering { Ordering, step_of }

// Returns visits that account for all the notices if a path makes them in this order. The notices
// have to fit a path.
internal fn itinerary(lifecycle: Lifecycle, clues: [Clue], found: Ordering) -> List<Step> {
  steps = clues.map(clue => step_of(clue.notice))
  stages = Map.of(found.outline.steps, step => (step, stage(lifecycle, step)))

  // Where nothing else decides, the notices stay in the order that they're listed in.
  ranks = List.filled_by(steps.size, at => stages[steps[at]] * steps.size + at)
  visits_by_place(steps, found.chains.places(ranks))
}

// A number that never goes down along a path. Steps that share one can be taken in either order.
fn stage(lifecycle: Lifecycle, step: Step) -> Int {
  // There are ever fewer states ahead, except that those on one loop all have the same.
  ahead = lifecycle.reached_from([step.state], avoided: none)

  // A step from a state that there's no way back to comes before the others on its loop.
  is_entrance = step.previous is some(previous) and not ahead.has(previous)
  -2 * ahead.size + if is_entrance { 0 } else { 1 }
}

// Neighbors share a visit wherever they can, since a second visit would take a needless loop.
fn visits_by_place(steps: [Step], places: [Place]) -> List<Step> {
  // A tie begins with its most detailed step, so that the others join that one's visit.
  sorted =
    List.filled_by(steps.size, at => at).sorted_by(at => (places[at], steps[at].previous is none))

  var visits = List<Step>()
  for at in sorted {
    step = steps[at]
    if visits.is_empty() or not visits[visits.size - 1].can_coincide(step) {
      visits.push(step)
    } else if step.previous is not none {
      visits[visits.size - 1] = step
    }
  }

  visits
}
