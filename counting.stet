// Counts the visits that an object must have made.
//
// If one notice has to be no later than another, every path makes some number of visits to a state
// on the way between them. Those numbers add up along a chain of notices, and the state's count is
// the sum for the heaviest chain. If the notices have only one order, some path makes no more.

part proofs/bounds, proofs/forced_order, proofs/tolls, proofs/visits

import ./assessment {
  are_distinct, evidence_of, history_of, history_takes_steps, is_fitted, is_itinerary,
  layout_explains, notices_fit_in_pairs, puzzle_of,
}
import ./chains { Chains, Descent, Weight, Weights, is_chained }
import ./declaration { Lifecycle, Walk, route_connects }
import ./fitting {
  Layout, Puzzle, Routes, Step, Terrain, includes, latest_can_be_last, latest_exists,
  route_leads_to, routes_reach, takes,
}
import ./history {
  History, Subset, are_made_in_order, fit_a_path, has_visit, is_certain, is_certain_visit,
  is_made_before, given_by, has_one_order, is_always_no_later, is_established, times_in,
}
import ./itinerary { is_stage, stage, stages_rise }
import ./links { Links, Numbering }
import ./notice { Clue, Notice }
import ./ordering { Evidence, Ordering, add_scale, keeps_evidence, step_at, step_of }
import ./tracing { Limits, Visit, lists_visits, numbered_visits, reaches_in_order }

// The visits that the notices establish, in the order of the shortest path through their itinerary.
// `certain` has the states that are on every path.
internal fn certain_visits(
  lifecycle: Lifecycle,
  clues: [Clue],
  found: Ordering,
  stops: [Step],
  certain: [Text],
) -> List<Visit> {
  proved require are_distinct(clues), clues.size > 0, is_fitted(lifecycle, clues, found)
  proved require is_itinerary(lifecycle, clues, stops), are_certain(lifecycle, clues, certain)
  claim are_true_visits(lifecycle, clues, result) and are_all_visits(lifecycle, clues, result)

  var counts = Map.of(certain, state => (state, 1))
  if not lifecycle.has_loop() {
    firsts = certain.map(state => Visit { state, number: 1 })
    proof loopless_visits_are_right(lifecycle, clues, certain, counts, firsts)
    return firsts
  }

  // The shortest path fits, so only a state that it returns to can have a count above one.
  twice = Limits { by_state: Map.of(certain, state => (state, 2)) }
  early = numbered_visits(lifecycle, stops, twice)
  proof single_visits_are_counted(lifecycle, clues, certain, twice.by_state, counts, early)
  if early.all(visit => visit.number == 1) { return early }

  counter = Counter.new(lifecycle, clues, found)
  for done, visit in early {
    invariant every state, count in counts {
      is_count(lifecycle, clues, state, count) or is_revisited(early[done..], state)
    }

    if visit.number != 2 { continue }
    count = counter.count(lifecycle, proof_only(clues), visit.state)

    // A state may be certain though no one chain calls for it, as when it's between two notices
    // that could come in either order.
    proof certain_state_has_one(lifecycle, clues, visit.state, count)
    counts[visit.state] = max(1, count)
  }

  limits = Limits { by_state: counts }
  visits = numbered_visits(lifecycle, stops, limits)
  proof counted_visits_are_right(lifecycle, clues, certain, limits.by_state, visits)
  visits
}

// Notices that fit a path, in the order that their evidence and the transitions force.
type Counter {
  steps: List<Step>,
  // For each notice, the index of its step.
  kinds: List<Size>,
  descent: Descent,
}
  claim @kinds.size == @descent.notice_count(), every kind in @kinds { kind < @steps.size }

fn Counter.new(lifecycle: Lifecycle, clues: [Clue], found: Ordering) -> Counter {
  proved require are_distinct(clues), is_fitted(lifecycle, clues, found)
  claim result.is_of(lifecycle, clues)

  indexes = Set.of(found.outline.steps)
  steps = indexes.keys()
  kinds: List<Size> = clues.map(clue => {
    indexes.position(step_of(clue.notice)) else panic("an outline has every notice's step")
  })

  step_stages = steps.map(step => stage(lifecycle, step))
  stages: List<Int?> = kinds.map(kind => step_stages[kind])
  var links = copy found.chains.links
  add_scale(edit links, stages, stages, (a, b) => a < b)
  proof staged_chains_are_exact(lifecycle, clues, found, stages, links)
  Counter { steps, kinds, descent: Chains.new(links).descent() }
}

// The most visits to the state that any one chain of the notices calls for.
fn Counter.count(self, lifecycle: Lifecycle, clues: ProofOnly<List<Clue>>, state: Text) -> Int {
  proved require are_distinct(clues), @is_of(lifecycle, clues)
  claim is_count(lifecycle, clues, state, result)

  weights = forced_visits(lifecycle, @steps, state)
  heaviest = @descent.heaviest(@kinds, weights)
  most = heaviest.max() else 0
  proof heaviest_is_count(self, lifecycle, clues, state, weights, heaviest, most)
  most
}

// The fewest visits that a path makes to the state as it goes on to take each step, from its start
// or from another step. That includes the step's own visit, unless the two steps can share one.
fn forced_visits(lifecycle: Lifecycle, steps: [Step], state: Text) -> Weights {
  spec terrain = Terrain { lifecycle, avoided: state }

  claim are_tolls(terrain, steps, result)

  detours = Routes.new(lifecycle, steps, avoided: state)

  // A step with a previous state is taken by getting to that state, and then making one transition.
  goals = steps.map(step => Step { state: step.previous else step.state })
  last_moves = steps.map(step => Weight(step.previous is not none and step.state == state))
  proof routes_reach(terrain, detours, steps, goals)

  Weights {
    at_start: List.filled_by(steps.size, to => {
      Weight(not detours.can_take(lifecycle, goals[to])) + last_moves[to]
    }),
    after: steps.map(from => List.filled_by(steps.size, to => {
      if from.can_coincide(steps[to]) { return 0 }
      Weight(not detours.can_follow(from, goals[to])) + last_moves[to]
    })),
  }
}
