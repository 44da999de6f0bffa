// Why a tally has just the visits of a path that are within the limits.

part of tracing

spec fn limit_for(state: Text, limits: Limits) -> Int {
  limits.by_state.get(state) else limits.others
}

// Whether these are just the path's visits that are within the limits, in its order.
internal spec fn lists_visits(visits: [Visit], path: [Text], limits: Limits) -> Bool {
  are_made_in_order(path, visits) and every visit: Visit {
    visits.has(visit) == (has_visit(path, visit) and visit.number <= limit_for(visit.state, limits))
  }
}

spec fn Tally.is_of(self, path: [Text], limits: Limits) -> Bool {
  opaque

  lists_visits(@visits, path, limits) and every state: Text {
    (@counts.get(state) else 0) == min(times_in(path, state), max(0, limit_for(state, limits)))
  }
}

spec fn is_full(state: Text, counts: Map<Text, Int>, limits: Limits) -> Bool {
  (counts.get(state) else 0) >= limit_for(state, limits)
}

spec fn are_full(states: [Text], counts: Map<Text, Int>, limits: Limits) -> Bool {
  every state in states { is_full(state, counts, limits) }
}

spec fn never_fall(before: Map<Text, Int>, after: Map<Text, Int>) -> Bool {
  every state: Text { (before.get(state) else 0) <= (after.get(state) else 0) }
}

spec fn Tally.has_added(self, before: Tally, states: [Text], limits: Limits) -> Bool {
  every walk: Walk {
    if before.is_of(walk.states, limits) { @is_of(walk.states + states, limits) }
  }
}

// Whether `after` has counted this visit, which is the next one to its state, unless that's full.
spec fn counts_one_more(before: Tally, after: Tally, visit: Visit, limits: Limits) -> Bool {
  is_listed = not is_full(visit.state, before.counts, limits)
  visit.number == (before.counts.get(visit.state) else 0) + 1
    and after.visits == (if is_listed { before.visits + [visit] } else { before.visits })
    and every state: Text {
      after.counts.get(state)
        == if is_listed and state == visit.state { visit.number } else { before.counts.get(state) }
    }
}

proof fn order_is_kept(path: [Text], more: [Text], first: Visit, second: Visit) {
  require is_made_before(path, first, second)
  claim is_made_before(path + more, first, second)
}

proof fn visit_is_tallied(path: [Text], limits: Limits, before: Tally, after: Tally, visit: Visit) {
  spec longer = path + [visit.state]

  require before.is_of(path, limits), counts_one_more(before, after, visit, limits)

  claim after.is_of(longer, limits)

  prove every j in 0..before.visits.size {
    every i in 0..j { is_made_before(longer, before.visits[i], before.visits[j]) }
  } by {
    order_is_kept(path, [visit.state], before.visits[i], before.visits[j])
  }

  prove longer[..path.size] == path
}

proof fn state_is_tallied(
  first: Tally,
  states: [Text],
  done: Int,
  limits: Limits,
  before: Tally,
  after: Tally,
  visit: Visit,
) {
  require 0 <= done < states.size, visit.state == states[done]
  require before.has_added(first, states[..done], limits)
  require counts_one_more(before, after, visit, limits)
  claim after.has_added(first, states[..done + 1], limits)

  prove every walk: Walk {
    if first.is_of(walk.states, limits) { after.is_of(walk.states + states[..done + 1], limits) }
  } by {
    visit_is_tallied(walk.states + states[..done], limits, before, after, visit)
  }
}

proof fn full_states_add_nothing(tally: Tally, path: [Text], states: [Text], limits: Limits) {
  require tally.is_of(path, limits), are_full(states, tally.counts, limits)
  claim tally.is_of(path + states, limits)

  visits = tally.visits
  prove every j in 0..visits.size {
    every i in 0..j { is_made_before(path + states, visits[i], visits[j]) }
  } by {
    order_is_kept(path, states, visits[i], visits[j])
  }

  // Only full states gain visits, and those are past their limits.
  prove every state: Text {
    times_in(path + states, state) == times_in(path, state) + times_in(states, state)
      and (times_in(states, state) == 0 or is_full(state, tally.counts, limits))
  }
}

proof fn additions_join(
  a: Tally,
  b: Tally,
  c: Tally,
  first: [Text],
  second: [Text],
  limits: Limits,
) {
  require b.has_added(a, first, limits), c.has_added(b, second, limits)
  claim c.has_added(a, first + second, limits)
}
