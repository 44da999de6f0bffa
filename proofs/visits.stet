// Why the listed visits are all certain, and include all that are established.

part of counting

// Whether each is certain, and a path that explains the notices makes them in this order.
internal spec fn are_true_visits(lifecycle: Lifecycle, clues: [Clue], visits: [Visit]) -> Bool {
  opaque

  (every visit in visits { is_certain_visit(lifecycle, clues, visit) })
    and (visits.is_empty() or any history: History {
      history.explains(lifecycle, clues) and are_made_in_order(history.path, visits)
    })
}

// Whether these have all that are established, and a first visit to just the certain states.
internal spec fn are_all_visits(lifecycle: Lifecycle, clues: [Clue], visits: [Visit]) -> Bool {
  opaque

  has_no_gaps(visits) and every visit: Visit {
    (if is_established(lifecycle, clues, visit) { visits.has(visit) })
      and if visit.number == 1 {
        visits.has(visit) == is_certain(lifecycle, clues, visit.state)
      }
  }
}

// Whether each state's visits are numbered from 1 up, with none left out.
internal spec fn has_no_gaps(visits: [Visit]) -> Bool {
  every visit in visits {
    visit.number >= 1 and every other: Visit {
      if other.state == visit.state and 1 <= other.number <= visit.number { visits.has(other) }
    }
  }
}

// Whether just the certain states are listed, in the order that one fitting path first reaches
// them.
spec fn are_certain(lifecycle: Lifecycle, clues: [Clue], states: [Text]) -> Bool {
  (every state: Text { states.has(state) == is_certain(lifecycle, clues, state) })
    and any history: History {
      history.explains(lifecycle, clues) and reaches_in_order(history.path, states)
    }
}

// Whether the states with a limit are the certain ones, and each limit is in this range.
spec fn are_limits(certain: [Text], limits: Map<Text, Int>, lowest: Int) -> Bool {
  every state: Text {
    if limits.get(state) is some(limit) {
      certain.has(state) and limit >= lowest
    } else {
      not certain.has(state)
    }
  }
}

spec fn are_listed(
  lifecycle: Lifecycle,
  clues: [Clue],
  limits: Map<Text, Int>,
  visits: [Visit],
) -> Bool {
  any history: History {
    history.explains(lifecycle, clues)
      and lists_visits(visits, history.path, Limits { by_state: limits })
  }
}

// A path that keeps within the count is all that it takes to show that no more is established.
proof fn path_gives_count(lifecycle: Lifecycle, clues: [Clue], state: Text, history: History) {
  spec count = Int(is_certain(lifecycle, clues, state))

  require clues.size > 0, history.explains(lifecycle, clues)
  require count == 0 or times_in(history.path, state) <= 1

  claim is_count(lifecycle, clues, state, count)

  prove every other: History {
    every subset: Subset {
      if other.explains(lifecycle, clues) {
        other.explains(lifecycle, given_by(clues, subset.notices))
      }
    }
  }
}

proof fn counted_visits_are_right(
  lifecycle: Lifecycle,
  clues: [Clue],
  certain: [Text],
  counts: Map<Text, Int>,
  visits: [Visit],
) {
  require clues.size > 0, are_certain(lifecycle, clues, certain), are_limits(certain, counts, 1)
  require every state, count in counts { is_count(lifecycle, clues, state, count) }
  require are_listed(lifecycle, clues, counts, visits)
  claim are_true_visits(lifecycle, clues, visits) and are_all_visits(lifecycle, clues, visits)

  prove every history: History {
    every state: Text {
      if history.explains(lifecycle, clues) and not certain.has(state) {
        is_count(lifecycle, clues, state, 0)
      }
    }
  } by {
    path_gives_count(lifecycle, clues, state, history)
  }

  prove every state: Text { is_count(lifecycle, clues, state, counts.get(state) else 0) }
}

proof fn first_visits_are_in_order(path: [Text], first: Visit, second: Visit) {
  require first.number == 1, second.number == 1
  require path.find(first.state) is some(a) and path.find(second.state) is some(b) and a < b
  claim is_made_before(path, first, second)
}

spec fn are_first_visits(visits: [Visit], states: [Text]) -> Bool {
  visits.size == states.size
    and every at, visit in visits { visit.state == states[at] and visit.number == 1 }
}

proof fn loopless_visits_are_right(
  lifecycle: Lifecycle,
  clues: [Clue],
  certain: [Text],
  ones: Map<Text, Int>,
  visits: [Visit],
) {
  require clues.size > 0, are_certain(lifecycle, clues, certain), are_first_visits(visits, certain)
  require are_limits(certain, ones, 1), every _, count in ones { count == 1 }
  require every walk: Walk {
    if lifecycle.is_path(walk.states) { walk.states.all_distinct(state => state) }
  }

  claim are_true_visits(lifecycle, clues, visits) and are_all_visits(lifecycle, clues, visits)

  prove every history: History {
    if history.explains(lifecycle, clues) and reaches_in_order(history.path, certain) {
      lists_visits(visits, history.path, Limits { by_state: ones })
        and every state in certain { is_count(lifecycle, clues, state, 1) }
    }
  } by {
    prove every state in certain { is_count(lifecycle, clues, state, 1) } by {
      path_gives_count(lifecycle, clues, state, history)
    }

    prove every j in 0..visits.size {
      every i in 0..j { is_made_before(history.path, visits[i], visits[j]) }
    } by {
      first_visits_are_in_order(history.path, visits[i], visits[j])
    }
  }

  counted_visits_are_right(lifecycle, clues, certain, ones, visits)
}

spec fn is_revisited(visits: [Visit], state: Text) -> Bool {
  any visit in visits { visit.state == state and visit.number == 2 }
}

proof fn single_visits_are_counted(
  lifecycle: Lifecycle,
  clues: [Clue],
  certain: [Text],
  twos: Map<Text, Int>,
  ones: Map<Text, Int>,
  early: [Visit],
) {
  require clues.size > 0, are_certain(lifecycle, clues, certain), are_limits(certain, twos, 2)
  require are_limits(certain, ones, 1), every _, count in ones { count == 1 }
  require are_listed(lifecycle, clues, twos, early)
  claim every visit in early { certain.has(visit.state) }
  claim every state in certain {
    is_revisited(early, state) or is_count(lifecycle, clues, state, 1)
  }

  claim if every visit in early { visit.number == 1 } {
    are_true_visits(lifecycle, clues, early) and are_all_visits(lifecycle, clues, early)
  }

  prove every history: History {
    every state in certain {
      if history.explains(lifecycle, clues)
          and lists_visits(early, history.path, Limits { by_state: twos })
          and not is_revisited(early, state) {
        is_count(lifecycle, clues, state, 1)
      }
    }
  } by {
    prove not early.has(Visit { state, number: 2 })
    path_gives_count(lifecycle, clues, state, history)
  }

  if every visit in early { visit.number == 1 } {
    counted_visits_are_right(lifecycle, clues, certain, ones, early)
  }
}

proof fn certain_state_has_one(lifecycle: Lifecycle, clues: [Clue], state: Text, count: Int) {
  require is_certain(lifecycle, clues, state), is_count(lifecycle, clues, state, count)
  claim is_count(lifecycle, clues, state, max(1, count))
}
