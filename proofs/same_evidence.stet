// Why an assessment is as true of any other list of clues with the same notices and orders.

part of assessment

internal spec fn has_notice(clues: [Clue], notice: Notice) -> Bool {
  any clue in clues { clue.notice == notice }
}

spec fn orders_directly(clues: [Clue], skew: Duration, first: Notice, second: Notice) -> Bool {
  any a in clues {
    any b in clues {
      a.notice == first and b.notice == second and is_no_later(a, b, skew)
    }
  }
}

// Whether the clues have all the others' notices, and all their orders.
internal spec fn covers(clues: [Clue], others: [Clue], skew: Duration) -> Bool {
  opaque

  every first in others {
    has_notice(clues, first.notice) and every second in others {
      if is_no_later(first, second, skew) {
        orders_directly(clues, skew, first.notice, second.notice)
      }
    }
  }
}

internal spec fn say_the_same(lifecycle: Lifecycle, a: [Clue], b: [Clue]) -> Bool {
  covers(a, b, lifecycle.timing.clock_skew) and covers(b, a, lifecycle.timing.clock_skew)
}

proof fn same_histories(lifecycle: Lifecycle, a: [Clue], b: [Clue]) {
  spec skew = lifecycle.timing.clock_skew

  require say_the_same(lifecycle, a, b)

  claim every notice: Notice { has_notice(a, notice) == has_notice(b, notice) }
  claim a.is_empty() == b.is_empty()

  claim every history: History { history.keeps_order(a, skew) == history.keeps_order(b, skew) }
  claim every history: History {
    history.explains(lifecycle, a) == history.explains(lifecycle, b)
  }

  claim fit_a_path(lifecycle, a) == fit_a_path(lifecycle, b)
}

proof fn part_is_covered(a: [Clue], b: [Clue], skew: Duration, notices: [Notice]) {
  require covers(a, b, skew)
  claim covers(given_by(a, notices), given_by(b, notices), skew)
}

proof fn same_parts_fit(lifecycle: Lifecycle, a: [Clue], b: [Clue], notices: [Notice]) {
  require say_the_same(lifecycle, a, b)
  claim fit_a_path(lifecycle, given_by(a, notices)) == fit_a_path(lifecycle, given_by(b, notices))

  part_is_covered(a, b, lifecycle.timing.clock_skew, notices)
  same_histories(lifecycle, given_by(a, notices), given_by(b, notices))
}

internal proof fn same_last(lifecycle: Lifecycle, a: [Clue], b: [Clue]) {
  spec skew = lifecycle.timing.clock_skew

  require say_the_same(lifecycle, a, b)

  claim every state: Text {
    can_end_in(lifecycle, a, state) == can_end_in(lifecycle, b, state)
  }

  claim every notice: Notice {
    can_be_newest(lifecycle, a, notice) == can_be_newest(lifecycle, b, notice)
  }

  same_histories(lifecycle, a, b)

  prove every first: Notice {
    every second: Notice {
      is_ordered(a, skew, first, second) == is_ordered(b, skew, first, second)
    }
  }
}

proof fn same_status(lifecycle: Lifecycle, a: [Clue], b: [Clue], status: Status) {
  require say_the_same(lifecycle, a, b), status.is_true_of(lifecycle, a)
  claim status.is_true_of(lifecycle, b)

  same_histories(lifecycle, a, b)
  if status is :conflict(notices) { same_parts_fit(lifecycle, a, b, notices) }
}

internal proof fn same_assessment(
  lifecycle: Lifecycle,
  a: [Clue],
  b: [Clue],
  assessment: Assessment,
) {
  require say_the_same(lifecycle, a, b), assessment.is_true_of(lifecycle, a)
  claim assessment.is_true_of(lifecycle, b)

  same_histories(lifecycle, a, b)
  same_last(lifecycle, a, b)
  same_status(lifecycle, a, b, assessment.status)
}

proof fn same_order(lifecycle: Lifecycle, a: [Clue], b: [Clue]) {
  require say_the_same(lifecycle, a, b)
  claim if has_one_order(lifecycle, a) { has_one_order(lifecycle, b) }
  claim every visit: Visit {
    is_certain_visit(lifecycle, a, visit) == is_certain_visit(lifecycle, b, visit)
  }

  same_histories(lifecycle, a, b)
}

internal proof fn same_visits(lifecycle: Lifecycle, a: [Clue], b: [Clue], assessment: Assessment) {
  spec skew = lifecycle.timing.clock_skew

  require say_the_same(lifecycle, a, b)

  claim if assessment.has_visits_of(lifecycle, a) { assessment.has_visits_of(lifecycle, b) }

  same_histories(lifecycle, a, b)
  prove every subset: Subset {
    every visit: Visit {
      few = given_by(b, subset.notices)
      if fit_a_path(lifecycle, b)
          and has_one_order(lifecycle, few)
          and is_certain_visit(lifecycle, few, visit) {
        is_established(lifecycle, a, visit)
      }
    }
  } by {
    part_is_covered(a, b, skew, subset.notices)
    same_order(lifecycle, given_by(b, subset.notices), given_by(a, subset.notices))
  }
}

// The notices are a subset of themselves.
internal proof fn one_order_establishes(lifecycle: Lifecycle, clues: [Clue]) {
  claim every visit: Visit {
    if has_one_order(lifecycle, clues) and is_certain_visit(lifecycle, clues, visit) {
      is_established(lifecycle, clues, visit)
    }
  }

  all = Subset { notices: clues.map(clue => clue.notice) }
  same_order(lifecycle, clues, given_by(clues, all.notices))
}
