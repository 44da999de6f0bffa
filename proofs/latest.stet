// Why the status has just the states that a path can stop in. A notice that nothing puts before
// another can be last, and whichever notice is last, one like that is of the same visit.

part of assessment

spec fn whole_puzzle(lifecycle: Lifecycle, clues: [Clue]) -> Puzzle {
  puzzle_of(Terrain { lifecycle, avoided: none }, evidence_of(lifecycle, clues))
}

// Whether neither the evidence nor the transitions put the notice with this index before another.
spec fn is_latest(lifecycle: Lifecycle, clues: [Clue], last: Int) -> Bool {
  opaque

  evidence = evidence_of(lifecycle, clues)
  terrain = Terrain { lifecycle, avoided: none }
  0 <= last < clues.size and evidence.is_ending(last) and every k in 0..clues.size {
    every i in 0..clues.size {
      if evidence.orders(last, k) { terrain.can_follow(step_at(clues, i), step_at(clues, k)) }
    }
  }
}

proof fn latest_in_puzzle(lifecycle: Lifecycle, clues: [Clue], last: Int) {
  spec puzzle = whole_puzzle(lifecycle, clues)

  require 0 <= last < clues.size

  claim puzzle.is_ending(puzzle.indexes(), last) == evidence_of(lifecycle, clues).is_ending(last)
  claim puzzle.is_latest(puzzle.indexes(), last) == is_latest(lifecycle, clues, last)
}

spec fn are_closing(terrain: Terrain, steps: [Step], closing: Set<Step>) -> Bool {
  every last in steps {
    closing.has(last) == every step in steps { terrain.can_follow(step, last) }
  }
}

spec fn all_close(clues: [Clue], closing: Set<Step>, group: [Size]) -> Bool {
  every at in group { closing.has(step_at(clues, at)) }
}

proof fn closing_groups_are_latest(
  lifecycle: Lifecycle,
  clues: [Clue],
  found: Ordering,
  closing: Set<Step>,
  groups: [List<Size>],
  indexes: [Size],
) {
  spec terrain = Terrain { lifecycle, avoided: none }

  require is_fitted(lifecycle, clues, found), are_closing(terrain, found.outline.steps, closing)
  require every group in groups {
    found.endings.has(group) and all_close(clues, closing, group)
  }

  require every group in found.endings {
    if all_close(clues, closing, group) { groups.has(group) }
  }

  require every at in indexes {
    any group in groups { has_index(group, at) }
  }

  require every group in groups {
    every at in group { has_index(indexes, at) }
  }

  claim every at in indexes { at < clues.size }
  claim every at in 0..clues.size { has_index(indexes, at) == is_latest(lifecycle, clues, at) }

  prove every k in 0..clues.size {
    closing.has(step_at(clues, k))
      == every i in 0..clues.size { terrain.can_follow(step_at(clues, i), step_at(clues, k)) }
  }

  prove every group in found.endings {
    every last in group {
      last < clues.size and all_close(clues, closing, group) == is_latest(lifecycle, clues, last)
    }
  }
}

proof fn latest_is_last(lifecycle: Lifecycle, clues: [Clue], found: Ordering, last: Int) {
  require are_distinct(clues), is_fitted(lifecycle, clues, found)
  require 0 <= last < clues.size, is_latest(lifecycle, clues, last)
  claim can_be_last(lifecycle, clues, clues[last].notice)

  terrain = Terrain { lifecycle, avoided: none }
  puzzle = whole_puzzle(lifecycle, clues)
  notices_fit_in_pairs(terrain, evidence_of(lifecycle, clues), found.outline)
  latest_in_puzzle(lifecycle, clues, last)
  latest_can_be_last(puzzle, puzzle.indexes(), last)
  prove every layout: Layout {
    if puzzle.is_solved_by(puzzle.indexes(), layout) and layout.ends_with(last) {
      can_be_last(lifecycle, clues, clues[last].notice)
    }
  } by {
    layout_explains(terrain, clues, layout)
  }
}

proof fn last_ending_is_latest(history: History, lifecycle: Lifecycle, clues: [Clue], last: Int) {
  spec evidence = evidence_of(lifecycle, clues)

  require history.explains(lifecycle, clues), 0 <= last < clues.size, evidence.is_ending(last)
  require history.position(clues[last].notice) == history.path.size - 1

  claim is_latest(lifecycle, clues, last)

  terrain = Terrain { lifecycle, avoided: none }
  history_keeps_chains(history, evidence)
  prove every k in 0..clues.size {
    every i in 0..clues.size {
      if evidence.orders(last, k) { terrain.can_follow(step_at(clues, i), step_at(clues, k)) }
    }
  } by {
    (from, to) = (history.position(clues[i].notice), history.position(clues[k].notice))
    later_step_can_follow(terrain, history.path, step_at(clues, i), step_at(clues, k), from, to)
  }
}

proof fn orders_agree(evidence: Evidence, i: Int, j: Int) {
  spec clues = evidence.clues
  spec skew = evidence.clock_skew

  require are_distinct(clues), 0 <= i < clues.size, 0 <= j < clues.size

  claim evidence.orders(i, j) == is_ordered(clues, skew, clues[i].notice, clues[j].notice)

  if evidence.orders(i, j) {
    prove every history: History {
      if history.keeps_order(clues, skew) {
        history.position(clues[i].notice) <= history.position(clues[j].notice)
      }
    } by {
      history_keeps_chains(history, evidence)
    }
  }

  if is_ordered(clues, skew, clues[i].notice, clues[j].notice) {
    prove every numbering: Numbering {
      if keeps_evidence(numbering, clues, skew) { numbering.at(i) <= numbering.at(j) }
    } by {
      history = history_of([], clues, range_list(0, clues.size).map(at => numbering.at(at)))
      prove every at, clue in clues { history.position(clue.notice) == numbering.at(at) }
      prove history.keeps_order(clues, skew)
    }
  }
}

proof fn latest_are_newest(lifecycle: Lifecycle, clues: [Clue], found: Ordering) {
  require are_distinct(clues), is_fitted(lifecycle, clues, found)
  claim every last, clue in clues {
    is_latest(lifecycle, clues, last) == can_be_newest(lifecycle, clues, clue.notice)
  } by {
    evidence = evidence_of(lifecycle, clues)
    prove every at, other in clues {
      evidence.orders(at, last) == is_ordered(clues, evidence.clock_skew, other.notice, clue.notice)
        and evidence.orders(last, at)
          == is_ordered(clues, evidence.clock_skew, clue.notice, other.notice)
    } by {
      orders_agree(evidence, at, last)
    }

    if is_latest(lifecycle, clues, last) { latest_is_last(lifecycle, clues, found, last) }
    if can_be_newest(lifecycle, clues, clue.notice) {
      prove every history: History {
        if history.explains(lifecycle, clues)
            and history.position(clue.notice) == history.path.size - 1 {
          is_latest(lifecycle, clues, last)
        }
      } by {
        last_ending_is_latest(history, lifecycle, clues, last)
      }
    }
  }
}

proof fn last_has_a_latest(
  history: History,
  lifecycle: Lifecycle,
  clues: [Clue],
  found: Ordering,
  at: Int,
) {
  require is_fitted(lifecycle, clues, found),
    history.explains(lifecycle, clues),
    0 <= at < clues.size
  require history.position(clues[at].notice) == history.path.size - 1
  claim any last in 0..clues.size {
    is_latest(lifecycle, clues, last) and clues[last].notice.state == clues[at].notice.state
  }

  evidence = evidence_of(lifecycle, clues)
  puzzle = whole_puzzle(lifecycle, clues)
  all = puzzle.indexes()
  notices_fit_in_pairs(Terrain { lifecycle, avoided: none }, evidence, found.outline)
  ending_exists(puzzle, all, at, all.size)
  if all.first_where(i => puzzle.is_no_later(at, i) and puzzle.is_ending(all, i)) is some(last) {
    history_keeps_chains(history, evidence)
    history_takes_steps(history, lifecycle, clues)
    latest_in_puzzle(lifecycle, clues, last)
    last_ending_is_latest(history, lifecycle, clues, last)
  }
}

proof fn newest_give_the_status(
  lifecycle: Lifecycle,
  clues: [Clue],
  found: Ordering,
  newest: [Notice],
  states: [Text],
) {
  require are_distinct(clues), clues.size > 0, is_fitted(lifecycle, clues, found)
  require every notice: Notice {
    newest.has(notice) == can_be_newest(lifecycle, clues, notice)
  }

  require every state: Text {
    states.has(state) == any notice in newest { notice.state == state }
  }

  claim states.size > 0
  claim every state: Text { can_end_in(lifecycle, clues, state) == states.has(state) }

  latest_are_newest(lifecycle, clues, found)
  prove every last, clue in clues {
    if is_latest(lifecycle, clues, last) {
      newest.has(clue.notice) and states.has(clue.notice.state)
    }
  }

  prove every notice in newest { can_end_in(lifecycle, clues, notice.state) }
  prove every at, clue in clues {
    every history: History {
      if history.explains(lifecycle, clues)
          and history.position(clue.notice) == history.path.size - 1 {
        states.has(clue.notice.state)
      }
    }
  } by {
    last_has_a_latest(history, lifecycle, clues, found, at)
  }

  puzzle = whole_puzzle(lifecycle, clues)
  notices_fit_in_pairs(puzzle.terrain, evidence_of(lifecycle, clues), found.outline)
  latest_exists(puzzle, puzzle.indexes())
  if puzzle.indexes().first_where(i => puzzle.is_latest(puzzle.indexes(), i)) is some(last) {
    latest_in_puzzle(lifecycle, clues, last)
  }
}

proof fn empty_or_conflicting(lifecycle: Lifecycle, clues: [Clue]) {
  claim if clues.is_empty() { fit_a_path(lifecycle, clues) }
  claim if clues.is_empty() or not fit_a_path(lifecycle, clues) {
    every notice: Notice { not can_be_newest(lifecycle, clues, notice) }
  }

  if clues.is_empty() {
    prove history_of([lifecycle.starts[0]], clues, []).explains(lifecycle, clues)
  }
}
