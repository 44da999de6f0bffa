// Why notices fit a path exactly when their outline does. An outline forgets which notices share a
// visit, but all that a path needs is for every two of them to fit (proofs/puzzle.stet).

part of assessment

internal spec fn are_distinct(clues: [Clue]) -> Bool {
  opaque

  every j in 0..clues.size {
    every i in 0..j { clues[i].notice != clues[j].notice }
  }
}

internal spec fn evidence_of(lifecycle: Lifecycle, clues: [Clue]) -> Evidence {
  Evidence { clues, clock_skew: lifecycle.timing.clock_skew }
}

internal spec fn is_fitted(lifecycle: Lifecycle, clues: [Clue], found: Ordering) -> Bool {
  evidence = evidence_of(lifecycle, clues)
  evidence.ties_agree()
    and evidence.is_outlined_by(found.outline)
    and evidence.has_endings(found.endings)
    and evidence.is_linked_by(found.chains.links)
    and Terrain { lifecycle, avoided: none }.admits(found.outline)
}

proof fn history_keeps_chains(history: History, evidence: Evidence) {
  spec clues = evidence.clues

  require history.keeps_order(clues, evidence.clock_skew)

  claim every i, first in clues {
    every j, second in clues {
      if evidence.orders(i, j) {
        history.position(first.notice) <= history.position(second.notice)
      }
    }
  }

  numbering = Numbering { values: clues.map(clue => history.position(clue.notice)) }
  prove keeps_evidence(numbering, clues, evidence.clock_skew)
}

internal proof fn history_takes_steps(history: History, lifecycle: Lifecycle, clues: [Clue]) {
  require history.explains(lifecycle, clues)
  claim every i, clue in clues {
    takes(history.path, history.position(clue.notice), step_at(clues, i))
  }
}

proof fn fitting_steps_are_possible(lifecycle: Lifecycle, clues: [Clue]) {
  spec terrain = Terrain { lifecycle, avoided: none }

  claim if fit_a_path(lifecycle, clues) {
    every clue in clues { terrain.can_take(step_of(clue.notice)) }
  }

  prove every history: History {
    every clue in clues {
      if history.explains(lifecycle, clues) { terrain.can_take(step_of(clue.notice)) }
    }
  } by {
    step = step_of(clue.notice)
    taken_step_is_possible(terrain, history.path, history.position(clue.notice), step)
  }
}

proof fn fitting_ties_agree(lifecycle: Lifecycle, clues: [Clue]) {
  spec evidence = evidence_of(lifecycle, clues)

  claim if fit_a_path(lifecycle, clues) { evidence.ties_agree() }

  prove every history: History {
    if history.explains(lifecycle, clues) { evidence.ties_agree() }
  } by {
    history_keeps_chains(history, evidence)
  }
}

proof fn history_follows(history: History, lifecycle: Lifecycle, clues: [Clue], outline: Outline) {
  spec evidence = evidence_of(lifecycle, clues)

  require history.explains(lifecycle, clues), evidence.is_outlined_by(outline)

  claim lifecycle.is_path(history.path) and follows(history.path, outline)

  history_keeps_chains(history, evidence)
}

// Has a step for each notice.
internal spec fn puzzle_of(terrain: Terrain, evidence: Evidence) -> Puzzle {
  opaque

  spec count = evidence.clues.size

  claim identical(result.terrain, terrain) and result.steps.size == count
  claim every i in 0..count { result.step(i) == step_at(evidence.clues, i) }
  claim every i in 0..count {
    every j in 0..count { result.is_no_later(i, j) == evidence.orders(i, j) }
  }

  all = range_list(0, evidence.clues.size)
  steps = all.map(i => step_at(evidence.clues, i))
  Puzzle { terrain, steps, order: all.map(i => all.map(j => evidence.orders(i, j))) }
}

proof fn ordered_notice_can_follow(
  terrain: Terrain,
  evidence: Evidence,
  outline: Outline,
  i: Int,
  j: Int,
) {
  spec first = step_at(evidence.clues, i)
  spec second = step_at(evidence.clues, j)

  require terrain.admits(outline), evidence.is_outlined_by(outline)
  require 0 <= i < evidence.clues.size, 0 <= j < evidence.clues.size

  claim if evidence.orders(i, j) { terrain.can_follow(first, second) }
}

internal proof fn notices_fit_in_pairs(terrain: Terrain, evidence: Evidence, outline: Outline) {
  spec puzzle = puzzle_of(terrain, evidence)

  require terrain.admits(outline), evidence.is_outlined_by(outline), evidence.ties_agree()

  claim puzzle.fits_in_pairs(puzzle.indexes())

  all = puzzle.indexes()
  prove puzzle.is_transitive(all)

  prove every i in all {
    every j in all { puzzle.pair_fits(i, j) }
  } by {
    ordered_notice_can_follow(terrain, evidence, outline, i, j)
  }
}

internal spec fn history_of(path: [Text], clues: [Clue], positions: [Int]) -> History {
  opaque

  claim result.path == path
  claim if are_distinct(clues) and positions.size == clues.size {
    every i, clue in clues { result.position(clue.notice) == positions[i] }
  }

  History { path, notices: clues.map(clue => clue.notice), positions }
}

internal proof fn layout_explains(terrain: Terrain, clues: [Clue], layout: Layout) {
  spec evidence = evidence_of(terrain.lifecycle, clues)
  spec puzzle = puzzle_of(terrain, evidence)
  spec history = history_of(layout.path, clues, layout.positions)

  require are_distinct(clues), puzzle.is_solved_by(puzzle.indexes(), layout)

  claim history.explains(terrain.lifecycle, clues) and avoids(history.path, terrain.avoided)

  prove every i, clue in clues { history.shows(clue.notice) } by { prove puzzle.indexes().has(i) }
}

proof fn admitted_notices_have_history(terrain: Terrain, clues: [Clue], outline: Outline) {
  spec evidence = evidence_of(terrain.lifecycle, clues)

  require are_distinct(clues), clues.size > 0
  require terrain.admits(outline), evidence.is_outlined_by(outline), evidence.ties_agree()

  claim any history: History {
    history.explains(terrain.lifecycle, clues) and avoids(history.path, terrain.avoided)
  }

  puzzle = puzzle_of(terrain, evidence)
  all = puzzle.indexes()
  notices_fit_in_pairs(terrain, evidence, outline)
  latest_exists(puzzle, all)
  if all.first_where(i => puzzle.is_latest(all, i)) is some(last) {
    latest_can_be_last(puzzle, all, last)
  }

  prove every layout: Layout {
    if puzzle.is_solved_by(all, layout) {
      any history: History {
        history.explains(terrain.lifecycle, clues) and avoids(history.path, terrain.avoided)
      }
    }
  } by {
    layout_explains(terrain, clues, layout)
  }
}

proof fn outline_decides(lifecycle: Lifecycle, clues: [Clue], outline: Outline) {
  spec evidence = evidence_of(lifecycle, clues)
  spec terrain = Terrain { lifecycle, avoided: none }

  require evidence.is_outlined_by(outline), evidence.ties_agree()

  claim if are_distinct(clues) { terrain.admits(outline) == fit_a_path(lifecycle, clues) }

  prove every history: History {
    if history.explains(lifecycle, clues) { terrain.admits(outline) }
  } by {
    history_follows(history, lifecycle, clues, outline)
    path_is_admitted(terrain, outline, history.path)
  }

  if clues.is_empty() {
    prove history_of([lifecycle.starts[0]], clues, []).explains(lifecycle, clues)
  } else if are_distinct(clues) and terrain.admits(outline) {
    admitted_notices_have_history(terrain, clues, outline)
  }
}
