// Why the evidence and the stages together give all the order that the notices have.

part of counting

spec fn Counter.is_of(self, lifecycle: Lifecycle, clues: [Clue]) -> Bool {
  @kinds.size == clues.size
    and (every i, kind in @kinds { @steps[kind] == step_at(clues, i) })
    and every i, first in clues {
      every j, second in clues {
        is_forced = is_always_no_later(lifecycle, clues, first.notice, second.notice)
        if @descent.orders(i, j) {
          is_forced
        } else {
          not is_forced or step_at(clues, i).can_coincide(step_at(clues, j))
        }
      }
    }
}

spec fn are_stages(lifecycle: Lifecycle, clues: [Clue], stages: [Int?]) -> Bool {
  stages.size == clues.size and every i, known in stages {
    known is some(number) and is_stage(lifecycle, step_at(clues, i), number)
  }
}

spec fn keeps_stages(numbering: Numbering, stages: [Int?]) -> Bool {
  every i, first in stages {
    every j, second in stages {
      if first is some(a) and second is some(b) and a < b { numbering.at(i) <= numbering.at(j) }
    }
  }
}

proof fn history_keeps_stages(
  lifecycle: Lifecycle,
  clues: [Clue],
  stages: [Int?],
  history: History,
) {
  spec numbering = Numbering { values: clues.map(clue => history.position(clue.notice)) }

  require history.explains(lifecycle, clues), are_stages(lifecycle, clues, stages)

  claim keeps_stages(numbering, stages)
  claim keeps_evidence(numbering, clues, lifecycle.timing.clock_skew)

  terrain = Terrain { lifecycle, avoided: none }
  prove every i, first in stages {
    every j, second in stages {
      if numbering.at(i) < numbering.at(j) { (first else 0) <= (second else 0) }
    }
  } by {
    route_leads_to(terrain, history.path, numbering.at(i), numbering.at(j), step_at(clues, j))
    stages_rise(lifecycle, step_at(clues, i), step_at(clues, j), first else 0, second else 0)
  }
}

// Has the evidence's order, and the numbering's too.
spec fn numbered_puzzle(terrain: Terrain, evidence: Evidence, numbering: Numbering) -> Puzzle {
  opaque

  spec count = evidence.clues.size

  claim identical(result.terrain, terrain) and result.steps.size == count
  claim every i in 0..count { result.step(i) == step_at(evidence.clues, i) }
  claim every i in 0..count {
    every j in 0..count {
      result.is_no_later(i, j) == (evidence.orders(i, j) or numbering.at(i) < numbering.at(j))
    }
  }

  all = range_list(0, evidence.clues.size)
  Puzzle {
    terrain,
    steps: all.map(i => step_at(evidence.clues, i)),
    order: all.map(i => all.map(j => evidence.orders(i, j) or numbering.at(i) < numbering.at(j))),
  }
}

proof fn numbered_notices_fit(
  lifecycle: Lifecycle,
  clues: [Clue],
  found: Ordering,
  stages: [Int?],
  numbering: Numbering,
) {
  spec terrain = Terrain { lifecycle, avoided: none }
  spec evidence = evidence_of(lifecycle, clues)
  spec puzzle = numbered_puzzle(terrain, evidence, numbering)

  require is_fitted(lifecycle, clues, found), are_stages(lifecycle, clues, stages)
  require found.chains.links.allow(numbering), keeps_stages(numbering, stages)

  claim puzzle.fits_in_pairs(puzzle.indexes())

  plain = puzzle_of(terrain, evidence)
  notices_fit_in_pairs(terrain, evidence, found.outline)
  prove every i in 0..clues.size {
    every j in 0..clues.size {
      if evidence.orders(i, j) { numbering.at(i) <= numbering.at(j) }
    }
  } by {
    prove is_chained(found.chains.links, i, j)
  }

  all = puzzle.indexes()
  prove puzzle.is_transitive(all)
  prove every i in all {
    every j in all { puzzle.pair_fits(i, j) }
  } by {
    prove plain.indexes().has(i), plain.indexes().has(j), plain.pair_fits(i, j)
    stages_rise(lifecycle, step_at(clues, j), step_at(clues, i), stages[j] else 0, stages[i] else 0)
  }
}

// Any order that the evidence and the stages allow is that of some path.
proof fn numbering_has_history(
  lifecycle: Lifecycle,
  clues: [Clue],
  found: Ordering,
  stages: [Int?],
  numbering: Numbering,
  a: Int,
  b: Int,
) {
  require are_distinct(clues),
    is_fitted(lifecycle, clues, found),
    are_stages(lifecycle, clues, stages)
  require found.chains.links.allow(numbering), keeps_stages(numbering, stages)
  require 0 <= a < clues.size, 0 <= b < clues.size, numbering.at(b) < numbering.at(a)
  require not step_at(clues, a).can_coincide(step_at(clues, b))
  claim not is_always_no_later(lifecycle, clues, clues[a].notice, clues[b].notice)

  terrain = Terrain { lifecycle, avoided: none }
  evidence = evidence_of(lifecycle, clues)
  puzzle = numbered_puzzle(terrain, evidence, numbering)
  all = puzzle.indexes()
  numbered_notices_fit(lifecycle, clues, found, stages, numbering)
  latest_exists(puzzle, all)
  if all.first_where(i => puzzle.is_latest(all, i)) is some(last) {
    latest_can_be_last(puzzle, all, last)
  }

  prove every layout: Layout {
    if puzzle.is_solved_by(all, layout) {
      not is_always_no_later(lifecycle, clues, clues[a].notice, clues[b].notice)
    }
  } by {
    layout_explains(terrain, clues, layout)
    prove all.has(a), all.has(b), layout.positions[b] < layout.positions[a]
  }
}

proof fn staged_chains_are_exact(
  lifecycle: Lifecycle,
  clues: [Clue],
  found: Ordering,
  stages: [Int?],
  links: Links,
) {
  require are_distinct(clues),
    is_fitted(lifecycle, clues, found),
    are_stages(lifecycle, clues, stages)
  require every numbering: Numbering {
    links.allow(numbering)
      == (found.chains.links.allow(numbering) and keeps_stages(numbering, stages))
  }

  claim every i, first in clues {
    every j, second in clues {
      if is_chained(links, i, j) {
        is_always_no_later(lifecycle, clues, first.notice, second.notice)
      }
    }
  }

  claim every i, first in clues {
    every j, second in clues {
      if is_always_no_later(lifecycle, clues, first.notice, second.notice) {
        is_chained(links, i, j) or step_at(clues, i).can_coincide(step_at(clues, j))
      }
    }
  }

  prove every history: History {
    every i, first in clues {
      every j, second in clues {
        if history.explains(lifecycle, clues) and is_chained(links, i, j) {
          history.position(first.notice) <= history.position(second.notice)
        }
      }
    }
  } by {
    history_keeps_stages(lifecycle, clues, stages, history)
  }

  prove every numbering: Numbering {
    every i, first in clues {
      every j, second in clues {
        if links.allow(numbering)
            and numbering.at(j) < numbering.at(i)
            and not step_at(clues, i).can_coincide(step_at(clues, j)) {
          not is_always_no_later(lifecycle, clues, first.notice, second.notice)
        }
      }
    }
  } by {
    numbering_has_history(lifecycle, clues, found, stages, numbering, i, j)
  }
}
