// Why steps fit one path if every two of them do. Some of them can always be taken last, in a
// single visit. By induction there's a path for the others, and it can be extended to that visit.

part of fitting

// Some steps, and for each two of their indexes, whether the first has to be taken no later.
internal spec data Puzzle { terrain: Terrain, steps: List<Step>, order: List<List<Bool>> }

internal spec fn Puzzle.step(self, i: Int) -> Step {
  opaque

  claim if 0 <= i < @steps.size { result == @steps[i] }

  @steps.get(i) else Step { state: "" }
}

internal spec fn Puzzle.is_no_later(self, i: Int, j: Int) -> Bool {
  opaque

  0 <= i < @order.size and 0 <= j < @order[i].size and @order[i][j]
}

internal spec fn Puzzle.can_follow(self, i: Int, j: Int) -> Bool {
  @terrain.can_follow(@step(i), @step(j))
}

spec fn Puzzle.leads_to(self, i: Int, j: Int) -> Bool {
  @terrain.leads_to(@step(i).state, @step(j))
}

internal spec fn Puzzle.is_transitive(self, among: [Int]) -> Bool {
  opaque

  every i in among {
    every j in among {
      every k in among {
        if @is_no_later(i, j) and @is_no_later(j, k) { @is_no_later(i, k) }
      }
    }
  }
}

// Whether the steps with these indexes fit when they're looked at two at a time.
internal spec fn Puzzle.fits_in_pairs(self, among: [Int]) -> Bool {
  @is_transitive(among)
    and (every i in among {
      0 <= i < @steps.size and @is_no_later(i, i) and @terrain.can_take(@step(i))
    })
    and every i in among {
      every j in among { @pair_fits(i, j) }
    }
}

internal spec fn Puzzle.pair_fits(self, i: Int, j: Int) -> Bool {
  (@can_follow(i, j) or @can_follow(j, i))
    and (if @is_no_later(i, j) { @can_follow(i, j) })
    and if @is_no_later(i, j) and @is_no_later(j, i) { @step(i).can_coincide(@step(j)) }
}

// Whether the order doesn't put this step before any other.
internal spec fn Puzzle.is_ending(self, among: [Int], last: Int) -> Bool {
  every k in among {
    if @is_no_later(last, k) { @is_no_later(k, last) }
  }
}

// Whether neither the order nor the transitions put this step before any other.
internal spec fn Puzzle.is_latest(self, among: [Int], last: Int) -> Bool {
  among.has(last) and @is_ending(among, last) and every k in among {
    every i in among {
      if @is_no_later(last, k) { @can_follow(i, k) }
    }
  }
}

proof fn ways_join(terrain: Terrain, from: Text, via: Step, to: Step) {
  claim if terrain.leads_to(from, via) and terrain.leads_to(via.state, to) {
    terrain.leads_to(from, to)
  }

  prove every first: Walk {
    every second: Walk {
      if terrain.is_way(first.states, from, via) and terrain.is_way(second.states, via.state, to) {
        terrain.leads_to(from, to)
      }
    }
  } by {
    routes_join(terrain.lifecycle, first.states, second.states, terrain.avoided)
  }
}

// Of any two steps, one has to come after everything that the other has to come after.
proof fn predecessors_nest(terrain: Terrain, a: Step, b: Step, c: Step, d: Step) {
  require terrain.can_follow(a, b), terrain.can_follow(c, d)
  require terrain.can_follow(a, c) or terrain.can_follow(c, a)
  require not terrain.can_follow(b, a), not terrain.can_follow(d, c)
  claim not terrain.can_follow(d, a) or not terrain.can_follow(b, c)

  prove terrain.leads_to(a.state, b) and terrain.leads_to(c.state, d)

  ways_join(terrain, b.state, c, d)
}

// Whether every step that can follow this one can follow them all.
spec fn Puzzle.is_furthest(self, among: [Int], top: Int, others: [Int]) -> Bool {
  every k in among {
    every i in others {
      if @can_follow(top, k) { @can_follow(i, k) }
    }
  }
}

proof fn furthest_exists(puzzle: Puzzle, among: [Int], count: Int) {
  require puzzle.fits_in_pairs(among), 0 < count <= among.size
  claim any top in among { puzzle.is_furthest(among, top, among[..count]) }
  decreases count

  next = among[count - 1]
  if count == 1 { return }

  furthest_exists(puzzle, among, count - 1)
  if among.first_where(i => puzzle.is_furthest(among, i, among[..count - 1])) is some(top) {
    if among.first_where(k => puzzle.can_follow(top, k) and not puzzle.can_follow(next, k))
        is some(passed) {
      prove every k in among {
        if not puzzle.can_follow(top, k) { not puzzle.can_follow(next, k) }
      } by {
        predecessors_nest(
          puzzle.terrain,
          puzzle.step(k),
          puzzle.step(top),
          puzzle.step(passed),
          puzzle.step(next),
        )
      }

      prove puzzle.is_furthest(among, next, among[..count])
    }
  }
}

// Every step is no later than one that isn't before any of the first `count`.
internal proof fn ending_exists(puzzle: Puzzle, among: [Int], from: Int, count: Int) {
  require puzzle.is_transitive(among), among.has(from), puzzle.is_no_later(from, from)
  require 0 <= count <= among.size
  claim any last in among {
    puzzle.is_no_later(from, last) and puzzle.is_ending(among[..count], last)
  }

  decreases count

  if count == 0 { return }
  ending_exists(puzzle, among, from, count - 1)

  // The ending so far still is one, unless it's no later than the next step, which then takes over.
  next = among[count - 1]
  if among.first_where(i => puzzle.is_no_later(from, i) and puzzle.is_ending(among[..count - 1], i))
      is some(last) {
    prove puzzle.is_ending(among[..count], if puzzle.is_no_later(last, next) { next } else { last })
  }
}

internal proof fn latest_exists(puzzle: Puzzle, among: [Int]) {
  require puzzle.fits_in_pairs(among), among.size > 0
  claim any last in among { puzzle.is_latest(among, last) }

  furthest_exists(puzzle, among, among.size)
  if among.first_where(i => puzzle.is_furthest(among, i, among)) is some(top) {
    ending_exists(puzzle, among, top, among.size)
    if among.first_where(i => puzzle.is_no_later(top, i) and puzzle.is_ending(among, i))
        is some(last) {
      prove every k in among {
        if puzzle.is_no_later(last, k) { puzzle.is_no_later(top, k) and puzzle.can_follow(top, k) }
      }

      prove puzzle.is_latest(among, last)
    }
  }
}

// Whether a visit that takes `step` takes `other` too.
internal spec fn includes(step: Step, other: Step) -> Bool {
  step.state == other.state and (other.previous is none or other.previous == step.previous)
}

// Whether taking the step `main` after all those outside the group would take the whole group.
spec fn Puzzle.is_last_visit(self, among: [Int], group: [Int], main: Int) -> Bool {
  group.has(main)
    and (every k in group { among.has(k) and includes(@step(main), @step(k)) })
    and every i in among {
      group.has(i) or (@leads_to(i, main) and every k in group { not @is_no_later(k, i) })
    }
}

// One of these steps that includes the others, if they can all coincide.
spec fn Puzzle.most_detailed(self, group: [Int]) -> Int {
  opaque

  require group.size > 0
  claim group.has(result)
  claim every k in group {
    if @step(result).can_coincide(@step(k)) { includes(@step(result), @step(k)) }
  }

  group.first_where(k => @step(k).previous is not none) else group[0]
}

// If a latest step can't be taken twice, all the steps in its state are that one visit.
proof fn only_visit_is_last(puzzle: Puzzle, among: [Int], once: Int, group: [Int]) {
  require puzzle.fits_in_pairs(among), group.has(once), not puzzle.leads_to(once, once)
  require every i in among { puzzle.can_follow(i, once) }
  require every i in group { among.has(i) }
  require every i in among {
    group.has(i) == (puzzle.step(i).state == puzzle.step(once).state)
  }

  claim puzzle.is_last_visit(among, group, puzzle.most_detailed(group))

  main = puzzle.most_detailed(group)
  prove every i in among { group.has(i) or not puzzle.leads_to(once, i) } by {
    ways_join(puzzle.terrain, puzzle.step(once).state, puzzle.step(i), puzzle.step(once))
  }

  prove every k in group { puzzle.step(main).can_coincide(puzzle.step(k)) } by {
    if puzzle.step(once).previous is none {
      prove not puzzle.leads_to(once, k), not puzzle.leads_to(once, main)
    }
  }
}

// A path, and a position on it for each step.
internal spec data Layout { path: List<Text>, positions: List<Int> }

internal spec fn Puzzle.is_solved_by(self, among: [Int], layout: Layout) -> Bool {
  @terrain.is_path(layout.path)
    and layout.positions.size == @steps.size
    and (every i in among {
      0 <= i < @steps.size and takes(layout.path, layout.positions[i], @step(i))
    })
    and every i in among {
      every j in among {
        if @is_no_later(i, j) { layout.positions[i] <= layout.positions[j] }
      }
    }
}

internal spec fn Layout.ends_with(self, last: Int) -> Bool {
  0 <= last < @positions.size and @positions[last] == @path.size - 1
}

internal spec fn Puzzle.can_end_with(self, among: [Int], last: Int) -> Bool {
  opaque

  any layout: Layout { @is_solved_by(among, layout) and layout.ends_with(last) }
}

proof fn first_visit_is_laid(puzzle: Puzzle, among: [Int], main: Int, last: Int) {
  require puzzle.terrain.can_take(puzzle.step(main)), among.has(last)
  require every i in among {
    0 <= i < puzzle.steps.size and includes(puzzle.step(main), puzzle.step(i))
  }

  claim puzzle.can_end_with(among, last)

  prove every walk: Walk {
    if puzzle.terrain.is_path(walk.states) and ends_with(walk.states, puzzle.step(main)) {
      puzzle.can_end_with(among, last)
    }
  } by {
    layout = Layout { path: walk.states, positions: puzzle.steps.map(_ => walk.states.size - 1) }
    prove puzzle.is_solved_by(among, layout) and layout.ends_with(last)
  }
}

proof fn last_visit_is_laid(
  puzzle: Puzzle,
  among: [Int],
  rest: [Int],
  group: [Int],
  main: Int,
  last: Int,
  before: Layout,
  way: [Text],
) {
  require puzzle.is_last_visit(among, group, main),
    group.has(last),
    puzzle.is_solved_by(rest, before)
  require every i in among { 0 <= i < puzzle.steps.size and (group.has(i) or rest.has(i)) }
  require puzzle.terrain.is_way(way, before.path[before.path.size - 1], puzzle.step(main))
  claim puzzle.can_end_with(among, last)

  routes_join(puzzle.terrain.lifecycle, before.path, way, puzzle.terrain.avoided)
  path = before.path + way[1..]
  positions = range_list(0, puzzle.steps.size)
    .map(i => if group.has(i) { path.size - 1 } else { before.positions[i] })
  prove ends_with(path, puzzle.step(main))
  prove every i in among { takes(path, positions[i], puzzle.step(i)) }
  layout = Layout { path, positions }
  prove puzzle.is_solved_by(among, layout) and layout.ends_with(last)
}

// The steps to take in the last visit, if this one is to be among them.
spec fn Puzzle.last_visit(self, among: [Int], last: Int) -> List<Int> {
  opaque

  tied = among.filter(k => @is_no_later(last, k))
  if tied.size > 0 and @leads_to(last, @most_detailed(tied)) { return tied }
  among.filter(k => @step(k).state == @step(last).state)
}

proof fn last_visit_exists(puzzle: Puzzle, among: [Int], last: Int) {
  spec group = puzzle.last_visit(among, last)

  require puzzle.fits_in_pairs(among), puzzle.is_latest(among, last)

  claim group.has(last) and puzzle.is_last_visit(among, group, puzzle.most_detailed(group))

  tied = among.filter(k => puzzle.is_no_later(last, k))
  prove tied.has(last)
  main = puzzle.most_detailed(tied)
  prove every k in tied { includes(puzzle.step(main), puzzle.step(k)) } by {
    prove puzzle.is_no_later(k, last), puzzle.is_no_later(main, last)
    prove puzzle.is_no_later(k, main), puzzle.is_no_later(main, k), puzzle.pair_fits(main, k)
  }

  prove every i in among { puzzle.can_follow(i, main) }
  if puzzle.leads_to(last, main) {
    prove every i in among { puzzle.leads_to(i, main) }
    prove every i in among {
      every k in tied {
        if puzzle.is_no_later(k, i) { puzzle.is_no_later(last, i) }
      }
    }
  } else {
    only_visit_is_last(puzzle, among, main, group)
  }
}

proof fn fewer_fit_in_pairs(puzzle: Puzzle, among: [Int], fewer: [Int]) {
  require puzzle.fits_in_pairs(among), every i in fewer { among.has(i) }
  claim puzzle.fits_in_pairs(fewer)
}

internal proof fn latest_can_be_last(puzzle: Puzzle, among: [Int], last: Int) {
  require puzzle.fits_in_pairs(among), puzzle.is_latest(among, last)
  claim puzzle.can_end_with(among, last)
  decreases among.size

  last_visit_exists(puzzle, among, last)
  group = puzzle.last_visit(among, last)
  main = puzzle.most_detailed(group)
  rest = among.filter(i => not group.has(i))
  if rest.is_empty() {
    first_visit_is_laid(puzzle, among, main, last)
    return
  }

  fewer_fit_in_pairs(puzzle, among, rest)
  latest_exists(puzzle, rest)
  if rest.first_where(i => puzzle.is_latest(rest, i)) is some(earlier) {
    latest_can_be_last(puzzle, rest, earlier)
    prove puzzle.leads_to(earlier, main)
    prove every before: Layout {
      every way: Walk {
        if puzzle.is_solved_by(rest, before)
            and before.ends_with(earlier)
            and puzzle.terrain.is_way(way.states, puzzle.step(earlier).state, puzzle.step(main)) {
          puzzle.can_end_with(among, last)
        }
      }
    } by {
      last_visit_is_laid(puzzle, among, rest, group, main, last, before, way.states)
    }
  }
}

internal spec fn Puzzle.indexes(self) -> List<Int> {
  opaque

  claim result.size == @steps.size
  claim every i in result { 0 <= i < @steps.size }
  claim every i in 0..@steps.size { result.has(i) }

  range_list(0, @steps.size)
}

// An outline's orders needn't share their visits, so each gets two steps of its own.
spec fn puzzle_for(terrain: Terrain, steps: [Step], firsts: [Step], seconds: [Step]) -> Puzzle {
  all = range_list(0, steps.size + firsts.size + seconds.size)
  order = all.map(i => all.map(j => i == j or (i >= steps.size and j == i + firsts.size)))
  Puzzle { terrain, steps: steps + firsts + seconds, order }
}

proof fn outline_fits_in_pairs(terrain: Terrain, steps: [Step], firsts: [Step], seconds: [Step]) {
  spec puzzle = puzzle_for(terrain, steps, firsts, seconds)

  require terrain.are_compatible(steps), firsts.size == seconds.size
  require every at, first in firsts {
    steps.has(first) and steps.has(seconds[at]) and terrain.can_follow(first, seconds[at])
  }

  claim puzzle.fits_in_pairs(puzzle.indexes())

  all = puzzle.indexes()
  prove every i in all {
    every j in all {
      puzzle.is_no_later(i, j) == (i == j or (i >= steps.size and j == i + firsts.size))
    }
  }
}

proof fn admitted_outline_has_path(terrain: Terrain, outline: Outline) {
  require terrain.admits(outline), outline.steps.size > 0
  claim any walk: Walk {
    terrain.is_path(walk.states) and follows(walk.states, outline)
  }

  steps = outline.steps
  firsts = outline.orders.map(pair => steps[pair.0])
  seconds = outline.orders.map(pair => steps[pair.1])
  outline_fits_in_pairs(terrain, steps, firsts, seconds)
  puzzle = puzzle_for(terrain, steps, firsts, seconds)
  all = puzzle.indexes()
  latest_exists(puzzle, all)
  if all.first_where(i => puzzle.is_latest(all, i)) is some(last) {
    latest_can_be_last(puzzle, all, last)
  }

  prove any layout: Layout { puzzle.is_solved_by(all, layout) }
  prove every layout: Layout {
    if puzzle.is_solved_by(all, layout) {
      any walk: Walk {
        terrain.is_path(walk.states) and follows(walk.states, outline)
      }
    }
  } by {
    prove every i, step in steps { all.has(i) and takes(layout.path, layout.positions[i], step) }
    prove every at, pair in outline.orders {
      takes_in_order(layout.path, steps[pair.0], steps[pair.1])
    } by {
      i = steps.size + at
      j = i + firsts.size
      prove all.has(i), all.has(j), puzzle.is_no_later(i, j)
    }

    walk = Walk { states: layout.path }
    prove terrain.is_path(walk.states) and follows(walk.states, outline)
  }
}
