// Why no fitting path has fewer visits than the heaviest chain, and why notices with only one order
// fit a path that has no more.

part of counting

// Whether this is at most the fewest visits on a fitting path, and at least all that's established.
spec fn is_count(lifecycle: Lifecycle, clues: [Clue], state: Text, count: Int) -> Bool {
  opaque

  (every history: History {
    if history.explains(lifecycle, clues) { count <= times_in(history.path, state) }
  })
    and every visit: Visit {
      if visit.state == state and is_established(lifecycle, clues, visit) { visit.number <= count }
    }
}

proof fn history_bounds_chains(
  counter: Counter,
  lifecycle: Lifecycle,
  clues: [Clue],
  state: Text,
  weights: Weights,
  heaviest: [Weight],
  history: History,
) {
  require counter.is_of(lifecycle, clues), history.explains(lifecycle, clues)
  require are_tolls(Terrain { lifecycle, avoided: state }, counter.steps, weights)
  require counter.descent.is_weighed(counter.kinds, weights, heaviest)
  claim every weight in heaviest { weight <= times_in(history.path, state) }

  path = history.path
  positions = clues.map(clue => history.position(clue.notice))
  so_far = Numbering { values: positions.map(at => times_in(path[..at + 1], state)) }
  history_takes_steps(history, lifecycle, clues)
  prove every b, at in positions {
    weights.alone(counter.kinds, b) <= so_far.at(b) <= times_in(path, state)
  } by {
    toll_is_paid(lifecycle, state, path, 0, at, step_at(clues, b))
    times_add_up(path, at + 1, state)
  }

  prove every b, at in positions {
    every a, earlier in positions {
      if earlier <= at {
        so_far.at(b) >= so_far.at(a) + weights.between(counter.kinds, a, b)
      }
    }
  } by {
    times_add_up(path[..at + 1], earlier + 1, state)
    prove path[..at + 1][..earlier + 1] == path[..earlier + 1]
    if earlier < at {
      toll_is_paid(lifecycle, state, path, earlier + 1, at, step_at(clues, b))
    }
  }

  prove counter.descent.is_bounded_by(counter.kinds, weights, so_far)
}

// Some steps along one path, each with a weight. Only the chosen ones matter.
spec data Chain {
  lifecycle: Lifecycle,
  state: Text,
  path: List<Text>,
  steps: List<Step>,
  positions: List<Int>,
  weights: List<Int>,
  chosen: List<Int>,
}

spec fn Chain.at(self, i: Int) -> Int { @positions.get(i) else 0 }
spec fn Chain.weight(self, i: Int) -> Int { @weights.get(i) else 0 }
spec fn Chain.step(self, i: Int) -> Step { @steps.get(i) else Step { state: "" } }

// Whether each weight has the tolls from the start, and from each earlier step.
spec fn Chain.is_weighed(self) -> Bool {
  terrain = Terrain { lifecycle: @lifecycle, avoided: @state }
  @lifecycle.is_path(@path) and every b in @chosen {
    takes(@path, @at(b), @step(b))
      and @weight(b) >= toll(terrain, none, @step(b))
      and every a in @chosen {
        if @at(a) < @at(b) and not @step(a).can_coincide(@step(b)) {
          @weight(b) >= @weight(a) + toll(terrain, @step(a).state, @step(b))
        }
      }
  }
}

// Whether the layout moves the first `size` positions onto a path of its own, in the same order,
// and that path ends with the step `last` and has no more visits than its weight.
spec fn Chain.is_shortened_to(self, layout: Layout, size: Int, last: Int) -> Bool {
  @lifecycle.is_path(layout.path)
    and takes(layout.path, layout.path.size - 1, @step(last))
    and times_in(layout.path, @state) <= @weight(last)
    and layout.positions.size == size
    and (every j, at in layout.positions {
      at < layout.path.size and every i in 0..j { layout.positions[i] <= at }
    })
    and every i in @chosen {
      if 0 <= @at(i) < size { takes(layout.path, layout.positions[@at(i)], @step(i)) }
    }
}

spec fn Chain.can_be_shortened(self, size: Int, last: Int) -> Bool {
  opaque

  any layout: Layout { @is_shortened_to(layout, size, last) }
}

// Whether this step's visit would take every chosen step at the position.
spec fn Chain.absorbs(self, main: Int, at: Int) -> Bool {
  every i in @chosen {
    if @at(i) == at { includes(@step(main), @step(i)) }
  }
}

proof fn main_step_exists(chain: Chain, one: Int) {
  require chain.is_weighed(), chain.chosen.has(one)
  claim any main in chain.chosen {
    chain.at(main) == chain.at(one) and chain.absorbs(main, chain.at(one))
  }
}

spec fn Chain.is_latest(self, latest: Int) -> Bool {
  every i in @chosen { @at(i) <= @at(latest) }
}

proof fn latest_step_exists(chain: Chain, size: Int) {
  require chain.chosen.size > 0, every i in chain.chosen { 0 <= chain.at(i) < size }
  claim any latest in chain.chosen { chain.is_latest(latest) }
  decreases size

  if every i in chain.chosen { chain.at(i) < size - 1 } { latest_step_exists(chain, size - 1) }
}

proof fn short_path_begins(chain: Chain, last: Int) {
  require chain.is_weighed(), chain.chosen.has(last)
  claim chain.can_be_shortened(0, last)

  toll_is_enough(chain.lifecycle, chain.state, chain.path, 0, chain.at(last), chain.step(last), [])
  prove every walk: Walk {
    if pays_toll(chain.lifecycle, chain.state, [], walk.states, chain.step(last)) {
      chain.can_be_shortened(0, last)
    }
  } by {
    prove chain.is_shortened_to(Layout { path: walk.states, positions: [] }, 0, last)
  }
}

proof fn short_path_absorbs(chain: Chain, size: Int, last: Int) {
  require chain.can_be_shortened(size, last), chain.absorbs(last, size)
  claim chain.can_be_shortened(size + 1, last)

  prove every layout: Layout {
    if chain.is_shortened_to(layout, size, last) { chain.can_be_shortened(size + 1, last) }
  } by {
    longer = Layout { path: layout.path, positions: layout.positions + [layout.path.size - 1] }
    prove chain.is_shortened_to(longer, size + 1, last)
  }
}

proof fn short_path_goes_on(chain: Chain, size: Int, last: Int, next: Int) {
  require chain.is_weighed(), chain.chosen.has(last), chain.chosen.has(next)
  require chain.at(last) < chain.at(next), not chain.step(last).can_coincide(chain.step(next))
  require chain.can_be_shortened(size, last)
  claim chain.can_be_shortened(size, next)

  prove every layout: Layout {
    if chain.is_shortened_to(layout, size, last) { chain.can_be_shortened(size, next) }
  } by {
    toll_is_enough(
      chain.lifecycle,
      chain.state,
      chain.path,
      chain.at(last) + 1,
      chain.at(next),
      chain.step(next),
      layout.path,
    )
    prove every walk: Walk {
      if pays_toll(chain.lifecycle, chain.state, layout.path, walk.states, chain.step(next)) {
        chain.can_be_shortened(size, next)
      }
    } by {
      prove chain.is_shortened_to(
        Layout { path: walk.states, positions: layout.positions },
        size,
        next,
      )
    }
  }
}

// Whether a visit that takes `last` will do for `goal`.
spec fn Chain.stands_for(self, last: Int, goal: Int) -> Bool {
  includes(@step(last), @step(goal)) and @at(last) <= @at(goal)
}

// Going backward, neighbors share a visit wherever they can. The most detailed step of each visit
// is on the chain whose tolls the path pays.
proof fn short_path_exists(chain: Chain, size: Int, goal: Int) {
  require chain.is_weighed(), chain.chosen.has(goal), 0 <= size <= chain.at(goal) + 1
  require size <= chain.at(goal) or chain.absorbs(goal, size - 1)
  claim any last in chain.chosen {
    chain.stands_for(last, goal) and chain.can_be_shortened(size, last)
  }

  decreases size

  if size == 0 {
    short_path_begins(chain, goal)
    return
  }

  at = size - 1
  other = chain.chosen.first_where(
    i => chain.at(i) == at and not includes(chain.step(goal), chain.step(i))
  )
  if other is some(one) { main_step_exists(chain, one) }
  main = if other is none {
    goal
  } else {
    chain.chosen.first_where(i => chain.at(i) == at and chain.absorbs(i, at)) else goal
  }

  prove chain.chosen.has(main), chain.absorbs(main, at), at <= chain.at(main)
  short_path_exists(chain, at, main)
  if chain.chosen.first_where(i => chain.stands_for(i, main) and chain.can_be_shortened(at, i))
      is some(last) {
    short_path_absorbs(chain, at, last)
    if not chain.stands_for(last, goal) { short_path_goes_on(chain, size, last, goal) }
  }
}

spec fn chain_of(
  lifecycle: Lifecycle,
  clues: [Clue],
  state: Text,
  history: History,
  heaviest: [Weight],
  notices: [Notice],
) -> Chain {
  opaque

  claim identical(result.lifecycle, lifecycle)
    and result.state == state
    and result.path == history.path
  claim every i in result.chosen { 0 <= i < clues.size and notices.has(clues[i].notice) }
  claim every i, clue in clues {
    result.step(i) == step_at(clues, i)
      and result.at(i) == history.position(clue.notice)
      and (result.chosen.has(i) or not notices.has(clue.notice))
  }

  claim every i, weight in heaviest { result.weight(i) == weight }

  all = range_list(0, clues.size)
  Chain {
    lifecycle,
    state,
    path: history.path,
    steps: all.map(i => step_at(clues, i)),
    positions: clues.map(clue => history.position(clue.notice)),
    weights: heaviest.map(weight => Int(weight)),
    chosen: all.filter(i => notices.has(clues[i].notice)),
  }
}

proof fn part_is_explained(
  lifecycle: Lifecycle,
  clues: [Clue],
  notices: [Notice],
  history: History,
) {
  require history.explains(lifecycle, clues)
  claim history.explains(lifecycle, given_by(clues, notices))
}

proof fn one_order_is_weighed(
  counter: Counter,
  lifecycle: Lifecycle,
  clues: [Clue],
  state: Text,
  weights: Weights,
  heaviest: [Weight],
  history: History,
  notices: [Notice],
) {
  spec chain = chain_of(lifecycle, clues, state, history, heaviest, notices)

  require counter.is_of(lifecycle, clues), history.explains(lifecycle, clues)
  require are_tolls(Terrain { lifecycle, avoided: state }, counter.steps, weights)
  require counter.descent.is_weighed(counter.kinds, weights, heaviest)
  require has_one_order(lifecycle, given_by(clues, notices))

  claim chain.is_weighed()

  few = given_by(clues, notices)
  prove every other: History {
    if other.explains(lifecycle, clues) { other.explains(lifecycle, few) }
  } by {
    part_is_explained(lifecycle, clues, notices, other)
  }

  prove every b in chain.chosen {
    every a in chain.chosen {
      if chain.at(a) < chain.at(b) and not chain.step(a).can_coincide(chain.step(b)) {
        counter.descent.orders(a, b) and not counter.descent.orders(b, a)
      }
    }
  } by {
    prove few.has(clues[a]), few.has(clues[b])
    prove is_always_no_later(lifecycle, few, clues[a].notice, clues[b].notice)
    prove is_always_no_later(lifecycle, clues, clues[a].notice, clues[b].notice)
  }
}

proof fn short_path_explains(
  lifecycle: Lifecycle,
  clues: [Clue],
  state: Text,
  heaviest: [Weight],
  history: History,
  notices: [Notice],
  layout: Layout,
  size: Int,
  last: Int,
) {
  spec chain = chain_of(lifecycle, clues, state, history, heaviest, notices)

  require are_distinct(clues), history.explains(lifecycle, clues)
  require chain.is_shortened_to(layout, size, last),
    every i in chain.chosen { 0 <= chain.at(i) < size }

  claim any short: History {
    short.explains(lifecycle, given_by(clues, notices)) and short.path == layout.path
  }

  positions = range_list(0, clues.size).map(i => layout.positions.get(chain.at(i)) else 0)
  short = history_of(layout.path, clues, positions)
  prove every i, clue in clues {
    if notices.has(clue.notice) {
      short.shows(clue.notice)
        and 0 <= history.position(clue.notice) < size
        and short.position(clue.notice) == layout.positions[history.position(clue.notice)]
    }
  } by {
    prove chain.chosen.has(i), takes(layout.path, positions[i], step_at(clues, i))
  }
}

proof fn one_order_has_short_path(
  lifecycle: Lifecycle,
  clues: [Clue],
  state: Text,
  heaviest: [Weight],
  history: History,
  notices: [Notice],
  most: Int,
) {
  spec chain = chain_of(lifecycle, clues, state, history, heaviest, notices)
  spec few = given_by(clues, notices)

  require are_distinct(clues), history.explains(lifecycle, clues), chain.is_weighed(), few.size > 0
  require heaviest.size == clues.size, every weight in heaviest { weight <= most }

  claim any short: History {
    short.explains(lifecycle, few) and times_in(short.path, state) <= most
  }

  latest_step_exists(chain, chain.path.size)
  if chain.chosen.first_where(i => chain.is_latest(i)) is some(latest) {
    size = chain.at(latest) + 1
    main_step_exists(chain, latest)
    if chain.chosen.first_where(i => chain.at(i) == size - 1 and chain.absorbs(i, size - 1))
        is some(goal) {
      short_path_exists(chain, size, goal)
    }

    prove every last in chain.chosen {
      every layout: Layout {
        if chain.is_shortened_to(layout, size, last) {
          any short: History {
            short.explains(lifecycle, few) and times_in(short.path, state) <= most
          }
        }
      }
    } by {
      short_path_explains(lifecycle, clues, state, heaviest, history, notices, layout, size, last)
    }
  }
}

proof fn heaviest_is_count(
  counter: Counter,
  lifecycle: Lifecycle,
  clues: [Clue],
  state: Text,
  weights: Weights,
  heaviest: [Weight],
  most: Int,
) {
  require are_distinct(clues), counter.is_of(lifecycle, clues)
  require are_tolls(Terrain { lifecycle, avoided: state }, counter.steps, weights)
  require counter.descent.is_weighed(counter.kinds, weights, heaviest)
  require most == (heaviest.max() else 0)
  claim is_count(lifecycle, clues, state, most)

  prove every history: History {
    if history.explains(lifecycle, clues) { most <= times_in(history.path, state) }
  } by {
    history_bounds_chains(counter, lifecycle, clues, state, weights, heaviest, history)
  }

  prove every history: History {
    every subset: Subset {
      few = given_by(clues, subset.notices)
      if history.explains(lifecycle, clues) and few.size > 0 and has_one_order(lifecycle, few) {
        any short: History {
          short.explains(lifecycle, few) and times_in(short.path, state) <= most
        }
      }
    }
  } by {
    one_order_is_weighed(
      counter, lifecycle, clues, state, weights, heaviest, history, subset.notices,
    )
    one_order_has_short_path(lifecycle, clues, state, heaviest, history, subset.notices, most)
  }
}
