// Why a toll is the fewest visits that a path can make to a state on its way to a step.

part of counting

// The states that can come directly after this one, or at the start if there's none.
spec fn first_moves(lifecycle: Lifecycle, from: Text?) -> List<Text> {
  if from is some(state) { lifecycle.next_states(state) } else { lifecycle.starts }
}

spec fn toll(terrain: Terrain, from: Text?, to: Step) -> Int {
  opaque

  goal = to.previous else to.state
  Int(from != goal and not terrain.reaches(first_moves(terrain.lifecycle, from), goal))
    + Int(to.previous is not none and to.state == terrain.avoided)
}

spec fn are_tolls(terrain: Terrain, steps: [Step], weights: Weights) -> Bool {
  weights.has_kinds(steps.size) and every b, to in steps {
    weights.at_start[b] == toll(terrain, none, to) and every a, from in steps {
      weights.after[a][b] == if from.can_coincide(to) { 0 } else { toll(terrain, from.state, to) }
    }
  }
}

proof fn times_add_up(path: [Text], size: Int, state: Text) {
  require 0 <= size <= path.size
  claim times_in(path, state) == times_in(path[..size], state) + times_in(path[size..], state)
  claim 0 <= times_in(path[..size], state) <= times_in(path, state)
}

// Whether the route can carry on a path that has got as far as `from`.
spec fn is_onward(lifecycle: Lifecycle, from: Text?, route: [Text], goal: Text) -> Bool {
  lifecycle.is_route(route, none)
    and first_moves(lifecycle, from).has(route[0])
    and route[route.size - 1] == goal
}

// After its first `size` states, a path pays the toll on its way to take a step.
proof fn toll_is_paid(
  lifecycle: Lifecycle,
  state: Text,
  path: [Text],
  size: Int,
  at: Int,
  step: Step,
) {
  spec terrain = Terrain { lifecycle, avoided: state }

  require lifecycle.is_path(path), 0 <= size <= at, takes(path, at, step)

  claim times_in(path[..at + 1], state)
    >= times_in(path[..size], state) + toll(terrain, path[..size].last(), step)

  end = if step.previous is none { at + 1 } else { at }
  route = path[size..end]
  prove path[..at + 1] == path[..size] + route + path[end..at + 1]
  if size < end and times_in(route, state) == 0 {
    route_connects(lifecycle, route, state, 0, route.size - 1)
  }
}

// Cutting out all between a route's first and last visits to the state leaves one.
proof fn one_visit_is_enough(
  lifecycle: Lifecycle,
  state: Text,
  from: Text?,
  route: [Text],
  goal: Text,
) {
  require is_onward(lifecycle, from, route, goal)
  claim any walk: Walk {
    is_onward(lifecycle, from, walk.states, goal) and times_in(walk.states, state) <= 1
  }

  if route.find(state) is some(first)
      and route.find_last_where(other => other == state) is some(last) {
    walk = Walk { states: route[..first] + [state] + route[last + 1..] }
    prove is_onward(lifecycle, from, walk.states, goal) and times_in(walk.states, state) <= 1
  }
}

// Whether `longer` carries on from `before` to take the step, and pays no more than the toll.
spec fn pays_toll(
  lifecycle: Lifecycle,
  state: Text,
  before: [Text],
  longer: [Text],
  step: Step,
) -> Bool {
  lifecycle.is_path(longer)
    and before.is_prefix_of(longer)
    and takes(longer, longer.size - 1, step)
    and times_in(longer, state)
      <= times_in(before, state) + toll(Terrain { lifecycle, avoided: state }, before.last(), step)
}

proof fn route_pays_toll(
  lifecycle: Lifecycle,
  state: Text,
  before: [Text],
  route: [Text],
  step: Step,
) {
  spec terrain = Terrain { lifecycle, avoided: state }
  spec goal = step.previous else step.state
  spec from = before.last()

  require before.is_empty() or lifecycle.is_path(before)
  require if step.previous is some(previous) { lifecycle.has_transition(previous, step.state) }
  require if from == goal { route.is_empty() } else { is_onward(lifecycle, from, route, goal) }
  require times_in(route, state)
    <= Int(from != goal and not terrain.reaches(first_moves(lifecycle, from), goal))

  claim any longer: Walk { pays_toll(lifecycle, state, before, longer.states, step) }

  to_goal = before + route
  longer = Walk { states: if step.previous is none { to_goal } else { to_goal + [step.state] } }
  prove pays_toll(lifecycle, state, before, longer.states, step)
}

// If one path goes on from a state to take the step, any other that's there can for just the toll.
proof fn toll_is_enough(
  lifecycle: Lifecycle,
  state: Text,
  path: [Text],
  size: Int,
  at: Int,
  step: Step,
  before: [Text],
) {
  spec terrain = Terrain { lifecycle, avoided: state }

  require lifecycle.is_path(path), 0 <= size <= at, takes(path, at, step)
  require before.is_empty() or lifecycle.is_path(before), before.last() == path[..size].last()

  claim any longer: Walk { pays_toll(lifecycle, state, before, longer.states, step) }

  goal = step.previous else step.state
  from = before.last()
  if from == goal {
    route_pays_toll(lifecycle, state, before, [], step)
    return
  }

  is_free = terrain.reaches(first_moves(lifecycle, from), goal)
  one_visit_is_enough(
    lifecycle,
    state,
    from,
    path[size..if step.previous is none { at + 1 } else { at }],
    goal,
  )
  prove any walk: Walk {
    is_onward(lifecycle, from, walk.states, goal)
      and times_in(walk.states, state) <= Int(not is_free)
  }

  prove every walk: Walk {
    if is_onward(lifecycle, from, walk.states, goal)
        and times_in(walk.states, state) <= Int(not is_free) {
      any longer: Walk { pays_toll(lifecycle, state, before, longer.states, step) }
    }
  } by {
    route_pays_toll(lifecycle, state, before, walk.states, step)
  }
}
