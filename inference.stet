// Finds the states that an object must have passed through.

part proofs/inference

import ./declaration { Lifecycle, Walk, connections_join, route_connects, routes_join }
import ./fitting { Outline, Step, Terrain, fits, follows, takes, takes_in_order }

// The states that are on every legal path that fits the outline, which at least one has to. They
// come in the order that one such path first reaches them.
pub fn forced_states(lifecycle: Lifecycle, outline: Outline) -> List<Text> {
  spec has_path = outline.steps.size > 0 and Terrain { lifecycle, avoided: none }.admits(outline)

  claim every state in result { is_on_every_path(lifecycle, outline, state) }
  claim if has_path {
    every state: Text {
      result.has(state) or not is_on_every_path(lifecycle, outline, state)
    }
  }

  claim if has_path {
    any walk: Walk {
      lifecycle.is_path(walk.states)
        and follows(walk.states, outline)
        and reaches_in_order(walk.states, result)
    }
  }

  // A state that's on every path is on this one, so no other needs to be tried.
  path = sample_path(lifecycle, outline.steps)
  spec sample = Walk { states: path }
  prove if has_path {
    lifecycle.is_path(sample.states) and follows(sample.states, outline)
  } by {
    tour_follows(lifecycle, outline, path)
  }

  candidates = Set.of(path).keys()
  prove reaches_in_order(path, candidates)
  forced = candidates.filter(state => is_forced(lifecycle, outline, state))
  prove reaches_in_order(path, forced)
  forced
}

fn is_forced(lifecycle: Lifecycle, outline: Outline, state: Text) -> Bool {
  claim if result { is_on_every_path(lifecycle, outline, state) }
  claim if outline.steps.size > 0 and is_on_every_path(lifecycle, outline, state) { result }

  outline.steps.any(step => step.state == state) or not fits(lifecycle, outline, avoided: state)
}

pub spec fn is_on_every_path(lifecycle: Lifecycle, outline: Outline, state: Text) -> Bool {
  every walk: Walk {
    if lifecycle.is_path(walk.states) and follows(walk.states, outline) { walk.states.has(state) }
  }
}

// Whether the path's first visits to these states come in this order.
pub spec fn reaches_in_order(path: [Text], states: [Text]) -> Bool {
  every j in 0..states.size {
    every i in 0..j {
      path.find(states[i]) is some(first)
        and path.find(states[j]) is some(second)
        and first < second
    }
  }
}

// Returns a legal path that takes the steps, which have to fit one. Wherever it could take two of
// them in either order, it takes them in both, so it also keeps any orders that a path can keep.
fn sample_path(lifecycle: Lifecycle, steps: [Step]) -> List<Text> {
  claim if every step in steps { is_declared(lifecycle, step) } {
    is_path_so_far(lifecycle, result)
  }

  claim is_tour(lifecycle, result, steps)

  stops = steps.map(step => stop_for(lifecycle, step))
  groups = grouped_by_loop(stops)

  var path = List<Text>()
  for done, group in groups {
    // The path has been around each of the loops so far.
    invariant every g in 0..done { goes_around(path, groups[g]) }

    spec before = path
    walk_around(edit path, lifecycle, group)
    prove every g in 0..done { goes_around(path, groups[g]) } by {
      longer_goes_around(before, path, groups[g])
    }
  }

  proof groups_make_a_tour(lifecycle, path, steps, stops, groups)
  path
}

// The groups come in the order that a path reaches them, and each begins with its entrance.
fn grouped_by_loop(stops: [Stop]) -> List<List<Stop>> {
  claim every group in result {
    every stop in group { stops.has(stop) }
  }

  claim every a in stops {
    every b in stops {
      if a.states_ahead == b.states_ahead {
        any group in result { group.has(a) and group.has(b) }
      }
    }
  }

  sorted = stops.sorted_by(stop => (-stop.states_ahead, not stop.is_entrance))
  groups = sorted.group_by(stop => stop.states_ahead)
  prove every _, group in groups {
    every stop in group { sorted.has(stop) }
  }

  prove every stop in sorted {
    groups.get(stop.states_ahead) is some(group) and group.has(stop)
  }

  groups.values()
}

// Takes the stops of one loop, and then takes again all those that can be repeated.
fn walk_around(edit path: List<Text>, lifecycle: Lifecycle, group: [Stop]) {
  spec start = old path
  spec is_legal = is_path_so_far(lifecycle, old path)
    and every stop in group { is_declared(lifecycle, stop.step) }

  claim start.is_prefix_of(path) and goes_around(path, group)
  claim if is_legal { is_path_so_far(lifecycle, path) }

  for done, stop in group {
    invariant every i in 0..done { takes_from(path, 0, group[i].step) }

    walk_to(edit path, lifecycle, stop.step)
  }

  spec first_lap = path
  for done, stop in group {
    invariant first_lap.is_prefix_of(path), if is_legal { is_path_so_far(lifecycle, path) }
    invariant every i in 0..done {
      group[i].is_entrance or takes_from(path, first_lap.size - 1, group[i].step)
    }

    if not stop.is_entrance { walk_to(edit path, lifecycle, stop.step) }
  }
}

type Stop {
  step: Step,
  // How many states can be reached from here. This falls along a path, except that states which
  // lead to each other have the same number.
  states_ahead: Size,
  // Whether the step comes from a state that there's no way back to, so that it can't be repeated.
  is_entrance: Bool,
}

fn stop_for(lifecycle: Lifecycle, step: Step) -> Stop {
  claim result.step == step and result.is_true_of(lifecycle)

  ahead = lifecycle.reached_from([step.state], avoided: none)
  is_entrance = step.previous is some(previous) and not ahead.has(previous)
  Stop { step, states_ahead: ahead.size, is_entrance }
}

// Extends the path until it ends with this step.
fn walk_to(edit path: List<Text>, lifecycle: Lifecycle, step: Step) {
  claim (old path).is_prefix_of(path) and takes(path, path.size - 1, step)
  claim if is_path_so_far(lifecycle, old path) and is_declared(lifecycle, step) {
    is_path_so_far(lifecycle, path)
  }

  goal = step.previous else step.state
  origins: List<Text> = if path.pop() is some(last) { [last] } else { lifecycle.starts }
  path.append(shortest_route(lifecycle, origins, goal))
  if step.previous is not none { path.push(step.state) }
}

// The route begins with one of the origins, and ends with the goal.
fn shortest_route(lifecycle: Lifecycle, origins: [Text], goal: Text) -> List<Text> {
  claim lifecycle.is_route(result, none)
    and origins.has(result[0])
    and result[result.size - 1] == goal

  nearest_first = lifecycle.reached_from(origins, avoided: none)
  var at = nearest_first.position(goal) else panic("the steps fit a path")
  var route: List<Text> = [goal]
  states = nearest_first.keys()
  while not origins.has(states[at]) {
    invariant 0 <= at < states.size
      and route.size > 0
      and route[0] == goal
      and route[route.size - 1] == states[at]
    invariant every i in 1..route.size { lifecycle.has_transition(route[i], route[i - 1]) }
    decreases at

    at = states[..at].find_where(state => lifecycle.allows(state, states[at]))
      else panic("a search reaches each state from an earlier one")
    route.push(states[at])
  }

  route.reversed()
}
