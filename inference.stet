// Finds the states that an object must have passed through.

import ./declaration { Lifecycle }
import ./fitting { Outline, Step, fits, follows }

// The states that are on every legal path that fits the outline, which at least one has to. They
// come in the order that one such path first reaches them.
pub fn forced_states(lifecycle: Lifecycle, outline: Outline) -> List<Text> {
  claim every state in result { is_on_every_path(lifecycle, outline, state) }

  // A state that's on every path is on this one, so no other needs to be tried.
  candidates = Set.of(sample_path(lifecycle, outline.steps)).keys()
  candidates.filter(state => is_forced(lifecycle, outline, state))
}

fn is_forced(lifecycle: Lifecycle, outline: Outline, state: Text) -> Bool {
  claim if result { is_on_every_path(lifecycle, outline, state) }

  outline.steps.any(step => step.state == state) or not fits(lifecycle, outline, avoided: state)
}

pub spec fn is_on_every_path(lifecycle: Lifecycle, outline: Outline, state: Text) -> Bool {
  every path: List<Text> {
    if lifecycle.is_path(path) and follows(path, outline) { path.has(state) }
  }
}

// Returns a legal path that takes the steps, which have to fit one. Wherever it could take two of
// them in either order, it takes them in both, so it also keeps any orders that a path can keep.
fn sample_path(lifecycle: Lifecycle, steps: [Step]) -> List<Text> {
  var stops = steps.map(step => stop_for(lifecycle, step))
  stops.sort_by(stop => (-stop.states_ahead, not stop.is_entrance))

  var path = List<Text>()
  for group in stops.chunks_by(stop => stop.states_ahead) {
    for stop in group { walk_to(edit path, lifecycle, stop.step) }
    for stop in group {
      if not stop.is_entrance { walk_to(edit path, lifecycle, stop.step) }
    }
  }

  path
}

type Stop {
  step: Step,
  // How many states can be reached from here. This falls along a path, except that states which
  // lead to each other have the same number.
  states_ahead: Size,
  // Whether the step comes from a state that there's no way back to, so that it can't be repeated.
  is_entrance: Bool,
}

fn stop_for(lifecycle: Lifecycle, step: Step) -> Stop {
  ahead = lifecycle.reached_from([step.state], avoided: none)
  is_entrance = step.previous is some(previous) and not ahead.has(previous)
  Stop { step, states_ahead: ahead.size, is_entrance }
}

// Extends the path until it ends with this step.
fn walk_to(edit path: List<Text>, lifecycle: Lifecycle, step: Step) {
  goal = step.previous else step.state
  origins: List<Text> = if path.pop() is some(last) { [last] } else { lifecycle.starts }
  path.append(shortest_route(lifecycle, origins, goal))
  if step.previous is not none { path.push(step.state) }
}

// The route begins with one of the origins, and ends with the goal.
fn shortest_route(lifecycle: Lifecycle, origins: [Text], goal: Text) -> List<Text> {
  nearest_first = lifecycle.reached_from(origins, avoided: none)
  var at = nearest_first.position(goal) else panic("the steps fit a path")
  var route: List<Text> = [goal]
  states = nearest_first.keys()
  while not origins.has(states[at]) {
    decreases at

    at = states[..at].find_where(state => lifecycle.allows(state, states[at]))
      else panic("a search reaches each state from an earlier one")
    route.push(states[at])
  }

  route.reversed()
}
