// Decides whether any legal path takes some steps in a given order.
//
// Paths can loop, so there's no end to them, but none has to be tried. A path never returns to a
// group of mutually reachable states once it has left, and while it's inside one it can take that
// group's transitions in any order and as often as it likes. So steps fit one path exactly when
// each is possible and every two of them fit.

part proofs/fitting, proofs/puzzle

import ./declaration { Lifecycle, Walk, route_connects, routes_join }

// A visit to a state, which came directly after `previous` if that's known.
pub data Step { previous: Text? = none, state: Text }

// What a path has to do: take every step, and for each pair of indexes in `orders`, take the first
// step at some point that's no later than one where it takes the second.
pub data Outline { steps: List<Step>, orders: List<(Size, Size)> = [] }

// Whether both could describe the same visit.
pub fn Step.can_coincide(self, other: Step) -> Bool {
  @state == other.state
    and (@previous is none or other.previous is none or @previous == other.previous)
}

// Where a path can go, if it may have to stay out of one state.
pub type Routes {
  from_start: Set<Text>,
  // For the state of each step, all the states that are one or more transitions further on.
  onward: Map<Text, Set<Text>>,
}

pub fn Routes.new(lifecycle: Lifecycle, steps: [Step], avoided: Text? = none) -> Routes {
  spec terrain = Terrain { lifecycle, avoided }

  claim result.are_exact(terrain, steps)

  var onward = Map<Text, Set<Text>>()
  for step in steps {
    if not onward.has(step.state) {
      onward[step.state] = lifecycle.reached_from(lifecycle.next_states(step.state), avoided)
    }
  }

  Routes { from_start: lifecycle.reached_from(lifecycle.starts, avoided), onward }
}

internal fn Routes.can_take(self, lifecycle: Lifecycle, step: Step) -> Bool {
  if not @from_start.has(step.state) { return false }
  previous = step.previous else return true
  @from_start.has(previous) and lifecycle.allows(previous, step.state)
}

// Whether a path that takes `first` can take `second` then or later. Both have to be among the
// steps that these routes were made for.
pub fn Routes.can_follow(self, first: Step, second: Step) -> Bool {
  if first.can_coincide(second) { return true }
  onward = @onward[first.state]
  previous = second.previous else return onward.has(second.state)
  previous == first.state or onward.has(previous)
}

// Whether each of these steps, taken alone, is on some legal path.
internal fn are_possible(lifecycle: Lifecycle, steps: [Step]) -> Bool {
  spec terrain = Terrain { lifecycle, avoided: none }

  claim result == every step in steps { terrain.can_take(step) }

  routes = Routes.new(lifecycle, steps: [])
  prove every step in steps { routes.can_take(lifecycle, step) == terrain.can_take(step) } by {
    can_take_is_exact(terrain, routes, step)
  }

  steps.all(step => routes.can_take(lifecycle, step))
}

// Whether some legal path does all that the outline says, without touching the avoided state.
pub fn fits(lifecycle: Lifecycle, outline: Outline, avoided: Text? = none) -> Bool {
  spec terrain = Terrain { lifecycle, avoided }

  // It never overlooks a path, however long.
  claim every walk: Walk {
    if lifecycle.is_path(walk.states)
        and follows(walk.states, outline)
        and avoids(walk.states, avoided) {
      result
    }
  } by {
    path_is_admitted(terrain, outline, walk.states)
  }

  claim result == terrain.admits(outline)

  // Nor does it say that there's a path when there's none.
  claim if result and outline.steps.size > 0 {
    any walk: Walk {
      lifecycle.is_path(walk.states)
        and follows(walk.states, outline)
        and avoids(walk.states, avoided)
    }
  } by {
    admitted_outline_has_path(terrain, outline)
  }

  steps = outline.steps
  routes = Routes.new(lifecycle, steps, avoided)
  proof routes_decide(terrain, routes, steps)

  steps.all(step => routes.can_take(lifecycle, step))
    and steps.all(a => steps.all(b => routes.can_follow(a, b) or routes.can_follow(b, a)))
    and outline.orders.all(((first, second)) => routes.can_follow(steps[first], steps[second]))
}

// Whether the path takes this step at this position.
pub spec fn takes(path: [Text], at: Int, step: Step) -> Bool {
  0 <= at < path.size
    and path[at] == step.state
    and if step.previous is some(previous) { at > 0 and path[at - 1] == previous }
}

pub spec fn takes_in_order(path: [Text], first: Step, second: Step) -> Bool {
  any j in 0..path.size {
    takes(path, j, second) and any i in 0..=j { takes(path, i, first) }
  }
}

// Whether the path does all that the outline says.
pub spec fn follows(path: [Text], outline: Outline) -> Bool {
  steps = outline.steps
  (every step in steps {
    any at in 0..path.size { takes(path, at, step) }
  })
    and every pair in outline.orders {
      pair.0 < steps.size
        and pair.1 < steps.size
        and takes_in_order(path, steps[pair.0], steps[pair.1])
    }
}

pub spec fn avoids(path: [Text], avoided: Text?) -> Bool {
  every state in path { state != avoided }
}
