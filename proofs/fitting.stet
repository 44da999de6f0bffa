// What the tests in `fits` mean: each says yes exactly when there's a route for its one or two
// steps.

part of fitting

// The part of a lifecycle that a path may use.
internal spec data Terrain { lifecycle: Lifecycle, avoided: Text? }

internal spec fn Terrain.is_route(self, route: [Text]) -> Bool {
  @lifecycle.is_route(route, @avoided)
}

internal spec fn Terrain.is_path(self, path: [Text]) -> Bool {
  @is_route(path) and @lifecycle.starts.has(path[0])
}

spec fn ends_with(route: [Text], step: Step) -> Bool { takes(route, route.size - 1, step) }

internal spec fn Terrain.can_take(self, step: Step) -> Bool {
  opaque

  any walk: Walk { @is_path(walk.states) and ends_with(walk.states, step) }
}

internal spec fn Terrain.is_way(self, route: [Text], from: Text, step: Step) -> Bool {
  route.size > 1 and @is_route(route) and route[0] == from and ends_with(route, step)
}

// Whether the step can be taken one or more transitions after this state.
internal spec fn Terrain.leads_to(self, from: Text, step: Step) -> Bool {
  opaque

  any walk: Walk { @is_way(walk.states, from, step) }
}

internal spec fn Terrain.can_follow(self, first: Step, second: Step) -> Bool {
  opaque

  first.can_coincide(second) or @leads_to(first.state, second)
}

// Whether each step is possible, and every two are possible in some order.
internal spec fn Terrain.are_compatible(self, steps: [Step]) -> Bool {
  (every step in steps { @can_take(step) }) and every a in steps {
    every b in steps { @can_follow(a, b) or @can_follow(b, a) }
  }
}

internal spec fn Terrain.admits(self, outline: Outline) -> Bool {
  steps = outline.steps
  @are_compatible(steps) and every pair in outline.orders {
    pair.0 < steps.size and pair.1 < steps.size and @can_follow(steps[pair.0], steps[pair.1])
  }
}

internal proof fn taken_step_is_possible(terrain: Terrain, path: [Text], at: Int, step: Step) {
  require terrain.is_path(path), takes(path, at, step)
  claim terrain.can_take(step)

  walk = Walk { states: path[..at + 1] }
  prove terrain.is_path(walk.states) and ends_with(walk.states, step)
}

internal proof fn route_leads_to(terrain: Terrain, route: [Text], i: Int, j: Int, step: Step) {
  require terrain.is_route(route), 0 <= i < j, takes(route, j, step)
  claim terrain.leads_to(route[i], step)

  walk = Walk { states: route[i..j + 1] }
  prove terrain.is_way(walk.states, route[i], step)
}

internal proof fn later_step_can_follow(
  terrain: Terrain,
  path: [Text],
  first: Step,
  second: Step,
  i: Int,
  j: Int,
) {
  require terrain.is_route(path), i <= j, takes(path, i, first), takes(path, j, second)
  claim terrain.can_follow(first, second)

  if i < j { route_leads_to(terrain, path, i, j, second) }
}

internal proof fn path_is_admitted(terrain: Terrain, outline: Outline, path: [Text]) {
  require terrain.is_path(path), follows(path, outline)
  claim terrain.admits(outline)

  steps = outline.steps
  prove every step in steps {
    every at in 0..path.size {
      if takes(path, at, step) { terrain.can_take(step) }
    }
  } by {
    taken_step_is_possible(terrain, path, at, step)
  }

  prove every a in steps {
    every b in steps {
      every j in 0..path.size {
        every i in 0..=j {
          if takes(path, i, a) and takes(path, j, b) { terrain.can_follow(a, b) }
        }
      }
    }
  } by {
    later_step_can_follow(terrain, path, a, b, i, j)
  }
}

internal spec fn Terrain.reaches(self, origins: [Text], to: Text) -> Bool {
  any from in origins { @lifecycle.connects(from, to, @avoided) }
}

spec fn Terrain.is_reached_set(self, origins: [Text], reached: Set<Text>) -> Bool {
  every to: Text { reached.has(to) == @reaches(origins, to) }
}

spec fn Terrain.is_onward_set(self, state: Text, reached: Set<Text>) -> Bool {
  opaque

  @is_reached_set(@lifecycle.next_states(state), reached)
}

internal spec fn Routes.are_exact(self, terrain: Terrain, steps: [Step]) -> Bool {
  terrain.is_reached_set(terrain.lifecycle.starts, @from_start)
    and (every step in steps { @onward.has(step.state) })
    and every state, reached in @onward { terrain.is_onward_set(state, reached) }
}

proof fn can_take_is_exact(terrain: Terrain, routes: Routes, step: Step) {
  require terrain.is_reached_set(terrain.lifecycle.starts, routes.from_start)
  claim routes.can_take(terrain.lifecycle, step) == terrain.can_take(step)

  prove every walk: Walk {
    if terrain.is_path(walk.states) and ends_with(walk.states, step) {
      routes.can_take(terrain.lifecycle, step)
    }
  } by {
    last = walk.states.size - 1
    if last > 0 {
      route_connects(terrain.lifecycle, walk.states, terrain.avoided, 0, last - 1)
    }
  }

  if routes.can_take(terrain.lifecycle, step) {
    goal = step.previous else step.state

    prove every walk: Walk {
      if terrain.is_path(walk.states) and walk.states[walk.states.size - 1] == goal {
        terrain.can_take(step)
      }
    } by {
      path = if step.previous is none { walk.states } else { walk.states + [step.state] }
      taken_step_is_possible(terrain, path, path.size - 1, step)
    }
  }
}

spec fn is_in_reach(from: Text, onward: Set<Text>, step: Step) -> Bool {
  previous = step.previous else return onward.has(step.state)
  previous == from or onward.has(previous)
}

proof fn way_is_found(terrain: Terrain, from: Text, onward: Set<Text>, step: Step) {
  require terrain.is_onward_set(from, onward), terrain.leads_to(from, step)
  claim is_in_reach(from, onward, step)

  prove every walk: Walk {
    if terrain.is_way(walk.states, from, step) { is_in_reach(from, onward, step) }
  } by {
    last = walk.states.size - 1
    route_connects(terrain.lifecycle, walk.states, terrain.avoided, 1, last)
    if last > 1 {
      route_connects(terrain.lifecycle, walk.states, terrain.avoided, 1, last - 1)
    }
  }
}

proof fn found_way_exists(terrain: Terrain, from: Text, onward: Set<Text>, step: Step) {
  require terrain.is_onward_set(from, onward), is_in_reach(from, onward, step)
  require from != terrain.avoided, terrain.can_take(step)
  claim terrain.leads_to(from, step)

  if step.previous == from {
    route_leads_to(terrain, [from, step.state], 0, 1, step)
    return
  }

  goal = step.previous else step.state

  prove every walk: Walk {
    if terrain.is_route(walk.states)
        and terrain.lifecycle.has_transition(from, walk.states[0])
        and walk.states[walk.states.size - 1] == goal {
      terrain.leads_to(from, step)
    }
  } by {
    to_goal = [from] + walk.states
    route = if step.previous is none { to_goal } else { to_goal + [step.state] }
    route_leads_to(terrain, route, 0, route.size - 1, step)
  }
}

proof fn can_follow_is_exact(terrain: Terrain, routes: Routes, first: Step, second: Step) {
  require routes.onward.has(first.state),
    terrain.is_onward_set(first.state, routes.onward[first.state])
  require terrain.can_take(first), terrain.can_take(second)
  claim routes.can_follow(first, second) == terrain.can_follow(first, second)

  onward = routes.onward[first.state]
  if terrain.leads_to(first.state, second) { way_is_found(terrain, first.state, onward, second) }
  if is_in_reach(first.state, onward, second) {
    found_way_exists(terrain, first.state, onward, second)
  }
}

internal proof fn routes_decide(terrain: Terrain, routes: Routes, steps: [Step]) {
  require routes.are_exact(terrain, steps)
  claim every step in steps {
    routes.can_take(terrain.lifecycle, step) == terrain.can_take(step)
  } by {
    can_take_is_exact(terrain, routes, step)
  }

  claim every a in steps {
    every b in steps {
      if terrain.can_take(a) and terrain.can_take(b) {
        routes.can_follow(a, b) == terrain.can_follow(a, b)
      }
    }
  } by {
    can_follow_is_exact(terrain, routes, a, b)
  }
}

// What the routes say of visits to states that may be out of their reach.
internal proof fn routes_reach(terrain: Terrain, routes: Routes, steps: [Step], goals: [Step]) {
  spec lifecycle = terrain.lifecycle

  require routes.are_exact(terrain, steps), every goal in goals { goal.previous is none }

  claim every goal in goals {
    routes.can_take(lifecycle, goal) == terrain.reaches(lifecycle.starts, goal.state)
  }

  claim every goal in goals {
    every step in steps {
      routes.can_follow(step, goal)
        == (step.state == goal.state
          or terrain.reaches(lifecycle.next_states(step.state), goal.state))
    }
  }
}
