// Why stages say just what the transitions do about the order of two steps.

part of itinerary

spec fn is_ahead(lifecycle: Lifecycle, state: Text, ahead: Set<Text>) -> Bool {
  every to: Text { ahead.has(to) == lifecycle.connects(state, to, none) }
}

spec fn stage_among(ahead: Set<Text>, step: Step) -> Int {
  -2 * ahead.size + if step.previous is some(previous) and not ahead.has(previous) { 0 } else { 1 }
}

internal spec fn is_stage(lifecycle: Lifecycle, step: Step, number: Int) -> Bool {
  opaque

  any ahead: Set<Text> {
    is_ahead(lifecycle, step.state, ahead) and number == stage_among(ahead, step)
  }
}

proof fn way_connects(lifecycle: Lifecycle, from: Text, step: Step) {
  spec terrain = Terrain { lifecycle, avoided: none }

  require terrain.leads_to(from, step)

  claim lifecycle.connects(from, step.state, none)
  claim lifecycle.connects(from, step.previous else step.state, none)

  prove every walk: Walk {
    if terrain.is_way(walk.states, from, step) {
      lifecycle.connects(from, step.state, none)
        and lifecycle.connects(from, step.previous else step.state, none)
    }
  } by {
    route_connects(lifecycle, walk.states, none, 0, walk.states.size - 2)
  }
}

proof fn connection_leads_to(lifecycle: Lifecycle, first: Step, second: Step) {
  spec terrain = Terrain { lifecycle, avoided: none }
  spec goal = second.previous else second.state

  require lifecycle.connects(first.state, goal, none), terrain.can_take(second)

  claim terrain.can_follow(first, second)

  if first.can_coincide(second) { return }
  prove every walk: Walk {
    if terrain.is_route(walk.states)
        and walk.states[0] == first.state
        and walk.states.last() == goal {
      terrain.leads_to(first.state, second)
    }
  } by {
    route = if second.previous is none { walk.states } else { walk.states + [second.state] }
    route_leads_to(terrain, route, 0, route.size - 1, second)
  }
}

proof fn fewer_are_ahead(lifecycle: Lifecycle, a: Step, b: Step, of_a: Set<Text>, of_b: Set<Text>) {
  spec terrain = Terrain { lifecycle, avoided: none }

  require terrain.leads_to(a.state, b),
    is_ahead(lifecycle, a.state, of_a),
    is_ahead(lifecycle, b.state, of_b)

  claim stage_among(of_a, a) <= stage_among(of_b, b)
  claim if stage_among(of_a, a) == stage_among(of_b, b) and terrain.can_take(a) {
    terrain.can_follow(b, a)
  }

  way_connects(lifecycle, a.state, b)
  prove every state in of_b.keys() { of_a.keys().has(state) } by {
    connections_join(lifecycle, a.state, b.state, state, none)
  }

  pigeonhole(of_b.keys(), state => state, of_a.keys())
  if of_a.size > of_b.size { return }

  // The two steps are on one loop, and the second isn't its entrance.
  prove every state: Text { of_a.has(state) == of_b.has(state) }
  route_connects(lifecycle, [a.state], none, 0, 0)
  if stage_among(of_a, a) == stage_among(of_b, b) and terrain.can_take(a) {
    connection_leads_to(lifecycle, b, a)
  }
}

// A stage never goes down along a path, and steps that share one can be taken in either order.
internal proof fn stages_rise(lifecycle: Lifecycle, a: Step, b: Step, first: Int, second: Int) {
  spec terrain = Terrain { lifecycle, avoided: none }

  require is_stage(lifecycle, a, first), is_stage(lifecycle, b, second)

  claim if terrain.leads_to(a.state, b) {
    first <= second and if first == second and terrain.can_take(a) { terrain.can_follow(b, a) }
  }

  prove every of_a: Set<Text> {
    every of_b: Set<Text> {
      if terrain.leads_to(a.state, b)
          and is_ahead(lifecycle, a.state, of_a)
          and is_ahead(lifecycle, b.state, of_b) {
        stage_among(of_a, a) <= stage_among(of_b, b)
          and if stage_among(of_a, a) == stage_among(of_b, b) and terrain.can_take(a) {
            terrain.can_follow(b, a)
          }
      }
    }
  } by {
    fewer_are_ahead(lifecycle, a, b, of_a, of_b)
  }
}
