// Why the states are listed as a real path first reaches them, though that path is never built. The
// part of a route that's skipped has only states that are listed already.

part of tracing

internal spec fn are_declared(lifecycle: Lifecycle, steps: [Step]) -> Bool {
  every step in steps {
    if step.previous is some(previous) { lifecycle.has_transition(previous, step.state) }
  }
}

// Whether the layout's path is legal, and makes these stops in order at its positions.
internal spec fn makes_stops(lifecycle: Lifecycle, layout: Layout, stops: [Step]) -> Bool {
  opaque

  lifecycle.is_path(layout.path)
    and layout.positions.size == stops.size
    and every j, at in layout.positions {
      takes(layout.path, at, stops[j]) and every i in 0..j { layout.positions[i] <= at }
    }
}

// Whether the path's first visits to these states come in this order.
internal spec fn reaches_in_order(path: [Text], states: [Text]) -> Bool {
  every j in 0..states.size {
    every i in 0..j {
      path.find(states[i]) is some(first)
        and path.find(states[j]) is some(second)
        and first < second
    }
  }
}

// The list, and then the route's other states, in the order that it first reaches them.
spec fn with_new(listed: [Text], route: [Text]) -> List<Text> {
  claim every state in result { listed.has(state) or route.has(state) }
  claim every state in listed { result.has(state) }
  claim every state in route { result.has(state) }

  last = route.last() else return listed
  earlier = with_new(listed, route[..route.size - 1])
  if earlier.has(last) { earlier } else { earlier + [last] }
}

proof fn listed_states_are_skipped(listed: [Text], route: [Text], count: Int) {
  require 0 <= count <= route.size, every at in 0..count { listed.has(route[at]) }
  claim with_new(listed, route) == with_new(listed, route[count..])
  decreases route.size

  if route.is_empty() { return }
  listed_states_are_skipped(listed, route[..route.size - 1], min(count, route.size - 1))
}

proof fn new_states_are_in_order(path: [Text]) {
  claim reaches_in_order(path, with_new([], path))
  decreases path.size

  if path.is_empty() { return }
  new_states_are_in_order(path[..path.size - 1])
}

spec fn origins_after(lifecycle: Lifecycle, stops: [Step]) -> List<Text> {
  if stops.last() is some(last) { [last.state] } else { lifecycle.starts }
}

spec fn is_trace(lifecycle: Lifecycle, layout: Layout, stops: [Step], listed: [Text]) -> Bool {
  listed == with_new([], layout.path)
    and if stops.last() is some(last) {
      makes_stops(lifecycle, layout, stops) and layout.path.last() == last.state
    } else {
      layout.path.is_empty() and layout.positions.is_empty()
    }
}

// Whether these are the states of a path that makes the stops, and ends at the last of them.
spec fn is_traced(lifecycle: Lifecycle, stops: [Step], listed: [Text]) -> Bool {
  opaque

  if stops.is_empty() { return listed.is_empty() }
  any layout: Layout { is_trace(lifecycle, layout, stops, listed) }
}

proof fn trace_is_in_order(lifecycle: Lifecycle, stops: [Step], listed: [Text]) {
  claim if stops.size > 0 and is_traced(lifecycle, stops, listed) {
    any layout: Layout {
      makes_stops(lifecycle, layout, stops)
        and reaches_in_order(layout.path, listed)
        and every state in layout.path { listed.has(state) }
    }
  }

  prove every layout: Layout {
    if is_trace(lifecycle, layout, stops, listed) { reaches_in_order(layout.path, listed) }
  } by {
    new_states_are_in_order(layout.path)
  }
}

spec fn is_leg(lifecycle: Lifecycle, origins: [Text], route: [Text], goal: Text) -> Bool {
  lifecycle.is_route(route, none) and origins.has(route[0]) and route[route.size - 1] == goal
}

// Whether a route from one of the origins gets to the goal by way of listed states.
spec fn is_known(lifecycle: Lifecycle, origins: [Text], goal: Text, listed: [Text]) -> Bool {
  opaque

  any walk: Walk {
    is_leg(lifecycle, origins, walk.states, goal)
      and every at in 0..walk.states.size - 1 { listed.has(walk.states[at]) }
  }
}

spec fn is_tree(lifecycle: Lifecycle, origins: [Text], tree: RouteTree, listed: [Text]) -> Bool {
  every state, approach in tree {
    match approach {
      :by_way_of(from) => lifecycle.has_transition(from, state)
      :known => is_known(lifecycle, origins, state, listed)
    }
  }
}

spec fn is_new_tree(lifecycle: Lifecycle, origins: [Text], tree: RouteTree) -> Bool {
  every state, approach in tree {
    match approach {
      :by_way_of(from) => lifecycle.has_transition(from, state)
      :known => origins.has(state)
    }
  }
}

proof fn new_tree_is_true(lifecycle: Lifecycle, origins: [Text], tree: RouteTree, listed: [Text]) {
  require is_new_tree(lifecycle, origins, tree)
  claim is_tree(lifecycle, origins, tree, listed)

  prove every origin in origins { is_known(lifecycle, origins, origin, listed) } by {
    walk = Walk { states: [origin] }
    prove is_leg(lifecycle, origins, walk.states, origin)
  }
}

spec fn is_branch(tree: RouteTree, route: [Text]) -> Bool {
  route.size > 0 and tree.get(route[0]) is some(:known) and every at in 1..route.size {
    tree.get(route[at]) is some(:by_way_of(from)) and from == route[at - 1]
  }
}

// Whether the route carries on from a state that's known.
spec fn is_onward(lifecycle: Lifecycle, origins: [Text], route: [Text], listed: [Text]) -> Bool {
  lifecycle.is_route(route, none) and is_known(lifecycle, origins, route[0], listed)
}

// Once a route's states are listed they're all known, as is any state that was known before.
proof fn trees_stay_true(
  lifecycle: Lifecycle,
  origins: [Text],
  before: [Text],
  route: [Text],
  after: [Text],
) {
  require is_onward(lifecycle, origins, route, before)
  require every state in before { after.has(state) }, every state in route { after.has(state) }
  claim every state in route { is_known(lifecycle, origins, state, after) }
  claim every roots: List<Text> {
    every state: Text {
      if is_known(lifecycle, roots, state, before) { is_known(lifecycle, roots, state, after) }
    }
  }

  prove every end, state in route {
    every walk: Walk {
      if is_leg(lifecycle, origins, walk.states, route[0])
          and every at in 0..walk.states.size - 1 { before.has(walk.states[at]) } {
        is_known(lifecycle, origins, state, after)
      }
    }
  } by {
    routes_join(lifecycle, walk.states, route[..end + 1], none)
    longer = Walk { states: walk.states + route[..end + 1][1..] }
    prove every passed in longer.states { after.has(passed) }
  }
}

proof fn route_is_traced(
  lifecycle: Lifecycle,
  stops: [Step],
  done: Int,
  tree: RouteTree,
  listed: [Text],
  route: [Text],
) {
  require 0 <= done < stops.size

  spec stop = stops[done]
  spec origins = origins_after(lifecycle, stops[..done])
  spec after = with_new(listed, route + [stop.state])

  require is_tree(lifecycle, origins, tree, listed), is_branch(tree, route)
  require route[route.size - 1] == (stop.previous else stop.state)

  claim is_onward(lifecycle, origins, route, listed)
  claim if are_declared(lifecycle, stops) and is_traced(lifecycle, stops[..done], listed) {
    is_traced(lifecycle, stops[..done + 1], after)
  }

  if not are_declared(lifecycle, stops) or not is_traced(lifecycle, stops[..done], listed) {
    return
  }

  whole_leg_exists(lifecycle, origins, listed, route)
  prove every layout: Layout {
    every leg: Walk {
      if is_trace(lifecycle, layout, stops[..done], listed)
          and is_leg(lifecycle, origins, leg.states, route[route.size - 1])
          and with_new(listed, leg.states) == with_new(listed, route) {
        is_traced(lifecycle, stops[..done + 1], after)
      }
    }
  } by {
    path = if done == 0 { leg.states } else { layout.path + leg.states[1..] }
    leg_extends_path(lifecycle, layout, stops[..done], listed, leg.states, path)
    stop_is_traced(lifecycle, layout, stops[..done], stop, path)
  }
}

proof fn whole_leg_exists(lifecycle: Lifecycle, origins: [Text], listed: [Text], route: [Text]) {
  require is_onward(lifecycle, origins, route, listed)
  claim any leg: Walk {
    is_leg(lifecycle, origins, leg.states, route[route.size - 1])
      and with_new(listed, leg.states) == with_new(listed, route)
  }

  prove every walk: Walk {
    if is_leg(lifecycle, origins, walk.states, route[0])
        and every at in 0..walk.states.size - 1 { listed.has(walk.states[at]) } {
      any leg: Walk {
        is_leg(lifecycle, origins, leg.states, route[route.size - 1])
          and with_new(listed, leg.states) == with_new(listed, route)
      }
    }
  } by {
    whole = Walk { states: walk.states + route[1..] }
    listed_states_are_skipped(listed, whole.states, walk.states.size - 1)
  }
}

proof fn leg_extends_path(
  lifecycle: Lifecycle,
  layout: Layout,
  stops: [Step],
  listed: [Text],
  leg: [Text],
  path: [Text],
) {
  require is_trace(lifecycle, layout, stops, listed)
  require lifecycle.is_route(leg, none), origins_after(lifecycle, stops).has(leg[0])
  require path == if stops.is_empty() { leg } else { layout.path + leg[1..] }
  claim lifecycle.is_path(path) and layout.path.is_prefix_of(path) and path.last() == leg.last()
  claim with_new([], path) == with_new(listed, leg)
}

// The path has gone on from the layout's, as far as the stop or its previous state.
proof fn stop_is_traced(
  lifecycle: Lifecycle,
  layout: Layout,
  stops: [Step],
  stop: Step,
  path: [Text],
) {
  require makes_stops(lifecycle, layout, stops)
    or (stops.is_empty() and layout.positions.is_empty())
  require lifecycle.is_path(path), layout.path.is_prefix_of(path)
  require path.last() == (stop.previous else stop.state), are_declared(lifecycle, [stop])
  claim is_traced(lifecycle, stops + [stop], with_new(with_new([], path), [stop.state]))

  whole = if stop.previous is none { path } else { path + [stop.state] }
  longer = Layout { path: whole, positions: layout.positions + [whole.size - 1] }
  prove makes_stops(lifecycle, longer, stops + [stop])
}
