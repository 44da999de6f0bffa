// Why the listed visits are those of a real path, though that path is never built. The part of a
// route that's skipped has only full states, which add nothing to the list.

part of tracing

internal spec fn are_declared(lifecycle: Lifecycle, steps: [Step]) -> Bool {
  every step in steps {
    if step.previous is some(previous) { lifecycle.has_transition(previous, step.state) }
  }
}

// Whether the layout's path is legal, and makes these stops in order at its positions.
internal spec fn makes_stops(lifecycle: Lifecycle, layout: Layout, stops: [Step]) -> Bool {
  opaque

  lifecycle.is_path(layout.path)
    and layout.positions.size == stops.size
    and every j, at in layout.positions {
      takes(layout.path, at, stops[j]) and every i in 0..j { layout.positions[i] <= at }
    }
}

// Whether the path's first visits to these states come in this order.
internal spec fn reaches_in_order(path: [Text], states: [Text]) -> Bool {
  every j in 0..states.size {
    every i in 0..j {
      path.find(states[i]) is some(first)
        and path.find(states[j]) is some(second)
        and first < second
    }
  }
}

spec fn origins_after(lifecycle: Lifecycle, stops: [Step]) -> List<Text> {
  if stops.last() is some(last) { [last.state] } else { lifecycle.starts }
}

spec fn is_leg(lifecycle: Lifecycle, origins: [Text], route: [Text], goal: Text) -> Bool {
  lifecycle.is_route(route, none) and origins.has(route[0]) and route[route.size - 1] == goal
}

// Whether a route from one of the origins gets to the goal, with only full states after that
// origin.
spec fn can_skip_to(
  lifecycle: Lifecycle,
  origins: [Text],
  goal: Text,
  counts: Map<Text, Int>,
  limits: Limits,
) -> Bool {
  opaque

  any walk: Walk {
    is_leg(lifecycle, origins, walk.states, goal) and are_full(walk.states[1..], counts, limits)
  }
}

spec fn is_tree(
  lifecycle: Lifecycle,
  origins: [Text],
  tree: RouteTree,
  counts: Map<Text, Int>,
  limits: Limits,
) -> Bool {
  every state, approach in tree {
    match approach {
      :by_way_of(from) => lifecycle.has_transition(from, state)
      :skipped => can_skip_to(lifecycle, origins, state, counts, limits)
    }
  }
}

spec fn is_new_tree(lifecycle: Lifecycle, origins: [Text], tree: RouteTree) -> Bool {
  every state, approach in tree {
    match approach {
      :by_way_of(from) => lifecycle.has_transition(from, state)
      :skipped => origins.has(state)
    }
  }
}

spec fn is_branch(tree: RouteTree, route: [Text]) -> Bool {
  route.size > 0 and tree.get(route[0]) is some(:skipped) and every at in 1..route.size {
    tree.get(route[at]) is some(:by_way_of(from)) and from == route[at - 1]
  }
}

// Whether the tree only differs by skipping to states that the route reaches through full ones.
spec fn skips_only_full_states(
  tree: RouteTree,
  before: RouteTree,
  route: [Text],
  counts: Map<Text, Int>,
  limits: Limits,
) -> Bool {
  every state, approach in tree {
    before.get(state) == approach
      or (approach is :skipped and any end in 1..route.size {
        route[end] == state and are_full(route[1..end + 1], counts, limits)
      })
  }
}

proof fn new_tree_is_true(
  lifecycle: Lifecycle,
  origins: [Text],
  tree: RouteTree,
  counts: Map<Text, Int>,
  limits: Limits,
) {
  claim if is_new_tree(lifecycle, origins, tree) {
    is_tree(lifecycle, origins, tree, counts, limits)
  }

  prove every origin in origins { can_skip_to(lifecycle, origins, origin, counts, limits) } by {
    walk = Walk { states: [origin] }
    prove is_leg(lifecycle, origins, walk.states, origin)
  }
}

// A full state stays full, so what could be skipped still can.
proof fn trees_stay_true(
  lifecycle: Lifecycle,
  limits: Limits,
  before: Map<Text, Int>,
  after: Map<Text, Int>,
) {
  require never_fall(before, after)
  claim every origins: List<Text> {
    every state: Text {
      if can_skip_to(lifecycle, origins, state, before, limits) {
        can_skip_to(lifecycle, origins, state, after, limits)
      }
    }
  }
}

proof fn full_states_can_be_skipped(
  lifecycle: Lifecycle,
  origins: [Text],
  route: [Text],
  counts: Map<Text, Int>,
  limits: Limits,
) {
  require lifecycle.is_route(route, none), can_skip_to(lifecycle, origins, route[0], counts, limits)
  claim every end in 1..route.size {
    if are_full(route[1..end + 1], counts, limits) {
      can_skip_to(lifecycle, origins, route[end], counts, limits)
    }
  }

  prove every end in 1..route.size {
    every walk: Walk {
      if is_leg(lifecycle, origins, walk.states, route[0])
          and are_full(walk.states[1..], counts, limits)
          and are_full(route[1..end + 1], counts, limits) {
        can_skip_to(lifecycle, origins, route[end], counts, limits)
      }
    }
  } by {
    routes_join(lifecycle, walk.states, route[..end + 1], none)
  }
}

// Whether the layout's path makes these stops, and ends at the last of them.
spec fn stops_at(lifecycle: Lifecycle, layout: Layout, stops: [Step]) -> Bool {
  last = stops.last() else return layout.path.is_empty() and layout.positions.is_empty()
  makes_stops(lifecycle, layout, stops) and layout.path.last() == last.state
}

spec fn Tally.has_followed(self, lifecycle: Lifecycle, stops: [Step], limits: Limits) -> Bool {
  opaque

  any layout: Layout {
    stops_at(lifecycle, layout, stops) and @is_of(layout.path, limits)
  }
}

spec fn is_way_to(lifecycle: Lifecycle, origins: [Text], route: [Text], stop: Step) -> Bool {
  lifecycle.is_route(route, none) and origins.has(route[0]) and takes(route, route.size - 1, stop)
}

proof fn route_makes_stop(
  lifecycle: Lifecycle,
  layout: Layout,
  stops: [Step],
  stop: Step,
  route: [Text],
  longer: Layout,
) {
  require stops_at(lifecycle, layout, stops)
  require is_way_to(lifecycle, origins_after(lifecycle, stops), route, stop)
  require longer.path == layout.path + route[min(stops.size, 1)..]
  require longer.positions == layout.positions + [longer.path.size - 1]
  claim stops_at(lifecycle, longer, stops + [stop])
}

// A stop's route ends at its previous state, if it has one, and then this is still to come.
spec fn last_move(stop: Step) -> List<Text> {
  if stop.previous is none { [] } else { [stop.state] }
}

proof fn tally_follows_route(
  lifecycle: Lifecycle,
  stops: [Step],
  done: Int,
  limits: Limits,
  route: [Text],
  before: Tally,
  after: Tally,
) {
  require 0 <= done < stops.size

  spec stop = stops[done]
  spec origins = origins_after(lifecycle, stops[..done])

  require lifecycle.is_route(route, none), route[route.size - 1] == (stop.previous else stop.state)
  require can_skip_to(lifecycle, origins, route[0], before.counts, limits)
  require done > 0 or origins.has(route[0])
  require after.has_added(before, route[min(done, 1)..] + last_move(stop), limits)
  require if are_declared(lifecycle, stops) {
    before.has_followed(lifecycle, stops[..done], limits)
  }

  claim if are_declared(lifecycle, stops) {
    after.has_followed(lifecycle, stops[..done + 1], limits)
  }

  if not are_declared(lifecycle, stops) { return }
  prove every layout: Layout {
    every leg: Walk {
      if stops_at(lifecycle, layout, stops[..done])
          and before.is_of(layout.path, limits)
          and is_leg(lifecycle, origins, leg.states, route[0])
          and are_full(leg.states[1..], before.counts, limits) {
        after.has_followed(lifecycle, stops[..done] + [stop], limits)
      }
    }
  } by {
    skipped = if done == 0 { route[..1] } else { leg.states[..] }
    tally_makes_stop(lifecycle, layout, stops[..done], stop, limits, skipped, route, before, after)
  }
}

// The path goes on from the layout's, along the part that was skipped and then along the route.
proof fn tally_makes_stop(
  lifecycle: Lifecycle,
  layout: Layout,
  stops: [Step],
  stop: Step,
  limits: Limits,
  skipped: [Text],
  route: [Text],
  before: Tally,
  after: Tally,
) {
  require stops_at(lifecycle, layout, stops), before.is_of(layout.path, limits)
  require lifecycle.is_route(route, none), route[route.size - 1] == (stop.previous else stop.state)
  require is_leg(lifecycle, origins_after(lifecycle, stops), skipped, route[0])
  require are_full(skipped[1..], before.counts, limits), stops.size > 0 or skipped.size == 1
  require after.has_added(before, route[min(stops.size, 1)..] + last_move(stop), limits)
  require are_declared(lifecycle, [stop])
  claim after.has_followed(lifecycle, stops + [stop], limits)

  whole = skipped + route[1..] + last_move(stop)
  full_states_add_nothing(before, layout.path, skipped[1..], limits)
  so_far = Walk { states: layout.path + skipped[1..] }
  path = so_far.states + (route[min(stops.size, 1)..] + last_move(stop))

  longer = Layout { path, positions: layout.positions + [path.size - 1] }
  route_makes_stop(lifecycle, layout, stops, stop, whole, longer)
}

proof fn first_visits_give_states(
  lifecycle: Lifecycle,
  once: Limits,
  visits: [Visit],
  states: [Text],
) {
  require every state: Text { limit_for(state, once) == 1 }
  require states == visits.map(visit => visit.state)
  claim every layout: Layout {
    if lifecycle.is_path(layout.path) and lists_visits(visits, layout.path, once) {
      reaches_in_order(layout.path, states) and every state in layout.path { states.has(state) }
    }
  } by {
    path = layout.path
    prove every state in path { states.has(state) } by {
      prove visits.has(Visit { state, number: 1 })
    }

    prove every j in 0..visits.size {
      every i in 0..j {
        path.find(states[i]) is some(first)
          and path.find(states[j]) is some(second)
          and first < second
      }
    } by {
      first_visit_is_found_first(path, visits[i], visits[j])
    }
  }
}

proof fn first_visit_is_found_first(path: [Text], first: Visit, second: Visit) {
  require is_made_before(path, first, second), second.number == 1, path.has(second.state)
  claim path.find(first.state) is some(a) and path.find(second.state) is some(b) and a < b
}
