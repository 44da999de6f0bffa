// Why the numbered visits are those of a real path, though that path is never built.

part of tracing

// Whether these are just the path's visits that are within the limits, in its order.
internal spec fn lists_visits(visits: [Visit], path: [Text], limits: Map<Text, Int>) -> Bool {
  are_made_in_order(path, visits) and every visit: Visit {
    visits.has(visit)
      == (has_visit(path, visit) and visit.number <= (limits.get(visit.state) else 0))
  }
}

spec fn Tally.is_of(self, path: [Text], limits: Map<Text, Int>) -> Bool {
  opaque

  lists_visits(@visits, path, limits)
    and every state: Text { (@counts.get(state) else 0) == times_in(path, state) }
}

spec fn Tally.has_added(self, before: Tally, states: [Text], limits: Map<Text, Int>) -> Bool {
  every walk: Walk {
    if before.is_of(walk.states, limits) { @is_of(walk.states + states, limits) }
  }
}

// Whether `after` has counted this visit, which is the next one to its state.
spec fn counts_one_more(before: Tally, after: Tally, visit: Visit, limits: Map<Text, Int>) -> Bool {
  is_listed = limits.get(visit.state) is some(limit) and visit.number <= limit
  visit.number == (before.counts.get(visit.state) else 0) + 1
    and after.visits == (if is_listed { before.visits + [visit] } else { before.visits })
    and every state: Text {
      after.counts.get(state)
        == if state == visit.state { visit.number } else { before.counts.get(state) }
    }
}

proof fn order_is_kept(path: [Text], state: Text, first: Visit, second: Visit) {
  require is_made_before(path, first, second)
  claim is_made_before(path + [state], first, second)
}

proof fn visit_is_tallied(
  path: [Text],
  limits: Map<Text, Int>,
  before: Tally,
  after: Tally,
  visit: Visit,
) {
  spec longer = path + [visit.state]

  require before.is_of(path, limits), counts_one_more(before, after, visit, limits)

  claim after.is_of(longer, limits)

  prove every j in 0..before.visits.size {
    every i in 0..j { is_made_before(longer, before.visits[i], before.visits[j]) }
  } by {
    order_is_kept(path, visit.state, before.visits[i], before.visits[j])
  }

  prove longer[..path.size] == path
}

proof fn state_is_tallied(
  first: Tally,
  states: [Text],
  done: Int,
  limits: Map<Text, Int>,
  before: Tally,
  after: Tally,
  visit: Visit,
) {
  require 0 <= done < states.size, visit.state == states[done]
  require before.has_added(first, states[..done], limits)
  require counts_one_more(before, after, visit, limits)
  claim after.has_added(first, states[..done + 1], limits)

  prove every walk: Walk {
    if first.is_of(walk.states, limits) { after.is_of(walk.states + states[..done + 1], limits) }
  } by {
    visit_is_tallied(walk.states + states[..done], limits, before, after, visit)
  }
}

// Whether the layout's path makes these stops, and ends at the last of them.
spec fn stops_at(lifecycle: Lifecycle, layout: Layout, stops: [Step]) -> Bool {
  last = stops.last() else return layout.path.is_empty() and layout.positions.is_empty()
  makes_stops(lifecycle, layout, stops) and layout.path.last() == last.state
}

spec fn Tally.has_followed(
  self,
  lifecycle: Lifecycle,
  stops: [Step],
  limits: Map<Text, Int>,
) -> Bool {
  opaque

  any layout: Layout {
    stops_at(lifecycle, layout, stops) and @is_of(layout.path, limits)
  }
}

spec fn is_way_to(lifecycle: Lifecycle, origins: [Text], route: [Text], stop: Step) -> Bool {
  lifecycle.is_route(route, none) and origins.has(route[0]) and takes(route, route.size - 1, stop)
}

proof fn route_makes_stop(
  lifecycle: Lifecycle,
  layout: Layout,
  stops: [Step],
  stop: Step,
  route: [Text],
  longer: Layout,
) {
  require stops_at(lifecycle, layout, stops)
  require is_way_to(lifecycle, origins_after(lifecycle, stops), route, stop)
  require longer.path == layout.path + route[min(stops.size, 1)..]
  require longer.positions == layout.positions + [longer.path.size - 1]
  claim stops_at(lifecycle, longer, stops + [stop])
}

proof fn tally_follows_route(
  lifecycle: Lifecycle,
  stops: [Step],
  done: Int,
  limits: Map<Text, Int>,
  before: Tally,
  route: [Text],
  after: Tally,
) {
  require 0 <= done < stops.size, route.size > 0
  require after.has_added(before, route[min(done, 1)..], limits)
  require if are_declared(lifecycle, stops) {
    before.has_followed(lifecycle, stops[..done], limits)
      and is_way_to(lifecycle, origins_after(lifecycle, stops[..done]), route, stops[done])
  }

  claim if are_declared(lifecycle, stops) {
    after.has_followed(lifecycle, stops[..done + 1], limits)
  }

  if not are_declared(lifecycle, stops) { return }
  prove every layout: Layout {
    if stops_at(lifecycle, layout, stops[..done]) and before.is_of(layout.path, limits) {
      after.has_followed(lifecycle, stops[..done + 1], limits)
    }
  } by {
    walk = Walk { states: layout.path }
    path = walk.states + route[min(done, 1)..]
    longer = Layout { path, positions: layout.positions + [path.size - 1] }
    route_makes_stop(lifecycle, layout, stops[..done], stops[done], route, longer)
  }
}
