// Follows the shortest legal path that makes some stops in order.
//
// A long history goes over the same routes again and again, so the path is never built. Where only
// first visits matter, no part of a route is followed twice from the same origin.

part proofs/tally, proofs/tracing

import ./declaration { Lifecycle, Walk, routes_join }
import ./fitting { Layout, Step, takes }
import ./history { are_made_in_order, has_visit, is_made_before, times_in }

// The states of that path, in the order that it first reaches them. There has to be such a path.
internal fn states_on_path(lifecycle: Lifecycle, stops: [Step]) -> List<Text> {
  claim if stops.size > 0 and are_declared(lifecycle, stops) {
    any layout: Layout {
      makes_stops(lifecycle, layout, stops)
        and reaches_in_order(layout.path, result)
        and every state in layout.path { result.has(state) }
    }
  }

  var visited = Set<Text>(), trees = Map<List<Text>, RouteTree>()
  var origins = copy lifecycle.starts
  for done, stop in stops {
    invariant origins == origins_after(lifecycle, stops[..done])
    invariant every roots, tree in trees { is_tree(lifecycle, roots, tree, visited.keys()) }
    invariant if are_declared(lifecycle, stops) {
      is_traced(lifecycle, stops[..done], visited.keys())
    }

    spec before = visited.keys()
    if not trees.has(origins) { trees[origins] = shortest_routes(lifecycle, origins) }
    route = new_part_of_route(trees[origins], stop.previous else stop.state)
    proof route_is_traced(lifecycle, stops, done, trees[origins], before, route)
    proof trees_stay_true(lifecycle, origins, before, route, with_new(before, route + [stop.state]))
    follow(edit trees[origins], edit visited, route)
    visited.add(stop.state)
    prove visited.keys() == with_new(before, route + [stop.state])
    origins = [stop.state]
  }

  prove stops[..stops.size] == stops
  proof trace_is_in_order(lifecycle, stops, visited.keys())
  visited.into_list()
}

// Says that the object has been in a state at least this many times. It names no notice.
pub data Visit { state: Text, number: Int }

// The visits on that same path, in order, as far as each state's limit. Other states are left out.
internal fn numbered_visits(
  lifecycle: Lifecycle,
  stops: [Step],
  limits: Map<Text, Int>,
) -> List<Visit> {
  claim if stops.size > 0 and are_declared(lifecycle, stops) {
    any layout: Layout {
      makes_stops(lifecycle, layout, stops) and lists_visits(result, layout.path, limits)
    }
  }

  var tally = Tally { counts: Map(), visits: [] }, trees = Map<List<Text>, RouteTree>()
  var origins = copy lifecycle.starts
  for done, stop in stops {
    invariant origins == origins_after(lifecycle, stops[..done])
    invariant every roots, tree in trees { is_new_tree(lifecycle, roots, tree) }
    invariant if are_declared(lifecycle, stops) {
      tally.has_followed(lifecycle, stops[..done], limits)
    }

    if not trees.has(origins) { trees[origins] = shortest_routes(lifecycle, origins) }
    var route = new_part_of_route(trees[origins], stop.previous else stop.state)
    if stop.previous is not none { route.push(stop.state) }

    // Each route but the first begins with the visit that the one before it ended with.
    spec before = tally
    tally.add(route[min(done, 1)..], limits)
    proof tally_follows_route(lifecycle, stops, done, limits, before, route, tally)
    origins = [stop.state]
  }

  tally.visits
}

type Tally { counts: Map<Text, Int>, visits: List<Visit> }

fn Tally.add(edit self, states: [Text], limits: Map<Text, Int>) {
  claim @has_added(old self, states, limits)

  for done, state in states {
    // Whatever path the tally was of, it's now of that path and the states so far.
    invariant @has_added(old self, states[..done], limits)

    spec before = self
    number = (@counts.get(state) else 0) + 1
    @counts[state] = number
    if limits.get(state) is some(limit) and number <= limit {
      @visits.push(Visit { state, number })
    }

    proof state_is_tallied(old self, states, done, limits, before, self, Visit { state, number })
  }
}

// Has each state that some origins lead to, and says how a shortest route from them gets there.
type RouteTree = Map<Text, Approach>

// `known` is for an origin, and for a state whose route has been followed.
type Approach = by_way_of(Text) | known

fn shortest_routes(lifecycle: Lifecycle, origins: [Text]) -> RouteTree {
  claim is_new_tree(lifecycle, origins, result)
  claim every visited: Walk { is_tree(lifecycle, origins, result, visited.states) } by {
    new_tree_is_true(lifecycle, origins, result, visited.states)
  }

  var tree: RouteTree = Map()
  for origin in origins { tree[origin] = :known }

  nearest_first = lifecycle.reached_from(origins, avoided: none)
  for from in nearest_first {
    invariant is_new_tree(lifecycle, origins, tree)

    for to in lifecycle.next_states(from) {
      if not tree.has(to) { tree[to] = :by_way_of(from) }
    }
  }

  tree
}

// Returns the route to the goal, from the last state on it whose approach is known.
fn new_part_of_route(tree: RouteTree, goal: Text) -> List<Text> {
  claim is_branch(tree, result) and result[result.size - 1] == goal

  var backward: List<Text> = [goal]
  for _ in 0..tree.size {
    invariant every i in 1..backward.size {
      tree.get(backward[i - 1]) is some(:by_way_of(state)) and state == backward[i]
    }

    match tree.get(backward[backward.size - 1]) else panic("the stops fit a path") {
      :by_way_of(state) => backward.push(state)
      :known => return backward.reversed()
    }
  }

  panic("a shortest route has no state twice")
}

fn follow(edit tree: RouteTree, edit visited: Set<Text>, route: [Text]) {
  claim visited.keys() == with_new((old visited).keys(), route)
  claim every state, approach in tree {
    (old tree).get(state) == approach or (route.has(state) and approach is :known)
  }

  for state in route {
    visited.add(state)
    tree[state] = :known
  }
}
