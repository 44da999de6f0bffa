// Follows the shortest legal path that makes some stops in order, and lists its visits.
//
// A long history goes over the same routes again and again, so the path is never built. A state is
// *full* once it has had as many visits as are to be listed, and the first part of a route is
// skipped if it has only full states.

part proofs/tally, proofs/tracing

import ./declaration { Lifecycle, Walk, routes_join }
import ./fitting { Layout, Step, takes }
import ./history { are_made_in_order, has_visit, is_made_before, times_in }

// Says that the object has been in a state at least this many times. It names no notice.
pub data Visit { state: Text, number: Int }

// The most visits to list for each of some states, and for any other.
internal data Limits { by_state: Map<Text, Int> = Map(), others: Int = 0 }

fn Limits.of(self, state: Text) -> Int { @by_state.get(state) else @others }

// The visits on that path, in order, as far as each state's limit. There has to be such a path.
internal fn numbered_visits(lifecycle: Lifecycle, stops: [Step], limits: Limits) -> List<Visit> {
  claim if stops.size > 0 and are_declared(lifecycle, stops) {
    any layout: Layout {
      makes_stops(lifecycle, layout, stops) and lists_visits(result, layout.path, limits)
    }
  }

  var tally = Tally { counts: Map(), visits: [] }, trees = Map<List<Text>, RouteTree>()
  var origins = copy lifecycle.starts
  for done, stop in stops {
    invariant origins == origins_after(lifecycle, stops[..done]), done > 0 or trees.is_empty()
    invariant every roots, known in trees { is_tree(lifecycle, roots, known, tally.counts, limits) }
    invariant if are_declared(lifecycle, stops) {
      tally.has_followed(lifecycle, stops[..done], limits)
    }

    edit tree = trees.get_or_insert_by(origins, () => shortest_routes(lifecycle, origins))
    proof new_tree_is_true(lifecycle, origins, tree, tally.counts, limits)
    route = rest_of_route(tree, stop.previous else stop.state)

    // Only the first route begins with a visit that's still to be counted.
    spec before = tally
    tally.add(route[min(done, 1)..], limits)
    spec arrived = tally
    if stop.previous is not none { tally.add([stop.state], limits) }
    proof additions_join(before, arrived, tally, route[min(done, 1)..], last_move(stop), limits)
    proof tally_follows_route(lifecycle, stops, done, limits, route, before, tally)

    proof trees_stay_true(lifecycle, limits, before.counts, tally.counts)
    proof full_states_can_be_skipped(lifecycle, origins, route, tally.counts, limits)
    skip_full_states(edit tree, route, tally.counts, limits)
    origins = [stop.state]
  }

  tally.visits
}

// The states on that same path, in the order that it first reaches them.
internal fn states_on_path(lifecycle: Lifecycle, stops: [Step]) -> List<Text> {
  claim if stops.size > 0 and are_declared(lifecycle, stops) {
    any layout: Layout {
      makes_stops(lifecycle, layout, stops)
        and reaches_in_order(layout.path, result)
        and every state in layout.path { result.has(state) }
    }
  }

  once = Limits { others: 1 }
  visits = numbered_visits(lifecycle, stops, once)
  states = visits.map(visit => visit.state)
  proof first_visits_give_states(lifecycle, once, visits, states)
  states
}

// The visits so far that are within the limits, and how many of them each state has.
type Tally { counts: Map<Text, Int>, visits: List<Visit> }

fn Tally.add(edit self, states: [Text], limits: Limits) {
  claim @has_added(old self, states, limits), never_fall(old @counts, @counts)

  for done, state in states {
    // Whatever path the tally was of, it's now of that path and the states so far.
    invariant @has_added(old self, states[..done], limits), never_fall(old @counts, @counts)

    spec before = self
    number = (@counts.get(state) else 0) + 1
    if number <= limits.of(state) {
      @counts[state] = number
      @visits.push(Visit { state, number })
    }

    proof state_is_tallied(old self, states, done, limits, before, self, Visit { state, number })
  }
}

// Has each state that some origins lead to, and says how a shortest route from them gets there.
type RouteTree = Map<Text, Approach>

// `skipped` is for an origin, and for a state whose route has only full states after its origin.
type Approach = by_way_of(Text) | skipped

fn shortest_routes(lifecycle: Lifecycle, origins: [Text]) -> RouteTree {
  claim is_new_tree(lifecycle, origins, result)

  var tree: RouteTree = Map()
  for origin in origins { tree[origin] = :skipped }

  nearest_first = lifecycle.reached_from(origins, avoided: none)
  for from in nearest_first {
    invariant is_new_tree(lifecycle, origins, tree)

    for to in lifecycle.next_states(from) {
      if not tree.has(to) { tree[to] = :by_way_of(from) }
    }
  }

  tree
}

// Returns the route to the goal, from the last state on it whose approach is skipped.
fn rest_of_route(tree: RouteTree, goal: Text) -> List<Text> {
  claim is_branch(tree, result) and result[result.size - 1] == goal

  var backward: List<Text> = [goal]
  for _ in 0..tree.size {
    invariant every i in 1..backward.size {
      tree.get(backward[i - 1]) is some(:by_way_of(state)) and state == backward[i]
    }

    match tree.get(backward[backward.size - 1]) else panic("the stops fit a path") {
      :by_way_of(state) => backward.push(state)
      :skipped => return backward.reversed()
    }
  }

  panic("a shortest route has no state twice")
}

// Has the tree skip this one of its routes from now on, as far as the first state that isn't full.
fn skip_full_states(edit tree: RouteTree, route: [Text], counts: Map<Text, Int>, limits: Limits) {
  claim skips_only_full_states(tree, old tree, route, counts, limits)

  for at in 1..route.size {
    invariant skips_only_full_states(tree, old tree, route, counts, limits)
    invariant every done in 1..at { is_full(route[done], counts, limits) }

    if (counts.get(route[at]) else 0) < limits.of(route[at]) { return }
    tree[route[at]] = :skipped
  }
}
