// Follows the shortest legal path that makes some visits in order.
//
// A long history goes over the same routes again and again. Only first visits matter, so the path
// is never built, and no part of a route is followed twice from the same origin.

import ./declaration { Lifecycle }
import ./fitting { Step }

// The states of that path, in the order that it first reaches them. There has to be such a path.
internal fn first_visits(lifecycle: Lifecycle, visits: [Step]) -> List<Text> {
  var visited = Set<Text>(), trees = Map<List<Text>, RouteTree>()
  var origins = copy lifecycle.starts
  for visit in visits {
    edit tree = trees.get_or_insert_by(origins, () => shortest_routes(lifecycle, origins))
    visited.extend(follow(edit tree, visit.previous else visit.state))
    visited.add(visit.state)
    origins = [visit.state]
  }

  visited.into_list()
}

// For each state that some origins lead to, the one before it on a shortest route from them. That's
// none for an origin, and for a state whose route has been followed.
type RouteTree = Map<Text, Text?>

fn shortest_routes(lifecycle: Lifecycle, origins: [Text]) -> RouteTree {
  var tree: RouteTree = Map()
  for origin in origins { tree[origin] = none }

  nearest_first = lifecycle.reached_from(origins, avoided: none)
  for from in nearest_first {
    for to in lifecycle.next_states(from) {
      if not tree.has(to) { tree[to] = from }
    }
  }

  tree
}

// Returns the route to the goal, from where it leaves those that have been followed.
fn follow(edit tree: RouteTree, goal: Text) -> List<Text> {
  var backward: List<Text> = [goal]
  loop {
    edit before = tree.get(backward[backward.size - 1]) else panic("the visits fit a path")
    state = before.take() else return backward.reversed()
    backward.push(state)
  }
}
