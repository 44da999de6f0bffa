// Why a search finds just the states that some route leads to.

part of declaration

spec fn lists_just(successors: Map<Text, List<Text>>, transitions: [(Text, Text)]) -> Bool {
  every from: Text {
    every to: Text {
      (successors.get(from) is some(states) and states.has(to)) == transitions.has((from, to))
    }
  }
}

spec fn is_named_in(transitions: [(Text, Text)], state: Text) -> Bool {
  any transition in transitions { transition.0 == state or transition.1 == state }
}

internal proof fn route_connects(
  lifecycle: Lifecycle,
  route: [Text],
  avoided: Text?,
  i: Int,
  j: Int,
) {
  require lifecycle.is_route(route, avoided), 0 <= i <= j < route.size
  claim lifecycle.connects(route[i], route[j], avoided)

  walk = Walk { states: route[i..j + 1] }
  prove lifecycle.is_route(walk.states, avoided)
}

internal proof fn routes_join(lifecycle: Lifecycle, a: [Text], b: [Text], avoided: Text?) {
  require lifecycle.is_route(a, avoided), lifecycle.is_route(b, avoided), a[a.size - 1] == b[0]
  claim lifecycle.is_route(a + b[1..], avoided)
}

internal proof fn connections_join(
  lifecycle: Lifecycle,
  a: Text,
  b: Text,
  c: Text,
  avoided: Text?,
) {
  require lifecycle.connects(a, b, avoided), lifecycle.connects(b, c, avoided)
  claim lifecycle.connects(a, c, avoided)

  prove every first: Walk {
    every second: Walk {
      if lifecycle.is_route(first.states, avoided)
          and lifecycle.is_route(second.states, avoided)
          and first.states[first.states.size - 1] == second.states[0] {
        lifecycle.connects(first.states[0], second.states[second.states.size - 1], avoided)
      }
    }
  } by {
    routes_join(lifecycle, first.states, second.states, avoided)
  }
}

// Whether each state that was found is an origin, or comes directly after one found earlier.
spec fn is_search(lifecycle: Lifecycle, origins: [Text], avoided: Text?, found: [Text]) -> Bool {
  every at, state in found {
    state != avoided
      and (origins.has(state)
        or any earlier in 0..at { lifecycle.has_transition(found[earlier], state) })
  }
}

proof fn found_is_connected(
  lifecycle: Lifecycle,
  origins: [Text],
  avoided: Text?,
  found: [Text],
  at: Int,
) {
  require is_search(lifecycle, origins, avoided, found), 0 <= at < found.size
  claim any from in origins { lifecycle.connects(from, found[at], avoided) }
  decreases at

  if origins.has(found[at]) {
    route_connects(lifecycle, [found[at]], avoided, 0, 0)
  } else if found[..at].find_where(state => lifecycle.has_transition(state, found[at]))
      is some(earlier) {
    found_is_connected(lifecycle, origins, avoided, found, earlier)
    route_connects(lifecycle, [found[earlier], found[at]], avoided, 0, 1)
    if origins.first_where(from => lifecycle.connects(from, found[earlier], avoided))
        is some(origin) {
      connections_join(lifecycle, origin, found[earlier], found[at], avoided)
    }
  }
}

proof fn search_is_exact(
  lifecycle: Lifecycle,
  origins: [Text],
  avoided: Text?,
  reached: Set<Text>,
) {
  require is_search(lifecycle, origins, avoided, reached.keys()),
    lifecycle.is_closed(reached, avoided)
  require every state in origins { state == avoided or reached.has(state) }
  claim every to: Text {
    reached.has(to) == any from in origins { lifecycle.connects(from, to, avoided) }
  }

  prove every at, to in reached.keys() {
    any from in origins { lifecycle.connects(from, to, avoided) }
  } by {
    found_is_connected(lifecycle, origins, avoided, reached.keys(), at)
  }
}

// Whether there's an edge from this node to each state's position.
spec fn Lifecycle.has_edges(self, edges: [(Int, Int)], from: Int, states: [Text]) -> Bool {
  every state in states {
    @successors.position(state) is some(to)
      and any edge in edges { edge.0 == from and edge.1 == to }
  }
}

// Where the state first is among the sorted nodes.
spec fn Lifecycle.height(self, sorted: [Int], state: Text) -> Int {
  node = @successors.position(state) else return -1
  sorted.find(node) else -1
}

proof fn heights_fall(lifecycle: Lifecycle, sorted: [Int], path: [Text], i: Int, j: Int) {
  require every at in 1..path.size {
    lifecycle.height(sorted, path[at - 1]) > lifecycle.height(sorted, path[at])
  }

  require 0 <= i < j < path.size
  claim lifecycle.height(sorted, path[i]) > lifecycle.height(sorted, path[j])
  decreases j

  if i < j - 1 { heights_fall(lifecycle, sorted, path, i, j - 1) }
}

proof fn sorted_states_never_repeat(lifecycle: Lifecycle, edges: [(Int, Int)], sorted: [Int]) {
  require every from, states in lifecycle.successors.values() {
    sorted.has(from) and lifecycle.has_edges(edges, from, states)
  }

  require every at, node in sorted {
    every edge in edges {
      edge.0 != node or any earlier in 0..at { sorted[earlier] == edge.1 }
    }
  }

  claim every walk: Walk {
    if lifecycle.is_path(walk.states) { walk.states.all_distinct(state => state) }
  }

  prove every from: Text {
    every to: Text {
      if lifecycle.has_transition(from, to) {
        lifecycle.height(sorted, from) > lifecycle.height(sorted, to)
      }
    }
  }

  prove every walk: Walk {
    every j in 0..walk.states.size {
      every i in 0..j {
        if lifecycle.is_path(walk.states) { walk.states[i] != walk.states[j] }
      }
    }
  } by {
    heights_fall(lifecycle, sorted, walk.states, i, j)
  }
}
