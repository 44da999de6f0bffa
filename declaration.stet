// The states that an object can be in, and the legal transitions between them.

part proofs/declaration

import graph { Graph }

pub type Lifecycle {
  pub readonly starts: List<Text>,
  // Each state, and the states that can come directly after it.
  successors: Map<Text, List<Text>>,
  pub readonly timing: Timing,
}
  claim @starts.size > 0

pub data Timing {
  // How far the source's clocks can disagree. Two notices' times only give an order if they differ
  // by more than this.
  clock_skew: Duration = 0s,
  // How long an object can go without news before the source should be asked.
  patience: Duration = 15m,
  // The same, for states that need a different time.
  patience_in: Map<Text, Duration> = Map(),
  // States that an object could leave, but in which silence is normal, as "paid" is if it can only
  // lead to "refunded". This stops applying to a tracker that dismisses a notice with only a
  // declared state (see `Tracker.dismiss`).
  resting: List<Text> = [],
}

pub type DeclarationError = no_start | unreachable(Text) | undeclared(Text) | negative_duration

DeclarationError is Shown {
  fn text(self) -> Text {
    match self {
      :no_start => "a lifecycle needs a state to start in"
      :unreachable(state) => "no transitions lead from a start to \"{state}\""
      :undeclared(state) => "the timing names \"{state}\", which isn't a state"
      :negative_duration => "a duration in the timing is negative"
    }
  }
}

// Declares a lifecycle. An object begins in one of `starts`, and each transition is `(from, to)`.
pub fn Lifecycle.new(
  starts: [Text],
  transitions: [(Text, Text)],
  take timing: Timing = Timing {},
) -> Lifecycle fails DeclarationError {
  // The lifecycle is just what was declared.
  claim if succeeds { result.starts == starts and identical(result.timing, timing) }
  claim if succeeds {
    every from: Text {
      every to: Text {
        result.has_transition(from, to) == transitions.has((from, to))
      }
    }
  }

  claim if succeeds {
    every state: Text {
      result.has_state(state) == (starts.has(state) or is_named_in(transitions, state))
    }
  }

  if starts.is_empty() { fail DeclarationError.no_start }

  var successors = Map<Text, List<Text>>()
  for state in starts { successors[state] = [] }

  for done, (from, to) in transitions {
    invariant lists_just(successors, transitions[..done])
    invariant every state: Text {
      successors.has(state) == (starts.has(state) or is_named_in(transitions[..done], state))
    }

    successors.get_or_insert(from, []).push_unique(to)
    if not successors.has(to) { successors[to] = [] }
  }

  durations = timing.patience_in.values() + [timing.patience, timing.clock_skew]
  if durations.any(duration => duration < 0s) { fail DeclarationError.negative_duration }
  for state in timing.patience_in.keys() + timing.resting {
    if not successors.has(state) { fail DeclarationError.undeclared(state) }
  }

  // A state that can't be reached is usually misspelled, and any notice of it would be a conflict.
  lifecycle = Lifecycle { starts, successors, timing }
  reached = lifecycle.reached_from(starts, avoided: none)
  for state, _ in lifecycle.successors {
    if not reached.has(state) { fail DeclarationError.unreachable(state) }
  }

  lifecycle
}

// Whether an object can move directly from one state to the other.
pub fn Lifecycle.allows(self, from: Str, to: Str) -> Bool {
  claim result == @has_transition(from, to)

  @successors.get(from) is some(states) and states.has(to)
}

// The same, for claims, whose texts have no limit on their size.
pub spec fn Lifecycle.has_transition(self, from: Text, to: Text) -> Bool {
  opaque

  @successors.get(from) is some(states) and states.has(to)
}

internal fn Lifecycle.declares(self, state: Str) -> Bool {
  claim result == @has_state(state)

  @successors.has(state)
}

// The same, for claims.
pub spec fn Lifecycle.has_state(self, state: Text) -> Bool { @successors.has(state) }

// Whether no transition leads from this state to another.
pub fn Lifecycle.is_final(self, state: Str) -> Bool {
  claim result == every next: Text { next == state or not @allows(state, next) }

  onward = @next_states(state)
  prove every next in onward { @allows(state, next) }
  onward.all(next => next == state)
}

// The states that can come directly after this one. An undeclared state has none.
internal fn Lifecycle.next_states(self, state: Str) -> List<Text> {
  if @successors.get(state) is some(states) { states } else { [] }
}

// Whether an object can ever return to a state.
internal fn Lifecycle.has_loop(self) -> Bool {
  claim result or every walk: Walk {
    if @is_path(walk.states) { walk.states.all_distinct(state => state) }
  }

  var edges = List<(Int, Int)>()
  for from, next_states in @successors.values() {
    invariant every done in 0..from { @has_edges(edges, done, @successors.values()[done]) }

    for at, next in next_states {
      invariant every done in 0..from { @has_edges(edges, done, @successors.values()[done]) }
      invariant @has_edges(edges, from, next_states[..at])

      edges.push((from, @successors.position(next) else panic("every state is declared")))
    }
  }

  built = Graph.from_edges(@successors.size, edges) else panic("a graph holds 2^30 transitions")
  sorted = built.reverse_toposort() catch _ { return true }
  proof sorted_states_never_repeat(self, edges, sorted.map(node => Int(node)))
  false
}

// These states and all that they lead to, on routes that never touch the avoided state.
internal fn Lifecycle.reached_from(self, states: [Text], avoided: Text?) -> Set<Text> {
  claim every state in states { state == avoided or result.has(state) }
  claim @is_closed(result, avoided)
  claim every to: Text {
    result.has(to) == any from in states { @connects(from, to, avoided) }
  }

  reached = graph.reachable(
    states.filter(state => state != avoided),
    state => @next_states(state).filter(next => next != avoided),
  )

  proof search_is_exact(self, states, avoided, reached)
  reached
}

// Whether no transition leads out of these states, except to the avoided one.
internal spec fn Lifecycle.is_closed(self, states: Set<Text>, avoided: Text?) -> Bool {
  every from: Text {
    every to: Text {
      if states.has(from) and @has_transition(from, to) and to != avoided { states.has(to) }
    }
  }
}

// Whether an object could go through exactly these states, from its beginning.
pub spec fn Lifecycle.is_path(self, path: [Text]) -> Bool {
  path.size > 0
    and @starts.has(path[0])
    and every at in 1..path.size { @has_transition(path[at - 1], path[at]) }
}

// Lets a claim speak of a list of states with no limit on its length.
pub spec data Walk { states: List<Text> }

// Whether each of these states can come directly after the one before, and none is the avoided one.
pub spec fn Lifecycle.is_route(self, route: [Text], avoided: Text?) -> Bool {
  route.size > 0
    and (every state in route { state != avoided })
    and every at in 1..route.size { @has_transition(route[at - 1], route[at]) }
}

// Whether a route goes from one state to the other. It may have no transitions.
pub spec fn Lifecycle.connects(self, from: Text, to: Text, avoided: Text?) -> Bool {
  opaque

  any walk: Walk {
    @is_route(walk.states, avoided)
      and walk.states[0] == from
      and walk.states[walk.states.size - 1] == to
  }
}
