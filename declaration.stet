// The states that an object can be in, and the legal transitions between them.

import graph

pub type Lifecycle {
  pub readonly starts: List<Text>,
  // Each state, and the states that can come directly after it.
  successors: Map<Text, List<Text>>,
  pub readonly timing: Timing,
}

pub data Timing {
  // How far the source's clocks can disagree. Two notices' times only give an order if they differ
  // by more than this.
  clock_skew: Duration = 0s,
  // How long an object can go without news before the source should be asked.
  patience: Duration = 15m,
  // The same, for states that need a different time.
  patience_in: Map<Text, Duration> = Map(),
  // States that an object could leave, but in which silence is normal, as "paid" is if it can only
  // lead to "refunded".
  resting: List<Text> = [],
}

pub type DeclarationError = no_start | unreachable(Text) | undeclared(Text) | negative_duration

DeclarationError is Shown {
  fn text(self) -> Text {
    match self {
      :no_start => "a lifecycle needs a state to start in"
      :unreachable(state) => "no transitions lead from a start to \"{state}\""
      :undeclared(state) => "the timing names \"{state}\", which isn't a state"
      :negative_duration => "a duration in the timing is negative"
    }
  }
}

// Declares a lifecycle. An object begins in one of `starts`, and each transition is `(from, to)`.
pub fn Lifecycle.new(
  starts: [Text],
  transitions: [(Text, Text)],
  take timing: Timing = Timing {},
) -> Lifecycle fails DeclarationError {
  if starts.is_empty() { fail DeclarationError.no_start }

  var successors = Map<Text, List<Text>>()
  for state in starts { successors[state] = [] }
  for (from, to) in transitions {
    successors.get_or_insert(from, []).push_unique(to)
    if not successors.has(to) { successors[to] = [] }
  }

  durations = timing.patience_in.values() + [timing.patience, timing.clock_skew]
  if durations.any(duration => duration < 0s) { fail DeclarationError.negative_duration }
  for state in timing.patience_in.keys() + timing.resting {
    if not successors.has(state) { fail DeclarationError.undeclared(state) }
  }

  // A state that can't be reached is usually misspelled, and any notice of it would be a conflict.
  lifecycle = Lifecycle { starts, successors, timing }
  reached = lifecycle.reached_from(starts, avoided: none)
  for state, _ in lifecycle.successors {
    if not reached.has(state) { fail DeclarationError.unreachable(state) }
  }

  lifecycle
}

// Whether an object can move directly from one state to the other.
pub fn Lifecycle.allows(self, from: Str, to: Str) -> Bool {
  @successors.get(from) is some(states) and states.has(to)
}

// Whether no transition leads from this state to another.
pub fn Lifecycle.is_final(self, state: Str) -> Bool {
  @next_states(state).all(next => next == state)
}

// The states that can come directly after this one. An undeclared state has none.
internal fn Lifecycle.next_states(self, state: Str) -> List<Text> {
  if @successors.get(state) is some(states) { states } else { [] }
}

// These states and all that they lead to, on routes that never touch the avoided state.
internal fn Lifecycle.reached_from(self, states: [Text], avoided: Text?) -> Set<Text> {
  claim every state in states { state == avoided or result.has(state) }
  claim @is_closed(result, avoided)

  graph.reachable(
    states.filter(state => state != avoided),
    state => @next_states(state).filter(next => next != avoided),
  )
}

// Whether no transition leads out of these states, except to the avoided one.
internal spec fn Lifecycle.is_closed(self, states: Set<Text>, avoided: Text?) -> Bool {
  every from: Text {
    every to: Text {
      if states.has(from) and @allows(from, to) and to != avoided { states.has(to) }
    }
  }
}

// Whether an object could go through exactly these states, from its beginning.
pub spec fn Lifecycle.is_path(self, path: [Text]) -> Bool {
  path.size > 0
    and @starts.has(path[0])
    and every at in 1..path.size { @allows(path[at - 1], path[at]) }
}
