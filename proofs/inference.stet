// Why the sample path keeps every order that a path can keep. If it takes two steps the wrong way
// around, they're on one loop, and it goes around each loop twice.

part of inference

spec fn is_declared(lifecycle: Lifecycle, step: Step) -> Bool {
  if step.previous is some(previous) { lifecycle.has_transition(previous, step.state) }
}

spec fn is_path_so_far(lifecycle: Lifecycle, path: [Text]) -> Bool {
  opaque

  path.is_empty() or lifecycle.is_path(path)
}

spec fn takes_from(path: [Text], from: Int, step: Step) -> Bool {
  any at in from..path.size { takes(path, at, step) }
}

spec fn goes_around(path: [Text], group: [Stop]) -> Bool {
  opaque

  every a in group {
    takes_from(path, 0, a.step)
      and every b in group { b.is_entrance or takes_in_order(path, a.step, b.step) }
  }
}

proof fn longer_goes_around(path: [Text], longer: [Text], group: [Stop]) {
  require path.is_prefix_of(longer), goes_around(path, group)
  claim goes_around(longer, group)
}

spec fn can_be_repeated(lifecycle: Lifecycle, step: Step) -> Bool {
  if step.previous is some(previous) { lifecycle.connects(step.state, previous, none) }
}

spec fn is_ahead_of(lifecycle: Lifecycle, state: Text, ahead: Set<Text>) -> Bool {
  every to: Text { ahead.has(to) == lifecycle.connects(state, to, none) }
}

spec fn Stop.is_true_of(self, lifecycle: Lifecycle) -> Bool {
  @is_entrance != can_be_repeated(lifecycle, @step) and any ahead: Set<Text> {
    is_ahead_of(lifecycle, @step.state, ahead) and ahead.size == @states_ahead
  }
}

spec fn share_a_loop(lifecycle: Lifecycle, a: Step, b: Step) -> Bool {
  lifecycle.connects(a.state, b.state, none) and lifecycle.connects(b.state, a.state, none)
}

proof fn one_loop_is_one_group(lifecycle: Lifecycle, a: Stop, b: Stop) {
  require a.is_true_of(lifecycle), b.is_true_of(lifecycle), share_a_loop(lifecycle, a.step, b.step)
  claim a.states_ahead == b.states_ahead

  (first, second) = (a.step.state, b.step.state)
  prove every to: Text {
    lifecycle.connects(first, to, none) == lifecycle.connects(second, to, none)
  } by {
    if lifecycle.connects(first, to, none) { connections_join(lifecycle, second, first, to, none) }
  }

  prove every one: Set<Text> {
    every other: Set<Text> {
      if is_ahead_of(lifecycle, first, one) and is_ahead_of(lifecycle, second, other) {
        one.size == other.size
      }
    }
  }
}

// Whether the path takes every step, and takes those that share a loop in both orders if it can.
spec fn is_tour(lifecycle: Lifecycle, path: [Text], steps: [Step]) -> Bool {
  opaque

  every a in steps {
    takes_from(path, 0, a) and every b in steps {
      if share_a_loop(lifecycle, a, b) and can_be_repeated(lifecycle, b) {
        takes_in_order(path, a, b)
      }
    }
  }
}

proof fn groups_make_a_tour(
  lifecycle: Lifecycle,
  path: [Text],
  steps: [Step],
  stops: [Stop],
  groups: [List<Stop>],
) {
  require stops.size == steps.size,
    every at, stop in stops { stop.step == steps[at] and stop.is_true_of(lifecycle) }
  require every group in groups { goes_around(path, group) }
  require every a in stops {
    every b in stops {
      if a.states_ahead == b.states_ahead {
        any group in groups { group.has(a) and group.has(b) }
      }
    }
  }

  claim is_tour(lifecycle, path, steps)

  prove every i, a in steps {
    every j, b in steps {
      if share_a_loop(lifecycle, a, b) and can_be_repeated(lifecycle, b) {
        takes_in_order(path, a, b)
      }
    }
  } by {
    one_loop_is_one_group(lifecycle, stops[i], stops[j])
  }
}

proof fn tour_keeps_order(lifecycle: Lifecycle, path: [Text], a: Step, b: Step) {
  spec terrain = Terrain { lifecycle, avoided: none }

  require lifecycle.is_path(path),
    terrain.can_follow(a, b),
    takes_from(path, 0, a),
    takes_from(path, 0, b)
  require if share_a_loop(lifecycle, a, b) and can_be_repeated(lifecycle, b) {
    takes_in_order(path, a, b)
  }

  claim takes_in_order(path, a, b)

  if a.can_coincide(b) { return }
  prove every walk: Walk {
    if terrain.is_way(walk.states, a.state, b) {
      lifecycle.connects(a.state, b.state, none)
        and lifecycle.connects(a.state, b.previous else b.state, none)
    }
  } by {
    route_connects(lifecycle, walk.states, none, 0, walk.states.size - 2)
  }

  prove every i in 0..path.size {
    every j in 0..i {
      if takes(path, i, a) and takes(path, j, b) { takes_in_order(path, a, b) }
    }
  } by {
    route_connects(lifecycle, path, none, j, i)
    connections_join(lifecycle, b.state, a.state, b.previous else b.state, none)
  }
}

proof fn tour_follows(lifecycle: Lifecycle, outline: Outline, path: [Text]) {
  spec steps = outline.steps

  require steps.size > 0,
    Terrain { lifecycle, avoided: none }.admits(outline),
    is_tour(lifecycle, path, steps)
  require if every step in steps { is_declared(lifecycle, step) } {
    is_path_so_far(lifecycle, path)
  }

  claim lifecycle.is_path(path) and follows(path, outline)

  prove every pair in outline.orders { takes_in_order(path, steps[pair.0], steps[pair.1]) } by {
    tour_keeps_order(lifecycle, path, steps[pair.0], steps[pair.1])
  }
}
