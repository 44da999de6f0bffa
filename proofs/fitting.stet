// Why `fits` never overlooks a path: the routes hold every state that a path can go on to, so any
// steps that a path takes pass each of its tests.

part of fitting

spec fn covers_onward(
  lifecycle: Lifecycle,
  state: Text,
  reached: Set<Text>,
  avoided: Text?,
) -> Bool {
  lifecycle.is_closed(reached, avoided) and every next: Text {
    if lifecycle.allows(state, next) and next != avoided { reached.has(next) }
  }
}

spec fn Routes.covers(self, lifecycle: Lifecycle, steps: [Step], avoided: Text?) -> Bool {
  (every start in lifecycle.starts { start == avoided or @from_start.has(start) })
    and lifecycle.is_closed(@from_start, avoided)
    and (every step in steps { @onward.has(step.state) })
    and every state, reached in @onward { covers_onward(lifecycle, state, reached, avoided) }
}

spec fn Routes.admits(self, lifecycle: Lifecycle, outline: Outline) -> Bool {
  steps = outline.steps
  (every step in steps { @onward.has(step.state) and @can_take(lifecycle, step) })
    and (every a in steps {
      every b in steps { @can_follow(a, b) or @can_follow(b, a) }
    })
    and every pair in outline.orders {
      pair.0 < steps.size and pair.1 < steps.size and @can_follow(steps[pair.0], steps[pair.1])
    }
}

// Once a path is among some closed states, it stays there.
proof fn stays_inside(
  lifecycle: Lifecycle,
  states: Set<Text>,
  avoided: Text?,
  path: [Text],
  from: Int,
  to: Int,
) {
  require lifecycle.is_path(path), avoids(path, avoided), lifecycle.is_closed(states, avoided)
  require 0 <= from <= to < path.size, states.has(path[from])
  claim states.has(path[to])
  decreases to

  if from < to { stays_inside(lifecycle, states, avoided, path, from, to - 1) }
}

proof fn later_step_can_follow(
  lifecycle: Lifecycle,
  steps: [Step],
  avoided: Text?,
  routes: Routes,
  path: [Text],
  first: Step,
  second: Step,
  i: Int,
  j: Int,
) {
  require lifecycle.is_path(path), avoids(path, avoided), routes.covers(lifecycle, steps, avoided)
  require routes.onward.has(first.state), i <= j, takes(path, i, first), takes(path, j, second)
  claim routes.can_follow(first, second)

  if i < j {
    stays_inside(lifecycle, routes.onward[first.state], avoided, path, i + 1, j)
  }

  if i < j - 1 {
    stays_inside(lifecycle, routes.onward[first.state], avoided, path, i + 1, j - 1)
  }
}

proof fn path_is_admitted(
  lifecycle: Lifecycle,
  outline: Outline,
  avoided: Text?,
  routes: Routes,
  path: [Text],
) {
  require lifecycle.is_path(path), avoids(path, avoided), follows(path, outline)
  require routes.covers(lifecycle, outline.steps, avoided)
  claim routes.admits(lifecycle, outline)

  steps = outline.steps
  prove every at in 0..path.size { routes.from_start.has(path[at]) }

  prove every a in steps {
    every b in steps {
      every j in 0..path.size {
        every i in 0..=j {
          if takes(path, i, a) and takes(path, j, b) { routes.can_follow(a, b) }
        }
      }
    }
  } by {
    later_step_can_follow(lifecycle, steps, avoided, routes, path, a, b, i, j)
  }
}
