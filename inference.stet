// Finds the states that an object must have passed through.

import ./declaration { Lifecycle, Walk }
import ./fitting { Outline, Step, fits, follows }
import ./tracing { first_visits }

// The states that are on every legal path that fits the outline. They come in the order that the
// shortest path with these visits first reaches them, and that path has to fit the outline.
pub fn forced_states(lifecycle: Lifecycle, outline: Outline, visits: [Step]) -> List<Text> {
  claim every state in result { is_on_every_path(lifecycle, outline, state) }

  // A state that's on every path is on this one, so no other needs to be tried.
  first_visits(lifecycle, visits).filter(state => is_forced(lifecycle, outline, state))
}

fn is_forced(lifecycle: Lifecycle, outline: Outline, state: Text) -> Bool {
  claim if result { is_on_every_path(lifecycle, outline, state) }
  claim if outline.steps.size > 0 and is_on_every_path(lifecycle, outline, state) { result }

  outline.steps.any(step => step.state == state) or not fits(lifecycle, outline, avoided: state)
}

pub spec fn is_on_every_path(lifecycle: Lifecycle, outline: Outline, state: Text) -> Bool {
  every walk: Walk {
    if lifecycle.is_path(walk.states) and follows(walk.states, outline) { walk.states.has(state) }
  }
}

// Whether the path's first visits to these states come in this order.
pub spec fn reaches_in_order(path: [Text], states: [Text]) -> Bool {
  every j in 0..states.size {
    every i in 0..j {
      path.find(states[i]) is some(first)
        and path.find(states[j]) is some(second)
        and first < second
    }
  }
}
