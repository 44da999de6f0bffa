// Finds the states that an object must have passed through.

import ./declaration { Lifecycle, Walk }
import ./fitting { Layout, Outline, Step, fits, follows }
import ./tracing { are_declared, makes_stops, reaches_in_order, states_on_path }

// The states that are on every legal path that fits the outline. They come in the order that the
// shortest path with these stops first reaches them, and that path has to fit the outline.
pub fn forced_states(lifecycle: Lifecycle, outline: Outline, stops: [Step]) -> List<Text> {
  spec stops_fit = outline.steps.size > 0
    and stops.size > 0
    and are_declared(lifecycle, stops)
    and every layout: Layout {
      if makes_stops(lifecycle, layout, stops) { follows(layout.path, outline) }
    }

  claim every state in result { is_on_every_path(lifecycle, outline, state) }
  claim if stops_fit {
    every state: Text {
      result.has(state) or not is_on_every_path(lifecycle, outline, state)
    }
  }

  claim if stops_fit {
    any layout: Layout {
      makes_stops(lifecycle, layout, stops) and reaches_in_order(layout.path, result)
    }
  }

  // A state that's on every path is on this one, so no other needs to be tried.
  states_on_path(lifecycle, stops).filter(state => is_forced(lifecycle, outline, state))
}

fn is_forced(lifecycle: Lifecycle, outline: Outline, state: Text) -> Bool {
  claim if result { is_on_every_path(lifecycle, outline, state) }
  claim if outline.steps.size > 0 and is_on_every_path(lifecycle, outline, state) { result }

  outline.steps.any(step => step.state == state) or not fits(lifecycle, outline, avoided: state)
}

pub spec fn is_on_every_path(lifecycle: Lifecycle, outline: Outline, state: Text) -> Bool {
  every walk: Walk {
    if lifecycle.is_path(walk.states) and follows(walk.states, outline) { walk.states.has(state) }
  }
}
