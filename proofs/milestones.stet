// Why the states that the outline forces are just those that the notices do.

part of assessment

proof fn forced_state_is_certain(
  lifecycle: Lifecycle,
  clues: [Clue],
  found: Ordering,
  state: Text,
) {
  spec outline = found.outline

  require are_distinct(clues), clues.size > 0, is_fitted(lifecycle, clues, found)

  claim is_on_every_path(lifecycle, outline, state) == is_certain(lifecycle, clues, state)

  outline_decides(lifecycle, clues, outline)
  if is_on_every_path(lifecycle, outline, state) {
    prove every history: History {
      if history.explains(lifecycle, clues) { history.path.has(state) }
    } by {
      history_follows(history, lifecycle, clues, outline)
    }
  }

  // If a path for the outline goes around the state, then so does one for the notices.
  terrain = Terrain { lifecycle, avoided: state }
  prove every walk: Walk {
    if lifecycle.is_path(walk.states)
        and follows(walk.states, outline)
        and not walk.states.has(state) {
      not is_certain(lifecycle, clues, state)
    }
  } by {
    path_is_admitted(terrain, outline, walk.states)
    admitted_notices_have_history(terrain, clues, outline)
  }
}

// Whether any path that makes these stops explains the notices.
internal spec fn is_itinerary(lifecycle: Lifecycle, clues: [Clue], stops: [Step]) -> Bool {
  stops.size > 0 and are_declared(lifecycle, stops) and every layout: Layout {
    if makes_stops(lifecycle, layout, stops) {
      any history: History {
        history.explains(lifecycle, clues) and history.path == layout.path
      }
    }
  }
}

// A path that makes the stops explains the notices, and so does all that their outline says.
proof fn itinerary_explains(lifecycle: Lifecycle, clues: [Clue], found: Ordering, stops: [Step]) {
  spec evidence = evidence_of(lifecycle, clues)

  require are_distinct(clues), clues.size > 0, is_fitted(lifecycle, clues, found)
  require every stop in stops { found.outline.steps.has(stop) }
  require any stop_of: Numbering { accounts_for(stops, evidence, stop_of) }

  claim is_itinerary(lifecycle, clues, stops)
  claim every history: History {
    if history.explains(lifecycle, clues) { follows(history.path, found.outline) }
  } by {
    history_follows(history, lifecycle, clues, found.outline)
  }

  prove every layout: Layout {
    every stop_of: Numbering {
      if makes_stops(lifecycle, layout, stops) and accounts_for(stops, evidence, stop_of) {
        any history: History {
          history.explains(lifecycle, clues) and history.path == layout.path
        }
      }
    }
  } by {
    stops_explain(lifecycle, clues, stops, stop_of, layout)
  }
}

proof fn stops_explain(
  lifecycle: Lifecycle,
  clues: [Clue],
  stops: [Step],
  stop_of: Numbering,
  layout: Layout,
) {
  require are_distinct(clues), makes_stops(lifecycle, layout, stops)
  require accounts_for(stops, evidence_of(lifecycle, clues), stop_of)
  claim any history: History {
    history.explains(lifecycle, clues) and history.path == layout.path
  }

  positions = range_list(0, clues.size).map(i => layout.positions[stop_of.at(i)])
  history = history_of(layout.path, clues, positions)
  prove every i, clue in clues { history.shows(clue.notice) } by {
    prove takes(layout.path, positions[i], step_at(clues, i))
  }

  prove history.explains(lifecycle, clues)
}

proof fn forced_states_are_certain(lifecycle: Lifecycle, clues: [Clue], found: Ordering) {
  spec outline = found.outline

  require are_distinct(clues), clues.size > 0, is_fitted(lifecycle, clues, found)

  claim outline.steps.size > 0
  claim every state: Text {
    is_on_every_path(lifecycle, outline, state) == is_certain(lifecycle, clues, state)
  } by {
    forced_state_is_certain(lifecycle, clues, found, state)
  }

  claim every state: Text {
    (any step in outline.steps { step.state == state })
      == any clue in clues { clue.notice.state == state }
  }
}
