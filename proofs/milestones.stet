// Why the states that the outline forces are just those that the notices do.

part of assessment

proof fn forced_state_is_certain(
  lifecycle: Lifecycle,
  clues: [Clue],
  found: Ordering,
  state: Text,
) {
  spec outline = found.outline

  require are_distinct(clues), clues.size > 0, is_fitted(lifecycle, clues, found)

  claim is_on_every_path(lifecycle, outline, state) == is_certain(lifecycle, clues, state)

  outline_decides(lifecycle, clues, outline)
  if is_on_every_path(lifecycle, outline, state) {
    prove every history: History {
      if history.explains(lifecycle, clues) { history.path.has(state) }
    } by {
      history_follows(history, lifecycle, clues, outline)
    }
  }

  // If a path for the outline goes around the state, then so does one for the notices.
  terrain = Terrain { lifecycle, avoided: state }
  prove every walk: Walk {
    if lifecycle.is_path(walk.states)
        and follows(walk.states, outline)
        and not walk.states.has(state) {
      not is_certain(lifecycle, clues, state)
    }
  } by {
    path_is_admitted(terrain, outline, walk.states)
    admitted_notices_have_history(terrain, clues, outline)
  }
}

proof fn follower_suits_in_pairs(
  lifecycle: Lifecycle,
  clues: [Clue],
  outline: Outline,
  path: [Text],
) {
  spec evidence = evidence_of(lifecycle, clues)

  require evidence.is_outlined_by(outline), lifecycle.is_path(path), follows(path, outline)

  claim suits_in_pairs(lifecycle, clues, path)

  prove every i, first in clues {
    every j, second in clues {
      if is_no_later(first, second, evidence.clock_skew) {
        takes_in_order(path, step_at(clues, i), step_at(clues, j))
      }
    }
  } by {
    prove evidence.orders(i, j)
    if outline.steps.find(step_at(clues, i)) is some(a)
        and outline.steps.find(step_at(clues, j)) is some(b) {
      prove a == b or has_pair(outline.orders, a, b)
    }
  }
}

proof fn forced_states_are_certain(lifecycle: Lifecycle, clues: [Clue], found: Ordering) {
  spec outline = found.outline

  require are_distinct(clues), clues.size > 0, is_fitted(lifecycle, clues, found)

  claim outline.steps.size > 0
  claim every state: Text {
    is_on_every_path(lifecycle, outline, state) == is_certain(lifecycle, clues, state)
  } by {
    forced_state_is_certain(lifecycle, clues, found, state)
  }

  claim every state: Text {
    (any step in outline.steps { step.state == state })
      == any clue in clues { clue.notice.state == state }
  }

  claim every walk: Walk {
    if lifecycle.is_path(walk.states) and follows(walk.states, outline) {
      suits_in_pairs(lifecycle, clues, walk.states)
    }
  } by {
    follower_suits_in_pairs(lifecycle, clues, outline, walk.states)
  }
}
