// What a set of notices says about an object.

part proofs/assessment, proofs/culprits, proofs/latest, proofs/milestones, proofs/same_evidence

import ./counting { are_all_visits, are_true_visits, certain_visits }
import ./declaration { Lifecycle, Walk }
import ./fitting {
  Layout, Outline, Puzzle, Routes, Step, Terrain, are_possible, avoids, ending_exists, fits,
  follows, later_step_can_follow, latest_can_be_last, latest_exists, path_is_admitted,
  routes_decide, taken_step_is_possible, takes, takes_in_order,
}
import ./history {
  History, Subset, has_one_order, is_always_no_later, is_certain_visit, is_established,
  are_culprits, can_be_last, can_be_newest, can_end_in, fit_a_path, given_by, is_certain,
  is_no_later, is_ordered, is_visit,
}
import ./inference { forced_states, is_on_every_path }
import ./itinerary { accounts_for, itinerary }
import ./links { Numbering }
import ./notice { Clue, Notice, has_no_repeats }
import ./ordering {
  Evidence, Ordering, has_index, has_pair, keeps_evidence, order, step_at, step_of,
}
import ./tracing { Visit, are_declared, makes_stops, reaches_in_order }

// The latest state that the notices show. The object may have moved on since.
pub type Status =
  // There are no notices yet.
  | unheard
  | known(Text)
  // The notices fit paths that end in each of these states, which are sorted by name.
  | one_of(List<Text>)
  // These notices fit no legal path together, and would if any one of them were left out.
  | conflict(List<Notice>)

// An installed package's variant can't be printed by its parts if they hold text.
Status is Shown {
  fn text(self) -> Text {
    match self {
      :unheard => "not heard from"
      :known(state) => state
      :one_of(states) => states.join(" or ")
      :conflict(notices) => "in conflict over {notices.map(notice => notice.state).join(" and ")}"
    }
  }
}

// Whether this is the status of just these notices.
internal spec fn Status.is_true_of(self, lifecycle: Lifecycle, clues: [Clue]) -> Bool {
  opaque

  match self {
    :unheard => clues.is_empty()
    :known(state) => every other: Text { can_end_in(lifecycle, clues, other) == (other == state) }
    :one_of(states) => states.size > 1
      and (every at in 1..states.size { states[at - 1] < states[at] })
      and every state: Text { can_end_in(lifecycle, clues, state) == states.has(state) }
    :conflict(notices) => are_culprits(lifecycle, clues, notices)
  }
}

// A state that the object has certainly been in. It's inferred if no notice is of that state.
pub data Milestone { state: Text, is_inferred: Bool }

// Whether each is certain and rightly marked, and a path that explains the notices has their order.
internal spec fn are_true_milestones(
  lifecycle: Lifecycle,
  clues: [Clue],
  milestones: [Milestone],
) -> Bool {
  opaque

  (every milestone in milestones {
    is_certain(lifecycle, clues, milestone.state)
      and milestone.is_inferred == every clue in clues { clue.notice.state != milestone.state }
  })
    and (milestones.is_empty() or any history: History {
      history.explains(lifecycle, clues) and are_in_order(history.path, milestones)
    })
}

internal spec fn are_in_order(path: [Text], milestones: [Milestone]) -> Bool {
  reaches_in_order(path, milestones.map(milestone => milestone.state))
}

internal spec fn has_state(milestones: [Milestone], state: Text) -> Bool {
  any milestone in milestones { milestone.state == state }
}

pub data Assessment {
  status: Status,
  milestones: List<Milestone> = [],
  // Counting takes time, so this is empty unless it was asked for.
  visits: List<Visit> = [],
  // The notices that the status comes from.
  newest: List<Notice> = [],
}

internal spec fn Assessment.is_true_of(self, lifecycle: Lifecycle, clues: [Clue]) -> Bool {
  @status.is_true_of(lifecycle, clues)
    and (@status is :conflict(_)) == (not fit_a_path(lifecycle, clues))
    and are_true_milestones(lifecycle, clues, @milestones)
    and (every state: Text {
      has_state(@milestones, state) == is_certain(lifecycle, clues, state)
    })
    and every notice: Notice {
      @newest.has(notice) == can_be_newest(lifecycle, clues, notice)
    }
}

internal spec fn Assessment.has_visits_of(self, lifecycle: Lifecycle, clues: [Clue]) -> Bool {
  are_true_visits(lifecycle, clues, @visits) and are_all_visits(lifecycle, clues, @visits)
}

internal fn assess(lifecycle: Lifecycle, clues: [Clue], with_visits: Bool) -> Assessment {
  proved require are_distinct(clues)
  claim result.is_true_of(lifecycle, clues)
  claim if with_visits { result.has_visits_of(lifecycle, clues) }

  proof empty_or_conflicting(lifecycle, clues)
  if clues.is_empty() { return Assessment { status: :unheard } }

  // With no path at all, every state would count as being on all of them.
  found = fit(lifecycle, clues)
    else return Assessment { status: :conflict(culprits(lifecycle, clues)) }

  newest = newest_notices(lifecycle, clues, found)
  states = sorted_states(newest)
  proof newest_give_the_status(lifecycle, clues, found, newest, states)
  stops = itinerary(lifecycle, clues, found)
  proof itinerary_explains(lifecycle, clues, found, stops)
  milestones = certain_milestones(lifecycle, clues, found, stops)
  visits: List<Visit> = if with_visits {
    certain_visits(lifecycle, clues, found, stops, milestones.map(milestone => milestone.state))
  } else {
    []
  }

  status: Status = if states is [state] { :known(state) } else { :one_of(states) }
  Assessment { status, milestones, visits, newest }
}

fn certain_milestones(
  lifecycle: Lifecycle,
  clues: [Clue],
  found: Ordering,
  stops: [Step],
) -> List<Milestone> {
  proved require are_distinct(clues), clues.size > 0, is_fitted(lifecycle, clues, found)
  proved require is_itinerary(lifecycle, clues, stops)
  proved require every history: History {
    if history.explains(lifecycle, clues) { follows(history.path, found.outline) }
  }

  claim are_true_milestones(lifecycle, clues, result)
  claim every state: Text {
    has_state(result, state) == is_certain(lifecycle, clues, state)
  }

  proof forced_states_are_certain(lifecycle, clues, found)
  states = forced_states(lifecycle, found.outline, stops)
  milestones = states.map(state => Milestone {
    state,
    is_inferred: not found.outline.steps.any(step => step.state == state),
  })

  prove milestones.map(milestone => milestone.state) == states
  milestones
}

fn sorted_states(notices: [Notice]) -> List<Text> {
  claim every at in 1..result.size { result[at - 1] < result[at] }
  claim every state: Text {
    result.has(state) == any notice in notices { notice.state == state }
  }

  Set.of(notices.map(notice => notice.state)).keys().sorted()
}

// Returns the notices' ordering, or none if they fit no legal path.
fn fit(lifecycle: Lifecycle, clues: [Clue]) -> Ordering? {
  claim if are_distinct(clues) { (result is not none) == fit_a_path(lifecycle, clues) }
  claim if result is some(ordering) { is_fitted(lifecycle, clues, ordering) }

  // Ordering compares every two different steps. So this comes first, and leaves no more of them
  // than the lifecycle has states and transitions.
  proof fitting_steps_are_possible(lifecycle, clues)
  if not are_possible(lifecycle, clues.map(clue => step_of(clue.notice))) { return none }

  proof fitting_ties_agree(lifecycle, clues)
  found = try order(clues, lifecycle.timing.clock_skew)
  proof outline_decides(lifecycle, clues, found.outline)
  if fits(lifecycle, found.outline) { found } else { none }
}

// Narrows notices that fit no path down to some that still don't, with none to spare.
fn culprits(lifecycle: Lifecycle, clues: [Clue]) -> List<Notice> {
  proved require are_distinct(clues), not fit_a_path(lifecycle, clues)
  claim are_culprits(lifecycle, clues, result)

  // Together, `needed` and the first `suspects` notices always fit no path.
  var needed = List<Clue>(), suspects = clues.size
  while fit(lifecycle, needed) is not none {
    invariant 0 <= suspects <= clues.size, is_narrowed(lifecycle, clues, suspects, needed)
    invariant are_distinct(needed)
    decreases suspects

    found = first_to_clash(lifecycle, clues, suspects, needed)
    proof search_narrows(lifecycle, clues, suspects, needed, found)
    suspects = found
    needed.push(clues[suspects])
  }

  notices = needed.reversed().map(clue => clue.notice)
  proof search_ends(lifecycle, clues, suspects, needed, notices)
  notices
}

// The index of the suspect that completes a conflict with those before it and the needed notices.
// A notice never mends a conflict, so halving finds it.
fn first_to_clash(lifecycle: Lifecycle, clues: [Clue], suspects: Size, needed: [Clue]) -> Size {
  proved require 0 < suspects <= clues.size
  proved require every size in 0..=suspects { are_distinct(clues[..size] + needed) }
  claim result < suspects
  claim result == 0 or fit_a_path(lifecycle, clues[..result] + needed)
  claim result + 1 == suspects or not fit_a_path(lifecycle, clues[..result + 1] + needed)

  var low = 0, high = suspects
  while high - low > 1 {
    invariant 0 <= low < high <= suspects

    // With the needed notices, the first `low` suspects fit a path.
    invariant low == 0 or fit_a_path(lifecycle, clues[..low] + needed)

    // The first `high` don't.
    invariant high == suspects or not fit_a_path(lifecycle, clues[..high] + needed)

    middle = (low + high) / 2
    if fit(lifecycle, clues[..middle] + copy needed) is none { high = middle } else { low = middle }
  }

  low
}

// The notices that neither the evidence nor the transitions put before another.
fn newest_notices(lifecycle: Lifecycle, clues: [Clue], found: Ordering) -> List<Notice> {
  proved require are_distinct(clues), is_fitted(lifecycle, clues, found)
  claim every notice: Notice {
    result.has(notice) == can_be_newest(lifecycle, clues, notice)
  }

  closing = closing_steps(lifecycle, found.outline.steps)
  groups = found.endings.filter(group => group.all(at => closing.has(step_of(clues[at].notice))))
  indexes = groups.flat_map(group => group)

  proof closing_groups_are_latest(lifecycle, clues, found, closing, groups, indexes)
  proof latest_are_newest(lifecycle, clues, found)
  notices = indexes.map(at => clues[at].notice)
  prove every notice in notices { can_be_newest(lifecycle, clues, notice) }
  notices
}

// The steps that can follow all the others.
fn closing_steps(lifecycle: Lifecycle, steps: [Step]) -> Set<Step> {
  spec terrain = Terrain { lifecycle, avoided: none }

  proved require every step in steps { terrain.can_take(step) }
  claim are_closing(terrain, steps, result)

  routes = Routes.new(lifecycle, steps)
  proof routes_decide(terrain, routes, steps)
  Set.of(steps.filter(last => steps.all(step => routes.can_follow(step, last))))
}
