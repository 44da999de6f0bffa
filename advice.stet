// When to ask the source directly.

import ./assessment { Status }
import ./declaration { Lifecycle }

pub type Advice =
  // The object can't change state again, or is in a state that was declared as resting. The second
  // doesn't apply once a notice with only a declared state has been dismissed.
  | no_need
  // Ask then, unless a notice changes the advice first.
  | wait_until(Moment)
  | ask_now(Reason)
  // The source has answered a question that was made after the conflict's events had arrived, so
  // it's time to dismiss a notice. That question can be older than the conflict itself.
  | needs_review

pub type Reason = overdue | ambiguous | conflict

// What the advice depends on, besides the status.
pub data Situation {
  // Each moment when the status was confirmed.
  news: List<Moment>,
  // Whether the status is a conflict, and the source has answered a question that was made after
  // its events had arrived.
  is_answered: Bool,
  // Whether a true notice could be ignored. If so, silence doesn't show that the object is at rest.
  may_ignore_news: Bool,
}

pub fn advise(lifecycle: Lifecycle, status: Status, situation: Situation, now: Moment) -> Advice {
  claim result.suits(lifecycle, status, situation, now)

  // An object that could still move is left alone just when its state was declared as resting, and
  // none of its news could be ignored.
  claim if status is :known(state) {
    is_resting = lifecycle.timing.resting.has(state) and not situation.may_ignore_news
    can_move = any next: Text { next != state and lifecycle.allows(state, next) }
    (result is :no_need) == (is_resting or not can_move)
  } else {
    result is not :no_need
  }

  claim if result is :wait_until(deadline) { now < deadline }
  claim result.is_prompt(lifecycle, status, now)
  claim (result is :needs_review) == (status is :conflict(_) and situation.is_answered)
  claim if status is :one_of(_) | :conflict(_) { result is :ask_now(_) | :needs_review }

  timing = lifecycle.timing
  patience = match status {
    :unheard => timing.patience
    :known(state) if lifecycle.is_final(state) => return :no_need
    :known(state) if timing.resting.has(state) and not situation.may_ignore_news => return :no_need
    :known(state) => timing.patience_in.get(state) else timing.patience
    :one_of(_) => return :ask_now(:ambiguous)
    :conflict(_) if situation.is_answered => return :needs_review
    :conflict(_) => return :ask_now(:conflict)
  }

  // A moment further ahead than this came from a wrong clock, and could put off asking for years.
  last_news =
    situation.news.filter(moment => moment - now <= patience).max() else return :ask_now(:overdue)
  deadline = last_news + patience
  if now < deadline { :wait_until(deadline) } else { :ask_now(:overdue) }
}

internal spec fn Advice.suits(
  self,
  lifecycle: Lifecycle,
  status: Status,
  situation: Situation,
  now: Moment,
) -> Bool {
  match status {
    :known(state) if may_rest_in(lifecycle, state, situation.may_ignore_news) => self is :no_need
    :unheard | :known(_) => @keeps_deadline(situation.news, patience_for(lifecycle, status), now)
    :one_of(_) => self is :ask_now(:ambiguous)
    :conflict(_) if situation.is_answered => self is :needs_review
    :conflict(_) => self is :ask_now(:conflict)
  }
}

// Whether it's to wait for the last deadline still to come, of the news that isn't too far ahead.
spec fn Advice.keeps_deadline(self, news: [Moment], patience: Duration, now: Moment) -> Bool {
  until = match self {
    :wait_until(deadline) => deadline
    :ask_now(:overdue) => now
    else => return false
  }

  (every moment in news { moment - now > patience or moment + patience <= until })
    and if self is :wait_until(_) {
      now < until and any moment in news { moment - now <= patience and moment + patience == until }
    }
}

// Whether any wait is at most twice the patience, whatever the caller's clock has read before.
internal spec fn Advice.is_prompt(self, lifecycle: Lifecycle, status: Status, now: Moment) -> Bool {
  if self is :wait_until(deadline) { deadline - now <= patience_for(lifecycle, status) * 2 }
}

spec fn patience_for(lifecycle: Lifecycle, status: Status) -> Duration {
  timing = lifecycle.timing
  if status is :known(state) and timing.patience_in.has(state) { return timing.patience_in[state] }
  timing.patience
}

// Whether an object in this state can be left without asking.
internal spec fn may_rest_in(lifecycle: Lifecycle, state: Text, may_ignore_news: Bool) -> Bool {
  (lifecycle.timing.resting.has(state) and not may_ignore_news) or never_leaves(lifecycle, state)
}

internal spec fn never_leaves(lifecycle: Lifecycle, state: Text) -> Bool {
  every next: Text { next == state or not lifecycle.has_transition(state, next) }
}
