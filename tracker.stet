// What has been received about one object, and what has been announced about it.

part announcing, clues, events, laws, promises, reporting
part proofs/announcing, proofs/clues, proofs/events, proofs/laws, proofs/replay

import json { Json }
import ./advice { Advice, Situation, advise, may_rest_in, never_leaves }
import ./assessment {
  Assessment, Milestone, Status, are_distinct, are_in_order, are_true_milestones, assess, covers,
  has_notice, has_state, one_order_establishes, same_assessment, same_last, same_visits,
  say_the_same,
}
import ./counting { are_all_visits, are_true_visits, has_no_gaps }
import ./declaration { Lifecycle }
import ./history {
  History, can_be_newest, can_end_in, fit_a_path, has_one_order, is_certain, is_certain_visit,
  is_established, is_made_before, are_made_in_order, is_no_later,
}
import ./notice { Clue, Notice, Question, has_no_repeats, in_standard_order, one_standard_order }
import ./tracing { Visit }

// Follows one object. It doesn't hold its lifecycle, so that many trackers can share one.
pub type Tracker {
  created: Moment,
  // In the order that they first arrived. None is ever removed, since a Question counts their
  // events, and an older one counts their resends too.
  notices: Map<Notice, Standing>,
  // The states whose milestone, and so whose first visit, has been announced.
  announced: Set<Text>,
  // The number of the last visit that has been announced, for each state where that's above one.
  revisits: Map<Text, Int> = Map(),
}
  // No method forgets what was announced, including any that's added later.
  claim every method {
    every state in (old self).announced { @announced.has(state) }
  }

  claim every method {
    every visit: Visit {
      if (old self).has_announced(visit) { @has_announced(visit) }
    }
  }

  // Nor does one bring back a dismissed event, at any time.
  claim every method {
    every notice: Notice {
      if (old self).has_dismissed(notice) { @has_dismissed(notice) }
    }
  }

// Save a tracker to keep its promises across restarts.
pub Tracker is Json { is_saved = true }

// A dismissed notice is kept, so that delivering it again doesn't bring it back. It overrules the
// standing of its event's other deliveries.
type Standing = believed(since: Moment) | dismissed

pub data Update {
  status: Status,
  // The milestones that no earlier update had, in an order that they could have been reached in.
  milestones: List<Milestone>,
  // Likewise, the visits that no earlier update had.
  visits: List<Visit> = [],
  advice: Advice,
}

// A notice answers a question that this tracker can't have made.
pub data UnknownQuestion {}

UnknownQuestion is Shown {
  fn text(self) -> Text { "the notice answers a question from another tracker" }
}

// Wherever a tracker takes `now`, that's your own clock, and only the advice depends on it.
pub fn Tracker.new(now: Moment) -> Tracker {
  claim result.created == now and result.announced.is_empty() and result.revisits.is_empty()
  claim every notice: Notice {
    not result.believes(notice) and not result.has_dismissed(notice)
  }

  Tracker { created: now, notices: Map(), announced: Set() }
}

// Takes in a notice, and says where the object now stands.
pub fn Tracker.receive(edit self, lifecycle: Lifecycle, notice: Notice, now: Moment) -> Update
    fails UnknownQuestion {
  claim if succeeds { @is_reported_by(result, lifecycle, now) }
  claim if succeeds {
    announces_once(result.milestones, old @announced, @announced)
      and @announces_visits_once(result, old self)
  }

  claim if fails { identical(self, old self) }
  claim if succeeds { @has_added(old self, [notice]) and @remembers(old self, now) }
  claim succeeds == (old self).can_take(notice, earlier: [])

  @receive_all(lifecycle, [notice], now)
}

// Takes in several notices, or none, as `receive` would in this order, but fits them to a path just
// once. If it fails, it has taken in none of them.
pub fn Tracker.receive_all(
  edit self,
  lifecycle: Lifecycle,
  notices: [Notice],
  now: Moment,
) -> Update fails UnknownQuestion {
  claim if succeeds { @is_reported_by(result, lifecycle, now) }
  claim if succeeds {
    announces_once(result.milestones, old @announced, @announced)
      and @announces_visits_once(result, old self)
  }

  claim if fails { identical(self, old self) }
  claim if succeeds { @has_added(old self, notices) and @remembers(old self, now) }
  claim succeeds == every at, notice in notices { (old self).can_take(notice, notices[..at]) }

  // This works on a copy, so that a refusal changes nothing.
  var deliveries = copy @notices, index = Events.of(self).index
  for done, notice in notices {
    invariant deliveries.keys() == @notices.keys() + @new_among(notices[..done])
    invariant index.is_valid(), index.notices == deliveries.keys()
    invariant every other, standing in deliveries {
      standing == (@notices.get(other) else :believed(since: now))
    }

    invariant every at in 0..done { @can_take(notices[at], notices[..at]) }

    // If its question counts too much, an answer would be put after events that haven't arrived.
    if notice.answers is some(question) and not index.allow(question) { fail UnknownQuestion {} }
    if not deliveries.has(notice) {
      deliveries[notice] = :believed(since: now)
      index.add(notice)
    }
  }

  @notices = deliveries
  report = Events { tracker: self, index }.report(lifecycle, now)
  @announce(report)
}

// Stops believing a notice, now and whenever it's delivered again, even as a resend with another
// time. This is how a conflict ends. A milestone or a visit that was announced on its word isn't
// announced a second time. If the notice is of a declared state, and has no id, sequence, time or
// question, a true one could be ignored in its place, so from then on no state is resting.
pub fn Tracker.dismiss(edit self, lifecycle: Lifecycle, notice: Notice, now: Moment) -> Update {
  claim @is_reported_by(result, lifecycle, now)
  claim announces_once(result.milestones, old @announced, @announced)
  claim @announces_visits_once(result, old self)
  claim @has_dismissed(notice) and @remembers(old self, now)
  claim every other: Notice {
    if are_one_event(other, notice) {
      @has_dismissed(other)
    } else {
      @believes(other) == (old self).believes(other)
        and @has_dismissed(other) == (old self).has_dismissed(other)
    }
  }

  @notices[notice] = :dismissed
  report = Events.of(self).report(lifecycle, now)
  @announce(report)
}

// Call this just before you ask the source, and put the result in its reply's `answers`.
pub fn Tracker.question(self) -> Question {
  claim every notice: Notice {
    @had_before(notice, result)
      == any other: Notice { @notices.has(other) and are_one_event(notice, other) }
  }

  claim result.counts is :events and result.heard == @events().size

  Question { heard: Events.of(self).index.firsts.size, counts: :events }
}

pub fn Tracker.status(self, lifecycle: Lifecycle) -> Status {
  claim result.is_true_of(lifecycle, @evidence()), names_events_once(result)
  claim (result is :conflict(_)) == not fit_a_path(lifecycle, @evidence())

  Events.of(self).assess(lifecycle).status
}

// All the milestones that the notices establish, announced or not. A conflict establishes none.
pub fn Tracker.milestones(self, lifecycle: Lifecycle) -> List<Milestone> {
  claim are_true_milestones(lifecycle, @evidence(), result)
  claim every state: Text {
    has_state(result, state) == is_certain(lifecycle, @evidence(), state)
  }

  Events.of(self).assess(lifecycle).milestones
}

// All the visits that the notices establish, announced or not. A conflict establishes none.
pub fn Tracker.visits(self, lifecycle: Lifecycle) -> List<Visit> {
  claim are_true_visits(lifecycle, @evidence(), result)
  claim are_all_visits(lifecycle, @evidence(), result)
  claim if has_one_order(lifecycle, @evidence()) {
    every visit: Visit {
      result.has(visit) == is_certain_visit(lifecycle, @evidence(), visit)
    }
  }

  proof one_order_establishes(lifecycle, @evidence())
  Events.of(self).assess(lifecycle, with_visits: true).visits
}

pub fn Tracker.advice(self, lifecycle: Lifecycle, now: Moment) -> Advice {
  claim if @status(lifecycle) returns status { @has_advice(result, lifecycle, status, now) }

  // An object is only left alone if it may rest wherever the notices could have left it.
  claim if result is :no_need {
    fit_a_path(lifecycle, @evidence()) and every state: Text {
      if can_end_in(lifecycle, @evidence(), state) {
        may_rest_in(lifecycle, state, @may_ignore_news(lifecycle))
      }
    }
  }

  // If its next notice could be ignored, it's only left alone once it can't move.
  claim if result is :no_need and @may_ignore_news(lifecycle) {
    every state: Text {
      if can_end_in(lifecycle, @evidence(), state) { never_leaves(lifecycle, state) }
    }
  }

  events = Events.of(self)
  events.advise(lifecycle, events.assess(lifecycle), now)
}
