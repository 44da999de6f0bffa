// Why a tracker finds each event's first arrival and its earliest delivery.

part of tracker

spec fn Tracker.has_arrivals(self, arrivals: [Size]) -> Bool {
  arrivals.size == @notices.size
    and every at, first in arrivals { arrival_in(@notices, @notices.key_at(at)) == first }
}

// Whether it has the arrival of just those events among the first `done` notices that can be
// resent.
spec fn Tracker.has_firsts(self, firsts: Map<Notice, Size>, done: Int) -> Bool {
  (every at in 0..done {
    notice = @notices.key_at(at)
    if is_named(notice) and notice.time is not none { firsts.has(Notice { ..notice, time: none }) }
  })
    and every event, first in firsts {
      first < done
        and @notices.key_at(first).time is not none
        and Notice { ..@notices.key_at(first), time: none } == event
        and arrival_in(@notices, @notices.key_at(first)) == first
    }
}

// Whether, of the first `done` notices, this is the earliest delivery of the event that arrived at
// `first`. It has to be none if there's no such event, or one of those deliveries is dismissed.
spec fn Tracker.is_earliest(self, arrivals: [Size], done: Int, first: Int, found: Size?) -> Bool {
  is_dismissed = any at in 0..done {
    arrivals[at] == first and @notices.value_at(at) is :dismissed
  }

  best = found else return is_dismissed or first >= done or arrivals[first] != first
  not is_dismissed and best < done and arrivals[best] == first and every at in 0..done {
    if arrivals[at] == first { not is_resend_of(@notices.key_at(best), @notices.key_at(at)) }
  }
}

proof fn arrivals_tell_events_apart(tracker: Tracker, arrivals: [Size]) {
  spec notices = tracker.notices

  require tracker.has_arrivals(arrivals)

  claim every at, first in arrivals { first <= at and arrivals[first] == first }
  claim every i in 0..arrivals.size {
    every j in 0..arrivals.size {
      (arrivals[i] == arrivals[j]) == are_one_event(notices.key_at(i), notices.key_at(j))
    }
  }
}

proof fn earliest_are_evidence(tracker: Tracker, arrivals: [Size], earliest: [Size?]) {
  spec notices = tracker.notices

  require tracker.has_arrivals(arrivals), earliest.size == arrivals.size
  require every place, found in earliest {
    tracker.is_earliest(arrivals, arrivals.size, place, found)
  }

  claim every at, first in arrivals {
    (earliest[first] == at) == tracker.goes_by(notices.key_at(at))
  }

  arrivals_tell_events_apart(tracker, arrivals)
  prove every at, first in arrivals {
    tracker.has_dismissed(notices.key_at(at)) == any other in 0..arrivals.size {
      arrivals[other] == first and notices.value_at(other) is :dismissed
    }
  }
}

proof fn resend_adds_no_event(
  before: Tracker,
  after: Tracker,
  original: Notice,
  resend: Notice,
  now: Moment,
) {
  require before.believes(original) or before.has_dismissed(original)
  require is_resend_of(resend, original)
  require after.has_added(before, [resend]), after.remembers(before, now)
  claim every notice: Notice { after.goes_by(notice) == before.goes_by(notice) }
  claim every notice: Notice {
    arrival_in(after.notices, notice) == arrival_in(before.notices, notice)
  }

  claim every notice: Notice { after.heard_at(notice) == before.heard_at(notice) }
}

proof fn same_originals(a: Tracker, b: Tracker) {
  require a.has_originals_of(b), b.has_originals_of(a)
  claim every notice: Notice {
    if a.goes_by(notice) { b.goes_by(notice) }
  }
}

proof fn culprits_are_different_events(tracker: Tracker, lifecycle: Lifecycle, status: Status) {
  require status.is_true_of(lifecycle, tracker.evidence())
  claim names_events_once(status)
}
