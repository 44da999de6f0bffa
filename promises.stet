// The terms of a tracker's claims. None of this runs.

part of tracker

spec fn is_named(notice: Notice) -> Bool { notice.id is some(id) and id != "" }

// Whether they're equal, or are named and have a time and are equal in every field but the time.
pub spec fn are_one_event(a: Notice, b: Notice) -> Bool {
  (a.time == b.time or (is_named(a) and a.time is not none and b.time is not none))
    and a.state == b.state
    and a.previous == b.previous
    and a.sequence == b.sequence
    and a.id == b.id
    and a.answers == b.answers
}

// Whether it's a delivery of the original's event, with a later time.
pub spec fn is_resend_of(notice: Notice, original: Notice) -> Bool {
  are_one_event(notice, original)
    and notice.time is some(resent)
    and original.time is some(sent)
    and sent < resent
}

pub spec fn Tracker.believes(self, notice: Notice) -> Bool {
  @notices.has(notice) and not @has_dismissed(notice)
}

// Whether any delivery of its event has been dismissed.
pub spec fn Tracker.has_dismissed(self, notice: Notice) -> Bool {
  is_dismissed_in(@notices, notice)
}

spec fn is_dismissed_in(notices: Map<Notice, Standing>, notice: Notice) -> Bool {
  any other: Notice {
    are_one_event(notice, other) and notices.get(other) is some(:dismissed)
  }
}

// Whether it has dismissed a notice that a true one still to come could be equal to.
pub spec fn Tracker.may_ignore_news(self, lifecycle: Lifecycle) -> Bool {
  opaque

  any notice: Notice {
    @has_dismissed(notice)
      and lifecycle.has_state(notice.state)
      and not is_named(notice)
      and notice.sequence is none
      and notice.time is none
      and notice.answers is none
  }
}

// Whether it believes the notice, and has no delivery of that event with an earlier time.
pub spec fn Tracker.goes_by(self, notice: Notice) -> Bool { is_evidence_in(@notices, notice) }

spec fn is_evidence_in(notices: Map<Notice, Standing>, notice: Notice) -> Bool {
  notices.has(notice) and not is_dismissed_in(notices, notice) and every other: Notice {
    if notices.has(other) { not is_resend_of(notice, other) }
  }
}

// Whether it believes each notice that the other does, or an earlier delivery of the same event.
pub spec fn Tracker.has_originals_of(self, other: Tracker) -> Bool {
  every notice: Notice {
    if other.believes(notice) {
      @believes(notice)
        or any original: Notice { @believes(original) and is_resend_of(notice, original) }
    }
  }
}

spec fn has_event(notices: [Notice], notice: Notice) -> Bool {
  any other in notices { are_one_event(notice, other) }
}

// The first delivery of each event, in the order that they came.
spec fn events_among(notices: [Notice]) -> List<Notice> {
  opaque

  claim result.size <= notices.size
  claim every first in result { notices.has(first) }
  claim every notice in notices { has_event(result, notice) }
  claim every j, first in result {
    every i in 0..j { not are_one_event(result[i], first) }
  }

  last = notices.last() else return []
  earlier = events_among(notices[..notices.size - 1])
  if has_event(earlier, last) { earlier } else { earlier + [last] }
}

spec fn Tracker.events(self) -> List<Notice> { events_among(@notices.keys()) }

// How many events arrived before this notice's.
spec fn event_number_in(notices: Map<Notice, Standing>, notice: Notice) -> Size? {
  opaque

  spec events = events_among(notices.keys())

  claim if result is some(at) { at < events.size and are_one_event(notice, events[at]) }
  claim every at, first in events {
    if are_one_event(notice, first) { result == at }
  }

  events_among(notices.keys()).find_where(first => are_one_event(notice, first))
}

// How many of these notices' events had arrived when the question was made.
spec fn events_before(notices: [Notice], question: Question) -> Size {
  opaque

  match question.counts {
    :events => question.heard
    :deliveries => events_among(notices[..min(question.heard, notices.size)]).size
  }
}

// Whether there are as many of these notices, or of their events, as the question counts.
spec fn could_ask(notices: [Notice], question: Question) -> Bool {
  opaque

  match question.counts {
    :events => question.heard <= events_among(notices).size
    :deliveries => question.heard <= notices.size
  }
}

spec fn asked_after_in(notices: [Notice], notice: Notice) -> Size? {
  if notice.answers is some(question) { events_before(notices, question) } else { none }
}

pub spec fn Tracker.has_announced(self, visit: Visit) -> Bool {
  is_recorded(@announced, @revisits, visit)
}

spec fn is_recorded(announced: Set<Text>, revisits: Map<Text, Int>, visit: Visit) -> Bool {
  if visit.number == 1 { return announced.has(visit.state) }
  revisits.get(visit.state) is some(last) and 1 < visit.number <= last
}

// The notices that it goes by, each with how many events came before it and before its question.
spec fn Tracker.evidence(self) -> List<Clue> { evidence_in(@notices) }

spec fn evidence_in(notices: Map<Notice, Standing>) -> List<Clue> {
  opaque

  claim every clue in result {
    is_evidence_in(notices, clue.notice)
      and clue.event_number == event_number_in(notices, clue.notice)
      and clue.asked_after == asked_after_in(notices.keys(), clue.notice)
  }

  claim every notice: Notice {
    if is_evidence_in(notices, notice) { has_notice(result, notice) }
  }

  notices.keys().filter(notice => is_evidence_in(notices, notice)).map(notice => Clue {
    notice,
    event_number: event_number_in(notices, notice),
    asked_after: asked_after_in(notices.keys(), notice),
  })
}

// Whether the update is true of the notices that it goes by, and has left nothing unannounced.
spec fn Tracker.is_reported_by(self, update: Update, lifecycle: Lifecycle, now: Moment) -> Bool {
  evidence = @evidence()
  update.status.is_true_of(lifecycle, evidence)
    and (update.status is :conflict(_)) == (not fit_a_path(lifecycle, evidence))
    and names_events_once(update.status)
    and @has_advice(update.advice, lifecycle, update.status, now)
    and are_true_milestones(lifecycle, evidence, update.milestones)
    and are_true_visits(lifecycle, evidence, update.visits)
    and (every state: Text {
      @announced.has(state) or not is_certain(lifecycle, evidence, state)
    })
    and every visit: Visit {
      is_due = is_established(lifecycle, evidence, visit)
        or (has_one_order(lifecycle, evidence) and is_certain_visit(lifecycle, evidence, visit))
      if is_due { @has_announced(visit) }
    }
}

spec fn names_events_once(status: Status) -> Bool {
  if status is :conflict(notices) {
    every j, notice in notices {
      every i in 0..j { not are_one_event(notices[i], notice) }
    }
  }
}

// Whether the update's visits are all different and new, and are just what has been added to the
// record. Its first visits have to be to the states of its milestones.
spec fn Tracker.announces_visits_once(self, update: Update, before: Tracker) -> Bool {
  visits = update.visits
  visits.all_distinct(visit => visit) and every visit: Visit {
    not (visits.has(visit) and before.has_announced(visit))
      and @has_announced(visit) == (before.has_announced(visit) or visits.has(visit))
      and if visit.number == 1 {
        visits.has(visit) == has_state(update.milestones, visit.state)
      }
  }
}

// Whether the milestones are all different and new, and are just what has been added to the record.
spec fn announces_once(milestones: [Milestone], before: Set<Text>, after: Set<Text>) -> Bool {
  (every i, milestone in milestones {
    not before.has(milestone.state) and every j in 0..i { milestones[j].state != milestone.state }
  })
    and every state: Text {
      after.has(state)
        == (before.has(state) or any milestone in milestones { milestone.state == state })
    }
}

spec fn Tracker.has_advice(
  self,
  advice: Advice,
  lifecycle: Lifecycle,
  status: Status,
  now: Moment,
) -> Bool {
  advice.is_prompt(lifecycle, status, now) and any situation: Situation {
    @has_situation(situation, lifecycle, status) and advice.suits(lifecycle, status, situation, now)
  }
}

spec fn Tracker.has_situation(
  self,
  situation: Situation,
  lifecycle: Lifecycle,
  status: Status,
) -> Bool {
  situation.is_answered == (status is :conflict(culprits) and @has_answered(culprits))
    and situation.may_ignore_news == @may_ignore_news(lifecycle)
    and every moment: Moment {
      situation.news.has(moment) == @had_news_at(lifecycle, moment)
    }
}

// Whether a notice that can be the newest arrived then. If there are none, it has to be when the
// tracker was made.
spec fn Tracker.had_news_at(self, lifecycle: Lifecycle, moment: Moment) -> Bool {
  opaque

  evidence = @evidence()
  if every notice: Notice { not can_be_newest(lifecycle, evidence, notice) } {
    return moment == @created
  }

  any notice: Notice {
    can_be_newest(lifecycle, evidence, notice) and @arrived_at(notice) == moment
  }
}

// Whether it goes by an answer that was asked for once all the others of these had arrived.
spec fn Tracker.has_answered(self, notices: [Notice]) -> Bool {
  any answer: Notice {
    @goes_by(answer)
      and answer.answers is some(question)
      and every notice in notices { notice == answer or @had_before(notice, question) }
  }
}

spec fn Tracker.had_before(self, notice: Notice, question: Question) -> Bool {
  event_number_in(@notices, notice) is some(at) and at < events_before(@notices.keys(), question)
}

// When a notice's event arrived, if it believes that.
spec fn Tracker.arrived_at(self, notice: Notice) -> Moment? {
  opaque

  if event_number_in(@notices, notice) is some(at) { @delivered_at(@events()[at]) } else { none }
}

// When this very delivery first arrived, unless it has itself been dismissed.
spec fn Tracker.delivered_at(self, notice: Notice) -> Moment? {
  if @notices.get(notice) is some(:believed(since)) { since } else { none }
}

// Those of these notices that it doesn't have, once each, in the order that they first come.
spec fn Tracker.new_among(self, notices: [Notice]) -> List<Notice> {
  claim every notice: Notice {
    result.has(notice) == (notices.has(notice) and not @notices.has(notice))
  }

  claim has_no_repeats(result)

  last = notices.last() else return []
  earlier = @new_among(notices[..notices.size - 1])
  if @notices.has(last) or earlier.has(last) { earlier } else { earlier + [last] }
}

// Whether the notice is no answer, or answers a question that this tracker could have made once it
// had the earlier notices too.
spec fn Tracker.can_take(self, notice: Notice, earlier: [Notice]) -> Bool {
  if notice.answers is some(question) { could_ask(@notices.keys() + @new_among(earlier), question) }
}

// Whether earlier notices have kept their places and times, and any new ones come after them, now.
spec fn Tracker.remembers(self, before: Tracker, now: Moment) -> Bool {
  @created == before.created and @notices.size >= before.notices.size and every notice: Notice {
    (if before.notices.has(notice) {
      @notices.position(notice) == before.notices.position(notice)
    } else {
      if @notices.position(notice) is some(at) { at >= before.notices.size }
    })
      and if @delivered_at(notice) is some(since) {
        since == (before.delivered_at(notice) else now)
      }
  }
}

// Whether it believes just what it did before and these notices, apart from any it had dismissed.
// The new ones have to count as arriving in this order.
spec fn Tracker.has_added(self, before: Tracker, notices: [Notice]) -> Bool {
  @notices.keys() == before.notices.keys() + before.new_among(notices) and every notice: Notice {
    (@notices.get(notice) is some(:dismissed)) == (before.notices.get(notice) is some(:dismissed))
      and @has_dismissed(notice) == before.has_dismissed(notice)
      and @believes(notice)
        == (before.believes(notice) or (notices.has(notice) and not before.has_dismissed(notice)))
  }
}
