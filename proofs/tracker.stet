// Why a tracker's reports are true of the notices that it believes, however those arrived.

part of tracker

// Trackers that believe the same notices, apart from resends of those, agree however they arrived.
// Answers are left out, since an answer says which notices came before its question. This function
// is only here for its proof.
pub fn arrival_order_is_ignored(lifecycle: Lifecycle, a: Tracker, b: Tracker) -> Bool {
  proved require a.has_originals_of(b), b.has_originals_of(a)
  proved require every notice: Notice {
    if a.believes(notice) { notice.answers is none }
  }

  claim result

  proof same_originals(a, b)  // The prover can find this half by itself.
  proof same_originals(b, a)
  proof one_standard_order(Events.of(a).notices_to_go_by(), Events.of(b).notices_to_go_by())
  first = Events.of(a).clues()
  second = Events.of(b).clues()

  // With no answers, the clues are only the notices in their standard order.
  prove every notice in Events.of(a).notices_to_go_by() { notice.answers is none }
  prove every notice in Events.of(b).notices_to_go_by() { notice.answers is none }
  prove in_standard_order(Events.of(a).notices_to_go_by())
    == in_standard_order(Events.of(b).notices_to_go_by())
  prove identical(first, second)
  from_first = assess(lifecycle, first, false)
  from_second = assess(lifecycle, second, false)
  prove identical(from_first, from_second)
  counted_first = assess(lifecycle, first, true)
  counted_second = assess(lifecycle, second, true)
  prove identical(counted_first, counted_second)

  a.status(lifecycle) == b.status(lifecycle)
    and a.milestones(lifecycle) == b.milestones(lifecycle)
    and a.visits(lifecycle) == b.visits(lifecycle)
}

// A batch is accepted just when its notices would be one at a time, and leaves the same reports.
// This function is only here for its proof.
pub fn batching_is_ignored(
  lifecycle: Lifecycle,
  before: Tracker,
  log: [Notice],
  now: Moment,
) -> Bool {
  claim result

  var batched = copy before, singly = copy before, is_refused = false
  _ = batched.receive_all(lifecycle, log, now) catch UnknownQuestion(_) { is_refused = true }
  for done, notice in log {
    invariant singly.has_added(before, log[..done]), singly.remembers(before, now)
    invariant every at in 0..done { before.can_take(log[at], log[..at]) }

    spec so_far = singly
    _ = singly.receive(lifecycle, notice, now) catch UnknownQuestion(_) { return is_refused }
    proof one_more_is_added(before, so_far, singly, log, done)
  }

  prove not is_refused
  prove batched.notices.keys() == singly.notices.keys()
  proof same_entries(batched, singly)

  not is_refused and report_the_same(lifecycle, batched, singly, now)
}

proof fn same_entries(a: Tracker, b: Tracker) {
  require a.created == b.created, a.notices.keys() == b.notices.keys()
  require every notice: Notice { a.notices.get(notice) == b.notices.get(notice) }
  claim a.is_like(b)
}

proof fn one_more_is_added(
  before: Tracker,
  so_far: Tracker,
  after: Tracker,
  log: [Notice],
  done: Int,
) {
  require 0 <= done < log.size
  require so_far.has_added(before, log[..done]), after.has_added(so_far, [log[done]])
  claim after.has_added(before, log[..done + 1])
}

// A resend of an event that has arrived, or has been dismissed, changes nothing that the tracker
// reports. This function is only here for its proof.
pub fn resends_are_ignored(
  lifecycle: Lifecycle,
  before: Tracker,
  original: Notice,
  resend: Notice,
  received: Moment,
  now: Moment,
) -> Bool {
  proved require before.believes(original) or before.has_dismissed(original)
  proved require is_resend_of(resend, original)
  claim result

  var after = copy before
  _ = after.receive(lifecycle, resend, received) catch UnknownQuestion(_) { return true }
  proof resend_adds_no_event(before, after, original, resend, received)
  report_the_same(lifecycle, before, after, now)
}

// Whether they have the same events, in the same places among each other and the questions.
spec fn Tracker.is_like(self, other: Tracker) -> Bool {
  @created == other.created and @events() == other.events() and every notice: Notice {
    @goes_by(notice) == other.goes_by(notice)
      and @has_dismissed(notice) == other.has_dismissed(notice)
      and @arrived_at(notice) == other.arrived_at(notice)
      and event_number_in(@notices, notice) == event_number_in(other.notices, notice)
      and if @goes_by(notice) {
        asked_after_in(@notices.keys(), notice) == asked_after_in(other.notices.keys(), notice)
      }
  }
}

fn report_the_same(lifecycle: Lifecycle, a: Tracker, b: Tracker, now: Moment) -> Bool {
  proved require a.is_like(b)
  claim result

  proof one_standard_order(Events.of(a).notices_to_go_by(), Events.of(b).notices_to_go_by())
  first = Events.of(a).clues()
  second = Events.of(b).clues()
  proof same_clues(a, b, first, second, in_standard_order(Events.of(a).notices_to_go_by()))
  from_first = assess(lifecycle, first, false)
  from_second = assess(lifecycle, second, false)
  prove identical(from_first, from_second)
  counted_first = assess(lifecycle, first, true)
  counted_second = assess(lifecycle, second, true)
  prove identical(counted_first, counted_second)
  proof same_advice(lifecycle, a, b, first, now)
  prove a.status(lifecycle) == b.status(lifecycle)
  prove a.milestones(lifecycle) == b.milestones(lifecycle)
  prove a.visits(lifecycle) == b.visits(lifecycle)

  a.status(lifecycle) == b.status(lifecycle)
    and a.milestones(lifecycle) == b.milestones(lifecycle)
    and a.visits(lifecycle) == b.visits(lifecycle)
    and a.advice(lifecycle, now) == b.advice(lifecycle, now)
    and a.question() == b.question()
}

// Whether there's a clue for just the notices it goes by, with each number that an answer needs.
spec fn Tracker.has_clues(self, clues: [Clue]) -> Bool {
  opaque

  (every notice: Notice { has_notice(clues, notice) == @goes_by(notice) }) and every clue in clues {
    number = event_number_in(@notices, clue.notice)
    clue.asked_after == asked_after_in(@notices.keys(), clue.notice)
      and (clue.event_number == number
        or (clue.event_number is none and every other in clues {
          if number is some(at) and other.asked_after is some(count) { at >= count }
        }))
  }
}

// Whether they're these notices, in order, numbered just if they come before some answer.
spec fn Tracker.are_clues_of(self, clues: [Clue], notices: [Notice]) -> Bool {
  clues.size == notices.size and every at, notice in notices {
    clues[at].notice == notice
      and clues[at].asked_after == asked_after_in(@notices.keys(), notice)
      and clues[at].event_number
        == if @had_before_any(notice, notices) { event_number_in(@notices, notice) } else { none }
  }
}

spec fn without_event_numbers(notices: [Notice]) -> List<Clue> {
  notices.map(notice => Clue { notice })
}

// Whether the notice had arrived when the question of one of these was made.
spec fn Tracker.had_before_any(self, notice: Notice, notices: [Notice]) -> Bool {
  opaque

  any answer in notices {
    asked_after_in(@notices.keys(), answer) is some(count)
      and event_number_in(@notices, notice) is some(at)
      and at < count
  }
}

proof fn clues_are_complete(tracker: Tracker, clues: [Clue], notices: [Notice]) {
  require tracker.are_clues_of(clues, notices)
  require every notice: Notice { notices.has(notice) == tracker.goes_by(notice) }
  claim tracker.has_clues(clues)
}

proof fn same_clues(a: Tracker, b: Tracker, first: [Clue], second: [Clue], notices: [Notice]) {
  require a.is_like(b), a.are_clues_of(first, notices), b.are_clues_of(second, notices)
  require every notice in notices { a.goes_by(notice) }
  claim first == second

  prove every notice in notices {
    a.had_before_any(notice, notices) == b.had_before_any(notice, notices)
  }
}

proof fn clues_say_the_same(tracker: Tracker, lifecycle: Lifecycle, clues: [Clue]) {
  require tracker.has_clues(clues)
  claim say_the_same(lifecycle, clues, tracker.evidence())
}

proof fn same_advice(lifecycle: Lifecycle, a: Tracker, b: Tracker, clues: [Clue], now: Moment) {
  require a.has_clues(clues), b.has_clues(clues), a.is_like(b)

  claim every status: Status {
    every first: Advice {
      every second: Advice {
        if a.has_advice(first, lifecycle, status, now)
            and b.has_advice(second, lifecycle, status, now) {
          first == second
        }
      }
    }
  }

  // The same clues stand for both trackers' evidence, so the same notices can be the newest.
  clues_say_the_same(a, lifecycle, clues)
  clues_say_the_same(b, lifecycle, clues)
  same_last(lifecycle, clues, a.evidence())
  same_last(lifecycle, clues, b.evidence())

  prove every status: Status {
    if status is :conflict(culprits) { a.has_answered(culprits) == b.has_answered(culprits) }
  }

  prove a.may_ignore_news(lifecycle) == b.may_ignore_news(lifecycle)
  prove every moment: Moment {
    a.had_news_at(lifecycle, moment) == b.had_news_at(lifecycle, moment)
  }
}
