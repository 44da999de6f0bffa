// Why two trackers that came by the same events in different ways report the same.

part of tracker

// Whether they have the same events, in the same places among each other and the questions.
spec fn Tracker.is_like(self, other: Tracker) -> Bool {
  @created == other.created and @events() == other.events() and every notice: Notice {
    @goes_by(notice) == other.goes_by(notice)
      and @has_dismissed(notice) == other.has_dismissed(notice)
      and @arrived_at(notice) == other.arrived_at(notice)
      and event_number_in(@notices, notice) == event_number_in(other.notices, notice)
      and if @goes_by(notice) {
        asked_after_in(@notices.keys(), notice) == asked_after_in(other.notices.keys(), notice)
      }
  }
}

// Whether they go by the same notices, which they number alike unless there are no answers.
spec fn Tracker.has_same_clues(self, other: Tracker) -> Bool {
  has_answer = any notice: Notice { @goes_by(notice) and notice.answers is not none }
  every notice: Notice {
    @goes_by(notice) == other.goes_by(notice)
      and if has_answer and @goes_by(notice) {
        event_number_in(@notices, notice) == event_number_in(other.notices, notice)
          and asked_after_in(@notices.keys(), notice)
            == asked_after_in(other.notices.keys(), notice)
      }
  }
}

proof fn same_originals(a: Tracker, b: Tracker) {
  require a.has_originals_of(b), b.has_originals_of(a)
  claim every notice: Notice {
    if a.goes_by(notice) { b.goes_by(notice) }
  }
}

proof fn same_entries(a: Tracker, b: Tracker) {
  require a.created == b.created, a.notices.keys() == b.notices.keys()
  require every notice: Notice { a.notices.get(notice) == b.notices.get(notice) }
  claim a.is_like(b)
}

proof fn one_more_is_added(
  before: Tracker,
  so_far: Tracker,
  after: Tracker,
  log: [Notice],
  done: Int,
) {
  require 0 <= done < log.size
  require so_far.has_added(before, log[..done]), after.has_added(so_far, [log[done]])
  claim after.has_added(before, log[..done + 1])
}

proof fn resend_adds_no_event(
  before: Tracker,
  after: Tracker,
  original: Notice,
  resend: Notice,
  now: Moment,
) {
  require before.believes(original) or before.has_dismissed(original)
  require is_resend_of(resend, original)
  require after.has_added(before, [resend]), after.remembers(before, now)
  claim every notice: Notice { after.goes_by(notice) == before.goes_by(notice) }
  claim every notice: Notice {
    event_number_in(after.notices, notice) == event_number_in(before.notices, notice)
  }

  claim after.events() == before.events()
  claim every notice: Notice {
    asked_after_in(after.notices.keys(), notice) == asked_after_in(before.notices.keys(), notice)
  }

  claim every notice: Notice { after.arrived_at(notice) == before.arrived_at(notice) }
}

proof fn same_clues(a: Tracker, b: Tracker, first: [Clue], second: [Clue], notices: [Notice]) {
  require a.has_same_clues(b), a.are_clues_of(first, notices), b.are_clues_of(second, notices)
  require every notice in notices { a.goes_by(notice) }
  claim first == second

  prove every notice in notices {
    a.had_before_any(notice, notices) == b.had_before_any(notice, notices)
  }
}

proof fn same_advice(lifecycle: Lifecycle, a: Tracker, b: Tracker, clues: [Clue], now: Moment) {
  require a.has_clues(clues), a.is_like(b)

  claim every status: Status {
    every first: Advice {
      every second: Advice {
        if a.has_advice(first, lifecycle, status, now)
            and b.has_advice(second, lifecycle, status, now) {
          first == second
        }
      }
    }
  }

  // The same clues stand for both trackers' evidence, so the same notices can be the newest.
  prove b.has_clues(clues)

  clues_say_the_same(a, lifecycle, clues)
  clues_say_the_same(b, lifecycle, clues)
  same_last(lifecycle, clues, a.evidence())
  same_last(lifecycle, clues, b.evidence())

  prove every status: Status {
    if status is :conflict(culprits) { a.has_answered(culprits) == b.has_answered(culprits) }
  }

  prove a.may_ignore_news(lifecycle) == b.may_ignore_news(lifecycle)
  prove every moment: Moment {
    a.had_news_at(lifecycle, moment) == b.had_news_at(lifecycle, moment)
  }
}
