// Why a tracker's clues say the same as the notices that it goes by.

part of tracker

// Whether there's a clue for just the notices it goes by, with each number that an answer needs.
spec fn Tracker.has_clues(self, clues: [Clue]) -> Bool {
  opaque

  (every notice: Notice { has_notice(clues, notice) == @goes_by(notice) }) and every clue in clues {
    number = event_number_in(@notices, clue.notice)
    clue.asked_after == asked_after_in(@notices.keys(), clue.notice)
      and (clue.event_number == number
        or (clue.event_number is none and every other in clues {
          if number is some(at) and other.asked_after is some(count) { at >= count }
        }))
  }
}

// Whether they're these notices, in order, numbered just if they come before some answer.
spec fn Tracker.are_clues_of(self, clues: [Clue], notices: [Notice]) -> Bool {
  clues.size == notices.size and every at, notice in notices {
    clues[at].notice == notice
      and clues[at].asked_after == asked_after_in(@notices.keys(), notice)
      and clues[at].event_number
        == if @had_before_any(notice, notices) { event_number_in(@notices, notice) } else { none }
  }
}

spec fn without_event_numbers(notices: [Notice]) -> List<Clue> {
  notices.map(notice => Clue { notice })
}

// Whether the notice had arrived when the question of one of these was made.
spec fn Tracker.had_before_any(self, notice: Notice, notices: [Notice]) -> Bool {
  opaque

  any answer in notices {
    asked_after_in(@notices.keys(), answer) is some(count)
      and event_number_in(@notices, notice) is some(at)
      and at < count
  }
}

proof fn clues_are_complete(tracker: Tracker, clues: [Clue], notices: [Notice]) {
  require tracker.are_clues_of(clues, notices)
  require every notice: Notice { notices.has(notice) == tracker.goes_by(notice) }
  claim tracker.has_clues(clues)
}

proof fn clues_say_the_same(tracker: Tracker, lifecycle: Lifecycle, clues: [Clue]) {
  require tracker.has_clues(clues)
  claim say_the_same(lifecycle, clues, tracker.evidence())
}

proof fn culprits_are_different_events(tracker: Tracker, lifecycle: Lifecycle, status: Status) {
  require status.is_true_of(lifecycle, tracker.evidence())
  claim names_events_once(status)
}
