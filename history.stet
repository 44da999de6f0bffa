// What it means for notices to fit a legal path. None of this runs. The claims about a status and
// its milestones are stated in these terms, so they share nothing with the code that they judge.

import ./declaration { Lifecycle }
import ./notice { Clue, Notice, has_no_repeats }
import ./tracing { Visit }

// The states that an object went through, and for each notice, the position there of the visit that
// it describes. There's no limit on a path's length.
internal spec data History { path: List<Text>, notices: List<Notice>, positions: List<Int> }

internal spec fn History.position(self, notice: Notice) -> Int {
  opaque

  at = @notices.find(notice) else return -1
  @positions.get(at) else -1
}

// Whether the notice is true of the path's visit at this position.
internal spec fn is_visit(path: [Text], at: Int, notice: Notice) -> Bool {
  0 <= at < path.size
    and path[at] == notice.state
    and if notice.previous is some(previous) { at > 0 and path[at - 1] == previous }
}

internal spec fn History.shows(self, notice: Notice) -> Bool {
  is_visit(@path, @position(notice), notice)
}

// Whether the evidence on these two notices puts the first no later than the second.
internal spec fn is_no_later(first: Clue, second: Clue, clock_skew: Duration) -> Bool {
  opaque

  (first.notice.sequence is some(a) and second.notice.sequence is some(b) and a <= b)
    or (first.notice.time is some(a) and second.notice.time is some(b) and a + clock_skew < b)
    or (first.event_number is some(a) and second.asked_after is some(b) and a < b)
}

internal spec fn History.keeps_order(self, clues: [Clue], clock_skew: Duration) -> Bool {
  every first in clues {
    every second in clues {
      if is_no_later(first, second, clock_skew) {
        @position(first.notice) <= @position(second.notice)
      }
    }
  }
}

// Whether the path is legal, and has all these notices along it, in an order that they allow.
internal spec fn History.explains(self, lifecycle: Lifecycle, clues: [Clue]) -> Bool {
  opaque

  lifecycle.is_path(@path)
    and (every clue in clues { @shows(clue.notice) })
    and @keeps_order(clues, lifecycle.timing.clock_skew)
}

internal spec fn fit_a_path(lifecycle: Lifecycle, clues: [Clue]) -> Bool {
  opaque

  any history: History { history.explains(lifecycle, clues) }
}

// The clues that these notices give.
internal spec fn given_by(clues: [Clue], notices: [Notice]) -> List<Clue> {
  opaque

  claim every clue in result { clues.has(clue) and notices.has(clue.notice) }
  claim every clue in clues { result.has(clue) or not notices.has(clue.notice) }

  clues.filter(clue => notices.has(clue.notice))
}

// Whether these are among the notices, once each, and fit no path together, but would without any
// one of them.
internal spec fn are_culprits(lifecycle: Lifecycle, clues: [Clue], notices: [Notice]) -> Bool {
  opaque

  (every notice in notices {
    any clue in clues { clue.notice == notice }
  })
    and has_no_repeats(notices)
    and not fit_a_path(lifecycle, given_by(clues, notices))
    and every spared in notices {
      fit_a_path(lifecycle, given_by(clues, notices.filter(notice => notice != spared)))
    }
}

// Whether some path that explains the notices stops at this one.
internal spec fn can_be_last(lifecycle: Lifecycle, clues: [Clue], notice: Notice) -> Bool {
  opaque

  any history: History {
    history.explains(lifecycle, clues) and history.position(notice) == history.path.size - 1
  }
}

internal spec fn can_end_in(lifecycle: Lifecycle, clues: [Clue], state: Text) -> Bool {
  opaque

  any clue in clues {
    clue.notice.state == state and can_be_last(lifecycle, clues, clue.notice)
  }
}

// Whether the evidence puts one notice no later than the other, directly or by way of more notices.
internal spec fn is_ordered(
  clues: [Clue],
  clock_skew: Duration,
  first: Notice,
  second: Notice,
) -> Bool {
  opaque

  every history: History {
    if history.keeps_order(clues, clock_skew) {
      history.position(first) <= history.position(second)
    }
  }
}

// Whether this is one of the notices, and can be last, and no evidence puts it before another.
internal spec fn can_be_newest(lifecycle: Lifecycle, clues: [Clue], notice: Notice) -> Bool {
  opaque

  skew = lifecycle.timing.clock_skew
  (any clue in clues { clue.notice == notice })
    and can_be_last(lifecycle, clues, notice)
    and every other in clues {
      is_ordered(clues, skew, other.notice, notice)
        or not is_ordered(clues, skew, notice, other.notice)
    }
}

// Whether there are notices, and paths that explain them, and every one of those has this state.
internal spec fn is_certain(lifecycle: Lifecycle, clues: [Clue], state: Text) -> Bool {
  opaque

  clues.size > 0 and fit_a_path(lifecycle, clues) and every history: History {
    if history.explains(lifecycle, clues) { history.path.has(state) }
  }
}

internal spec fn times_in(path: [Text], state: Text) -> Int { path.count(other => other == state) }

internal spec fn has_visit(path: [Text], visit: Visit) -> Bool {
  1 <= visit.number <= times_in(path, visit.state)
}

// Whether some first part of the path has one visit, and doesn't have the other yet.
internal spec fn is_made_before(path: [Text], first: Visit, second: Visit) -> Bool {
  opaque

  any size in 0..=path.size {
    has_visit(path[..size], first) and times_in(path[..size], second.state) < second.number
  }
}

internal spec fn are_made_in_order(path: [Text], visits: [Visit]) -> Bool {
  every j in 0..visits.size {
    every i in 0..j { is_made_before(path, visits[i], visits[j]) }
  }
}

// Whether every path that explains the notices has one of them no later than the other.
internal spec fn is_always_no_later(
  lifecycle: Lifecycle,
  clues: [Clue],
  first: Notice,
  second: Notice,
) -> Bool {
  opaque

  every history: History {
    if history.explains(lifecycle, clues) { history.position(first) <= history.position(second) }
  }
}

// Whether those paths all have the notices in the same order, though some may share a visit.
internal spec fn has_one_order(lifecycle: Lifecycle, clues: [Clue]) -> Bool {
  opaque

  every a in clues {
    every b in clues {
      is_always_no_later(lifecycle, clues, a.notice, b.notice)
        or is_always_no_later(lifecycle, clues, b.notice, a.notice)
    }
  }
}

// Whether there are notices, and paths that explain them, and every one of those has this visit.
internal spec fn is_certain_visit(lifecycle: Lifecycle, clues: [Clue], visit: Visit) -> Bool {
  opaque

  clues.size > 0 and fit_a_path(lifecycle, clues) and every history: History {
    if history.explains(lifecycle, clues) { has_visit(history.path, visit) }
  }
}

// Lets a claim speak of any number of notices.
internal spec data Subset { notices: List<Notice> }

// Whether the notices fit a path, and some with only one order make the visit certain on their own.
internal spec fn is_established(lifecycle: Lifecycle, clues: [Clue], visit: Visit) -> Bool {
  opaque

  fit_a_path(lifecycle, clues) and any subset: Subset {
    few = given_by(clues, subset.notices)
    has_one_order(lifecycle, few) and is_certain_visit(lifecycle, few, visit)
  }
}
