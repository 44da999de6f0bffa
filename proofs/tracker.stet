// A law about two trackers. It's a function that makes the calls, and is only here for its proof.

part of tracker

// Trackers that believe the same notices agree, however those arrived. Answers are left out, since
// an answer says which notices came before its question.
pub fn arrival_order_is_ignored(lifecycle: Lifecycle, a: Tracker, b: Tracker) -> Bool {
  proved require every notice: Notice { a.believes(notice) == b.believes(notice) }
  proved require every notice: Notice {
    if a.believes(notice) { notice.answers is none }
  }

  claim result

  proof one_standard_order(a.believed(), b.believed())
  first = a.clues()
  second = b.clues()
  prove identical(first, second)
  from_first = assess(lifecycle, first)
  from_second = assess(lifecycle, second)
  prove identical(from_first, from_second)

  a.status(lifecycle) == b.status(lifecycle) and a.milestones(lifecycle) == b.milestones(lifecycle)
}
