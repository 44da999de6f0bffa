// The main results: a tracker's reports don't depend on the order of its notices, on how they're
// batched, or on resends.
//
// These functions are only here for their proofs. Each makes the real calls, and claims that their
// answers agree. Their lemmas are in proofs/laws.stet and proofs/replay.stet.

part of tracker

// Trackers that believe the same notices, apart from resends of those, agree however they arrived.
// Answers are left out, since an answer says which notices came before its question.
pub fn arrival_order_is_ignored(lifecycle: Lifecycle, a: Tracker, b: Tracker) -> Bool {
  proved require a.has_originals_of(b), b.has_originals_of(a)
  proved require every notice: Notice {
    if a.believes(notice) { notice.answers is none }
  }

  claim result

  proof same_originals(a, b)  // Each goes by the notices that the other does.
  proof same_originals(b, a)  // The prover can find this half by itself.
  assess_the_same(lifecycle, a, b)
}

// A batch is accepted just when its notices would be one at a time, and leaves the same reports.
pub fn batching_is_ignored(
  lifecycle: Lifecycle,
  before: Tracker,
  log: [Notice],
  now: Moment,
) -> Bool {
  claim result

  var batched = copy before, singly = copy before, is_refused = false
  _ = batched.receive_all(lifecycle, log, now) catch UnknownQuestion(_) { is_refused = true }
  for done, notice in log {
    invariant singly.has_added(before, log[..done]), singly.remembers(before, now)
    invariant every at in 0..done { before.can_take(log[at], log[..at]) }

    spec so_far = singly
    _ = singly.receive(lifecycle, notice, now) catch UnknownQuestion(_) { return is_refused }
    proof one_more_is_added(before, so_far, singly, log, done)
  }

  prove not is_refused
  prove batched.notices.keys() == singly.notices.keys()
  proof same_entries(batched, singly)

  not is_refused and report_the_same(lifecycle, batched, singly, now)
}

// A resend of an event that has arrived, or has been dismissed, changes nothing that the tracker
// reports.
pub fn resends_are_ignored(
  lifecycle: Lifecycle,
  before: Tracker,
  original: Notice,
  resend: Notice,
  received: Moment,
  now: Moment,
) -> Bool {
  proved require before.believes(original) or before.has_dismissed(original)
  proved require is_resend_of(resend, original)
  claim result

  var after = copy before
  _ = after.receive(lifecycle, resend, received) catch UnknownQuestion(_) { return true }
  proof resend_adds_no_event(before, after, original, resend, received)
  report_the_same(lifecycle, before, after, now)
}

// A log's entry, with when it was received, and whether a shorter log leaves it out.
pub data Entry { notice: Notice, received: Moment, is_left_out: Bool }

// A log is accepted just when it is with any of its resends left out, and leaves the same reports.
pub fn resends_can_be_left_out(
  lifecycle: Lifecycle,
  log: [Entry],
  created: Moment,
  now: Moment,
) -> Bool {
  proved require every entry in log { not has_older_question(entry.notice) }
  proved require every at, entry in log {
    if entry.is_left_out {
      any earlier in 0..at { is_resend_of(entry.notice, log[earlier].notice) }
    }
  }

  claim result

  var whole = Tracker.new(created), shorter = Tracker.new(created)
  for done, entry in log {
    invariant whole.is_replayed_by(shorter)
    invariant every at in 0..done { whole.notices.has(log[at].notice) }

    spec (whole_before, shorter_before) = (whole, shorter)
    is_accepted = try_receiving(edit whole, lifecycle, entry)
    if entry.is_left_out {
      proof resend_is_left_out(whole_before, whole, shorter, entry, is_accepted)
      if not is_accepted { return false }
      continue
    }

    is_also_accepted = try_receiving(edit shorter, lifecycle, entry)
    proof both_can_take(whole_before, shorter_before, entry.notice)
    if not is_accepted or not is_also_accepted { return is_accepted == is_also_accepted }
    proof entry_is_kept(whole_before, whole, shorter_before, shorter, entry)
  }

  proof replay_is_alike(whole, shorter)
  report_the_same(lifecycle, whole, shorter, now)
}

// An older question is after just the events that had a delivery among those that it counts.
pub proof fn older_questions_count_deliveries(
  tracker: Tracker,
  question: Question,
  notice: Notice,
) {
  require question.counts is :deliveries
  claim tracker.had_before(notice, question) == any at, other in tracker.notices.keys() {
    at < question.heard and are_one_event(notice, other)
  }

  all = tracker.notices.keys()
  early = all[..min(question.heard, all.size)]
  fewer_events(all, early.size)
}

// Returns whether the tracker accepted the entry.
fn try_receiving(edit tracker: Tracker, lifecycle: Lifecycle, entry: Entry) -> Bool {
  claim result == (old tracker).can_take(entry.notice, earlier: [])
  claim if result { tracker.has_taken(old tracker, entry) }

  _ = tracker.receive(lifecycle, entry.notice, entry.received) catch UnknownQuestion(_) {
    return false
  }

  true
}

// Whether all that can be read from them is the same.
fn report_the_same(lifecycle: Lifecycle, a: Tracker, b: Tracker, now: Moment) -> Bool {
  proved require a.is_like(b)
  claim result

  clues = Events.of(a).clues()
  proof same_advice(lifecycle, a, b, clues, now)

  assess_the_same(lifecycle, a, b)
    and a.advice(lifecycle, now) == b.advice(lifecycle, now)
    and a.question() == b.question()
}

// Whether they have the same status, milestones and visits.
fn assess_the_same(lifecycle: Lifecycle, a: Tracker, b: Tracker) -> Bool {
  proved require a.has_same_clues(b)
  claim result

  proof one_standard_order(Events.of(a).notices_to_go_by(), Events.of(b).notices_to_go_by())
  first = Events.of(a).clues()
  second = Events.of(b).clues()
  proof same_clues(a, b, first, second, in_standard_order(Events.of(a).notices_to_go_by()))
  from_first = assess(lifecycle, first, false)
  from_second = assess(lifecycle, second, false)
  prove identical(from_first, from_second)
  counted_first = assess(lifecycle, first, true)
  counted_second = assess(lifecycle, second, true)
  prove identical(counted_first, counted_second)

  a.status(lifecycle) == b.status(lifecycle)
    and a.milestones(lifecycle) == b.milestones(lifecycle)
    and a.visits(lifecycle) == b.visits(lifecycle)
}
