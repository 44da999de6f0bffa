// Why a log replays the same without its resends.

part of tracker

spec fn Tracker.has_taken(self, before: Tracker, entry: Entry) -> Bool {
  before.can_take(entry.notice, earlier: [])
    and @has_added(before, [entry.notice])
    and @remembers(before, entry.received)
}

spec fn has_older_question(notice: Notice) -> Bool { notice.answers?.counts is some(:deliveries) }

// Whether the other has had the same log, without some resends.
spec fn Tracker.is_replayed_by(self, shorter: Tracker) -> Bool {
  opaque

  @created == shorter.created
    and @events() == shorter.events()
    and (every first in @events() { @delivered_at(first) == shorter.delivered_at(first) })
    and every notice: Notice {
      @notices.get(notice) is not some(:dismissed)
        and shorter.notices.get(notice) is not some(:dismissed)
        and (if shorter.notices.has(notice) { @notices.has(notice) })
        and if @notices.has(notice) {
          (if notice.answers is some(question) {
            question.counts is :events and question.heard <= @events().size
          })
            and (shorter.notices.has(notice) or any original: Notice {
              shorter.notices.has(original) and is_resend_of(notice, original)
            })
        }
    }
}

proof fn one_more_event(before: Tracker, after: Tracker, entry: Entry) {
  spec notice = entry.notice
  spec events = before.events()

  require after.has_taken(before, entry)

  claim after.events() == if has_event(events, notice) { events } else { events + [notice] }
  claim after.created == before.created
  claim every other: Notice {
    after.notices.get(other)
      == if other == notice and not before.notices.has(notice) {
        :believed(since: entry.received)
      } else {
        before.notices.get(other)
      }
  }

  prove after.notices.keys()
    == if before.notices.has(notice) {
      before.notices.keys()
    } else {
      before.notices.keys() + [notice]
    }
}

proof fn can_take_by_events(tracker: Tracker, notice: Notice) {
  require not has_older_question(notice)
  claim tracker.can_take(notice, earlier: [])
    == if notice.answers is some(question) { question.heard <= tracker.events().size }
}

proof fn both_can_take(whole: Tracker, shorter: Tracker, notice: Notice) {
  require whole.is_replayed_by(shorter), not has_older_question(notice)
  claim whole.can_take(notice, earlier: []) == shorter.can_take(notice, earlier: [])
}

proof fn resend_is_left_out(
  before: Tracker,
  after: Tracker,
  shorter: Tracker,
  entry: Entry,
  is_accepted: Bool,
) {
  require before.is_replayed_by(shorter), not has_older_question(entry.notice)
  require any original: Notice {
    before.notices.has(original) and is_resend_of(entry.notice, original)
  }

  require is_accepted == before.can_take(entry.notice, earlier: []),
    if is_accepted { after.has_taken(before, entry) }
  claim is_accepted and after.is_replayed_by(shorter)

  can_take_by_events(before, entry.notice)
  prove is_accepted
  one_more_event(before, after, entry)
  prove has_event(before.events(), entry.notice)
}

proof fn entry_is_kept(
  whole_before: Tracker,
  whole: Tracker,
  shorter_before: Tracker,
  shorter: Tracker,
  entry: Entry,
) {
  require whole_before.is_replayed_by(shorter_before), not has_older_question(entry.notice)
  require whole.has_taken(whole_before, entry), shorter.has_taken(shorter_before, entry)
  claim whole.is_replayed_by(shorter)

  can_take_by_events(whole_before, entry.notice)
  one_more_event(whole_before, whole, entry)
  one_more_event(shorter_before, shorter, entry)
  prove every first in whole.events() { whole.delivered_at(first) == shorter.delivered_at(first) }
}

proof fn replay_is_alike(whole: Tracker, shorter: Tracker) {
  require whole.is_replayed_by(shorter)
  claim whole.is_like(shorter)
}
