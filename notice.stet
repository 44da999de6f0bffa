// What an outside service tells us.

part proofs/notice

import json { Json }

// Says that the object was in a state. The other fields are optional evidence of when. Two notices
// that are equal in every field are the same notice, delivered twice. Two that have an id and a
// time, and differ only in the time, are deliveries of one event, and the earlier time is used.
pub data Notice is Json {
  state: Text,
  // The state that came directly before.
  previous: Text? = none,
  // A number that never goes down, such as a version. Equal numbers describe the same visit to a
  // state, and gaps mean nothing.
  sequence: Int? = none,
  // A moment when the object was in this state, by the source's clock. Equal times give no order.
  time: Moment? = none,
  // The source's name for the event. It gives no order, but tells apart notices that are otherwise
  // alike, such as those of two pauses. An empty one shows no resend.
  id: Text? = none,
  // Set this if the notice is the source's reply to a direct question. It then comes after every
  // notice that the tracker had when the question was made. Give the source's time or sequence too,
  // or nothing puts it before later notices, and they can make the status ambiguous.
  answers: Question? = none,
}

// Some sources send an empty id with every notice, so that names no event.
internal fn Notice.has_id(self) -> Bool { @id is some(id) and not id.is_empty() }

// Whether it would be the same for another visit to its state. `previous` can repeat too.
internal fn Notice.is_bare(self) -> Bool {
  not @has_id() and @sequence is none and @time is none and @answers is none
}

// Stands for the moment just before the source was asked. It counts the events that the tracker had
// then, and so doesn't depend on any clock, or on how often they were resent. That count is
// called `heard` in the saved form.
pub type Question { internal heard: Size, internal counts: Unit = :deliveries }

// Only older questions count each delivery of an event. They were saved without a unit.
internal type Unit = events | deliveries

Question is Equal
pub Question is Json

Question is Shown {
  fn text(self) -> Text { "question after {@heard.with_noun("notice", "notices")}" }
}

internal data Clue {
  notice: Notice,
  // How many events arrived before its own. That's only given if it puts the notice before some
  // answer, since the order of arrival is no evidence of anything else.
  event_number: Size? = none,
  // For an answer, how many events had arrived when its question was made.
  asked_after: Size? = none,
}

// Sorts notices by what they say, so that nothing worked out from the list depends on the order
// that they arrived in.
internal fn in_standard_order(notices: [Notice]) -> List<Notice> {
  notices.sorted_by(notice => sort_key(notice))
}

// The first two parts usually decide, so they're pairs, which compare much faster than lists.
fn sort_key(
  notice: Notice,
) -> ((Bool, Int), (Bool, Moment), Text, List<Text>, List<Text>, List<(Size, Bool)>) {
  (
    (notice.sequence is not none, notice.sequence else 0),
    (notice.time is not none, notice.time else Moment.epoch()),
    notice.state,
    listed(notice.previous),
    listed(notice.id),
    listed(notice.answers.map(question => (question.heard, question.counts is :events))),
  )
}

// Lists can be compared by `<`, and optionals can't.
fn listed<T: Copy + Owned>(value: T?) -> List<T> {
  if value is some(present) { [present] } else { [] }
}
