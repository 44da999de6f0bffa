// What an outside service tells us.

// Says that the object was in a state. The other fields are optional evidence of when. Two notices
// that are equal in every field are the same notice, delivered twice.
pub data Notice {
  state: Text,
  // The state that came directly before.
  previous: Text? = none,
  // A number that never goes down, such as a version. Equal numbers describe the same visit to a
  // state, and gaps mean nothing.
  sequence: Int? = none,
  // A moment when the object was in this state, by the source's clock. Equal times give no order.
  time: Moment? = none,
}

// Sorts notices by what they say, so that nothing worked out from the list depends on the order
// that they arrived in.
internal fn in_standard_order(notices: [Notice]) -> List<Notice> {
  notices.sorted_by(
    notice => (listed(notice.sequence), listed(notice.time), notice.state, listed(notice.previous))
  )
}

// Lists can be compared by `<`, and optionals can't.
fn listed<T: Copy + Owned>(value: T?) -> List<T> {
  if value is some(present) { [present] } else { [] }
}
