// What has been heard about one object.

import ./assessment { Status, status_of }
import ./declaration { Lifecycle }
import ./notice { Notice, in_standard_order }

// Follows one object. It doesn't hold its lifecycle, so that many trackers can share one.
pub type Tracker { notices: Set<Notice> }

pub data Update { status: Status }

pub fn Tracker.new() -> Tracker { Tracker { notices: Set() } }

// Takes in a notice, and says where the object now stands.
pub fn Tracker.receive(edit self, lifecycle: Lifecycle, notice: Notice) -> Update {
  @notices.add(notice)
  Update { status: @status(lifecycle) }
}

pub fn Tracker.status(self, lifecycle: Lifecycle) -> Status {
  status_of(lifecycle, in_standard_order(@notices.keys()))
}
