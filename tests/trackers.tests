// Short ways to give a tracker its notices, and to check its updates.

import lifecycle { Notice, Status, Tracker, Update, Visit }
import ../samples { jobs, minute, retried_jobs, start }

// A tracker of one of the `jobs`, which was made at `start` and received the notices then.
pub fn tracker_after(notices: [Notice]) -> Tracker {
  var tracker = Tracker.new(start)
  for notice in notices { _ = tracker.receive(jobs(), notice, start) }
  tracker
}

pub fn status_after(notices: [Notice]) -> Status { tracker_after(notices).status(jobs()) }

// Has one of the `retried_jobs` receive the notice at its own time, or at 10:00 if it has none.
pub fn deliver(edit job: Tracker, notice: Notice) -> Update {
  job.receive(retried_jobs(), notice, notice.time else minute(0))
}

// A tracker that was made at 10:00, once these have been delivered to it.
pub fn after_delivering(notices: [Notice]) -> Tracker {
  var job = Tracker.new(minute(0))
  for notice in notices { _ = deliver(edit job, notice) }
  job
}

// `told` has the visits of all the earlier updates, and gains this one's.
pub fn expect_new_visits(update: Update, established: [Visit], edit told: List<Visit>) {
  expect update.visits == established.filter(visit => not told.has(visit))
  expect update.visits.filter(visit => visit.number == 1).map(visit => visit.state)
    == update.milestones.map(milestone => milestone.state)
  told.extend(update.visits)
}
