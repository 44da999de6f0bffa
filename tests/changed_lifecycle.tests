// A tracker doesn't hold its lifecycle, so a change to that applies to the notices that it has.

import lifecycle { Lifecycle, Tracker }
import ../samples { inferred, listed, minute, sent }
import ./trackers { after_delivering }

fn finished_job() -> Tracker {
  after_delivering([sent("paused", "a", 0), sent("finished", "b", 1)])
}

test "a state that's added to the lifecycle is announced for a job that's already past it" {
  rules = Lifecycle.new(
    ["queued"],
    [
      ("queued", "checked"),
      ("checked", "started"),
      ("started", "paused"),
      ("paused", "started"),
      ("started", "failed"),
      ("failed", "queued"),
      ("started", "finished"),
    ],
  )

  var job = finished_job()
  update = job.receive_all(rules, [], minute(2))
  expect update.status == :known("finished")
  expect update.milestones == [inferred("checked")] and listed(update.visits) == "checked 1"
}

test "renaming a state puts a job that has a notice of it in conflict" {
  rules = Lifecycle.new(
    ["queued"],
    [
      ("queued", "started"),
      ("started", "held"),
      ("held", "started"),
      ("started", "failed"),
      ("failed", "queued"),
      ("started", "finished"),
    ],
  )

  expect finished_job().status(rules) == :conflict([sent("paused", "a", 0)])
}
