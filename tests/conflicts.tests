// Notices that fit no path, and dismissing the false one.

import lifecycle { Notice, Tracker }
import tasks
import ../samples {
  bare, inferred, jobs, listed, minute, numbered, reported, retried_jobs, start, timed,
}
import ./trackers { deliver, status_after, tracker_after }

test "notices that fit no path are a conflict" {
  expect status_after([bare("finished"), bare("canceled")]) is :conflict(_)
  expect status_after([timed("finished", 1), timed("started", 2)]) is :conflict(_)
  expect status_after([numbered("started", 1), numbered("paused", 1)]) is :conflict(_)
  expect status_after([bare("exploded")]) is :conflict(_)
}

test "nothing is announced during a conflict" {
  var tracker = tracker_after([bare("canceled")])
  expect tracker.receive(jobs(), bare("finished"), start).milestones == []
}

test "a conflict names only the notices that clash" {
  notices = [timed("queued", 1), timed("finished", 3), bare("paused"), timed("started", 4)]
  expect status_after(notices) == :conflict([notices[1], notices[3]])
  expect status_after([bare("queued"), bare("exploded")]) == :conflict([bare("exploded")])
}

test "thousands of different undeclared states are a conflict, and don't use up the memory" {
  notices = List.filled_by(4_000, at => numbered("started ({at} rows)", at))
  status = tasks.isolated(limits: tasks.Limits { memory: 16 << 20 }, () => {
    var tracker = Tracker.new(start)
    tracker.receive_all(jobs(), notices, start).status
  })

  expect status == :conflict([notices[0]])
}

test "dismissing a notice ends its conflict, and releases the milestones that it held up" {
  var tracker = tracker_after([bare("canceled"), bare("finished")])
  update = tracker.dismiss(jobs(), bare("canceled"), start)
  expect update.status == :known("finished")
  expect update.milestones == [inferred("started"), reported("finished")]
  expect tracker.receive(jobs(), bare("canceled"), start).status == :known("finished")
}

test "a notice can be dismissed before it arrives" {
  var tracker = Tracker.new(start)
  _ = tracker.dismiss(jobs(), bare("canceled"), start)
  expect tracker.receive(jobs(), bare("canceled"), start).status == :unheard
}

test "dismissing a notice with an empty id doesn't dismiss one with no id" {
  var job = Tracker.new(minute(0))
  blank = Notice { state: "finished", id: "" }
  _ = job.dismiss(retried_jobs(), blank, minute(0))
  expect deliver(edit job, blank).status == :unheard

  update = deliver(edit job, bare("finished"))
  expect update.status == :known("finished")
  expect listed(update.visits) == "queued 1, started 1, finished 1"
}
