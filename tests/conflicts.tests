// Notices that fit no path, and dismissing the false one.

import lifecycle { Tracker }
import tasks
import ../samples { bare, inferred, jobs, numbered, reported, start, timed }
import ./trackers { status_after, tracker_after }

test "notices that fit no path are a conflict" {
  expect status_after([bare("finished"), bare("canceled")]) is :conflict(_)
  expect status_after([timed("finished", 1), timed("started", 2)]) is :conflict(_)
  expect status_after([numbered("started", 1), numbered("paused", 1)]) is :conflict(_)
  expect status_after([bare("exploded")]) is :conflict(_)
}

test "nothing is announced during a conflict" {
  var tracker = tracker_after([bare("canceled")])
  expect tracker.receive(jobs(), bare("finished"), start).milestones == []
}

test "a conflict names only the notices that clash" {
  notices = [timed("queued", 1), timed("finished", 3), bare("paused"), timed("started", 4)]
  expect status_after(notices) == :conflict([notices[1], notices[3]])
  expect status_after([bare("queued"), bare("exploded")]) == :conflict([bare("exploded")])
}

test "thousands of different undeclared states are a conflict, and don't use up the memory" {
  notices = List.filled_by(4_000, at => numbered("started ({at} rows)", at))
  status = tasks.isolated(limits: tasks.Limits { memory: 16 << 20 }, () => {
    var tracker = Tracker.new(start)
    tracker.receive_all(jobs(), notices, start).status
  })

  expect status == :conflict([notices[0]])
}

test "dismissing a notice ends its conflict, and releases the milestones that it held up" {
  var tracker = tracker_after([bare("canceled"), bare("finished")])
  update = tracker.dismiss(jobs(), bare("canceled"), start)
  expect update.status == :known("finished")
  expect update.milestones == [inferred("started"), reported("finished")]
  expect tracker.receive(jobs(), bare("canceled"), start).status == :known("finished")
}

test "a notice can be dismissed before it arrives" {
  var tracker = Tracker.new(start)
  _ = tracker.dismiss(jobs(), bare("canceled"), start)
  expect tracker.receive(jobs(), bare("canceled"), start).status == :unheard
}
