// Which milestones are announced, and in what order.

import lifecycle { Lifecycle, Notice, Tracker }
import ../samples { bare, inferred, jobs, numbered, reported, retried_jobs, start }
import ./trackers { tracker_after }

test "each milestone is announced once, even when its own notice comes later" {
  var tracker = Tracker.new(start)
  first = tracker.receive(jobs(), bare("finished"), start)
  expect first.milestones == [inferred("queued"), inferred("started"), reported("finished")]
  expect tracker.receive(jobs(), bare("finished"), start).milestones == []
  expect tracker.receive(jobs(), bare("started"), start).milestones == []
  expect tracker.receive(jobs(), numbered("paused", 3), start).milestones == [reported("paused")]
  expect tracker.receive(jobs(), numbered("paused", 5), start).milestones == []
}

test "the milestones before a long loop, in it and after it come in the order of the path" {
  rules = Lifecycle.new(
    ["new"],
    [
      ("new", "ready"),
      ("ready", "wash"),
      ("wash", "rinse"),
      ("rinse", "spin"),
      ("spin", "wash"),
      ("spin", "done"),
    ],
  )

  var tracker = Tracker.new(start)
  notices = [bare("spin"), bare("done"), bare("wash"), bare("rinse")]
  expect tracker.receive_all(rules, notices, start).milestones.map(milestone => milestone.state)
    == ["new", "ready", "wash", "rinse", "spin", "done"]
}

test "the states of a loop are listed from where it was entered" {
  rules = Lifecycle.new(["a", "door"], [("a", "b"), ("b", "c"), ("c", "a"), ("door", "c")])
  var tracker = Tracker.new(start)
  expect tracker.receive_all(rules, [bare("b"), bare("door")], start).milestones
    == [reported("door"), inferred("c"), inferred("a"), reported("b")]
}

test "milestones come in the order of the source's answers" {
  rules = retried_jobs()
  var tracker = Tracker.new(start)
  for state in ["paused", "failed"] {
    _ = tracker.receive(rules, Notice { state, answers: tracker.question() }, start)
  }

  expect tracker.status(rules) == :known("failed")
  expect tracker.milestones(rules)
    == [inferred("queued"), inferred("started"), reported("paused"), reported("failed")]
}

test "a failure comes before a pause if the evidence shows a retry" {
  rules = retried_jobs()
  var tracker = Tracker.new(start)
  _ = tracker.receive(rules, numbered("failed", 3), start)
  _ = tracker.receive(rules, Notice { state: "paused", answers: tracker.question() }, start)
  expect tracker.status(rules) == :known("paused")
  expect tracker.milestones(rules)
    == [inferred("queued"), inferred("started"), reported("failed"), reported("paused")]
}

test "an update's milestones follow a chain of sequence numbers and times" {
  var notices: List<Notice> = [
    numbered("paused", 3),
    Notice { state: "started", sequence: 4, time: start + 10h + 1m },
    Notice { state: "failed", time: start + 10h + 5m },
  ]

  // This gives each of the six orders.
  notices.swap(0, each(0..3))
  notices.swap(1, each(1..3))

  var tracker = Tracker.new(start)
  update = tracker.receive_all(retried_jobs(), notices, start)
  expect update.status == :known("failed")
  expect update.milestones
    == [inferred("queued"), reported("started"), reported("paused"), reported("failed")]
}

test "an inferred previous state comes where its notice puts it" {
  notices = [
    Notice { state: "paused", sequence: 3, time: start + 10h },
    Notice { state: "queued", previous: "failed", time: start + 10h + 5m },
  ]

  var tracker = Tracker.new(start)
  update = tracker.receive_all(retried_jobs(), notices, start)
  expect update.status == :known("queued")
  expect update.milestones
    == [reported("queued"), inferred("started"), reported("paused"), inferred("failed")]
}

test "a milestone that loses its support and regains it isn't announced again" {
  var tracker = tracker_after([bare("started")])
  _ = tracker.dismiss(jobs(), bare("started"), start)
  expect tracker.milestones(jobs()) == []
  expect tracker.receive(jobs(), bare("paused"), start).milestones == [reported("paused")]
}
