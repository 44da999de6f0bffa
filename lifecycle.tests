import tasks
import ./samples { bare, inferred, jobs, numbered, reported, retried_jobs, second, start, timed }
import ./tests/trackers { status_after, tracker_after }

test "a late notice doesn't move the status back" {
  expect status_after([]) == :unheard
  expect status_after([bare("finished"), bare("paused"), bare("queued")]) == :known("finished")
}

test "in a loop, it takes evidence to tell which state is the latest" {
  expect status_after([bare("started"), bare("paused")]) == :one_of(["paused", "started"])
  expect status_after([numbered("started", 3), numbered("paused", 2)]) == :known("started")
  expect status_after([timed("paused", 9), timed("started", 8)]) == :known("paused")
  expect status_after([timed("paused", 9), timed("started", 9)]) == :one_of(["paused", "started"])
}

test "a previous state can show that a notice is of the first start" {
  first_start = Notice { state: "started", previous: "queued" }
  expect status_after([bare("paused"), first_start]) == :known("paused")
}

test "a notice that shares the first start's sequence number is of the first start too" {
  first_start = Notice { state: "started", previous: "queued", sequence: 2 }
  expect status_after([bare("paused"), numbered("started", 2), first_start]) == :known("paused")
}

test "notices that fit no path are a conflict" {
  expect status_after([bare("finished"), bare("canceled")]) is :conflict(_)
  expect status_after([timed("finished", 1), timed("started", 2)]) is :conflict(_)
  expect status_after([numbered("started", 1), numbered("paused", 1)]) is :conflict(_)
  expect status_after([bare("exploded")]) is :conflict(_)
}

test "each milestone is announced once, even when its own notice comes later" {
  var tracker = Tracker.new(start)
  first = tracker.receive(jobs(), bare("finished"), start)
  expect first.milestones == [inferred("queued"), inferred("started"), reported("finished")]
  expect tracker.receive(jobs(), bare("finished"), start).milestones == []
  expect tracker.receive(jobs(), bare("started"), start).milestones == []
  expect tracker.receive(jobs(), numbered("paused", 3), start).milestones == [reported("paused")]
  expect tracker.receive(jobs(), numbered("paused", 5), start).milestones == []
}

test "the milestones before a long loop, in it and after it come in the order of the path" {
  rules = Lifecycle.new(
    ["new"],
    [
      ("new", "ready"),
      ("ready", "wash"),
      ("wash", "rinse"),
      ("rinse", "spin"),
      ("spin", "wash"),
      ("spin", "done"),
    ],
  )

  var tracker = Tracker.new(start)
  notices = [bare("spin"), bare("done"), bare("wash"), bare("rinse")]
  expect tracker.receive_all(rules, notices, start).milestones.map(milestone => milestone.state)
    == ["new", "ready", "wash", "rinse", "spin", "done"]
}

test "the states of a loop are listed from where it was entered" {
  rules = Lifecycle.new(["a", "door"], [("a", "b"), ("b", "c"), ("c", "a"), ("door", "c")])
  var tracker = Tracker.new(start)
  expect tracker.receive_all(rules, [bare("b"), bare("door")], start).milestones
    == [reported("door"), inferred("c"), inferred("a"), reported("b")]
}

test "milestones come in the order of the source's answers" {
  rules = retried_jobs()
  var tracker = Tracker.new(start)
  for state in ["paused", "failed"] {
    _ = tracker.receive(rules, Notice { state, answers: tracker.question() }, start)
  }

  expect tracker.status(rules) == :known("failed")
  expect tracker.milestones(rules)
    == [inferred("queued"), inferred("started"), reported("paused"), reported("failed")]
}

test "a failure comes before a pause if the evidence shows a retry" {
  rules = retried_jobs()
  var tracker = Tracker.new(start)
  _ = tracker.receive(rules, numbered("failed", 3), start)
  _ = tracker.receive(rules, Notice { state: "paused", answers: tracker.question() }, start)
  expect tracker.status(rules) == :known("paused")
  expect tracker.milestones(rules)
    == [inferred("queued"), inferred("started"), reported("failed"), reported("paused")]
}

test "an update's milestones follow a chain of sequence numbers and times" {
  var notices: List<Notice> = [
    numbered("paused", 3),
    Notice { state: "started", sequence: 4, time: start + 10h + 1m },
    Notice { state: "failed", time: start + 10h + 5m },
  ]

  // This gives each of the six orders.
  notices.swap(0, each(0..3))
  notices.swap(1, each(1..3))

  var tracker = Tracker.new(start)
  update = tracker.receive_all(retried_jobs(), notices, start)
  expect update.status == :known("failed")
  expect update.milestones
    == [inferred("queued"), reported("started"), reported("paused"), reported("failed")]
}

test "an inferred previous state comes where its notice puts it" {
  notices = [
    Notice { state: "paused", sequence: 3, time: start + 10h },
    Notice { state: "queued", previous: "failed", time: start + 10h + 5m },
  ]

  var tracker = Tracker.new(start)
  update = tracker.receive_all(retried_jobs(), notices, start)
  expect update.status == :known("queued")
  expect update.milestones
    == [reported("queued"), inferred("started"), reported("paused"), inferred("failed")]
}

test "nothing is announced during a conflict" {
  var tracker = tracker_after([bare("canceled")])
  expect tracker.receive(jobs(), bare("finished"), start).milestones == []
}

test "a conflict names only the notices that clash" {
  notices = [timed("queued", 1), timed("finished", 3), bare("paused"), timed("started", 4)]
  expect status_after(notices) == :conflict([notices[1], notices[3]])
  expect status_after([bare("queued"), bare("exploded")]) == :conflict([bare("exploded")])
}

test "thousands of different undeclared states are a conflict, and don't use up the memory" {
  notices = List.filled_by(4_000, at => numbered("started ({at} rows)", at))
  status = tasks.isolated(limits: tasks.Limits { memory: 16 << 20 }, () => {
    var tracker = Tracker.new(start)
    tracker.receive_all(jobs(), notices, start).status
  })

  expect status == :conflict([notices[0]])
}

test "dismissing a notice ends its conflict, and releases the milestones that it held up" {
  var tracker = tracker_after([bare("canceled"), bare("finished")])
  update = tracker.dismiss(jobs(), bare("canceled"), start)
  expect update.status == :known("finished")
  expect update.milestones == [inferred("started"), reported("finished")]
  expect tracker.receive(jobs(), bare("canceled"), start).status == :known("finished")
}

test "a notice can be dismissed before it arrives" {
  var tracker = Tracker.new(start)
  _ = tracker.dismiss(jobs(), bare("canceled"), start)
  expect tracker.receive(jobs(), bare("canceled"), start).status == :unheard
}

test "a milestone that loses its support and regains it isn't announced again" {
  var tracker = tracker_after([bare("started")])
  _ = tracker.dismiss(jobs(), bare("started"), start)
  expect tracker.milestones(jobs()) == []
  expect tracker.receive(jobs(), bare("paused"), start).milestones == [reported("paused")]
}

test "a status prints as words" {
  expect "{status_after([])}" == "not heard from"
  expect "{status_after([bare("started")])}" == "started"
  expect "{status_after([bare("started"), bare("paused")])}" == "paused or started"

  conflict = status_after([bare("finished"), bare("canceled")])
  expect "{conflict}" == "in conflict over canceled and finished"
}
