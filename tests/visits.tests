// Which visits are announced, and when.

import json
import lifecycle { Lifecycle, Notice, Tracker, Visit }
import random
import ../samples { listed, numbered, retried_jobs, start }
import ./generators { declare, looping_world, notice_of, pick, random_path }
import ./trackers { expect_new_visits }

// Receives the notices as one batch, and lists the update's visits.
fn new_visits(edit job: Tracker, notices: [Notice], rules: Lifecycle = retried_jobs()) -> Text {
  listed(job.receive_all(rules, notices, start).visits)
}

fn visits_from(notices: [Notice], rules: Lifecycle = retried_jobs()) -> Text {
  var job = Tracker.new(start)
  new_visits(edit job, notices, rules)
}

fn established(job: Tracker) -> Text { listed(job.visits(retried_jobs())) }

fn two_failures() -> List<Notice> {
  [numbered("failed", 3), numbered("finished", 9), numbered("failed", 6), numbered("started", 5)]
}

test "there are no visits before the first notice" {
  expect visits_from([]) == "" and established(Tracker.new(start)) == ""
}

test "a second failure is announced once a late notice shows that it's not the first" {
  rules = retried_jobs()
  notices = two_failures()
  var job = Tracker.new(start)
  expect listed(job.receive(rules, notices[0], start).visits) == "queued 1, started 1, failed 1"

  finished = job.receive(rules, notices[1], start)
  expect listed(finished.visits) == "queued 2, started 2, finished 1"
  expect finished.milestones.map(milestone => milestone.state) == ["finished"]
  expect job.receive(rules, notices[2], start).visits == []

  late = job.receive(rules, notices[3], start)
  expect listed(late.visits) == "failed 2, queued 3, started 3"
  expect late.milestones == [] and late.status == :known("finished")
  for notice in notices { expect job.receive(rules, notice, start).visits == [] }
}

test "a batch has all its visits, in any order" {
  // This gives each of the 24 orders.
  var notices = two_failures()
  notices.swap(0, each(0..4))
  notices.swap(1, each(1..4))
  notices.swap(2, each(2..4))

  all =
    "queued 1, started 1, failed 1, queued 2, started 2, failed 2, queued 3, started 3, finished 1"
  var job = Tracker.new(start)
  expect new_visits(edit job, notices) == all
  expect established(job) == all
}

test "a retry is inferred from the transitions alone, as far as they force it" {
  notices = [Notice { state: "failed" }, Notice { state: "finished" }]
  expect visits_from(notices) == "queued 1, started 1, failed 1, queued 2, started 2, finished 1"
  expect visits_from(notices, retried_jobs(also: [("failed", "started")]))
    == "queued 1, started 1, failed 1, started 2, finished 1"
}

test "visits follow a chain of sequence numbers, times and answers, which a stray doesn't hide" {
  var job = Tracker.new(start)
  expect new_visits(edit job, [numbered("paused", 3)]) == "queued 1, started 1, paused 1"
  expect new_visits(edit job, [Notice { state: "started", sequence: 4, time: start + 10h + 1m }])
    == "started 2"
  expect new_visits(edit job, [Notice { state: "paused", time: start + 10h + 5m }]) == "paused 2"

  question = job.question()
  expect new_visits(edit job, [Notice { state: "started", answers: question }]) == "started 3"
  expect new_visits(edit job, [Notice { state: "failed" }]) == "failed 1"
  expect job.status(retried_jobs()) == :one_of(["failed", "started"])
  expect listed(job.visits(retried_jobs()).sorted_by(visit => (visit.state, visit.number)))
    == "failed 1, paused 1, paused 2, queued 1, started 1, started 2, started 3"
}

test "a previous state can show a second visit, and a second id can't" {
  expect visits_from([Notice { state: "started", previous: "paused" }])
    == "queued 1, started 1, paused 1, started 2"

  rules = retried_jobs(also: [("started", "started")])
  expect visits_from([Notice { state: "started", previous: "started" }], rules)
    == "queued 1, started 1, started 2"

  pauses = [Notice { state: "paused", id: "a" }, Notice { state: "paused", id: "b" }]
  expect visits_from(pauses, each(rules, retried_jobs())) == "queued 1, started 1, paused 1"
}

test "a state between two notices that could come in either order has its first visit" {
  rules = Lifecycle.new(["a", "b"], [("a", "hub"), ("hub", "a"), ("b", "hub"), ("hub", "b")])
  expect visits_from([Notice { state: "a" }, Notice { state: "b" }], rules) == "a 1, hub 1, b 1"
}

test "a count can be lower than the fewest if the order is open" {
  expect visits_from([Notice { state: "failed" }, Notice { state: "paused" }])
    == "queued 1, started 1, failed 1, paused 1"
}

test "a conflict holds visits back, and none is announced again after a dismissal or a restart" {
  rules = retried_jobs()
  var job = Tracker.new(start)
  expect new_visits(edit job, [numbered("paused", 3)]) == "queued 1, started 1, paused 1"
  expect new_visits(edit job, [numbered("started", 4)]) == "started 2"
  for notice in [numbered("finished", 1), numbered("paused", 5)] {
    update = job.receive(rules, notice, start)
    expect update.status is :conflict(_) and update.visits == [] and established(job) == ""
  }

  expect listed(job.dismiss(rules, numbered("finished", 1), start).visits) == "paused 2"
  expect job.dismiss(rules, numbered("started", 4), start).visits == []
  expect established(job) == "queued 1, started 1, paused 1"

  job = json.decode<Tracker>(json.encode(job))
  expect new_visits(edit job, [Notice { state: "started", sequence: 4, id: "x" }]) == ""
  expect established(job) == "queued 1, started 1, paused 1, started 2, paused 2"
  expect new_visits(edit job, [numbered("started", 6)]) == "started 3"
}

test "each visit is announced once, across dismissals and restarts" (seed: u64) {
  var rng = random.new(seed)
  world = looping_world(edit rng, most_states: 4)
  rules = declare(world)
  path = random_path(edit rng, world, 20)
  var tracker = Tracker.new(start), believed = List<Notice>(), told = List<Visit>()
  for call in 0..40 {
    update = if not believed.is_empty() and rng.below(3) == 0 {
      tracker.dismiss(rules, believed.swap_remove(rng.below(believed.size)), start)
    } else {
      var notice = Notice { ..notice_of(edit rng, path, rng.below(path.size)), id: "{call}" }
      if rng.below(10) == 0 { notice.state = pick(edit rng, path) }
      believed.push(notice)
      tracker.receive(rules, notice, start)
    }

    expect_new_visits(update, tracker.visits(rules), edit told)
    if rng.below(2) == 0 { tracker = json.decode<Tracker>(json.encode(tracker)) }
  }
}
