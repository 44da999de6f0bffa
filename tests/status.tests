// Which state the notices show to be the latest.

import lifecycle { Notice, Tracker }
import random
import ../samples { bare, numbered, start, timed }
import ./generators { declare, notice_of, random_notices, random_path, random_world }
import ./model { times_in }
import ./trackers { status_after }

test "a late notice doesn't move the status back" {
  expect status_after([]) == :unheard
  expect status_after([bare("finished"), bare("paused"), bare("queued")]) == :known("finished")
}

test "in a loop, it takes evidence to tell which state is the latest" {
  expect status_after([bare("started"), bare("paused")]) == :one_of(["paused", "started"])
  expect status_after([numbered("started", 3), numbered("paused", 2)]) == :known("started")
  expect status_after([timed("paused", 9), timed("started", 8)]) == :known("paused")
  expect status_after([timed("paused", 9), timed("started", 9)]) == :one_of(["paused", "started"])
}

test "a previous state can show that a notice is of the first start" {
  first_start = Notice { state: "started", previous: "queued" }
  expect status_after([bare("paused"), first_start]) == :known("paused")
}

test "a notice that shares the first start's sequence number is of the first start too" {
  first_start = Notice { state: "started", previous: "queued", sequence: 2 }
  expect status_after([bare("paused"), numbered("started", 2), first_start]) == :known("paused")
}

test "a status prints as words" {
  expect "{status_after([])}" == "not heard from"
  expect "{status_after([bare("started")])}" == "started"
  expect "{status_after([bare("started"), bare("paused")])}" == "paused or started"

  conflict = status_after([bare("finished"), bare("canceled")])
  expect "{conflict}" == "in conflict over canceled and finished"
}

test "shuffling and repeating the notices changes nothing" (seed: u64) {
  var rng = random.new(seed)
  for _ in 0..10 {
    world = random_world(edit rng)
    rules = declare(world)
    notices = random_notices(edit rng, world)
    var shuffled = notices + notices.filter(_ => rng.below(2) == 0)
    rng.shuffle(edit shuffled)

    var first = Tracker.new(start), second = Tracker.new(start)
    for notice in notices { _ = first.receive(rules, notice, start) }
    for notice in shuffled { _ = second.receive(rules, notice, start) }
    var batched = Tracker.new(start)
    update = batched.receive_all(rules, shuffled, start)
    expect update.status == first.status(rules) and update.milestones == first.milestones(rules)
    expect first.status(rules) == second.status(rules)
    expect first.milestones(rules) == second.milestones(rules)
    expect first.visits(rules) == second.visits(rules)
  }
}

// This needs no model, so its histories can be much longer.
test "true notices never lead to a false report, whichever are lost or repeated" (seed: u64) {
  var rng = random.new(seed)
  world = random_world(edit rng)
  rules = declare(world)
  path = random_path(edit rng, world, 40)
  var tracker = Tracker.new(start), furthest = 0
  for _ in 0..30 {
    at = rng.below(path.size)
    furthest = max(furthest, at)
    update = tracker.receive(rules, notice_of(edit rng, path, at), start)
    expect update.milestones.all(milestone => path[..furthest + 1].has(milestone.state))
    expect update.visits.all(visit => visit.number <= times_in(path[..furthest + 1], visit.state))

    state = path[furthest]
    expect update.status == :known(state)
      or (update.status is :one_of(states) and states.has(state))
    if world.transitions.any(((from, to)) => from == state and to != state) {
      expect tracker.advice(rules, start + 15m) is :ask_now(_)
    }
  }
}
