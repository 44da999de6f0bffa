// Events that are sent again with a new time.

import json
import lifecycle { Notice, Status, Timing, Tracker, UnknownQuestion, Update }
import random
import ../samples { listed, minute, retried_jobs, sent, start }
import ./generators {
  declare, looping_world, pick, random_notices, random_world, retimed, with_ids,
}
import ./model { has_id }
import ./trackers { after_delivering, deliver }

test "a resent start doesn't resume a paused job, and a new start does" {
  var job = after_delivering([sent("started", "a", 0), sent("paused", "b", 1)])
  resent = deliver(edit job, sent("started", "a", 5))
  expect resent.status == :known("paused") and resent.milestones == [] and resent.visits == []

  resumed = deliver(edit job, sent("started", "c", 6))
  expect resumed.status == :known("started") and listed(resumed.visits) == "started 2"
}

test "a resent start doesn't put a finished job in conflict, in any order" {
  // This gives each of the six orders.
  var notices: List<Notice> = [
    sent("started", "a", 0),
    sent("finished", "b", 1),
    sent("started", "a", 5),
  ]
  notices.swap(0, each(0..3))
  notices.swap(1, each(1..3))

  var job = after_delivering(notices[..2])
  last = deliver(edit job, notices[2])
  expect last.status == :known("finished") and last.advice == :no_need

  var batched = Tracker.new(minute(0))
  update = batched.receive_all(retried_jobs(), notices, minute(5))
  expect update.status == :known("finished")
  expect listed(update.visits) == "queued 1, started 1, finished 1"
}

test "a resend's time is believed until an earlier delivery comes" {
  var job = after_delivering([sent("paused", "b", 1)])
  resent = deliver(edit job, sent("started", "a", 5))
  expect resent.status == :known("started") and listed(resent.visits) == "started 2"

  original = deliver(edit job, sent("started", "a", 0))
  expect original.status == :known("paused") and original.visits == []
  expect listed(job.visits(retried_jobs())) == "queued 1, started 1, paused 1"
}

test "a second delivery doesn't restart the wait for news, whichever has the earlier time" {
  (first, second) = each((0, 10), (10, 0))
  rules = retried_jobs()
  var job = Tracker.new(minute(0))
  expect job.receive(rules, sent("started", "a", first), minute(0)).advice
    == :wait_until(minute(15))
  expect job.receive(rules, sent("started", "a", second), minute(10)).advice
    == :wait_until(minute(15))
  expect job.advice(rules, minute(15)) == :ask_now(:overdue)
}

test "a second delivery casts no doubt on an answer, whichever has the earlier time" {
  (first, second) = each((0, 5), (5, 0))
  var job = after_delivering([sent("started", "a", first)])
  question = job.question()
  _ = deliver(edit job, sent("started", "a", second))
  expect deliver(edit job, Notice { state: "paused", answers: question }).status == :known("paused")
}

test "notices with no id, or that differ in another field, aren't resends" {
  (first, second) = each(
    (Notice { state: "started" }, Notice { state: "started" }),
    (
      Notice { state: "started", id: "a", sequence: 1 },
      Notice { state: "started", id: "a", sequence: 3 },
    ),
    (
      Notice { state: "started", id: "a" },
      Notice { state: "started", id: "a", previous: "paused" },
    ),
  )

  var job = after_delivering([Notice { ..first, time: minute(0) }, sent("paused", "b", 1)])
  update = deliver(edit job, Notice { ..second, time: minute(5) })
  expect update.status == :known("started") and listed(update.visits) == "started 2"
}

test "two states can share an id" {
  job = after_delivering([sent("started", "a", 0), sent("paused", "a", 1)])
  expect job.status(retried_jobs()) == :known("paused")
}

test "a notice with no time isn't a delivery of an event that has one" {
  job = after_delivering([
    sent("started", "a", 0),
    sent("paused", "b", 1),
    Notice { state: "started", id: "a" },
  ])
  expect job.status(retried_jobs()) == :one_of(["paused", "started"])
}

test "a conflict names an event once, and dismissing any delivery dismisses them all" {
  rules = retried_jobs()
  var job = after_delivering([sent("finished", "a", 0), sent("started", "b", 1)])
  expect deliver(edit job, sent("finished", "a", 2)).status
    == :conflict([sent("finished", "a", 0), sent("started", "b", 1)])

  // The last of these has never arrived.
  unwanted = sent("finished", "a", each(2, 0, 7))
  expect job.dismiss(rules, unwanted, minute(3)).status == :known("started")

  job = json.decode<Tracker>(json.encode(job))
  for minutes in [9, 2, 0, -1] {
    expect deliver(edit job, sent("finished", "a", minutes)).status == :known("started")
  }
}

test "an event can be dismissed before it arrives, and that leaves other events alone" {
  var job = Tracker.new(minute(0))
  _ = job.dismiss(retried_jobs(), sent("started", "a", 5), minute(0))
  expect deliver(edit job, sent("started", "a", each(0, 9))).status == :unheard
  expect deliver(edit job, each(sent("started", "b", 5), Notice {
    state: "started",
    id: "a",
  })).status == :known("started")
}

test "a resend doesn't change the question, so a second answer to it is still a repeat" {
  rules = retried_jobs()
  var job = after_delivering([sent("started", "a", 0)])
  before = job.question()
  _ = deliver(edit job, sent("started", "a", 5))
  after = job.question()
  expect after == before

  _ = job.receive(rules, Notice { state: "paused", answers: before }, minute(6))
  expect job.receive(rules, Notice { state: "paused", answers: after }, minute(9)).advice
    == :wait_until(minute(21))
}

test "an empty id shows no resend" {
  rules = retried_jobs(timing: Timing { resting: ["paused"] })
  var job = after_delivering([sent("started", "", 0), sent("paused", "", 1)])
  resumed = job.receive(rules, sent("started", "", 2), minute(2))
  expect resumed.status == :known("started") and listed(resumed.visits) == "started 2"
  expect resumed.advice == :wait_until(minute(17))
  expect job.receive(rules, sent("started", "", 2), minute(5))
    == Update { ..resumed, milestones: [], visits: [] }
}

test "dismissing a notice with an empty id leaves those of other times alone" {
  var job = after_delivering([sent("finished", "", 0)])
  _ = job.dismiss(retried_jobs(), sent("finished", "", 0), minute(1))
  expect deliver(edit job, sent("finished", "", 0)).status == :unheard
  expect deliver(edit job, sent("finished", "", 5)).status == :known("finished")
}

test "resends don't make up for an event that a question counts" {
  question = after_delivering([sent("started", "a", 0), sent("paused", "b", 1)]).question()
  var job = after_delivering([sent("started", "a", 0), sent("started", "a", 5)])
  expect deliver(edit job, Notice { state: "paused", answers: question }) fails UnknownQuestion {}
}

test "resends change nothing, wherever they come among the originals" (seed: u64) {
  var rng = random.new(seed)
  for _ in 0..10 {
    world = random_world(edit rng)
    rules = declare(world)
    originals = with_ids(edit rng, random_notices(edit rng, world))
    var deliveries = copy originals
    for original in originals {
      if not has_id(original) { continue }
      sent = original.time else continue
      for _ in 0..rng.below(3) {
        deliveries.push(Notice { ..original, time: sent + 1s * rng.below(12) })
      }
    }

    rng.shuffle(edit deliveries)
    var plain = Tracker.new(start), resent = Tracker.new(start)
    expect resent.receive_all(rules, deliveries, start)
      == plain.receive_all(rules, originals, start)
  }
}

test "a source that leaves its ids empty gets the same reports as one with no ids" (seed: u64) {
  var rng = random.new(seed)
  for _ in 0..10 {
    world = looping_world(edit rng, most_states: 4)
    rules = declare(world)
    notices = random_notices(edit rng, world)
    var without = Tracker.new(start), empty = Tracker.new(start)
    for minutes in 0..8 {
      now = start + 1m * minutes
      var notice = pick(edit rng, notices)
      if rng.below(2) == 0 { notice = retimed(edit rng, notice) }
      blank = Notice { ..notice, id: "" }
      (expected, update) = if rng.below(6) == 0 {
        (without.dismiss(rules, notice, now), empty.dismiss(rules, blank, now))
      } else {
        (without.receive(rules, notice, now), empty.receive(rules, blank, now))
      }

      status: Status = if expected.status is :conflict(culprits) {
        :conflict(culprits.map(culprit => Notice { ..culprit, id: "" }))
      } else {
        expected.status
      }

      expect update == Update { ..expected, status }
    }
  }
}
