// What the source's answer does, and which answers are refused.

import lifecycle { Advice, Notice, Status, Tracker, UnknownQuestion }
import random
import ../samples { bare, jobs, listed, minute, retried_jobs, sent, start }
import ./generators { declare, looping_world, random_path }
import ./trackers { after_delivering, tracker_after }

test "the source's answer comes after the notices that were in hand" {
  var tracker = tracker_after([bare("started"), bare("paused")])
  answer = Notice { state: "started", answers: tracker.question() }
  expect tracker.receive(jobs(), answer, start).status == :known("started")
  expect tracker.receive(jobs(), bare("paused"), start).status == :known("started")

  another_pause = Notice { state: "paused", id: "event 7" }
  expect tracker.receive(jobs(), another_pause, start).status == :one_of(["paused", "started"])
}

test "a notice that overtakes a slow answer isn't overruled by it" {
  var tracker = tracker_after([bare("queued")])
  answer = Notice { state: "started", answers: tracker.question() }
  _ = tracker.receive(jobs(), bare("finished"), start)
  expect tracker.receive(jobs(), answer, start).status == :known("finished")
}

test "an answer that goes backward is a conflict" {
  var tracker = tracker_after([bare("finished")])
  stale = Notice { state: "started", answers: tracker.question() }
  expect tracker.receive(jobs(), stale, start).status == :conflict([bare("finished"), stale])
  expect tracker.dismiss(jobs(), stale, start).status == :known("finished")
}

test "a stale answer announces a visit that never happened, unless its time shows that it's stale" {
  rules = retried_jobs()
  var job = after_delivering([sent("started", "a", 0), sent("paused", "b", 1)])
  var twin = copy job
  stale = Notice { state: "started", answers: job.question() }
  believed = job.receive(rules, stale, minute(16))
  expect believed.status == :known("started") and listed(believed.visits) == "started 2"

  caught = twin.receive(rules, Notice { ..stale, time: minute(0) }, minute(16))
  expect caught.status is :conflict(_) and caught.visits == [] and caught.advice == :needs_review
}

test "an answer to a question about notices that haven't arrived is refused" {
  answer = Notice { state: "paused", answers: tracker_after([bare("started")]).question() }
  var tracker = Tracker.new(start)
  expect tracker.receive(jobs(), answer, start) fails UnknownQuestion {}
  expect tracker.receive_all(jobs(), [answer, bare("started")], start) fails UnknownQuestion {}
  expect tracker.status(jobs()) == :unheard
}

test "a question can be printed" {
  expect "{tracker_after([bare("started")]).question()}" == "question after 1 notice"
}

test "an answer with the source's time comes before later news, and one without may not" {
  (time, status, advice): (Moment?, Status, Advice) = each(
    (minute(15), :known("paused"), :wait_until(minute(135))),
    (none, :one_of(["paused", "started"]), :ask_now(:ambiguous)),
  )

  rules = retried_jobs()
  var job = Tracker.new(minute(0))
  _ = job.receive(rules, Notice { state: "started", id: "a", time: minute(0) }, minute(0))
  _ = job.receive(rules, Notice { state: "started", time, answers: job.question() }, minute(15))
  update = job.receive(rules, Notice { state: "paused", id: "b", time: minute(120) }, minute(120))
  expect update.status == status and update.advice == advice
}

test "answers with the same evidence as the notices never make the status ambiguous" (
  seed: u64,
  has_times: Bool,
) {
  var rng = random.new(seed)
  world = looping_world(edit rng, most_states: 4)
  rules = declare(world)
  var tracker = Tracker.new(start), now = start
  for at, state in random_path(edit rng, world, 12) {
    // A visit has no news, or some notices and answers.
    for _ in 0..rng.below(3) {
      now += 1m
      var notice = if has_times {
        Notice { state, time: now }
      } else {
        Notice { state, sequence: at }
      }

      if rng.below(2) == 0 { notice.answers = tracker.question() }
      expect tracker.receive(rules, notice, now).status == :known(state)
    }
  }
}
