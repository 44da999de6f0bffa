// A batch is accepted just when its notices would be one at a time, and has the same effect.
// So is a log that leaves out resends.

import json
import lifecycle { Notice, Question, Tracker, UnknownQuestion, Update, Visit }
import random { Rng }
import ../samples {
  bare, jobs, listed, minute, numbered, older_question_after, question_after, reported,
  retried_jobs, sent, start,
}
import ./model { first_sent }
import ./trackers { after_delivering, deliver }

const states: List<Text> = ["queued", "started", "paused", "failed", "finished"]
const ids: List<Text> = ["a", "b", "c", ""]

// An answer to a question that was made after this many different notices.
fn answer_after(count: Size, state: Str) -> Notice {
  var tracker = Tracker.new(start)
  _ = tracker.receive_all(jobs(), List.filled_by(count, at => numbered("queued", at)), start)
  Notice { state, answers: tracker.question() }
}

test "an answer can be in the same batch as the notice before its question" {
  var tracker = Tracker.new(start)
  log = [numbered("queued", 1), answer_after(1, "started")]
  expect tracker.receive_all(retried_jobs(), log, start).status == :known("started")
}

test "a log of notices and answers can be replayed in one batch" {
  log = [
    numbered("queued", 1),
    answer_after(1, "started"),
    numbered("paused", 3),
    answer_after(3, "finished"),
  ]

  var tracker = Tracker.new(start)
  expect tracker.receive_all(retried_jobs(), log, start) == Update {
    status: :known("finished"),
    milestones: ["queued", "started", "paused", "finished"].map(state => reported(state)),
    visits: [
      Visit { state: "queued", number: 1 },
      Visit { state: "started", number: 1 },
      Visit { state: "paused", number: 1 },
      Visit { state: "started", number: 2 },
      Visit { state: "finished", number: 1 },
    ],
    advice: :no_need,
  }
}

test "a question in a batch can't count a repeat, a later notice or its own answer" {
  queued = numbered("queued", 1)
  logs: List<List<Notice>> = [
    [queued, queued, answer_after(2, "started")],
    [answer_after(1, "started"), queued],
  ]

  for log in logs {
    var tracker = Tracker.new(start)
    expect tracker.receive_all(retried_jobs(), log, start) fails UnknownQuestion {}
    expect tracker.status(retried_jobs()) == :unheard
  }
}

test "a dismissal that came before its notice has to be replayed in its place" {
  rules = retried_jobs()
  var live = Tracker.new(minute(0))
  _ = live.dismiss(rules, bare("failed"), minute(0))
  _ = deliver(edit live, bare("started"))
  answer = Notice { state: "started", answers: live.question() }
  pause = Notice { state: "paused", previous: "started" }
  _ = deliver(edit live, pause)
  expect deliver(edit live, answer).status == :one_of(["paused", "started"])

  log = [bare("started"), pause, answer]
  var in_place = Tracker.new(minute(0))
  _ = in_place.dismiss(rules, bare("failed"), minute(0))
  expect in_place.receive_all(rules, log, minute(0)).status == :one_of(["paused", "started"])

  var too_late = Tracker.new(minute(0))
  expect listed(too_late.receive_all(rules, log, minute(0)).visits)
    == "queued 1, started 1, paused 1, started 2"
  expect too_late.dismiss(rules, bare("failed"), minute(0)).status == :known("started")
}

// Some are repeats. An answer's question may count all the tracker's notices, or fewer, or more.
fn random_entry(edit rng: Rng, tracker: Tracker, earlier: [Notice]) -> Notice {
  if rng.below(4) == 0 and rng.choice(earlier) is some(repeat) { return repeat }
  var notice = Notice { state: states[rng.below(states.size)] }
  if rng.below(3) == 0 { notice.sequence = rng.below(9) }
  match rng.below(8) {
    0 => {
      is_older = rng.below(2) == 1
      count = rng.below(earlier.size + 3)
      notice.answers = if is_older { older_question_after(count) } else { question_after(count) }
    }
    1..=3 => notice.answers = tracker.question()
    else => {}
  }

  notice
}

test "a batch does what its notices would one at a time, or else nothing" (seed: u64) {
  var rng = random.new(seed)
  rules = retried_jobs()
  now = start + 1h
  for _ in 0..10 {
    var batched = Tracker.new(start), earlier = List<Notice>()
    for _ in 0..rng.below(4) {
      notice = random_entry(edit rng, batched, earlier)
      earlier.push(notice)
      if rng.below(3) == 0 { _ = batched.dismiss(rules, notice, start) }
      _ = batched.receive(rules, notice, start) catch UnknownQuestion(_) { continue }
    }

    var singly = copy batched, log = List<Notice>(), is_refused = false
    for _ in 0..rng.below(8) {
      notice = random_entry(edit rng, singly, earlier + log)
      log.push(notice)
      _ = singly.receive(rules, notice, now) catch UnknownQuestion(_) { is_refused = true }
    }

    if is_refused {
      before = json.encode(batched)
      expect batched.receive_all(rules, log, now) fails UnknownQuestion {}
      expect json.encode(batched) == before
      continue
    }

    update = batched.receive_all(rules, log, now)
    expect batched.status(rules) == singly.status(rules)
    expect batched.milestones(rules) == singly.milestones(rules)
    expect batched.visits(rules) == singly.visits(rules)
    expect batched.advice(rules, now) == singly.advice(rules, now)
    expect batched.question() == singly.question()
    if update.status is :conflict(_) { expect update.milestones == [] and update.visits == [] }
  }
}

test "a log without its resend doesn't put an answer after a notice that overtook it" {
  log = [sent("started", "a", 0), sent("started", "a", 5), sent("paused", "b", 6)]
  var live = after_delivering(log)
  answer = Notice { state: "paused", answers: live.question() }
  _ = deliver(edit live, sent("started", "c", 7))
  expect deliver(edit live, answer).status == :one_of(["paused", "started"])

  var job = Tracker.new(minute(0))
  update =
    job.receive_all(retried_jobs(), [log[0], log[2], sent("started", "c", 7), answer], minute(8))
  expect update.status == :one_of(["paused", "started"])
  expect listed(update.visits) == "queued 1, started 1, paused 1, started 2"
}

test "a log without its resend isn't refused" {
  log = [sent("started", "a", 0), sent("started", "a", 5), sent("paused", "b", 6)]
  question = json.decode<Question>(json.encode(after_delivering(log).question()))
  answer = Notice { state: "paused", answers: question }
  var job = Tracker.new(minute(0))
  expect job.receive_all(retried_jobs(), [log[0], log[2], answer], minute(8)).status
    == :known("paused")
}

// It may be a delivery of an earlier event, with any time, or an answer to any question so far.
fn random_delivery(edit rng: Rng, log: [Notice], asked: [Question]) -> Notice {
  if rng.below(2) == 0 and rng.choice(log) is some(earlier) {
    return Notice { ..earlier, time: start + 1m * rng.below(20) }
  }

  // The last state is left out, since most logs that had it would be in conflict.
  var notice = Notice { state: states[rng.below(states.size - 1)] }
  if rng.below(4) > 0 { notice.id = ids[rng.below(ids.size)] }
  if rng.below(4) > 0 { notice.time = start + 1m * log.size }
  if rng.below(3) == 0 { notice.answers = rng.choice(asked) }
  notice
}

test "a log replays the same, whichever of its resends it leaves out" (seed: u64) {
  var rng = random.new(seed)
  rules = retried_jobs()
  for _ in 0..10 {
    var live = Tracker.new(start), replayed = Tracker.new(start), now = start
    var log = List<Notice>(), shorter = List<Notice>(), asked = List<Question>()
    for _ in 0..12 {
      now += 1m
      asked.push(json.decode<Question>(json.encode(live.question())))
      notice = random_delivery(edit rng, log, asked)
      update = live.receive(rules, notice, now)
      if first_sent(log, notice) == notice or rng.below(4) == 0 {
        expect replayed.receive(rules, notice, now) == update
        shorter.push(notice)
      }

      log.push(notice)
      expect replayed.question() == live.question()
    }

    var whole = Tracker.new(start), batched = Tracker.new(start)
    expect batched.receive_all(rules, shorter, now) == whole.receive_all(rules, log, now)
    expect batched.status(rules) == live.status(rules)
    expect batched.visits(rules) == live.visits(rules)
  }
}
