// A batch is accepted just when its notices would be one at a time, and has the same effect.
// So is a log that leaves out resends.

import json
import lifecycle { Notice, Question, Tracker, UnknownQuestion }
import random { Rng }
import ../samples { older_question_after, question_after, retried_jobs, start }
import ./model { first_sent }

const states: List<Text> = ["queued", "started", "paused", "failed", "finished"]
const ids: List<Text> = ["a", "b", "c", ""]

// Some are repeats. An answer's question may count all the tracker's notices, or fewer, or more.
fn random_entry(edit rng: Rng, tracker: Tracker, earlier: [Notice]) -> Notice {
  if rng.below(4) == 0 and rng.choice(earlier) is some(repeat) { return repeat }
  var notice = Notice { state: states[rng.below(states.size)] }
  if rng.below(3) == 0 { notice.sequence = rng.below(9) }
  match rng.below(8) {
    0 => {
      is_older = rng.below(2) == 1
      count = rng.below(earlier.size + 3)
      notice.answers = if is_older { older_question_after(count) } else { question_after(count) }
    }
    1..=3 => notice.answers = tracker.question()
    else => {}
  }

  notice
}

test "a batch does what its notices would one at a time, or else nothing" (seed: u64) {
  var rng = random.new(seed)
  rules = retried_jobs()
  now = start + 1h
  for _ in 0..10 {
    var batched = Tracker.new(start), earlier = List<Notice>()
    for _ in 0..rng.below(4) {
      notice = random_entry(edit rng, batched, earlier)
      earlier.push(notice)
      if rng.below(3) == 0 { _ = batched.dismiss(rules, notice, start) }
      _ = batched.receive(rules, notice, start) catch UnknownQuestion(_) { continue }
    }

    var singly = copy batched, log = List<Notice>(), is_refused = false
    for _ in 0..rng.below(8) {
      notice = random_entry(edit rng, singly, earlier + log)
      log.push(notice)
      _ = singly.receive(rules, notice, now) catch UnknownQuestion(_) { is_refused = true }
    }

    if is_refused {
      before = json.encode(batched)
      expect batched.receive_all(rules, log, now) fails UnknownQuestion {}
      expect json.encode(batched) == before
      continue
    }

    update = batched.receive_all(rules, log, now)
    expect batched.status(rules) == singly.status(rules)
    expect batched.milestones(rules) == singly.milestones(rules)
    expect batched.visits(rules) == singly.visits(rules)
    expect batched.advice(rules, now) == singly.advice(rules, now)
    expect batched.question() == singly.question()
    if update.status is :conflict(_) { expect update.milestones == [] and update.visits == [] }
  }
}

// It may be a delivery of an earlier event, with any time, or an answer to any question so far.
fn random_delivery(edit rng: Rng, log: [Notice], asked: [Question]) -> Notice {
  if rng.below(2) == 0 and rng.choice(log) is some(earlier) {
    return Notice { ..earlier, time: start + 1m * rng.below(20) }
  }

  // The last state is left out, since most logs that had it would be in conflict.
  var notice = Notice { state: states[rng.below(states.size - 1)] }
  if rng.below(4) > 0 { notice.id = ids[rng.below(ids.size)] }
  if rng.below(4) > 0 { notice.time = start + 1m * log.size }
  if rng.below(3) == 0 { notice.answers = rng.choice(asked) }
  notice
}

test "a log replays the same, whichever of its resends it leaves out" (seed: u64) {
  var rng = random.new(seed)
  rules = retried_jobs()
  for _ in 0..10 {
    var live = Tracker.new(start), replayed = Tracker.new(start), now = start
    var log = List<Notice>(), shorter = List<Notice>(), asked = List<Question>()
    for _ in 0..12 {
      now += 1m
      asked.push(json.decode<Question>(json.encode(live.question())))
      notice = random_delivery(edit rng, log, asked)
      update = live.receive(rules, notice, now)
      if first_sent(log, notice) == notice or rng.below(4) == 0 {
        expect replayed.receive(rules, notice, now) == update
        shorter.push(notice)
      }

      log.push(notice)
      expect replayed.question() == live.question()
    }

    var whole = Tracker.new(start), batched = Tracker.new(start)
    expect batched.receive_all(rules, shorter, now) == whole.receive_all(rules, log, now)
    expect batched.status(rules) == live.status(rules)
    expect batched.visits(rules) == live.visits(rules)
  }
}
