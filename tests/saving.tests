// A tracker carries on as before when it has been saved and read back.

import json
import lifecycle { Notice, Question, Tracker, Update, Visit }
import random
import ../samples { bare, jobs, minute, retried_jobs, sent, start }
import ./generators { declare, pick, random_notices, random_world }
import ./trackers { after_delivering, tracker_after }

test "a tracker is saved with every delivery, dismissal and question, and what it has announced" {
  rules = retried_jobs()
  var job =
    after_delivering([sent("started", "a", 0), sent("started", "a", 5), sent("paused", "b", 6)])
  _ = job.dismiss(rules, bare("lost"), minute(7))
  _ = job.receive(rules, Notice { state: "started", answers: job.question() }, minute(8))
  expect json.encode(job)
    == `{"created":"2027-01-07T10:00:00.000Z","notices":[[{"state":"started","time":"2027-01-07T10:00:00.000Z","id":"a"},{"believed":"2027-01-07T10:00:00.000Z"}],[{"state":"started","time":"2027-01-07T10:05:00.000Z","id":"a"},{"believed":"2027-01-07T10:05:00.000Z"}],[{"state":"paused","time":"2027-01-07T10:06:00.000Z","id":"b"},{"believed":"2027-01-07T10:06:00.000Z"}],[{"state":"lost"},"dismissed"],[{"state":"started","answers":{"heard":3,"counts":"events"}},{"believed":"2027-01-07T10:08:00.000Z"}]],"announced":["queued","started","paused"],"revisits":{"started":2}}`
}

test "a saved tracker carries on where it left off" {
  var before = tracker_after([bare("started"), bare("paused"), bare("canceled")])
  _ = before.dismiss(jobs(), bare("canceled"), start)
  question = json.decode<Question>(json.encode(before.question()))

  var after = json.decode<Tracker>(json.encode(before))
  expect after.receive(jobs(), bare("canceled"), start).status == :one_of(["paused", "started"])
  expect after.receive(jobs(), Notice { state: "started", answers: question }, start) == Update {
    status: :known("started"),
    milestones: [],
    visits: [Visit { state: "started", number: 2 }],
    advice: :wait_until(start + 15m),
  }
}

test "any notice is still a repeat after its tracker is saved" (notice: Notice, now: Moment) {
  plain = Notice { ..notice, answers: none }
  var before = Tracker.new(now)
  first = before.receive(jobs(), plain, now)

  var after = json.decode<Tracker>(json.encode(before))
  expect after.receive(jobs(), plain, now) == Update { ..first, milestones: [], visits: [] }
  expect after.question() == before.question()
}

test "a tracker that's saved after every call reports what one in memory does" (seed: u64) {
  var rng = random.new(seed)
  for _ in 0..10 {
    world = random_world(edit rng)
    rules = declare(world)
    var now = start + 1us * rng.below(1 << 51)
    var kept = Tracker.new(now), saved = json.encode(kept), asked = List<Question>()
    for drawn in random_notices(edit rng, world) {
      var restored = json.decode<Tracker>(saved), notice = copy drawn
      now += 1us * rng.below(600_000_000)
      expect restored.advice(rules, now) == kept.advice(rules, now)
      expect restored.question() == kept.question()

      asked.push(kept.question())
      if rng.below(3) == 0 { notice.answers = pick(edit rng, asked) }
      expect restored.receive(rules, notice, now) == kept.receive(rules, notice, now)
      if rng.below(6) == 0 {
        expect restored.dismiss(rules, notice, now) == kept.dismiss(rules, notice, now)
      }

      saved = json.encode(restored)
    }
  }
}
