// Examples of when to ask the source, and of what its answer does.

import lifecycle { Notice, Timing, Tracker }
import ../samples { minute, retried_jobs }

const year = 365 * 24h

test "an answer that arrived while the clock was a year ahead doesn't stop the asking" {
  rules = retried_jobs()
  var job = Tracker.new(minute(0))
  _ = job.receive(rules, Notice { state: "started", sequence: 1 }, minute(0))
  _ = job.receive(rules, Notice { state: "started", answers: job.question() }, minute(15) + year)
  expect job.advice(rules, minute(20)) == :ask_now(:overdue)
  expect job.receive(rules, Notice { state: "started", sequence: 3 }, minute(30)).advice
    == :wait_until(minute(45))
  expect job.advice(rules, minute(45)) == :ask_now(:overdue)
}

test "a tracker's making or an arrival counts if it's no more than the patience ahead" {
  rules = retried_jobs()
  var job = Tracker.new(minute(0))
  expect job.advice(rules, minute(-15)) == :wait_until(minute(15))
  expect job.advice(rules, minute(-16)) == :ask_now(:overdue)

  _ = job.receive(rules, Notice { state: "started" }, minute(15))
  expect job.advice(rules, minute(0)) == :wait_until(minute(30))
  expect job.advice(rules, minute(-1)) == :ask_now(:overdue)
}

test "how far ahead an arrival may be goes by its state's own patience" {
  rules = retried_jobs(timing: Timing { patience_in: Map.of_pairs([("started", 1h)]) })
  var job = Tracker.new(minute(0))
  _ = job.receive(rules, Notice { state: "started" }, minute(60))
  expect job.advice(rules, minute(0)) == :wait_until(minute(120))
  expect job.advice(rules, minute(0) - 1us) == :ask_now(:overdue)
}
