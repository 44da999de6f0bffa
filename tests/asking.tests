// Examples of when to ask the source, and of what its answer does.

import json
import lifecycle { Advice, Lifecycle, Notice, Status, Timing, Tracker, Update }
import ../samples { minute, retried_jobs }

const year = 365 * 24h

test "an answer that arrived while the clock was a year ahead doesn't stop the asking" {
  rules = retried_jobs()
  var job = Tracker.new(minute(0))
  _ = job.receive(rules, Notice { state: "started", sequence: 1 }, minute(0))
  _ = job.receive(rules, Notice { state: "started", answers: job.question() }, minute(15) + year)
  expect job.advice(rules, minute(20)) == :ask_now(:overdue)
  expect job.receive(rules, Notice { state: "started", sequence: 3 }, minute(30)).advice
    == :wait_until(minute(45))
  expect job.advice(rules, minute(45)) == :ask_now(:overdue)
}

test "a tracker's making or an arrival counts if it's no more than the patience ahead" {
  rules = retried_jobs()
  var job = Tracker.new(minute(0))
  expect job.advice(rules, minute(-15)) == :wait_until(minute(15))
  expect job.advice(rules, minute(-16)) == :ask_now(:overdue)

  _ = job.receive(rules, Notice { state: "started" }, minute(15))
  expect job.advice(rules, minute(0)) == :wait_until(minute(30))
  expect job.advice(rules, minute(-1)) == :ask_now(:overdue)
}

test "how far ahead an arrival may be goes by its state's own patience" {
  rules = retried_jobs(timing: Timing { patience_in: Map.of_pairs([("started", 1h)]) })
  var job = Tracker.new(minute(0))
  _ = job.receive(rules, Notice { state: "started" }, minute(60))
  expect job.advice(rules, minute(0)) == :wait_until(minute(120))
  expect job.advice(rules, minute(0) - 1us) == :ask_now(:overdue)
}

fn resting_when_paused() -> Lifecycle { retried_jobs(timing: Timing { resting: ["paused"] }) }

// A job whose source says that it's paused, after a false notice that has been dismissed.
fn paused_despite(false_notice: Notice) -> (Tracker, Update) {
  rules = resting_when_paused()
  var job = Tracker.new(minute(0))
  _ = job.receive(rules, false_notice, minute(0))
  _ = job.receive(rules, Notice { state: "paused", answers: job.question() }, minute(1))
  update = job.dismiss(rules, false_notice, minute(2))
  (job, update)
}

test "a job is still watched if a dismissal could hide its true notice" {
  rules = resting_when_paused()
  finished = Notice { state: "finished", id: each(none, ""), previous: each(none, "started") }
  (before, dismissal) = paused_despite(finished)
  expect dismissal.status == :known("paused") and dismissal.advice == :wait_until(minute(16))

  var job = json.decode<Tracker>(json.encode(before))
  ignored = job.receive(rules, finished, minute(60))
  expect ignored.status == :known("paused") and ignored.advice == :ask_now(:overdue)

  answered = job.receive(rules, Notice { state: "finished", answers: job.question() }, minute(61))
  expect answered.status == :known("finished") and answered.advice == :no_need
}

test "a job may still rest if the dismissed notice can be told from any true one" {
  (_, dismissal) = paused_despite(
    each(
      Notice { state: "finished", id: "x" },
      Notice { state: "finished", sequence: 9 },
      Notice { state: "finished", time: minute(0) },
      Notice { state: "finished", answers: Tracker.new(minute(0)).question() },
      Notice { state: "lost" },
    )
  )

  expect dismissal.status == :known("paused") and dismissal.advice == :no_need
}

test "a job is still watched if the dismissed notice never arrived" {
  rules = resting_when_paused()
  var job = Tracker.new(minute(0))
  _ = job.dismiss(rules, Notice { state: "paused", previous: "started", id: "" }, minute(0))
  expect job.receive(rules, Notice { state: "paused", id: "a" }, minute(1)).advice
    == :wait_until(minute(16))
}

test "an older tracker's dismissal keeps its job watched too" {
  job = json.decode<Tracker>(
    `{"created":"2027-01-07T10:00:00.000Z","notices":[[{"state":"finished"},"dismissed"],[{"state":"paused","answers":{"heard":1}},{"believed":"2027-01-07T10:01:00.000Z"}]],"announced":["queued","started","finished","paused"],"revisits":{}}`
  )

  expect job.advice(resting_when_paused(), minute(2)) == :wait_until(minute(16))
}

test "an answer with the source's time comes before later news, and one without may not" {
  (time, status, advice): (Moment?, Status, Advice) = each(
    (minute(15), :known("paused"), :wait_until(minute(135))),
    (none, :one_of(["paused", "started"]), :ask_now(:ambiguous)),
  )

  rules = retried_jobs()
  var job = Tracker.new(minute(0))
  _ = job.receive(rules, Notice { state: "started", id: "a", time: minute(0) }, minute(0))
  _ = job.receive(rules, Notice { state: "started", time, answers: job.question() }, minute(15))
  update = job.receive(rules, Notice { state: "paused", id: "b", time: minute(120) }, minute(120))
  expect update.status == status and update.advice == advice
}
