// Trackers and logs that older versions of the package saved.

import json
import lifecycle { Notice, Timing, Tracker, Update }
import ../samples { listed, minute, older_question_after, retried_jobs, sent, start }
import ./trackers { deliver }

test "a tracker that was saved before there were visits has announced only its first ones" {
  var job = json.decode<Tracker>(
    `{"created":"1970-01-01T00:00:00.000Z","notices":[[{"state":"paused","sequence":3},{"believed":"1970-01-01T00:00:00.000Z"}],[{"state":"started","sequence":4},{"believed":"1970-01-01T00:00:00.000Z"}]],"announced":["queued","started","paused"]}`
  )

  expect listed(job.visits(retried_jobs())) == "queued 1, started 1, paused 1, started 2"
  update = job.receive_all(retried_jobs(), [], start)
  expect listed(update.visits) == "started 2" and update.milestones == []

  again = job.receive_all(retried_jobs(), [], start)
  expect again.visits == [] and again.milestones == []
}

test "an older tracker that a resend put in conflict opens without it" {
  var job = json.decode<Tracker>(
    `{"created":"2027-01-07T10:00:00.000Z","notices":[[{"state":"started","time":"2027-01-07T10:00:00.000Z","id":"a"},{"believed":"2027-01-07T10:00:00.000Z"}],[{"state":"finished","time":"2027-01-07T10:01:00.000Z","id":"b"},{"believed":"2027-01-07T10:01:00.000Z"}],[{"state":"started","time":"2027-01-07T10:05:00.000Z","id":"a"},{"believed":"2027-01-07T10:05:00.000Z"}]],"announced":["queued","started","finished"],"revisits":{}}`
  )

  expect job.status(retried_jobs()) == :known("finished")
  expect job.receive_all(retried_jobs(), [], minute(6))
    == Update { status: :known("finished"), milestones: [], visits: [], advice: :no_need }
}

test "an older tracker keeps the visit that a resend caused, and the questions that counted it" {
  var job = json.decode<Tracker>(
    `{"created":"2027-01-07T10:00:00.000Z","notices":[[{"state":"started","time":"2027-01-07T10:00:00.000Z","id":"a"},{"believed":"2027-01-07T10:00:00.000Z"}],[{"state":"started","time":"2027-01-07T10:05:00.000Z","id":"a"},{"believed":"2027-01-07T10:05:00.000Z"}],[{"state":"paused","time":"2027-01-07T10:01:00.000Z","id":"b"},{"believed":"2027-01-07T10:06:00.000Z"}]],"announced":["queued","started","paused"],"revisits":{"started":2}}`
  )

  expect job.status(retried_jobs()) == :known("paused")

  update = deliver(edit job, Notice { state: "started", answers: older_question_after(3) })
  expect update.status == :known("started") and update.visits == []
}

test "an older tracker's dismissal of a resend dismisses the original too" {
  job = json.decode<Tracker>(
    `{"created":"2027-01-07T10:00:00.000Z","notices":[[{"state":"paused","time":"2027-01-07T10:00:00.000Z","id":"a"},{"believed":"2027-01-07T10:00:00.000Z"}],[{"state":"paused","time":"2027-01-07T10:05:00.000Z","id":"a"},"dismissed"]],"announced":["queued","started","paused"],"revisits":{}}`
  )

  expect job.status(retried_jobs()) == :unheard
}

test "an older tracker opens with the event that an empty id hid" {
  var job = json.decode<Tracker>(
    `{"created":"2027-01-07T10:00:00.000Z","notices":[[{"state":"started","time":"2027-01-07T10:00:00.000Z","id":""},{"believed":"2027-01-07T10:00:00.000Z"}],[{"state":"paused","time":"2027-01-07T10:01:00.000Z","id":""},{"believed":"2027-01-07T10:01:00.000Z"}],[{"state":"started","time":"2027-01-07T10:02:00.000Z","id":""},{"believed":"2027-01-07T10:02:00.000Z"}]],"announced":["queued","started","paused"],"revisits":{}}`
  )

  update = job.receive_all(retried_jobs(), [], minute(3))
  expect update.status == :known("started") and listed(update.visits) == "started 2"
  expect update.advice == :wait_until(minute(17))
}

test "an older tracker's dismissal keeps its job watched too" {
  rules = retried_jobs(timing: Timing { resting: ["paused"] })
  job = json.decode<Tracker>(
    `{"created":"2027-01-07T10:00:00.000Z","notices":[[{"state":"finished"},"dismissed"],[{"state":"paused","answers":{"heard":1}},{"believed":"2027-01-07T10:01:00.000Z"}]],"announced":["queued","started","finished","paused"],"revisits":{}}`
  )

  expect job.advice(rules, minute(2)) == :wait_until(minute(16))
}

test "an older log whose question counted a resend can still be replayed" {
  answer = Notice { state: "started", answers: older_question_after(3) }
  log = [sent("started", "a", 0), sent("started", "a", 5), sent("paused", "b", 6), answer]
  var job = Tracker.new(minute(0))
  expect job.receive_all(retried_jobs(), log, minute(7)).status == :known("started")
}

test "an older question that counted a resend isn't after the notice that came next" {
  log = [
    sent("started", "a", 0),
    sent("started", "a", 5),
    sent("paused", "b", 6),
    sent("started", "c", 7),
    Notice { state: "paused", answers: older_question_after(3) },
  ]

  var job = Tracker.new(minute(0))
  expect job.receive_all(retried_jobs(), log, minute(8)).status == :one_of(["paused", "started"])
  expect json.decode<Tracker>(json.encode(job)).status(retried_jobs())
    == :one_of(["paused", "started"])
}
