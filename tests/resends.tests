// Examples of events that are sent again with a new time.

import json
import lifecycle { Notice, Question, Timing, Tracker, UnknownQuestion, Update, Visit }
import ../samples { listed, minute, older_question_after, retried_jobs, sent }
import ./trackers { after_delivering, deliver }

test "a resent start doesn't resume a paused job, and a new start does" {
  var job = after_delivering([sent("started", "a", 0), sent("paused", "b", 1)])
  resent = deliver(edit job, sent("started", "a", 5))
  expect resent.status == :known("paused") and resent.milestones == [] and resent.visits == []

  resumed = deliver(edit job, sent("started", "c", 6))
  expect resumed.status == :known("started") and listed(resumed.visits) == "started 2"
}

test "a resent start doesn't put a finished job in conflict, in any order" {
  // This gives each of the six orders.
  var notices: List<Notice> = [
    sent("started", "a", 0),
    sent("finished", "b", 1),
    sent("started", "a", 5),
  ]
  notices.swap(0, each(0..3))
  notices.swap(1, each(1..3))

  var job = after_delivering(notices[..2])
  last = deliver(edit job, notices[2])
  expect last.status == :known("finished") and last.advice == :no_need

  var batched = Tracker.new(minute(0))
  update = batched.receive_all(retried_jobs(), notices, minute(5))
  expect update.status == :known("finished")
  expect listed(update.visits) == "queued 1, started 1, finished 1"
}

test "a resend's time is believed until an earlier delivery comes" {
  var job = after_delivering([sent("paused", "b", 1)])
  resent = deliver(edit job, sent("started", "a", 5))
  expect resent.status == :known("started") and listed(resent.visits) == "started 2"

  original = deliver(edit job, sent("started", "a", 0))
  expect original.status == :known("paused") and original.visits == []
  expect listed(job.visits(retried_jobs())) == "queued 1, started 1, paused 1"
}

test "a second delivery doesn't restart the wait for news, whichever has the earlier time" {
  (first, second) = each((0, 10), (10, 0))
  rules = retried_jobs()
  var job = Tracker.new(minute(0))
  expect job.receive(rules, sent("started", "a", first), minute(0)).advice
    == :wait_until(minute(15))
  expect job.receive(rules, sent("started", "a", second), minute(10)).advice
    == :wait_until(minute(15))
  expect job.advice(rules, minute(15)) == :ask_now(:overdue)
}

test "a second delivery casts no doubt on an answer, whichever has the earlier time" {
  (first, second) = each((0, 5), (5, 0))
  var job = after_delivering([sent("started", "a", first)])
  question = job.question()
  _ = deliver(edit job, sent("started", "a", second))
  expect deliver(edit job, Notice { state: "paused", answers: question }).status == :known("paused")
}

test "notices with no id, or that differ in another field, aren't resends" {
  (first, second) = each(
    (Notice { state: "started" }, Notice { state: "started" }),
    (
      Notice { state: "started", id: "a", sequence: 1 },
      Notice { state: "started", id: "a", sequence: 3 },
    ),
    (
      Notice { state: "started", id: "a" },
      Notice { state: "started", id: "a", previous: "paused" },
    ),
  )

  var job = after_delivering([Notice { ..first, time: minute(0) }, sent("paused", "b", 1)])
  update = deliver(edit job, Notice { ..second, time: minute(5) })
  expect update.status == :known("started") and listed(update.visits) == "started 2"
}

test "two states can share an id" {
  job = after_delivering([sent("started", "a", 0), sent("paused", "a", 1)])
  expect job.status(retried_jobs()) == :known("paused")
}

test "a notice with no time isn't a delivery of an event that has one" {
  job = after_delivering([
    sent("started", "a", 0),
    sent("paused", "b", 1),
    Notice { state: "started", id: "a" },
  ])
  expect job.status(retried_jobs()) == :one_of(["paused", "started"])
}

test "an older tracker that a resend put in conflict opens without it" {
  var job = json.decode<Tracker>(
    `{"created":"2027-01-07T10:00:00.000Z","notices":[[{"state":"started","time":"2027-01-07T10:00:00.000Z","id":"a"},{"believed":"2027-01-07T10:00:00.000Z"}],[{"state":"finished","time":"2027-01-07T10:01:00.000Z","id":"b"},{"believed":"2027-01-07T10:01:00.000Z"}],[{"state":"started","time":"2027-01-07T10:05:00.000Z","id":"a"},{"believed":"2027-01-07T10:05:00.000Z"}]],"announced":["queued","started","finished"],"revisits":{}}`
  )

  expect job.status(retried_jobs()) == :known("finished")
  expect job.receive_all(retried_jobs(), [], minute(6))
    == Update { status: :known("finished"), milestones: [], visits: [], advice: :no_need }
}

test "an older tracker keeps the visit that a resend caused, and the questions that counted it" {
  var job = json.decode<Tracker>(
    `{"created":"2027-01-07T10:00:00.000Z","notices":[[{"state":"started","time":"2027-01-07T10:00:00.000Z","id":"a"},{"believed":"2027-01-07T10:00:00.000Z"}],[{"state":"started","time":"2027-01-07T10:05:00.000Z","id":"a"},{"believed":"2027-01-07T10:05:00.000Z"}],[{"state":"paused","time":"2027-01-07T10:01:00.000Z","id":"b"},{"believed":"2027-01-07T10:06:00.000Z"}]],"announced":["queued","started","paused"],"revisits":{"started":2}}`
  )

  expect job.status(retried_jobs()) == :known("paused")

  update = deliver(edit job, Notice { state: "started", answers: older_question_after(3) })
  expect update.status == :known("started") and update.visits == []
}

test "an older log whose question counted a resend can still be replayed" {
  answer = Notice { state: "started", answers: older_question_after(3) }
  log = [sent("started", "a", 0), sent("started", "a", 5), sent("paused", "b", 6), answer]
  var job = Tracker.new(minute(0))
  expect job.receive_all(retried_jobs(), log, minute(7)).status == :known("started")
}

test "a conflict names an event once, and dismissing any delivery dismisses them all" {
  rules = retried_jobs()
  var job = after_delivering([sent("finished", "a", 0), sent("started", "b", 1)])
  expect deliver(edit job, sent("finished", "a", 2)).status
    == :conflict([sent("finished", "a", 0), sent("started", "b", 1)])

  // The last of these has never arrived.
  unwanted = sent("finished", "a", each(2, 0, 7))
  expect job.dismiss(rules, unwanted, minute(3)).status == :known("started")

  job = json.decode<Tracker>(json.encode(job))
  for minutes in [9, 2, 0, -1] {
    expect deliver(edit job, sent("finished", "a", minutes)).status == :known("started")
  }
}

test "an event can be dismissed before it arrives, and that leaves other events alone" {
  var job = Tracker.new(minute(0))
  _ = job.dismiss(retried_jobs(), sent("started", "a", 5), minute(0))
  expect deliver(edit job, sent("started", "a", each(0, 9))).status == :unheard
  expect deliver(edit job, each(sent("started", "b", 5), Notice {
    state: "started",
    id: "a",
  })).status == :known("started")
}

test "an older tracker's dismissal of a resend dismisses the original too" {
  job = json.decode<Tracker>(
    `{"created":"2027-01-07T10:00:00.000Z","notices":[[{"state":"paused","time":"2027-01-07T10:00:00.000Z","id":"a"},{"believed":"2027-01-07T10:00:00.000Z"}],[{"state":"paused","time":"2027-01-07T10:05:00.000Z","id":"a"},"dismissed"]],"announced":["queued","started","paused"],"revisits":{}}`
  )

  expect job.status(retried_jobs()) == :unheard
}

test "a resend doesn't change the question, so a second answer to it is still a repeat" {
  rules = retried_jobs()
  var job = after_delivering([sent("started", "a", 0)])
  before = job.question()
  _ = deliver(edit job, sent("started", "a", 5))
  after = job.question()
  expect after == before

  _ = job.receive(rules, Notice { state: "paused", answers: before }, minute(6))
  expect job.receive(rules, Notice { state: "paused", answers: after }, minute(9)).advice
    == :wait_until(minute(21))
}

test "an empty id shows no resend" {
  rules = retried_jobs(timing: Timing { resting: ["paused"] })
  var job = after_delivering([sent("started", "", 0), sent("paused", "", 1)])
  resumed = job.receive(rules, sent("started", "", 2), minute(2))
  expect resumed.status == :known("started") and listed(resumed.visits) == "started 2"
  expect resumed.advice == :wait_until(minute(17))
  expect job.receive(rules, sent("started", "", 2), minute(5))
    == Update { ..resumed, milestones: [], visits: [] }
}

test "an older tracker opens with the event that an empty id hid" {
  var job = json.decode<Tracker>(
    `{"created":"2027-01-07T10:00:00.000Z","notices":[[{"state":"started","time":"2027-01-07T10:00:00.000Z","id":""},{"believed":"2027-01-07T10:00:00.000Z"}],[{"state":"paused","time":"2027-01-07T10:01:00.000Z","id":""},{"believed":"2027-01-07T10:01:00.000Z"}],[{"state":"started","time":"2027-01-07T10:02:00.000Z","id":""},{"believed":"2027-01-07T10:02:00.000Z"}]],"announced":["queued","started","paused"],"revisits":{}}`
  )

  update = job.receive_all(retried_jobs(), [], minute(3))
  expect update.status == :known("started") and listed(update.visits) == "started 2"
  expect update.advice == :wait_until(minute(17))
}

test "dismissing a notice with an empty id leaves those of other times alone" {
  var job = after_delivering([sent("finished", "", 0)])
  _ = job.dismiss(retried_jobs(), sent("finished", "", 0), minute(1))
  expect deliver(edit job, sent("finished", "", 0)).status == :unheard
  expect deliver(edit job, sent("finished", "", 5)).status == :known("finished")
}

test "a log without its resend doesn't put an answer after a notice that overtook it" {
  log = [sent("started", "a", 0), sent("started", "a", 5), sent("paused", "b", 6)]
  var live = after_delivering(log)
  answer = Notice { state: "paused", answers: live.question() }
  _ = deliver(edit live, sent("started", "c", 7))
  expect deliver(edit live, answer).status == :one_of(["paused", "started"])

  var job = Tracker.new(minute(0))
  update =
    job.receive_all(retried_jobs(), [log[0], log[2], sent("started", "c", 7), answer], minute(8))
  expect update.status == :one_of(["paused", "started"])
  expect listed(update.visits) == "queued 1, started 1, paused 1, started 2"
}

test "a log without its resend isn't refused" {
  log = [sent("started", "a", 0), sent("started", "a", 5), sent("paused", "b", 6)]
  question = json.decode<Question>(json.encode(after_delivering(log).question()))
  answer = Notice { state: "paused", answers: question }
  var job = Tracker.new(minute(0))
  expect job.receive_all(retried_jobs(), [log[0], log[2], answer], minute(8)).status
    == :known("paused")
}

test "an older question that counted a resend isn't after the notice that came next" {
  log = [
    sent("started", "a", 0),
    sent("started", "a", 5),
    sent("paused", "b", 6),
    sent("started", "c", 7),
    Notice { state: "paused", answers: older_question_after(3) },
  ]

  var job = Tracker.new(minute(0))
  expect job.receive_all(retried_jobs(), log, minute(8)).status == :one_of(["paused", "started"])
  expect json.decode<Tracker>(json.encode(job)).status(retried_jobs())
    == :one_of(["paused", "started"])
}

test "resends don't make up for an event that a question counts" {
  question = after_delivering([sent("started", "a", 0), sent("paused", "b", 1)]).question()
  var job = after_delivering([sent("started", "a", 0), sent("started", "a", 5)])
  expect deliver(edit job, Notice { state: "paused", answers: question }) fails UnknownQuestion {}
}
