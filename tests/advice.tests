// When the tracker advises asking the source.

import json
import lifecycle { Lifecycle, Notice, Timing, Tracker, Update }
import random
import ../samples { bare, jobs, minute, numbered, retried_jobs, second, sent, start, timed }
import ./generators { pick, random_path, random_world }
import ./trackers { after_delivering, tracker_after }

test "the source should be asked once the notices stop, or if they never start" {
  var tracker = Tracker.new(start)
  expect tracker.advice(jobs(), start) == :wait_until(start + 15m)
  expect tracker.advice(jobs(), start + 15m) == :ask_now(:overdue)
  expect tracker.receive(jobs(), bare("started"), start + 10m).advice == :wait_until(start + 25m)
  expect tracker.advice(jobs(), start + 25m) == :ask_now(:overdue)
}

test "the first wait starts when the tracker is made" {
  today = second(1_800_000_000)
  expect Tracker.new(today).advice(jobs(), today) == :wait_until(today + 15m)
}

test "a declared patience applies both before the first notice and after it" {
  rules = jobs(Timing { patience: 2h })
  var tracker = Tracker.new(start)
  expect tracker.advice(rules, start + 1h) == :wait_until(start + 2h)
  expect tracker.receive(rules, bare("started"), start + 1h).advice == :wait_until(start + 3h)
}

test "a patience that outlasts the calendar means waiting, and not an overflow" {
  rules = jobs(Timing { patience: Duration.from_ms(Int.max_value()) })
  far = second(500_000_000_000)
  var tracker = Tracker.new(far)
  expect tracker.advice(rules, far) is :wait_until(_)
  expect tracker.receive(rules, bare("started"), far).advice is :wait_until(_)
}

test "if several notices could be the latest, the wait starts with the last to arrive" {
  var tracker = tracker_after([numbered("started", 2)])
  expect tracker.receive(jobs(), bare("started"), start + 5m).advice == :wait_until(start + 20m)
  expect tracker.receive(jobs(), timed("started", 1), start + 9m).advice == :wait_until(start + 24m)
}

test "a repeat or a straggler doesn't put off asking, and fresh news does" {
  var tracker = tracker_after([timed("started", 5)])
  for old_news in [timed("started", 5), timed("started", 4), timed("paused", 3), bare("queued")] {
    expect tracker.receive(jobs(), old_news, start + 9m).advice == :wait_until(start + 15m)
  }

  expect tracker.receive(jobs(), timed("started", 6), start + 9m).advice == :wait_until(start + 24m)
}

test "each answer that nothing has changed starts the wait again" {
  var tracker = tracker_after([bare("started")])
  for now in [start + 1h, start + 2h] {
    expect tracker.advice(jobs(), now) == :ask_now(:overdue)
    answer = Notice { state: "started", answers: tracker.question() }
    expect tracker.receive(jobs(), answer, now).advice == :wait_until(now + 15m)
  }
}

test "a state can have its own patience, or need no asking" {
  rules = jobs(Timing { patience_in: Map.of_pairs([("started", 2h)]), resting: ["paused"] })
  expect tracker_after([bare("queued")]).advice(rules, start) == :wait_until(start + 15m)
  expect tracker_after([bare("started")]).advice(rules, start) == :wait_until(start + 2h)
  expect tracker_after([bare("paused")]).advice(rules, start + 999h) == :no_need
  expect tracker_after([bare("finished")]).advice(rules, start + 999h) == :no_need
}

test "a state that only leads to itself is final" {
  rules = Lifecycle.new(["open"], [("open", "shut"), ("shut", "shut")])
  expect tracker_after([bare("shut")]).advice(rules, start) == :no_need
}

test "an ambiguous status is worth asking about at once" {
  tracker = tracker_after([bare("started"), bare("paused")])
  expect tracker.advice(jobs(), start) == :ask_now(:ambiguous)
}

test "a conflict is worth asking about once" {
  var tracker = tracker_after([bare("finished")])
  too_early = Notice { state: "finished", answers: tracker.question() }
  expect tracker.receive(jobs(), bare("canceled"), start).advice == :ask_now(:conflict)
  expect tracker.receive(jobs(), too_early, start).advice == :ask_now(:conflict)

  answer = Notice { state: "finished", answers: tracker.question() }
  expect tracker.receive(jobs(), answer, start).advice == :needs_review
  expect tracker.dismiss(jobs(), bare("canceled"), start).advice == :no_need
}

test "a conflict is worth asking about again if the answer is dismissed" {
  var tracker = tracker_after([bare("finished"), bare("canceled")])
  answer = Notice { state: "finished", answers: tracker.question() }
  expect tracker.receive(jobs(), answer, start).advice == :needs_review
  expect tracker.dismiss(jobs(), answer, start).advice == :ask_now(:conflict)
}

test "an answer that causes a conflict needs review at once" {
  var tracker = tracker_after([bare("finished")])
  stale = Notice { state: "started", answers: tracker.question() }
  expect tracker.receive(jobs(), stale, start).advice == :needs_review
}

test "a conflict needs review if its events were asked about, even before it arose" {
  rules = retried_jobs()
  var job = after_delivering([sent("started", "b", 2), sent("finished", "a", 5)])
  answer = Notice { state: "finished", answers: job.question() }
  expect job.receive(rules, answer, minute(6)).advice == :no_need

  update = job.receive(rules, sent("finished", "a", 0), minute(7))
  expect update.status == :conflict([sent("finished", "a", 0), sent("started", "b", 2)])
  expect update.advice == :needs_review
}

const year = 365 * 24h

test "an answer that arrived while the clock was a year ahead doesn't stop the asking" {
  rules = retried_jobs()
  var job = Tracker.new(minute(0))
  _ = job.receive(rules, Notice { state: "started", sequence: 1 }, minute(0))
  _ = job.receive(rules, Notice { state: "started", answers: job.question() }, minute(15) + year)
  expect job.advice(rules, minute(20)) == :ask_now(:overdue)
  expect job.receive(rules, Notice { state: "started", sequence: 3 }, minute(30)).advice
    == :wait_until(minute(45))
  expect job.advice(rules, minute(45)) == :ask_now(:overdue)
}

test "a tracker's making or an arrival counts if it's no more than the patience ahead" {
  rules = retried_jobs()
  var job = Tracker.new(minute(0))
  expect job.advice(rules, minute(-15)) == :wait_until(minute(15))
  expect job.advice(rules, minute(-16)) == :ask_now(:overdue)

  _ = job.receive(rules, Notice { state: "started" }, minute(15))
  expect job.advice(rules, minute(0)) == :wait_until(minute(30))
  expect job.advice(rules, minute(-1)) == :ask_now(:overdue)
}

test "how far ahead an arrival may be goes by its state's own patience" {
  rules = retried_jobs(timing: Timing { patience_in: Map.of_pairs([("started", 1h)]) })
  var job = Tracker.new(minute(0))
  _ = job.receive(rules, Notice { state: "started" }, minute(60))
  expect job.advice(rules, minute(0)) == :wait_until(minute(120))
  expect job.advice(rules, minute(0) - 1us) == :ask_now(:overdue)
}

test "an arrival that was too far ahead counts once it's within the patience" {
  rules = retried_jobs()
  var job = Tracker.new(minute(0))
  _ = job.receive(rules, Notice { state: "started", id: "a" }, minute(0))
  _ = job.receive(rules, Notice { state: "started", id: "b" }, minute(25))
  expect job.advice(rules, minute(9)) == :wait_until(minute(15))
  expect job.advice(rules, minute(each(10, 15))) == :wait_until(minute(40))
  expect job.advice(rules, minute(40)) == :ask_now(:overdue)
}

fn resting_when_paused() -> Lifecycle { retried_jobs(timing: Timing { resting: ["paused"] }) }

// A job whose source says that it's paused, after a false notice that has been dismissed.
fn paused_despite(false_notice: Notice) -> (Tracker, Update) {
  rules = resting_when_paused()
  var job = Tracker.new(minute(0))
  _ = job.receive(rules, false_notice, minute(0))
  _ = job.receive(rules, Notice { state: "paused", answers: job.question() }, minute(1))
  update = job.dismiss(rules, false_notice, minute(2))
  (job, update)
}

test "a job is still watched if a dismissal could hide its true notice" {
  rules = resting_when_paused()
  finished = Notice { state: "finished", id: each(none, ""), previous: each(none, "started") }
  (before, dismissal) = paused_despite(finished)
  expect dismissal.status == :known("paused") and dismissal.advice == :wait_until(minute(16))

  var job = json.decode<Tracker>(json.encode(before))
  ignored = job.receive(rules, finished, minute(60))
  expect ignored.status == :known("paused") and ignored.advice == :ask_now(:overdue)

  answered = job.receive(rules, Notice { state: "finished", answers: job.question() }, minute(61))
  expect answered.status == :known("finished") and answered.advice == :no_need
}

test "a job may still rest if the dismissed notice can be told from any true one" {
  (_, dismissal) = paused_despite(
    each(
      Notice { state: "finished", id: "x" },
      Notice { state: "finished", sequence: 9 },
      Notice { state: "finished", time: minute(0) },
      Notice { state: "finished", answers: Tracker.new(minute(0)).question() },
      Notice { state: "lost" },
    )
  )

  expect dismissal.status == :known("paused") and dismissal.advice == :no_need
}

test "a job is still watched if the dismissed notice never arrived" {
  rules = resting_when_paused()
  var job = Tracker.new(minute(0))
  _ = job.dismiss(rules, Notice { state: "paused", previous: "started", id: "" }, minute(0))
  expect job.receive(rules, Notice { state: "paused", id: "a" }, minute(1)).advice
    == :wait_until(minute(16))
}

test "a dismissal never leaves a job that has moved on unwatched" (seed: u64) {
  var rng = random.new(seed)
  for _ in 0..10 {
    world = random_world(edit rng)
    path = random_path(edit rng, world, 4)
    rules = Lifecycle.new(world.starts, world.transitions, Timing { resting: path })
    var tracker = Tracker.new(start), notices = path.map(state => Notice { state })
    if rng.below(2) == 0 { notices = path.map(state => Notice { state, id: "" }) }
    _ = tracker.dismiss(rules, pick(edit rng, notices), start)
    for at, notice in notices {
      _ = tracker.receive(rules, notice, start)
      if tracker.advice(rules, start + 15m) is :no_need {
        expect tracker.status(rules) == :known(path[at])
      }
    }
  }
}
