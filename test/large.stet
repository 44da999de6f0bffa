// Runs a long history and a large lifecycle through the built package.

import json
import lifecycle { Lifecycle, Milestone, Notice, Question, Tracker, Update, Visit }
import random
import tasks

const start = Moment.epoch()

fn jobs() -> Lifecycle {
  Lifecycle.new(["queued"], [("queued", "started"), ("started", "paused"), ("paused", "started")])
}

// A job's notices as it starts and pauses this many times, shuffled.
fn pauses(count: Int) -> List<Notice> {
  var notices = List.filled_by(2 * count, at => Notice {
    state: if at % 2 == 0 { "started" } else { "paused" },
    sequence: at,
    time: start + 1s * at,
  })

  var rng = random.new(1)
  rng.shuffle(edit notices)
  notices
}

fn one_at_a_time() -> Bool {
  rules = jobs()
  var tracker = Tracker.new(start), announced = 0
  for notice in pauses(500) {
    announced += tracker.receive(rules, notice, start).milestones.size
  }

  announced == 3 and tracker.status(rules) == :known("paused")
}

fn in_a_batch() -> Bool {
  var tracker = Tracker.new(start)
  update = tracker.receive_all(jobs(), pauses(50_000), start)
  update.status == :known("paused") and update.visits.size == 100_001
}

fn every_pause() -> Bool {
  notices = List.filled_by(100_000, at => Notice {
    state: if at % 2 == 0 { "started" } else { "paused" },
    sequence: at + 1,
  })

  (update, filled) = tasks.isolated(limits: tasks.Limits { cpu: :total(1s) }, () => {
    var fresh = Tracker.new(start)
    first = fresh.receive_all(jobs(), notices, start)
    (first, fresh)
  })

  var tracker = filled
  expected =
    List.filled_by(notices.size, at => Visit { state: notices[at].state, number: at / 2 + 1 })
  update.visits == [Visit { state: "queued", number: 1 }] + expected
    and tracker.receive(jobs(), Notice { state: "started", sequence: 100_001 }, start).visits
      == [Visit { state: "started", number: 50_001 }]
}

// Each second has 50 notices in no order, so the heaviest chain takes one from each second.
fn partly_ordered() -> Bool {
  notices = List.filled_by(100_000, at => Notice {
    state: if at % 2 == 0 { "started" } else { "paused" },
    time: start + 1s * (at / 50),
    id: "{at}",
  })

  var tracker = Tracker.new(start)
  visits = tracker.receive_all(jobs(), notices, start).visits
  visits.count(visit => visit.state == "paused") == 1_000
    and visits.count(visit => visit.state == "started") == 1_001
}

fn sent(state: Str, id: Str, seconds: Int) -> Notice {
  Notice { state, id, time: start + 1s * seconds }
}

fn update_within_a_second(notices: [Notice]) -> Update {
  tasks.isolated(limits: tasks.Limits { cpu: :total(1s) }, () => {
    var tracker = Tracker.new(start)
    tracker.receive_all(jobs(), notices, start)
  })
}

fn one_event_resent() -> Bool {
  resends = List.filled_by(99_998, at => sent("started", "a", 120 + at))
  update = update_within_a_second([sent("started", "a", 0), sent("paused", "b", 60)] + resends)
  update.status == :known("paused")
    and update.visits == ["queued", "started", "paused"].map(state => Visit { state, number: 1 })
}

// There are 100,000 deliveries of this even number of events, shuffled.
fn many_events_resent(events: Int) -> Bool {
  var notices = List.filled_by(100_000, at => {
    sent(if at % 2 == 0 { "started" } else { "paused" }, "event {at % events}", at)
  })

  var rng = random.new(1)
  rng.shuffle(edit notices)
  update = update_within_a_second(notices)
  update.status == :known("paused") and update.visits.size == events + 1
}

// Reads a question back as a log would have it. A script can't import the tests' helpers for this.
fn saved_question(count: Int, is_older: Bool) -> Question {
  unit = if is_older { "" } else { `,"counts":"events"` }
  json.decode<Question>("\{\"heard\":{count}{unit}}")
}

// Each question was made just after the answer before it.
fn replayed_polls() -> Bool {
  log = List.filled_by(10_000, at => Notice {
    state: "started",
    answers: saved_question(at, is_older: true),
  })

  update = tasks.isolated(limits: tasks.Limits { cpu: :total(1s) }, () => {
    var tracker = Tracker.new(start)
    tracker.receive_all(jobs(), log, start)
  })

  update.status == :known("started")
    and update.milestones == [
      Milestone { state: "queued", is_inferred: true },
      Milestone { state: "started", is_inferred: false },
    ]
}

// Each event is sent twice and then asked about. Every other question is an older one, which counts
// deliveries.
fn polls_among_resends() -> Bool {
  var log = List<Notice>()
  for at in 0..33_334 {
    state = if at % 2 == 0 { "started" } else { "paused" }
    log.extend([sent(state, "{at}", at), sent(state, "{at}", at + 60)])
    is_older = at % 2 == 0
    count = if is_older { log.size } else { 2 * at + 1 }
    log.push(Notice { state, answers: saved_question(count, is_older) })
  }

  update = update_within_a_second(log)
  update.status == :known("paused") and update.visits.size == 33_335
}

fn with_a_conflict() -> Bool {
  var tracker = Tracker.new(start)
  false_notice = Notice { state: "queued", sequence: 90_000 }
  status = tracker.receive_all(jobs(), pauses(50_000) + [false_notice], start).status
  status is :conflict(culprits) and culprits.size == 2 and culprits.has(false_notice)
}

// No two have the same state. The limits are far above what it takes, and far below what it would
// take to compare every two of them.
fn all_undeclared() -> Bool {
  notices = List.filled_by(100_000, at => Notice { state: "started ({at} rows)", sequence: at })
  status = tasks.isolated(limits: tasks.Limits { cpu: :total(10s), memory: 400 << 20 }, () => {
    var tracker = Tracker.new(start)
    tracker.receive_all(jobs(), notices, start).status
  })

  status == :conflict([notices[0]])
}

fn ring(count: Size) -> Lifecycle {
  Lifecycle.new(["s0"], List.filled_by(count, at => ("s{at}", "s{(at + 1) % count}")))
}

// Each notice is nearly a lap after the one before. An update has to list the whole path, but that
// wouldn't fit in the memory that's allowed for reading the milestones.
fn many_laps() -> Bool {
  count = 200
  notices =
    List.filled_by(100_000, at => Notice { state: "s{(-at).floor_mod(count)}", sequence: at })
  var tracker = Tracker.new(start)
  update = tracker.receive_all(ring(count), notices, start)
  milestones = tasks.isolated(limits: tasks.Limits { memory: 200 << 20 }, () => {
    tracker.milestones(ring(count))
  })

  milestones == update.milestones
    and milestones.map(milestone => milestone.state) == List.filled_by(count, at => "s{at}")
    and update.visits.size == 1 + (notices.size - 1) * (count - 1)
}

// There's a notice of every other state.
fn many_states() -> Bool {
  count = 200
  rules = ring(count)
  notices = List.filled_by(count / 2, at => Notice { state: "s{2 * at + 1}", sequence: at })
  var tracker = Tracker.new(start)
  tracker.receive_all(rules, notices, start).milestones.size == count
}

fn no_loop() -> Bool {
  count = 1_000
  rules = Lifecycle.new(["s0"], List.filled_by(count - 1, at => ("s{at}", "s{at + 1}")))
  var tracker = Tracker.new(start)
  tracker.receive_all(rules, List.filled_by(count, at => Notice { state: "s{at}" }), start).visits
    == List.filled_by(count, at => Visit { state: "s{at}", number: 1 })
}

fn timed<E>(name: Str, run: fn() -> Bool fails E) -> Bool fails E {
  began = Clock.monotonic()
  is_right = run()
  Console.print("{name}: {if is_right { "right" } else { "WRONG" }} in {Clock.monotonic() - began}")
  is_right
}

fn main() -> u8 {
  results = [
    timed("1,000 notices, one at a time", () => one_at_a_time()),
    timed("100,000 notices in a batch", () => in_a_batch()),
    timed("100,001 visits, and then one more", () => every_pause()),
    timed("100,000 notices, partly ordered", () => partly_ordered()),
    timed("99,998 resends of one event", () => one_event_resent()),
    timed("50,000 events, each sent twice", () => many_events_resent(50_000)),
    timed("100,000 events, none resent", () => many_events_resent(100_000)),
    timed("a log of 10,000 polls", () => replayed_polls()),
    timed("33,334 polls among resends", () => polls_among_resends()),
    timed("a conflict among 100,000 notices", () => with_a_conflict()),
    timed("100,000 undeclared states", () => all_undeclared()),
    timed("200 states", () => many_states()),
    timed("1,000 states with no loop", () => no_loop()),
    timed("100,000 laps of 200 states", () => many_laps()),
  ]

  if results.has(false) { 1 } else { 0 }
}
