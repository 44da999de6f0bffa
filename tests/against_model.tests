// Compares the package with the model, on random lifecycles and notices.

import json
import lifecycle { Lifecycle, Milestone, Notice, Question, Tracker, Visit }
import random
import ../samples { older_question_after, start }
import ./generators {
  declare, looping_world, names, notice_of, pick, random_notices, random_path, random_timing,
  random_world, retimed, with_ids,
}
import ./model {
  World, fewest_visits, first_sent, has_one_order, histories, is_direct_order, subsets, times_in,
}
import ./model_advice { Diary, modeled_advice }
import ./trackers { expect_new_visits }

fn expect_as_modeled(world: World, notices: [Notice], tracker: Tracker) {
  rules = declare(world)
  status = tracker.status(rules)
  paths = histories(world, notices)
  endings = Set.of(paths.map(path => path.last)).keys().sorted()
  match endings {
    [] => {
      :conflict(culprits) = status else panic("no path fits, but the status is {status}")
      expect culprits.all(notice => notices.has(notice)) and histories(world, culprits).is_empty()
      for spared in culprits {
        expect not histories(world, culprits.filter(notice => notice != spared)).is_empty()
      }
    }
    [state] => expect status == :known(state)
    else => expect status == :one_of(endings)
  }

  certain = names.filter(state => not paths.is_empty() and paths.all(p => p.visited.has(state)))
  milestones = tracker.milestones(rules)
  expect milestones.sorted_by(milestone => milestone.state) == certain.map(state => Milestone {
    state,
    is_inferred: not notices.any(notice => notice.state == state),
  })

  visits = tracker.visits(rules)
  expect visits.filter(visit => visit.number == 1).map(visit => visit.state)
    == milestones.map(milestone => milestone.state)

  if paths.is_empty() {
    expect visits == []
  } else {
    expect is_direct_order(world, notices, milestones.map(milestone => milestone.state))
    expect_counts_as_modeled(world, notices, visits)
  }
}

fn expect_counts_as_modeled(world: World, notices: [Notice], visits: [Visit]) {
  states = visits.map(visit => visit.state)
  expect is_direct_order(world, notices, states)
  for at, visit in visits {
    expect visit.number == times_in(states[..at + 1], visit.state)
  }

  for state in Set.of(states) {
    count = times_in(states, state)
    fewest = fewest_visits(world, notices, state)
    expect count <= fewest

    // It can only be lower if no subset with one order, even the whole set, calls for more.
    if count == fewest { continue }
    for subset in subsets(notices) {
      expect fewest_visits(world, subset, state) <= count or not has_one_order(world, subset)
    }
  }
}

test "after each notice, the tracker agrees with the model" (seed: u64) {
  var rng = random.new(seed)
  for _ in 0..10 {
    world = random_world(edit rng)
    rules = declare(world)
    notices = random_notices(edit rng, world)
    var tracker = Tracker.new(start), announced = List<Text>(), told = List<Visit>()
    for at, notice in notices {
      update = tracker.receive(rules, notice, start)
      expect_as_modeled(world, notices[..at + 1], tracker)
      expect update.status == tracker.status(rules)
      expect update.milestones == tracker.milestones(rules).filter(m => not announced.has(m.state))
      announced.append(update.milestones.map(milestone => milestone.state))
      expect_new_visits(update, tracker.visits(rules), edit told)
    }
  }
}

test "it agrees with the model on larger lifecycles" (seed: u64) {
  var rng = random.new(seed)
  for _ in 0..5 {
    world = random_world(edit rng, most_states: names.size)
    notices = random_notices(edit rng, world)
    var tracker = Tracker.new(start)
    _ = tracker.receive_all(declare(world), notices, start)
    expect_as_modeled(world, notices, tracker)
  }
}

// The order of the milestones is only in doubt where there are several ways around a loop.
test "it agrees with the model on loops, with any mix of evidence" (seed: u64) {
  var rng = random.new(seed)
  for _ in 0..10 {
    var world = looping_world(edit rng, most_states: 6)
    rules = declare(world)
    path = random_path(edit rng, world, 12)
    var tracker = Tracker.new(start), log = List<Notice>(), furthest = 0
    for _ in 0..5 {
      at = rng.below(path.size)
      var notice = notice_of(edit rng, path, at)
      if at >= furthest and rng.below(2) == 0 {
        notice.answers = tracker.question()
        world.asked_after[notice] = log
      }

      furthest = max(furthest, at)
      _ = tracker.receive(rules, notice, start)
      log.push_unique(notice)
    }

    expect_as_modeled(world, log, tracker)

    // The notices before the first question are the same evidence in any order.
    first_answer = log.find_where(notice => notice.answers is not none) else log.size
    rng.shuffle(edit log[..first_answer])
    var batched = Tracker.new(start)
    expect batched.receive_all(rules, log, start).milestones == tracker.milestones(rules)
    expect batched.visits(rules) == tracker.visits(rules)
  }
}

// It takes a long chain of notices to establish many visits, and the other tests seldom draw one.
test "it agrees with the model on a run of ordered notices, with some strays" (seed: u64) {
  var rng = random.new(seed)
  for _ in 0..5 {
    world = looping_world(edit rng, most_states: 4)
    path = random_path(edit rng, world, 10)
    notices = List.filled_by(7, _ => {
      at = rng.below(path.size)
      var notice = notice_of(edit rng, path, at)
      if rng.below(4) > 0 { notice.sequence = 2 * at + rng.below(2) }
      notice
    })

    var tracker = Tracker.new(start)
    _ = tracker.receive_all(declare(world), notices, start)
    expect_as_modeled(world, notices, tracker)
  }
}

test "it agrees with the model when questions overlap and notices are dismissed" (seed: u64) {
  var rng = random.new(seed)
  for _ in 0..10 {
    var world = random_world(edit rng)
    rules = declare(world)
    var tracker = Tracker.new(start), received = List<Notice>(), dismissed = List<Notice>()
    var asked = List<(Question, List<Notice>)>()
    for drawn in random_notices(edit rng, world) {
      var notice = copy drawn
      asked.push((tracker.question(), received))
      if rng.below(3) == 0 {
        (question, in_hand) = pick(edit rng, asked)
        notice.answers = question
        world.asked_after[notice] = in_hand
      }

      _ = tracker.receive(rules, notice, start)
      received.push_unique(notice)
      if rng.below(6) == 0 {
        unwanted = pick(edit rng, received)
        _ = tracker.dismiss(rules, unwanted, start)
        dismissed.push(unwanted)
      }

      believed = received.filter(each_one => not dismissed.has(each_one))
      if believed.is_empty() {
        expect tracker.status(rules) == :unheard and tracker.visits(rules) == []
      } else {
        expect_as_modeled(world, believed, tracker)
      }
    }
  }
}

test "after each call, the advice agrees with the model" (seed: u64) {
  var rng = random.new(seed)
  for _ in 0..10 {
    var world = random_world(edit rng)
    timing = random_timing(edit rng, world)
    rules = Lifecycle.new(world.starts, world.transitions, timing)
    var now = start + 1h * (rng.below(1_000_000) - 100_000)
    var tracker = Tracker.new(now), diary = Diary { created: now }
    var asked = List<(Question, List<Notice>)>()
    expect tracker.advice(rules, now) == modeled_advice(world, timing, diary, :unheard, now)

    notices = random_notices(edit rng, world)
    for _ in notices {
      // The caller's clock can be set back, and is sometimes far out.
      now += 1m * if rng.below(4) == 0 { rng.below(120) - 60 } else { rng.below(10) - 2 }
      var notice = pick(edit rng, notices)
      asked.push((tracker.question(), diary.arrivals.keys()))
      if rng.below(3) == 0 {
        (question, in_hand) = pick(edit rng, asked)
        notice.answers = question
        world.asked_after[notice] = in_hand
      }

      var update = tracker.receive(rules, notice, now)
      if not diary.arrivals.has(notice) { diary.arrivals[notice] = now }
      expect update.advice == modeled_advice(world, timing, diary, update.status, now)
      if rng.below(4) == 0 {
        unwanted = pick(edit rng, diary.arrivals.keys())
        update = tracker.dismiss(rules, unwanted, now)
        diary.dismissed.push(unwanted)
        expect update.advice == modeled_advice(world, timing, diary, update.status, now)
      }

      expect tracker.advice(rules, now) == update.advice
      if update.advice is :wait_until(deadline) {
        for later in [deadline - 1us, deadline] {
          expect tracker.advice(rules, later)
            == modeled_advice(world, timing, diary, update.status, later)
        }

        // Only an arrival that was too far ahead to count can move the deadline.
        if diary.arrivals.all((_, arrival) => arrival <= now) {
          expect tracker.advice(rules, deadline - 1us) == update.advice
          expect tracker.advice(rules, deadline) == :ask_now(:overdue)
        }
      }
    }
  }
}

// A question as it would have been saved when questions counted every delivery.
fn older_question(diary: Diary) -> Question {
  older_question_after(Set.of(diary.arrivals.keys() + diary.dismissed).size)
}

test "it agrees with the model when events are resent, dismissed, asked about and saved" (
  seed: u64,
) {
  var rng = random.new(seed)
  for _ in 0..5 {
    var world = random_world(edit rng), now = start
    timing = random_timing(edit rng, world)
    rules = Lifecycle.new(world.starts, world.transitions, timing)
    var tracker = Tracker.new(now), diary = Diary { created: now }, told = List<Visit>()
    var asked = List<(Question, List<Notice>)>(), answered = Map<Notice, List<Notice>>()
    notices = with_ids(edit rng, random_notices(edit rng, world))
    for _ in 0..7 {
      now += 1m * (rng.below(10) - 2)
      asked.push((tracker.question(), diary.arrivals.keys()))
      asked.push((older_question(diary), diary.arrivals.keys()))
      var notice = pick(edit rng, notices)
      if rng.below(2) == 0 and rng.choice(diary.arrivals.keys()) is some(earlier) {
        notice = retimed(edit rng, earlier)
        if answered.get(earlier) is some(in_hand) { answered[notice] = copy in_hand }
      } else if rng.below(4) == 0 {
        (question, in_hand) = pick(edit rng, asked)
        notice.answers = question
        answered[notice] = in_hand
      }

      update = if rng.below(8) == 0 {
        diary.dismissed.push(notice)
        tracker.dismiss(rules, notice, now)
      } else {
        if not diary.arrivals.has(notice) { diary.arrivals[notice] = now }
        tracker.receive(rules, notice, now)
      }

      tracker = json.decode<Tracker>(json.encode(tracker))
      events = diary.of_events()
      for answer, in_hand in answered {
        world.asked_after[answer] = in_hand.map(other => first_sent(diary.arrivals.keys(), other))
      }

      believed = events.arrivals.keys().filter(event => not events.dismissed.has(event))
      if believed.is_empty() {
        expect update.status == :unheard
      } else {
        expect_as_modeled(world, believed, tracker)
      }

      expect update.status == tracker.status(rules)
      expect update.advice == modeled_advice(world, timing, events, update.status, now)
      expect_new_visits(update, tracker.visits(rules), edit told)
    }
  }
}
