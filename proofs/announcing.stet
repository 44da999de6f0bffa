// Why the part of a report that hasn't been announced is still true, and leaves nothing out.

part of tracker

// Whether the report is true of the notices that it goes by, and has all that they establish.
spec fn Tracker.is_summed_up_by(self, report: Update, lifecycle: Lifecycle, now: Moment) -> Bool {
  opaque

  evidence = @evidence()
  report.status.is_true_of(lifecycle, evidence)
    and (report.status is :conflict(_)) == (not fit_a_path(lifecycle, evidence))
    and names_events_once(report.status)
    and @has_advice(report.advice, lifecycle, report.status, now)
    and are_true_milestones(lifecycle, evidence, report.milestones)
    and (every state: Text {
      has_state(report.milestones, state) == is_certain(lifecycle, evidence, state)
    })
    and are_true_visits(lifecycle, evidence, report.visits)
    and are_all_visits(lifecycle, evidence, report.visits)
}

// Whether it lists nothing twice, skips no visit, and has a first visit for just its milestones.
spec fn can_be_announced(report: Update) -> Bool {
  report.milestones.all_distinct(milestone => milestone.state)
    and count_upward(report.visits)
    and has_no_gaps(report.visits)
    and every visit: Visit {
      if visit.number == 1 {
        report.visits.has(visit) == has_state(report.milestones, visit.state)
      }
    }
}

// Whether the update is the report, without just what this tracker has announced.
spec fn Tracker.has_new_part(self, report: Update, update: Update) -> Bool {
  update.status == report.status
    and update.advice == report.advice
    and is_in_order_of(update.milestones, report.milestones)
    and is_in_order_of(update.visits, report.visits)
    and (every milestone: Milestone {
      update.milestones.has(milestone)
        == (report.milestones.has(milestone) and not @announced.has(milestone.state))
    })
    and every visit: Visit {
      update.visits.has(visit) == (report.visits.has(visit) and not @has_announced(visit))
    }
}

proof fn new_part_is_enough(
  before: Tracker,
  after: Tracker,
  report: Update,
  update: Update,
  lifecycle: Lifecycle,
  now: Moment,
) {
  require after.created == before.created, identical(after.notices, before.notices)
  require before.has_new_part(report, update)
  require announces_once(update.milestones, before.announced, after.announced)
  require after.announces_visits_once(update, before)
  claim if before.is_summed_up_by(report, lifecycle, now) {
    after.is_reported_by(update, lifecycle, now)
  }

  if not before.is_summed_up_by(report, lifecycle, now) { return }
  one_order_establishes(lifecycle, before.evidence())
  fewer_milestones_are_true(lifecycle, before.evidence(), report.milestones, update.milestones)
  fewer_visits_are_true(lifecycle, before.evidence(), report.visits, update.visits)
}

spec fn is_in_order_of<T: Exact + Equal>(few: [T], all: [T]) -> Bool {
  every j in 0..few.size {
    every i in 0..j {
      any b in 0..all.size {
        all[b] == few[j] and any a in 0..b { all[a] == few[i] }
      }
    }
  }
}

// Whether each state's visits come in the order of their numbers.
spec fn count_upward(visits: [Visit]) -> Bool {
  every j, second in visits {
    every i in 0..j {
      visits[i].state != second.state or visits[i].number < second.number
    }
  }
}

// Whether each state has the highest of its old number and those of these later visits.
spec fn records_last(revisits: Map<Text, Int>, before: Map<Text, Int>, visits: [Visit]) -> Bool {
  (every visit in visits {
    visit.number <= (revisits.get(visit.state) else 1) or visit.number <= 1
  })
    and every state: Text {
      revisits.get(state) == before.get(state) or any visit in visits {
        visit.state == state and visit.number > 1 and revisits.get(state) == visit.number
      }
    }
}

proof fn true_visits_count_upward(lifecycle: Lifecycle, clues: [Clue], visits: [Visit]) {
  require are_true_visits(lifecycle, clues, visits)
  claim count_upward(visits)
}

proof fn fewer_milestones_are_true(
  lifecycle: Lifecycle,
  clues: [Clue],
  all: [Milestone],
  fewer: [Milestone],
) {
  require are_true_milestones(lifecycle, clues, all)
  require every milestone in fewer { all.has(milestone) }, is_in_order_of(fewer, all)
  claim are_true_milestones(lifecycle, clues, fewer)

  prove every history: History {
    if are_in_order(history.path, all) { are_in_order(history.path, fewer) }
  }
}

proof fn fewer_visits_are_true(lifecycle: Lifecycle, clues: [Clue], all: [Visit], fewer: [Visit]) {
  require are_true_visits(lifecycle, clues, all)
  require every visit in fewer { all.has(visit) }, is_in_order_of(fewer, all)
  claim are_true_visits(lifecycle, clues, fewer)
}
