// Keeps a tracker from announcing a milestone or a visit twice.

part of tracker

// Takes a report of all that the notices establish. Returns the part of it that hasn't been
// announced, and records that this now has.
fn Tracker.announce(edit self, take report: Update) -> Update {
  spec whole = old report

  proved require can_be_announced(report)
  claim announces_once(result.milestones, old @announced, @announced)
  claim @announces_visits_once(result, old self)
  claim every lifecycle: Lifecycle {
    every now: Moment {
      if (old self).is_summed_up_by(whole, lifecycle, now) {
        @is_reported_by(result, lifecycle, now)
      }
    }
  } by {
    new_part_is_enough(old self, self, whole, result, lifecycle, now)
  }

  update = @new_part_of(report)
  record_milestones(edit @announced, update.milestones)
  record_revisits(edit @revisits, update.visits)
  update
}

fn Tracker.new_part_of(self, take report: Update) -> Update {
  proved require can_be_announced(report)
  claim @has_new_part(old report, result)
  claim result.milestones.all_distinct(milestone => milestone.state), count_upward(result.visits)

  report.milestones.retain(milestone => not @announced.has(milestone.state))
  report.visits.retain(visit => {
    if visit.number == 1 { return not @announced.has(visit.state) }
    visit.number > (@revisits.get(visit.state) else 1)
  })

  report
}

fn record_milestones(edit announced: Set<Text>, milestones: [Milestone]) {
  claim every state: Text {
    announced.has(state) == ((old announced).has(state) or has_state(milestones, state))
  }

  for milestone in milestones { announced.add(milestone.state) }
}

// A first visit is recorded with its milestone, so this only records the later ones.
fn record_revisits(edit revisits: Map<Text, Int>, visits: [Visit]) {
  proved require count_upward(visits)
  proved require every visit in visits {
    visit.number == 1 or visit.number > (revisits.get(visit.state) else 1)
  }

  claim records_last(revisits, old revisits, visits)

  for visit in visits {
    if visit.number > 1 { revisits[visit.state] = visit.number }
  }
}
