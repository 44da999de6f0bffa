// Gathers the facts that the advice depends on, and puts it in a report with the assessment.

part of tracker

// The update that the tracker would give if it had announced nothing yet.
fn Events.report(self, lifecycle: Lifecycle, now: Moment) -> Update {
  claim @tracker.is_summed_up_by(result, lifecycle, now), can_be_announced(result)

  assessment = @assess(lifecycle, with_visits: true)
  advice = @advise(lifecycle, assessment, now)
  Assessment { status, milestones, visits, .. } = take assessment
  proof true_visits_count_upward(lifecycle, @tracker.evidence(), visits)
  Update { status, milestones, visits, advice }
}

fn Events.advise(self, lifecycle: Lifecycle, assessment: Assessment, now: Moment) -> Advice {
  proved require assessment.is_true_of(lifecycle, @tracker.evidence())
  claim @tracker.has_advice(result, lifecycle, assessment.status, now)

  advise(lifecycle, assessment.status, @situation(lifecycle, assessment), now)
}

fn Events.situation(self, lifecycle: Lifecycle, assessment: Assessment) -> Situation {
  proved require assessment.is_true_of(lifecycle, @tracker.evidence())
  claim @tracker.has_situation(result, lifecycle, assessment.status)

  // A repeat or a straggler says nothing about the present, so it doesn't put off asking.
  arrivals = assessment.newest.map(notice => @arrival_of(notice))
  prove every at, notice in assessment.newest { @tracker.arrived_at(notice) == arrivals[at] }
  Situation {
    news: if arrivals.is_empty() { [@tracker.created] } else { arrivals },
    is_answered: assessment.status is :conflict(culprits) and @has_answer_after(culprits),
    may_ignore_news: @may_ignore_news(lifecycle),
  }
}

// Whether a notice has been dismissed with nothing to tell it from a later, true one of its state.
fn Events.may_ignore_news(self, lifecycle: Lifecycle) -> Bool {
  claim result == @tracker.may_ignore_news(lifecycle)

  @tracker.notices.any((notice, standing) => {
    standing is :dismissed and notice.is_bare() and lifecycle.declares(notice.state)
  })
}

// Whether there's an answer whose question came after all of these notices, apart from itself.
fn Events.has_answer_after(self, notices: [Notice]) -> Bool {
  claim result == @tracker.has_answered(notices)

  gone_by = @notices_to_go_by()
  is_answered = gone_by.any(answer => {
    @index.asked_after(answer) is some(count)
      and notices.all(notice => notice == answer or @event_number(notice) < count)
  })

  prove every answer in gone_by {
    if answer.answers is some(question)
        and every notice in notices { notice == answer or @tracker.had_before(notice, question) } {
      is_answered
    }
  }

  is_answered
}
