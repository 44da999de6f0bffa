// Turns a tracker's events into clues, which are all that an assessment depends on.

part of tracker

fn Events.assess(self, lifecycle: Lifecycle, with_visits: Bool = false) -> Assessment {
  claim result.is_true_of(lifecycle, @tracker.evidence()), names_events_once(result.status)
  claim if with_visits { result.has_visits_of(lifecycle, @tracker.evidence()) }

  clues = @clues()
  assessment = assess(lifecycle, clues, with_visits)
  proof clues_say_the_same(@tracker, lifecycle, clues)
  proof same_assessment(lifecycle, clues, @tracker.evidence(), assessment)
  proof same_visits(lifecycle, clues, @tracker.evidence(), assessment)
  proof culprits_are_different_events(@tracker, lifecycle, assessment.status)
  assessment
}

// The notices that the tracker goes by, with what its questions say about their order.
fn Events.clues(self) -> List<Clue> {
  claim @tracker.are_clues_of(result, in_standard_order(@notices_to_go_by()))
  claim are_distinct(result) and @tracker.has_clues(result) by {
    clues_are_complete(@tracker, result, in_standard_order(@notices_to_go_by()))
  }

  claim if every notice in @notices_to_go_by() { notice.answers is none } {
    result == without_event_numbers(in_standard_order(@notices_to_go_by()))
  }

  gone_by = in_standard_order(@notices_to_go_by())
  prove has_no_repeats(gone_by)
  var clues = @index.unnumbered_clues(gone_by)
  last_asked_after = clues.filter_map(clue => clue.asked_after).max() else return clues
  prove every answer in gone_by {
    if asked_after_in(@tracker.notices.keys(), answer) is some(count) { count <= last_asked_after }
  }

  prove any answer in gone_by {
    asked_after_in(@tracker.notices.keys(), answer) == last_asked_after
  }

  prove every notice in gone_by {
    @tracker.had_before_any(notice, gone_by)
      == (event_number_in(@tracker.notices, notice) is some(at) and at < last_asked_after)
  }

  for edit clue in clues {
    number = @event_number(clue.notice)
    if number < last_asked_after { clue.event_number = number }
  }

  prove @tracker.are_clues_of(clues, gone_by)
  clues
}

fn EventIndex.unnumbered_clues(self, notices: [Notice]) -> List<Clue> {
  proved require @is_valid()
  claim result.size == notices.size
  claim every at, notice in notices {
    result[at] == Clue { notice, asked_after: asked_after_in(@notices, notice) }
  }

  notices.map(notice => Clue { notice, asked_after: @asked_after(notice) })
}
