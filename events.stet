// Works out which of a tracker's notices are deliveries of one event, and which of those to go by.
// None of this is saved, so it applies to whatever deliveries an older tracker holds.
//
// The code and the claims use these words in the same way:
// - A *delivery* is one of the tracker's notices. An *event* has several if it was resent.
// - An event's *arrival* is the moment when its first delivery was received, by the caller's clock.
// - An event's *number* is how many events arrived before it.
// - An answer was *asked after* as many events as had arrived when its question was made.
// - A tracker *believes* every delivery of an event that hasn't been dismissed, but it *goes by*
//   only the one with the earliest time.

part of tracker

// Numbers the events of some notices, in the order that their first deliveries came.
type EventIndex {
  notices: ProofOnly<List<Notice>> = proof_only([]),
  // For each notice, the number of its event.
  numbers: List<Size> = [],
  // For each event, the position of its first delivery.
  firsts: List<Size> = [],
  // The number of each event that can be resent, by its notice without the time.
  named: Map<Notice, Size> = Map(),
}

fn EventIndex.add(edit self, notice: Notice) {
  proved require @is_valid(), not @notices.has(notice)
  claim @is_valid(), @notices == old @notices + [notice]

  proof one_more_delivery(@notices, notice)
  next = @firsts.size
  number: Size = if notice.has_id() and notice.time is not none {
    @named.get_or_insert(Notice { ..notice, time: none }, next)
  } else {
    next
  }

  prove (number == next) == not has_event(events_among(@notices), notice)
  if number == next { @firsts.push(@numbers.size) }
  @numbers.push(number)
  @notices = proof_only(@notices + [notice])
  prove @has_numbers()
  prove @has_names()
  prove @has_firsts()
}

// Whether a question that counts this much could have been made by now.
fn EventIndex.allow(self, question: Question) -> Bool {
  proved require @is_valid()
  claim result == could_ask(@notices, question)

  match question.counts {
    :events => question.heard <= @firsts.size
    :deliveries => question.heard <= @numbers.size
  }
}

// If the notice is an answer, how many events had arrived when its question was made.
fn EventIndex.asked_after(self, notice: Notice) -> Size? {
  proved require @is_valid()
  claim result == asked_after_in(@notices, notice)

  question = try notice.answers
  proof firsts_count_events(self, question.heard)
  match question.counts {
    :events => question.heard
    :deliveries => @firsts.partition_point(at => at < question.heard)
  }
}

// A tracker, with the index of its events. Whatever needs both is a method of this, so that it
// can't be given an index that doesn't match.
type Events { tracker: read Tracker, index: EventIndex }
  claim @tracker.is_indexed_by(@index)

fn Events.of(tracker: Tracker) -> Events {
  claim identical(result.tracker, tracker)

  var index = EventIndex {}
  for at in 0..tracker.notices.size {
    invariant index.is_valid(), index.notices == tracker.notices.keys()[..at]

    index.add(tracker.notices.key_at(at))
  }

  Events { tracker, index }
}

// How many events arrived before this notice's.
fn Events.event_number(self, notice: Notice) -> Size {
  claim event_number_in(@tracker.notices, notice) == result

  @index.numbers[
    @tracker.notices.position(notice) else panic("the notice is one of this tracker's")
  ]
}

// When a believed notice's event arrived.
fn Events.arrival_of(self, notice: Notice) -> Moment {
  claim @tracker.arrived_at(notice) == result

  :believed(since) = @tracker.notices.value_at(@index.firsts[@event_number(notice)])
    else panic("the notice is believed")
  since
}

// One delivery of each event that the tracker believes. That's the one with the earliest time, and
// not the first to arrive, since a resend can overtake the original.
fn Events.notices_to_go_by(self) -> List<Notice> {
  claim every notice: Notice { result.has(notice) == @tracker.goes_by(notice) }
  claim has_no_repeats(result)

  proof index_tells_events_apart(@tracker, @index)

  // The position of each event's earliest delivery so far. It's none once any of them is found to
  // be dismissed.
  var earliest = List<Size?>.filled(@index.firsts.size, none)
  for at, event in @index.numbers {
    invariant earliest.size == @index.firsts.size
    invariant every other, found in earliest { @tracker.is_earliest(@index, at, other, found) }

    if @tracker.notices.value_at(at) is :dismissed {
      earliest[event] = none
    } else if at == @index.firsts[event] {
      earliest[event] = at
    } else if earliest[event] is some(best)
        and is_earlier(@tracker.notices.key_at(at), @tracker.notices.key_at(best)) {
      earliest[event] = at
    }
  }

  proof earliest_are_evidence(@tracker, @index, earliest)
  earliest.filter_map(place => place.map(at => @tracker.notices.key_at(at)))
}

fn is_earlier(first: Notice, second: Notice) -> Bool {
  first.time is some(a) and second.time is some(b) and a < b
}
