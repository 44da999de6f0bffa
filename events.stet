// Works out which of a tracker's notices are deliveries of one event, and which of those to go by.
// None of this is saved, so it applies to whatever deliveries an older tracker holds.

part of tracker

// Numbers the events of some notices, in the order that their first deliveries came.
type Arrivals {
  notices: ProofOnly<List<Notice>> = proof_only([]),
  // For each notice, the number of its event.
  numbers: List<Size> = [],
  // For each event, the position of its first delivery.
  firsts: List<Size> = [],
  // The number of each event that can be resent, by its notice without the time.
  named: Map<Notice, Size> = Map(),
}

fn Arrivals.add(edit self, notice: Notice) {
  proved require @is_valid(), not @notices.has(notice)
  claim @is_valid(), @notices == old @notices + [notice]

  proof one_more_delivery(@notices, notice)
  next = @firsts.size
  number: Size = if notice.has_id() and notice.time is not none {
    @named.get_or_insert(Notice { ..notice, time: none }, next)
  } else {
    next
  }

  prove (number == next) == not has_event(events_among(@notices), notice)
  if number == next { @firsts.push(@numbers.size) }
  @numbers.push(number)
  @notices = proof_only(@notices + [notice])
  prove @has_numbers()
  prove @has_names()
  prove @has_firsts()
}

// Whether a question that counts this much could have been made by now.
fn Arrivals.allow(self, question: Question) -> Bool {
  proved require @is_valid()
  claim result == could_ask(@notices, question)

  match question.counts {
    :events => question.heard <= @firsts.size
    :deliveries => question.heard <= @numbers.size
  }
}

// If the notice is an answer, how many events had arrived when its question was made.
fn Arrivals.heard_by(self, notice: Notice) -> Size? {
  proved require @is_valid()
  claim result == heard_in(@notices, notice)

  question = try notice.answers
  proof firsts_count_events(self, question.heard)
  match question.counts {
    :events => question.heard
    :deliveries => @firsts.partition_point(at => at < question.heard)
  }
}

fn Tracker.arrivals(self) -> Arrivals {
  claim @has_arrivals(result)

  var arrivals = Arrivals {}
  for at in 0..@notices.size {
    invariant arrivals.is_valid(), arrivals.notices == @notices.keys()[..at]

    arrivals.add(@notices.key_at(at))
  }

  arrivals
}

// How many events arrived before this notice's.
fn Tracker.arrival(self, arrivals: Arrivals, notice: Notice) -> Size {
  proved require @has_arrivals(arrivals)
  claim arrival_in(@notices, notice) == result

  arrivals.numbers[@notices.position(notice) else panic("the notice is one of this tracker's")]
}

// When the first delivery of a believed notice's event arrived.
fn Tracker.first_heard(self, arrivals: Arrivals, notice: Notice) -> Moment {
  proved require @has_arrivals(arrivals)
  claim @heard_at(notice) == result

  :believed(since) = @notices.value_at(arrivals.firsts[@arrival(arrivals, notice)])
    else panic("the notice is believed")
  since
}

// One delivery of each event that it believes. That's the one with the earliest time, and not the
// first to arrive, since a resend can overtake the original.
fn Tracker.believed(self, arrivals: Arrivals) -> List<Notice> {
  proved require @has_arrivals(arrivals)
  claim every notice: Notice { result.has(notice) == @goes_by(notice) }
  claim has_no_repeats(result)

  proof arrivals_tell_events_apart(self, arrivals)

  // The position of each event's earliest delivery so far. It's none once any of them is found to
  // be dismissed.
  var earliest = List<Size?>.filled(arrivals.firsts.size, none)
  for at, event in arrivals.numbers {
    invariant earliest.size == arrivals.firsts.size
    invariant every other, found in earliest { @is_earliest(arrivals, at, other, found) }

    if @notices.value_at(at) is :dismissed {
      earliest[event] = none
    } else if at == arrivals.firsts[event] {
      earliest[event] = at
    } else if earliest[event] is some(best)
        and is_earlier(@notices.key_at(at), @notices.key_at(best)) {
      earliest[event] = at
    }
  }

  proof earliest_are_evidence(self, arrivals, earliest)
  earliest.filter_map(place => place.map(at => @notices.key_at(at)))
}

fn is_earlier(first: Notice, second: Notice) -> Bool {
  first.time is some(a) and second.time is some(b) and a < b
}
