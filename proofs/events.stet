// Why a tracker finds each event's first arrival and its earliest delivery.

part of tracker

spec fn Tracker.is_indexed_by(self, index: EventIndex) -> Bool {
  index.is_valid() and index.notices == @notices.keys()
}

spec fn EventIndex.is_valid(self) -> Bool {
  opaque

  @has_numbers() and @has_firsts() and @has_names()
}

spec fn EventIndex.has_numbers(self) -> Bool {
  events = events_among(@notices)
  @numbers.size == @notices.size and every at, number in @numbers {
    number < events.size and are_one_event(@notices[at], events[number])
  }
}

spec fn EventIndex.has_firsts(self) -> Bool {
  events = events_among(@notices)
  @firsts.size == events.size and every number, first in @firsts {
    first < @notices.size
      and @notices[first] == events[number]
      and every size in 0..=@notices.size {
        (first < size) == (number < events_among(@notices[..size]).size)
      }
  }
}

// Whether it has the numbers of just the events that can be resent.
spec fn EventIndex.has_names(self) -> Bool {
  events = events_among(@notices)
  (every number, first in events {
    if is_named(first) and first.time is not none {
      @named.get(Notice { ..first, time: none }) == number
    }
  })
    and every name, number in @named {
      number < events.size
        and events[number].time is not none
        and Notice { ..events[number], time: none } == name
    }
}

// Whether, of the first `done` notices, this is the event's earliest delivery. It has to be none if
// the event hasn't arrived, or one of those deliveries is dismissed.
spec fn Tracker.is_earliest(self, index: EventIndex, done: Int, event: Int, found: Size?) -> Bool {
  numbers = index.numbers
  is_dismissed = any at in 0..done { numbers[at] == event and @notices.value_at(at) is :dismissed }

  best = found else return is_dismissed or index.firsts[event] >= done
  not is_dismissed and best < done and numbers[best] == event and every at in 0..done {
    if numbers[at] == event { not is_resend_of(@notices.key_at(best), @notices.key_at(at)) }
  }
}

proof fn one_more_delivery(notices: [Notice], notice: Notice) {
  spec events = events_among(notices)

  claim events_among(notices + [notice])
    == if has_event(events, notice) { events } else { events + [notice] }
  claim every size in 0..=notices.size {
    events_among((notices + [notice])[..size]) == events_among(notices[..size])
      and events_among(notices[..size]).size <= events.size
  }

  claim events_among((notices + [notice])[..notices.size + 1]) == events_among(notices + [notice])
}

// The events of some first notices are the first events of them all.
proof fn fewer_events(notices: [Notice], size: Int) {
  spec early = events_among(notices[..size])

  require 0 <= size <= notices.size

  claim early.size <= events_among(notices).size and early == events_among(notices)[..early.size]

  if size < notices.size { fewer_events(notices[..notices.size - 1], size) }
}

proof fn firsts_count_events(index: EventIndex, size: Size) {
  spec count = events_among(index.notices[..min(size, index.notices.size)]).size

  require index.is_valid()

  claim count <= index.firsts.size
  claim every number, first in index.firsts { (first < size) == (number < count) }
}

proof fn index_tells_events_apart(tracker: Tracker, index: EventIndex) {
  spec notices = tracker.notices
  spec numbers = index.numbers
  spec firsts = index.firsts

  require tracker.is_indexed_by(index)

  claim numbers.size == notices.size
  claim every at, event in numbers { event < firsts.size and firsts[event] <= at }
  claim every event, first in firsts { first < numbers.size and numbers[first] == event }
  claim every i in 0..numbers.size {
    every j in 0..numbers.size {
      (numbers[i] == numbers[j]) == are_one_event(notices.key_at(i), notices.key_at(j))
    }
  }

  prove every at, event in numbers { event < firsts.size and firsts[event] <= at } by {
    early = notices.keys()[..at + 1]
    fewer_events(notices.keys(), at + 1)
    prove has_event(events_among(early), early[at])
    prove event < events_among(early).size
  }
}

proof fn earliest_are_evidence(tracker: Tracker, index: EventIndex, earliest: [Size?]) {
  spec notices = tracker.notices
  spec numbers = index.numbers

  require tracker.is_indexed_by(index), earliest.size == index.firsts.size
  require every event, found in earliest { tracker.is_earliest(index, numbers.size, event, found) }

  claim every at, event in numbers {
    (earliest[event] == at) == tracker.goes_by(notices.key_at(at))
  }

  index_tells_events_apart(tracker, index)
}
