// Works out which of a tracker's notices are deliveries of one event, and which of those to go by.
// None of this is saved, so it applies to whatever deliveries an older tracker holds.

part of tracker

// For each notice, in order, how many notices arrived before the first delivery of its event.
fn Tracker.arrivals(self) -> List<Size> {
  claim @has_arrivals(result)

  var arrivals = List<Size>(), firsts = Map<Notice, Size>()
  for at in 0..@notices.size {
    invariant arrivals.size == at
    invariant every done in 0..at {
      arrival_in(@notices, @notices.key_at(done)) == arrivals[done]
    }

    invariant @has_firsts(firsts, at)

    notice = @notices.key_at(at)
    if not notice.has_id() or notice.time is none {
      arrivals.push(at)
    } else {
      arrivals.push(firsts.get_or_insert(Notice { ..notice, time: none }, at))
    }
  }

  arrivals
}

// How many notices arrived before the first delivery of this one's event.
fn Tracker.arrival(self, arrivals: [Size], notice: Notice) -> Size {
  arrivals[@notices.position(notice) else panic("the notice is one of this tracker's")]
}

// One delivery of each event that it believes. That's the one with the earliest time, and not the
// first to arrive, since a resend can overtake the original.
fn Tracker.believed(self, arrivals: [Size]) -> List<Notice> {
  proved require @has_arrivals(arrivals)
  claim every notice: Notice { result.has(notice) == @goes_by(notice) }
  claim has_no_repeats(result)

  proof arrivals_tell_events_apart(self, arrivals)

  // The position of each event's earliest delivery so far, kept at the position of its first. It's
  // none once any of them is found to be dismissed.
  var earliest = List<Size?>.filled(arrivals.size, none)
  for at, first in arrivals {
    invariant earliest.size == arrivals.size
    invariant every place, found in earliest { @is_earliest(arrivals, at, place, found) }

    if @notices.value_at(at) is :dismissed {
      earliest[first] = none
    } else if at == first {
      earliest[first] = at
    } else if earliest[first] is some(best)
        and is_earlier(@notices.key_at(at), @notices.key_at(best)) {
      earliest[first] = at
    }
  }

  proof earliest_are_evidence(self, arrivals, earliest)
  earliest.filter_map(place => place.map(at => @notices.key_at(at)))
}

fn is_earlier(first: Notice, second: Notice) -> Bool {
  first.time is some(a) and second.time is some(b) and a < b
}
