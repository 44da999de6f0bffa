// Works out which of a tracker's notices are deliveries of one event, and which of those to go by.
// None of this is saved, so it applies to whatever deliveries an older tracker holds.

part of tracker

// For each notice, in order, how many notices arrived before the first delivery of its event.
fn Tracker.arrivals(self) -> List<Size> {
  var arrivals = List<Size>(), firsts = Map<Notice, Size>()
  for at in 0..@notices.size {
    notice = @notices.key_at(at)
    if notice.id is none or notice.time is none {
      arrivals.push(at)
    } else {
      arrivals.push(firsts.get_or_insert(Notice { ..notice, time: none }, at))
    }
  }

  arrivals
}

// How many notices arrived before the first delivery of this one's event.
fn Tracker.arrival(self, arrivals: [Size], notice: Notice) -> Size {
  arrivals[@notices.position(notice) else panic("the notice is one of this tracker's")]
}

// One delivery of each event that it believes. That's the one with the earliest time, and not the
// first to arrive, since a resend can overtake the original.
fn Tracker.believed(self, arrivals: [Size]) -> List<Notice> {
  // The position of each event's earliest delivery so far, kept at the position of its first. It's
  // none once any of them is found to be dismissed.
  var earliest = List<Size?>.filled(arrivals.size, none)
  for at, first in arrivals {
    if @notices.value_at(at) is :dismissed {
      earliest[first] = none
    } else if at == first {
      earliest[first] = at
    } else if earliest[first] is some(best)
        and is_earlier(@notices.key_at(at), @notices.key_at(best)) {
      earliest[first] = at
    }
  }

  earliest.filter_map(place => place.map(at => @notices.key_at(at)))
}

fn is_earlier(first: Notice, second: Notice) -> Bool {
  first.time is some(a) and second.time is some(b) and a < b
}
