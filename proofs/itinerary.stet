// Why an itinerary has a stop for each notice, in an order that keeps all the evidence.

part of itinerary

// Whether each notice is true of the stop that it's given, and those are in the evidence's order.
internal spec fn accounts_for(stops: [Step], evidence: Evidence, stop_of: Numbering) -> Bool {
  keeps_evidence(stop_of, evidence.clues, evidence.clock_skew)
    and assigns(stop_of, evidence.clues.map(clue => step_of(clue.notice)), stops)
}

spec fn assigns(stop_of: Numbering, steps: [Step], stops: [Step]) -> Bool {
  every at, step in steps {
    0 <= stop_of.at(at) < stops.size and includes(stops[stop_of.at(at)], step)
  }
}

spec fn keeps_places(stop_of: Numbering, places: [Place]) -> Bool {
  opaque

  every a, first in places {
    every b, second in places {
      if first <= second { stop_of.at(a) <= stop_of.at(b) }
    }
  }
}

spec fn ties_coincide(steps: [Step], places: [Place]) -> Bool {
  places.size == steps.size and every a, first in steps {
    every b, second in steps {
      if places[a] == places[b] { first.can_coincide(second) }
    }
  }
}

proof fn places_keep_evidence(evidence: Evidence, links: Links, steps: [Step], places: [Place]) {
  require evidence.ties_agree(), evidence.is_linked_by(links), are_places(links, places)
  require steps == evidence.clues.map(clue => step_of(clue.notice))
  claim ties_coincide(steps, places)
  claim every stop_of: Numbering {
    if keeps_places(stop_of, places) {
      keeps_evidence(stop_of, evidence.clues, evidence.clock_skew)
    }
  }
}

spec fn is_sorted_by_place(sorted: [Int], steps: [Step], places: [Place]) -> Bool {
  places.size == steps.size
    and (every at in sorted { 0 <= at < steps.size })
    and every j, second in sorted {
      every i in 0..j {
        places[sorted[i]] <= places[second]
          and if places[sorted[i]] == places[second] { includes(steps[sorted[i]], steps[second]) }
      }
    }
}

// `numbers` has a stop for each of the first few sorted steps, and ends with the last stop.
spec fn are_assigned(numbers: [Int], sorted: [Int], steps: [Step], stops: [Step]) -> Bool {
  numbers.size <= sorted.size
    and (numbers.last() else -1) == stops.size - 1
    and every i, number in numbers {
      0 <= number < stops.size
        and 0 <= sorted[i] < steps.size
        and includes(stops[number], steps[sorted[i]])
    }
}

// Whether the numbers never go down, and only go up from one place to another.
spec fn are_rising(numbers: [Int], sorted: [Int], places: [Place]) -> Bool {
  numbers.size <= sorted.size
    and (every at in sorted { 0 <= at < places.size })
    and every j, number in numbers {
      every i in 0..j {
        numbers[i] <= number and if places[sorted[i]] == places[sorted[j]] { numbers[i] == number }
      }
    }
}

proof fn numbers_keep_places(
  numbers: [Int],
  sorted: [Int],
  steps: [Step],
  places: [Place],
  stops: [Step],
) {
  require is_sorted_by_place(sorted, steps, places), every at in 0..steps.size { sorted.has(at) }
  require numbers.size == sorted.size, are_assigned(numbers, sorted, steps, stops)
  require are_rising(numbers, sorted, places)
  claim any stop_of: Numbering {
    assigns(stop_of, steps, stops) and keeps_places(stop_of, places)
  }

  numbering = Numbering {
    values: range_list(0, steps.size).map(at => numbers[sorted.find(at) else 0]),
  }

  prove every at in 0..steps.size {
    any i in 0..sorted.size { sorted[i] == at and numbering.at(at) == numbers[i] }
  }
}
