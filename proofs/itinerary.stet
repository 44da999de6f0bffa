// Why an itinerary has a visit for each notice, in an order that keeps all the evidence.

part of itinerary

// Whether each notice is true of the visit that it's given, and those are in the evidence's order.
internal spec fn accounts_for(visits: [Step], evidence: Evidence, visit_of: Numbering) -> Bool {
  keeps_evidence(visit_of, evidence.clues, evidence.clock_skew)
    and assigns(visit_of, evidence.clues.map(clue => step_of(clue.notice)), visits)
}

spec fn assigns(visit_of: Numbering, steps: [Step], visits: [Step]) -> Bool {
  every at, step in steps {
    0 <= visit_of.at(at) < visits.size and includes(visits[visit_of.at(at)], step)
  }
}

spec fn keeps_places(visit_of: Numbering, places: [Place]) -> Bool {
  opaque

  every a, first in places {
    every b, second in places {
      if first <= second { visit_of.at(a) <= visit_of.at(b) }
    }
  }
}

spec fn ties_coincide(steps: [Step], places: [Place]) -> Bool {
  places.size == steps.size and every a, first in steps {
    every b, second in steps {
      if places[a] == places[b] { first.can_coincide(second) }
    }
  }
}

proof fn places_keep_evidence(evidence: Evidence, links: Links, steps: [Step], places: [Place]) {
  require evidence.ties_agree(), evidence.is_linked_by(links), are_places(links, places)
  require steps == evidence.clues.map(clue => step_of(clue.notice))
  claim ties_coincide(steps, places)
  claim every visit_of: Numbering {
    if keeps_places(visit_of, places) {
      keeps_evidence(visit_of, evidence.clues, evidence.clock_skew)
    }
  }
}

spec fn is_sorted_by_place(sorted: [Int], steps: [Step], places: [Place]) -> Bool {
  places.size == steps.size
    and (every at in sorted { 0 <= at < steps.size })
    and every j, second in sorted {
      every i in 0..j {
        places[sorted[i]] <= places[second]
          and if places[sorted[i]] == places[second] { includes(steps[sorted[i]], steps[second]) }
      }
    }
}

// `numbers` has a visit for each of the first few sorted steps, and ends with the last visit.
spec fn are_assigned(numbers: [Int], sorted: [Int], steps: [Step], visits: [Step]) -> Bool {
  numbers.size <= sorted.size
    and (numbers.last() else -1) == visits.size - 1
    and every i, number in numbers {
      0 <= number < visits.size
        and 0 <= sorted[i] < steps.size
        and includes(visits[number], steps[sorted[i]])
    }
}

// Whether the numbers never go down, and only go up from one place to another.
spec fn are_rising(numbers: [Int], sorted: [Int], places: [Place]) -> Bool {
  numbers.size <= sorted.size
    and (every at in sorted { 0 <= at < places.size })
    and every j, number in numbers {
      every i in 0..j {
        numbers[i] <= number and if places[sorted[i]] == places[sorted[j]] { numbers[i] == number }
      }
    }
}

proof fn numbers_keep_places(
  numbers: [Int],
  sorted: [Int],
  steps: [Step],
  places: [Place],
  visits: [Step],
) {
  require is_sorted_by_place(sorted, steps, places), every at in 0..steps.size { sorted.has(at) }
  require numbers.size == sorted.size, are_assigned(numbers, sorted, steps, visits)
  require are_rising(numbers, sorted, places)
  claim any visit_of: Numbering {
    assigns(visit_of, steps, visits) and keeps_places(visit_of, places)
  }

  numbering = Numbering {
    values: range_list(0, steps.size).map(at => numbers[sorted.find(at) else 0]),
  }

  prove every at in 0..steps.size {
    any i in 0..sorted.size { sorted[i] == at and numbering.at(at) == numbers[i] }
  }
}
