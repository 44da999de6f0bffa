// What an Ordering has to say about its notices, and why the chains of links give just that.

part of ordering

internal spec data Evidence { clues: List<Clue>, clock_skew: Duration }

internal spec fn step_at(clues: [Clue], at: Int) -> Step {
  opaque

  claim if 0 <= at < clues.size { result == step_of(clues[at].notice) }

  if 0 <= at < clues.size { step_of(clues[at].notice) } else { Step { state: "" } }
}

// Whether the evidence puts one notice no later than the other, directly or by way of more notices.
internal spec fn Evidence.orders(self, first: Int, second: Int) -> Bool {
  opaque

  every numbering: Numbering {
    if keeps_evidence(numbering, @clues, @clock_skew) {
      numbering.at(first) <= numbering.at(second)
    }
  }
}

internal spec fn Evidence.ties_agree(self) -> Bool {
  opaque

  every i in 0..@clues.size {
    every j in 0..@clues.size {
      if @orders(i, j) and @orders(j, i) { step_at(@clues, i).can_coincide(step_at(@clues, j)) }
    }
  }
}

internal spec fn has_just_steps(clues: [Clue], steps: [Step]) -> Bool {
  (every i in 0..clues.size { steps.has(step_at(clues, i)) }) and every step in steps {
    any i in 0..clues.size { step_at(clues, i) == step }
  }
}

internal spec fn Evidence.orders_steps(self, first: Step, second: Step) -> Bool {
  opaque

  any i in 0..@clues.size {
    any j in 0..@clues.size {
      step_at(@clues, i) == first and step_at(@clues, j) == second and @orders(i, j)
    }
  }
}

internal spec fn has_pair(orders: [(Size, Size)], first: Int, second: Int) -> Bool {
  any pair in orders { pair.0 == first and pair.1 == second }
}

// Whether the outline has just the notices' steps, and just the orders between them.
internal spec fn Evidence.is_outlined_by(self, outline: Outline) -> Bool {
  steps = outline.steps
  has_just_steps(@clues, steps)
    and (every pair in outline.orders {
      pair.0 < steps.size and pair.1 < steps.size and @orders_steps(steps[pair.0], steps[pair.1])
    })
    and every a, first in steps {
      every b, second in steps {
        if a != b and @orders_steps(first, second) { has_pair(outline.orders, a, b) }
      }
    }
}

// Whether no evidence puts this notice before any other.
internal spec fn Evidence.is_ending(self, last: Int) -> Bool {
  opaque

  every other in 0..@clues.size { @orders(other, last) or not @orders(last, other) }
}

internal spec fn has_index(group: [Size], index: Int) -> Bool {
  any member in group { member == index }
}

// Whether each ending is in a group, with just the notices that it's tied to.
internal spec fn Evidence.has_endings(self, endings: [List<Size>]) -> Bool {
  opaque

  (every group in endings {
    every last in group {
      last < @clues.size
        and @is_ending(last)
        and every other in 0..@clues.size { has_index(group, other) == @orders(last, other) }
    }
  })
    and every last in 0..@clues.size {
      if @is_ending(last) {
        any group in endings { has_index(group, last) }
      }
    }
}

internal spec fn Evidence.is_linked_by(self, links: Links) -> Bool {
  opaque

  links.notice_count == @clues.size
    and (every numbering: Numbering {
      if keeps_evidence(numbering, @clues, @clock_skew) { links.allow(numbering) }
    })
    and every i in 0..@clues.size {
      every j in 0..@clues.size { is_chained(links, i, j) == @orders(i, j) }
    }
}

spec fn all_coincide(clues: [Clue], group: [Size]) -> Bool {
  every a in group {
    every b in group { step_at(clues, a).can_coincide(step_at(clues, b)) }
  }
}

proof fn ties_are_exact(evidence: Evidence, links: Links, ties: [Tie]) {
  require evidence.is_linked_by(links), every tie in ties { tie.is_true_of(links) }
  require every notice in 0..links.notice_count {
    any tie in ties { has_index(tie.notices, notice) }
  }

  claim evidence.ties_agree() == every tie in ties { all_coincide(evidence.clues, tie.notices) }
}

proof fn endings_are_exact(evidence: Evidence, links: Links, ties: [Tie], endings: [List<Size>]) {
  require evidence.is_linked_by(links), every tie in ties { tie.is_true_of(links) }
  require every notice in 0..links.notice_count {
    any tie in ties { has_index(tie.notices, notice) }
  }

  require every group in endings {
    any tie in ties { tie.is_ending and tie.notices == group }
  }

  require every tie in ties {
    if tie.is_ending { endings.has(tie.notices) }
  }

  claim evidence.has_endings(endings)
}

spec fn are_grouped(clues: [Clue], steps: [Step], groups: [List<Int>]) -> Bool {
  steps.size == groups.size and has_just_steps(clues, steps) and every at, group in groups {
    (every member in group {
      0 <= member < clues.size and step_at(clues, member) == steps[at]
    })
      and every i in 0..clues.size {
        if step_at(clues, i) == steps[at] { group.has(i) }
      }
  }
}

// Whether a chain leads from a notice of the first step to a notice of the second.
spec fn is_order(clues: [Clue], links: Links, steps: [Step], first: Int, second: Int) -> Bool {
  opaque

  0 <= first < steps.size and 0 <= second < steps.size and any i in 0..clues.size {
    any j in 0..clues.size {
      step_at(clues, i) == steps[first]
        and step_at(clues, j) == steps[second]
        and is_chained(links, i, j)
    }
  }
}

spec fn has_orders_from(
  clues: [Clue],
  links: Links,
  steps: [Step],
  orders: [(Size, Size)],
  first: Int,
) -> Bool {
  every second in 0..steps.size {
    second == first
      or has_pair(orders, first, second)
      or not is_order(clues, links, steps, first, second)
  }
}
