// Works out what the evidence on some notices says about their order, whatever the lifecycle.

part proofs/ordering

import ./chains { Chains, Tie, is_chained }
import ./fitting { Outline, Step }
import ./history { is_no_later }
import ./links { Foothold, Links, Numbering }
import ./notice { Clue, Notice }

internal data Ordering {
  // Has each step once, however many notices describe it.
  outline: Outline,
  // The groups of notices, by index, that no evidence puts before any other. The notices in a group
  // describe the same visit.
  endings: List<List<Size>>,
  // Has the order of the notices themselves, which the outline forgets.
  chains: Chains,
}

pub fn step_of(notice: Notice) -> Step { Step { previous: notice.previous, state: notice.state } }

// Returns none if the evidence ties notices to the same visit, and they disagree about it.
internal fn order(clues: [Clue], clock_skew: Duration) -> Ordering? {
  spec evidence = Evidence { clues, clock_skew }

  claim (result is not none) == evidence.ties_agree()
  claim if result is some(found) {
    evidence.is_outlined_by(found.outline)
      and evidence.has_endings(found.endings)
      and evidence.is_linked_by(found.chains.links)
  }

  chains = Chains.new(link(clues, clock_skew))

  // Notices that are each no later than the other describe the same visit.
  ties = chains.ties()
  proof ties_are_exact(evidence, chains.links, ties)
  if not ties.all(tie => is_one_visit(clues, tie.notices)) { return none }
  endings = ties.filter(tie => tie.is_ending).map(tie => tie.notices)
  prove evidence.has_endings(endings) by {
    endings_are_exact(evidence, chains.links, ties, endings)
  }

  Ordering { outline: outline(clues, chains), endings, chains }
}

fn is_one_visit(clues: [Clue], group: [Size]) -> Bool {
  claim result == all_coincide(clues, group)

  if group.size < 2 { return true }
  steps = Set.of(group.map(at => step_of(clues[at].notice)))
  prove every at in group { steps.has(step_at(clues, at)) }

  steps.all(a => steps.all(b => a.can_coincide(b)))
}

fn outline(clues: [Clue], chains: Chains) -> Outline {
  proved require chains.links.notice_count == clues.size
  claim has_just_steps(clues, result.steps)
  claim every pair in result.orders { is_order(clues, chains.links, result.steps, pair.0, pair.1) }
  claim every first in 0..result.steps.size {
    has_orders_from(clues, chains.links, result.steps, result.orders, first)
  }

  (steps, groups) = grouped_by_step(clues)
  var orders = List<(Size, Size)>()
  for first, group in groups {
    is_later = chains.from_any(group)
    for second, others in groups {
      invariant every pair in orders { is_order(clues, chains.links, steps, pair.0, pair.1) }
      invariant every done in 0..first { has_orders_from(clues, chains.links, steps, orders, done) }
      invariant every done in 0..second {
        done == first
          or has_pair(orders, first, done)
          or not is_order(clues, chains.links, steps, first, done)
      }

      if second != first and others.any(at => is_later[at]) { orders.push((first, second)) }
    }
  }

  Outline { steps, orders }
}

// Returns each step once, and for each, the indexes of the notices that describe it.
fn grouped_by_step(clues: [Clue]) -> (List<Step>, List<List<Int>>) {
  claim are_grouped(clues, result.0, result.1)

  var by_step = Map<Step, List<Int>>()
  for at, clue in clues {
    invariant every step, group in by_step {
      group.size > 0
        and every member in group { 0 <= member < at and step_at(clues, member) == step }
    }

    invariant every done in 0..at {
      by_step.get(step_at(clues, done)) is some(group) and group.has(done)
    }

    by_step.get_or_insert(step_of(clue.notice), []).push(at)
  }

  (by_step.keys(), by_step.values())
}

internal spec fn keeps_evidence(numbering: Numbering, clues: [Clue], clock_skew: Duration) -> Bool {
  every i, first in clues {
    every j, second in clues {
      if is_no_later(first, second, clock_skew) { numbering.at(i) <= numbering.at(j) }
    }
  }
}

// Returns a graph in which one notice leads to another exactly when the evidence puts it no later.
// That includes chains which mix several kinds of evidence.
fn link(clues: [Clue], clock_skew: Duration) -> Links {
  claim result.notice_count == clues.size
  claim every numbering: Numbering {
    result.allow(numbering) == keeps_evidence(numbering, clues, clock_skew)
  }

  var links = Links.new(clues.size)

  sequences = clues.map(clue => clue.notice.sequence)
  add_scale(edit links, sequences, sequences, (a, b) => a <= b)

  times = clues.map(clue => clue.notice.time)
  add_scale(edit links, times, times, (a, b) => a + clock_skew < b)

  numbers = clues.map(clue => clue.event_number)
  questions = clues.map(clue => clue.asked_after)
  add_scale(edit links, numbers, questions, (number, asked_after) => number < asked_after)

  links
}

// Where the notice with this index stands on a scale, such as the source's clock.
data Mark<T> { notice: Size, value: T }

fn marks<T: Plain>(values: [T?]) -> List<Mark<T>> {
  claim every mark in result {
    mark.notice < values.size and values[mark.notice] == mark.value
  }

  claim every at, value in values {
    value is none or any mark in result { mark.notice == at }
  }

  var found = List<Mark<T>>()
  for at, value in values {
    if value is some(present) { found.push(Mark { notice: at, value: present }) }
  }

  found
}

// Makes one notice lead to another if its value in `earlier` precedes the other's in `later`. If it
// precedes a value, it has to precede all higher ones.
internal fn add_scale<T: Ordered + Plain>(
  edit links: Links,
  earlier: [T?],
  later: [T?],
  precedes: fn(T, T) -> Bool,
) {
  proved require earlier.size == links.notice_count, later.size == links.notice_count
  claim links.notice_count == old links.notice_count
  claim every numbering: Numbering {
    links.allow(numbering)
      == ((old links).allow(numbering) and keeps_scale(numbering, earlier, later, precedes))
  }

  rising = marks(later).sorted_by(mark => mark.value)
  climbers = marks(earlier)
  rungs: List<Size> = rising.map(mark => mark.notice)
  footholds = climbers.map(mark => Foothold {
    notice: mark.notice,
    height: first_preceded(rising, mark.value, precedes),
  })

  prove every mark in rising {
    mark.notice < later.size and later[mark.notice] == mark.value
  }

  links.add_ladder(rungs, footholds)
}

fn first_preceded<T: Ordered + Plain>(
  rising: [Mark<T>],
  value: T,
  precedes: fn(T, T) -> Bool,
) -> Size {
  proved require every j in 0..rising.size {
    every i in 0..j { rising[i].value <= rising[j].value }
  }

  claim every at, mark in rising { precedes(value, mark.value) == (at >= result) }

  rising.partition_point(mark => not precedes(value, mark.value))
}

spec fn keeps_scale<T: Plain>(
  numbering: Numbering,
  earlier: [T?],
  later: [T?],
  precedes: fn(T, T) -> Bool,
) -> Bool {
  every i, first in earlier {
    every j, second in later {
      if first is some(a) and second is some(b) and precedes(a, b) {
        numbering.at(i) <= numbering.at(j)
      }
    }
  }
}
