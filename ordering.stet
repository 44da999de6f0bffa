// Works out what the evidence on some notices says about their order, whatever the lifecycle.

import graph
import ./fitting { Outline, Step }
import ./notice { Clue, Notice }

pub data Ordering {
  // Has each step once, however many notices describe it.
  outline: Outline,
  // The groups of notices, by index, that no evidence puts before any other. The notices in a group
  // describe the same visit.
  endings: List<List<Size>>,
}

pub fn step_of(notice: Notice) -> Step { Step { previous: notice.previous, state: notice.state } }

// Returns none if the evidence ties notices to the same visit, and they disagree about it.
internal fn order(clues: [Clue], clock_skew: Duration) -> Ordering? {
  links = link(clues, clock_skew)

  // Notices on a cycle are each no later than the other, so they describe the same visit.
  components = links.strongly_connected_components()
  var endings = List<List<Size>>()
  for component in 0..components.count {
    nodes = components.members(component)
    group: List<Size> = nodes.filter(node => node < clues.size).map(node => Size(node))
    if not is_one_visit(clues, group) { return none }

    is_ending = nodes.all(node => {
      links.successors(node).all(next => components.labels[next] == component)
    })

    if is_ending { endings.push(group) }
  }

  Ordering { outline: outline(clues, links), endings }
}

fn is_one_visit(clues: [Clue], group: [Size]) -> Bool {
  if group.size < 2 { return true }
  steps = Set.of(group.map(at => step_of(clues[at].notice)))
  steps.all(a => steps.all(b => a.can_coincide(b)))
}

fn outline(clues: [Clue], links: graph.Graph) -> Outline {
  var by_step = Map<Step, List<Int>>()
  for at, clue in clues { by_step.get_or_insert(step_of(clue.notice), []).push(at) }

  groups = by_step.values()
  var orders = List<(Size, Size)>()
  for first, group in groups {
    // allow(slow-guard): checking the group costs less than the search does.
    is_later = links.reached(group)
    for second, others in groups {
      if second != first and others.any(at => is_later[at]) { orders.push((first, second)) }
    }
  }

  Outline { steps: by_step.keys(), orders }
}

// Returns a graph whose first nodes are the notices, and in which one leads to another exactly when
// the evidence puts it no later. That includes chains which mix several kinds of evidence.
fn link(clues: [Clue], clock_skew: Duration) -> graph.Graph {
  var links = Links { node_count: clues.size }

  sequences = marks(clues, clue => clue.notice.sequence)
  links.add_scale(sequences, sequences, (a, b) => a <= b)

  times = marks(clues, clue => clue.notice.time)
  links.add_scale(times, times, (a, b) => a + clock_skew < b)

  arrivals = marks(clues, clue => clue.arrival)
  questions = marks(clues, clue => clue.notice.answers?.heard)
  links.add_scale(arrivals, questions, (arrival, heard) => arrival < heard)

  graph.Graph.from_edges(links.node_count, links.edges) else panic("a graph holds 2^30 links")
}

// Where the notice with this index stands on a scale, such as the source's clock.
data Mark<T> { notice: Size, value: T }

fn marks<T: Plain>(clues: [Clue], value_of: fn(Clue) -> T?) -> List<Mark<T>> {
  var found = List<Mark<T>>()
  for at, clue in clues {
    if value_of(clue) is some(value) { found.push(Mark { notice: at, value }) }
  }

  found
}

type Links { node_count: Size, edges: List<(Int, Int)> = [] }

// Makes each notice in `earlier` lead to all those in `later` that it precedes. If it precedes a
// value, it has to precede all higher ones.
//
// An edge for each pair would take quadratic space. So this adds a ladder of extra nodes, with a
// rung for each of `later` in rising order, and each of `earlier` has one edge onto it.
fn Links.add_scale<T: Ordered + Plain>(
  edit self,
  earlier: [Mark<T>],
  later: [Mark<T>],
  precedes: fn(T, T) -> Bool,
) {
  rungs = later.sorted_by(mark => mark.value)
  bottom = @node_count
  @node_count += rungs.size
  for height, mark in rungs {
    @edges.push((bottom + height, mark.notice))
    if height > 0 { @edges.push((bottom + height - 1, bottom + height)) }
  }

  for mark in earlier {
    height = rungs.partition_point(rung => not precedes(mark.value, rung.value))
    if height < rungs.size { @edges.push((mark.notice, bottom + height)) }
  }
}
