// Why each notice is given a weight that's as high as every chain to it, and no higher.

part of chains

spec fn descend(edges: [(Int, Int)]) -> Bool {
  every edge in edges { edge.0 > edge.1 }
}

spec fn are_members(members: [List<Size>], nodes: [Int]) -> Bool {
  (every node, group in members {
    every member in group { member < nodes.size and nodes[member] == node }
  })
    and every notice, node in nodes {
      0 <= node < members.size and any member in members[node] { member == notice }
    }
}

internal spec fn Descent.notice_count(self) -> Int { @nodes.size }

// Whether a chain puts one notice no later than the other.
internal spec fn Descent.orders(self, first: Int, second: Int) -> Bool {
  0 <= first < @nodes.size
    and 0 <= second < @nodes.size
    and leads(@edges, @nodes[first], @nodes[second])
}

internal spec fn Descent.follows(self, links: Links) -> Bool {
  @notice_count() == links.notice_count and every a in 0..links.notice_count {
    every b in 0..links.notice_count { @orders(a, b) == is_chained(links, a, b) }
  }
}

internal spec fn Weights.has_kinds(self, count: Int) -> Bool {
  @at_start.size == count and @after.size == count and every row in @after { row.size == count }
}

internal spec fn Weights.suit(self, kinds: [Size]) -> Bool {
  @has_kinds(@at_start.size) and every kind in kinds { kind < @at_start.size }
}

// What the notice adds as the first on a chain.
internal spec fn Weights.alone(self, kinds: [Size], notice: Int) -> Int {
  opaque

  claim if @suit(kinds) and 0 <= notice < kinds.size { result == @at_start[kinds[notice]] }

  if @suit(kinds) and 0 <= notice < kinds.size { @at_start[kinds[notice]] } else { 0 }
}

// What the second notice adds after the first.
internal spec fn Weights.between(self, kinds: [Size], first: Int, second: Int) -> Int {
  opaque

  spec are_known = @suit(kinds) and 0 <= first < kinds.size and 0 <= second < kinds.size
  claim if are_known { result == @after[kinds[first]][kinds[second]] }

  if @suit(kinds) and 0 <= first < kinds.size and 0 <= second < kinds.size {
    @after[kinds[first]][kinds[second]]
  } else {
    0
  }
}

internal spec fn Descent.can_weigh(self, kinds: [Size], weights: Weights) -> Bool {
  kinds.size == @notice_count() and weights.suit(kinds)
}

// Whether each notice's number is at least the weight of every chain that ends with it.
internal spec fn Descent.is_bounded_by(
  self,
  kinds: [Size],
  weights: Weights,
  bound: Numbering,
) -> Bool {
  every b in 0..kinds.size {
    bound.at(b) >= weights.alone(kinds, b) and every a in 0..kinds.size {
      if @orders(a, b) { bound.at(b) >= bound.at(a) + weights.between(kinds, a, b) }
    }
  }
}

// Whether these are no higher than any bound, and are one themselves apart from ties.
internal spec fn Descent.is_weighed(
  self,
  kinds: [Size],
  weights: Weights,
  heaviest: [Weight],
) -> Bool {
  heaviest.size == kinds.size
    and (every bound: Numbering {
      if @is_bounded_by(kinds, weights, bound) {
        every b, weight in heaviest { weight <= bound.at(b) }
      }
    })
    and every b, weight in heaviest {
      weight >= weights.alone(kinds, b) and every a, earlier in heaviest {
        if @orders(a, b) and not @orders(b, a) { weight >= earlier + weights.between(kinds, a, b) }
      }
    }
}

proof fn components_keep_chains(links: Links, labels: [Int], count: Int, edges: [(Int, Int)]) {
  require labels.size == links.node_count, are_components(links.edges, labels, count)
  require every edge in links.edges {
    labels[edge.0] == labels[edge.1] or edges.has((labels[edge.0], labels[edge.1]))
  }

  require every edge in edges {
    any link in links.edges { edge == (labels[link.0], labels[link.1]) }
  }

  claim every a in 0..links.notice_count {
    every b in 0..links.notice_count {
      leads(edges, labels[a], labels[b]) == is_chained(links, a, b)
    }
  }

  prove every a in 0..links.notice_count {
    every b in 0..links.notice_count {
      every numbering: Numbering {
        if leads(links.edges, a, b) and numbering.keeps(edges) {
          numbering.at(labels[a]) <= numbering.at(labels[b])
        }
      }
    }
  } by {
    of_nodes = Numbering { values: labels.map(label => numbering.at(label)) }
    prove of_nodes.keeps(links.edges)
  }

  prove every a in 0..links.notice_count {
    every b in 0..links.notice_count {
      every numbering: Numbering {
        if leads(edges, labels[a], labels[b]) and numbering.keeps(links.edges) {
          numbering.at(a) <= numbering.at(b)
        }
      }
    }
  } by {
    of_labels = Numbering {
      values: range_list(0, count).map(label => numbering.at(labels.find(label) else 0)),
    }

    prove every node, label in labels { of_labels.at(label) == numbering.at(node) }
    prove of_labels.keeps(edges)
  }
}

// What stays the same while a Descent is weighed.
spec data Scales { edges: List<(Int, Int)>, nodes: List<Int>, kinds: List<Size>, weights: Weights }

spec data Progress { passed: List<List<Weight>>, heaviest: List<Weight> }

spec fn Scales.are_sound(self, node_count: Int) -> Bool {
  @kinds.size == @nodes.size
    and @weights.suit(@kinds)
    and (every node in @nodes { 0 <= node < node_count })
    and every edge in @edges { 0 <= edge.1 < edge.0 < node_count }
}

spec fn Scales.reaches(self, node: Int, notice: Int) -> Bool {
  0 <= notice < @nodes.size and leads(@edges, node, @nodes[notice])
}

spec fn Scales.is_bound(self, bound: Numbering) -> Bool {
  every b in 0..@nodes.size {
    bound.at(b) >= @weights.alone(@kinds, b) and every a, node in @nodes {
      if @reaches(node, b) { bound.at(b) >= bound.at(a) + @weights.between(@kinds, a, b) }
    }
  }
}

// Whether the chains call for the notice to have at least this weight.
spec fn Scales.needs(self, notice: Int, weight: Int) -> Bool {
  opaque

  every bound: Numbering {
    if @is_bound(bound) { weight <= bound.at(notice) }
  }
}

// The weight that a list has for this notice's kind, or -1 if the list is empty.
spec fn Scales.offer(self, list: [Weight], notice: Int) -> Int {
  if 0 <= notice < @kinds.size and @kinds[notice] < list.size { list[@kinds[notice]] } else { -1 }
}

// Whether the list asks no more than is needed of any notice that the node leads to.
spec fn Scales.is_fair(self, node: Int, list: [Weight]) -> Bool {
  list.size == @weights.at_start.size and every b in 0..@nodes.size {
    @offer(list, b) >= @weights.alone(@kinds, b)
      and if @reaches(node, b) { @needs(b, @offer(list, b)) }
  }
}

// Whether a node below the limit is going to pass this much on to the notice.
spec fn Scales.is_coming(
  self,
  limit: Int,
  passed: [List<Weight>],
  notice: Int,
  weight: Int,
) -> Bool {
  any node in 0..limit {
    node < passed.size and @reaches(node, notice) and @offer(passed[node], notice) >= weight
  }
}

// Whether the nodes from this one up have been weighed, and have passed on what they call for.
spec fn Scales.is_done_from(self, limit: Int, passed: [List<Weight>], heaviest: [Weight]) -> Bool {
  opaque

  heaviest.size == @nodes.size
    and (every node, list in passed { node >= limit or list.is_empty() or @is_fair(node, list) })
    and every a, weight in heaviest {
      if @nodes[a] >= limit {
        @needs(a, weight) and weight >= @weights.alone(@kinds, a) and every b, node in @nodes {
          onward = weight + @weights.between(@kinds, a, b)
          if node != @nodes[a] and @reaches(@nodes[a], b) {
            if node >= limit { heaviest[b] >= onward } else { @is_coming(limit, passed, b, onward) }
          }
        }
      }
    }
}

// Whether these members of the node have been weighed, and have raised its list to `next`.
spec fn Scales.has_weighed(
  self,
  node: Int,
  members: [Size],
  before: [Weight],
  incoming: [Weight],
  heaviest: [Weight],
  next: [Weight],
) -> Bool {
  before.size == @nodes.size
    and heaviest.size == @nodes.size
    and @is_fair(node, next)
    and (every b in 0..@nodes.size {
      @offer(next, b) >= @offer(incoming, b) and (@nodes[b] == node or heaviest[b] == before[b])
    })
    and every a in members {
      a < heaviest.size
        and @needs(a, heaviest[a])
        and heaviest[a] >= @offer(incoming, a)
        and every b in 0..@nodes.size {
          @offer(next, b) >= heaviest[a] + @weights.between(@kinds, a, b)
        }
    }
}

spec fn is_target(targets: [u32], node: Int) -> Bool {
  any target in targets { Int(target) == node }
}

// Whether the list has the higher of each two weights. `before` may be empty.
spec fn is_joined(list: [Weight], before: [Weight], next: [Weight]) -> Bool {
  if before.is_empty() { return list == next }
  list.size == next.size
    and before.size == next.size
    and every at, weight in list { weight == max(before[at], next[at]) }
}

spec fn is_passed_on(
  passed: [List<Weight>],
  before: [List<Weight>],
  targets: [u32],
  next: [Weight],
) -> Bool {
  passed.size == before.size and every node, list in passed {
    if is_target(targets, node) {
      is_joined(list, before[node], next)
    } else {
      list == before[node]
    }
  }
}

proof fn nodes_fall(scales: Scales, count: Int, from: Int, to: Int) {
  require scales.are_sound(count), 0 <= from < count, 0 <= to < count
  claim if leads(scales.edges, from, to) { from >= to }

  labels_fall(scales.edges, range_list(0, count), from, to)
}

proof fn first_edge_exists(scales: Scales, count: Int, from: Int, to: Int) {
  spec edges = scales.edges

  require scales.are_sound(count), 0 <= from < count, 0 <= to < count

  claim if from != to and leads(edges, from, to) {
    any edge in edges { edge.0 == from and leads(edges, edge.1, to) }
  }

  if from == to or any edge in edges { edge.0 == from and leads(edges, edge.1, to) } { return }
  numbering = Numbering {
    values: range_list(0, count).map(node => Int(node == from or not leads(edges, node, to))),
  }

  prove numbering.keeps(edges)
  prove numbering.at(from) > numbering.at(to)
}

proof fn weighing_begins(scales: Scales, count: Int, passed: [List<Weight>], heaviest: [Weight]) {
  require scales.are_sound(count), heaviest.size == scales.nodes.size
  require every list in passed { list.is_empty() }
  claim scales.is_done_from(count, passed, heaviest)
}

proof fn member_is_weighed(
  scales: Scales,
  node: Int,
  members: [Size],
  done: Int,
  before: [Weight],
  incoming: [Weight],
  earlier: [Weight],
  last: [Weight],
  heaviest: [Weight],
  next: [Weight],
) {
  require 0 <= done < members.size,
    scales.kinds.size == scales.nodes.size,
    scales.weights.suit(scales.kinds)

  spec notice = members[done]

  require notice < scales.nodes.size, scales.nodes[notice] == node
  require scales.has_weighed(node, members[..done], before, incoming, earlier, last)
  require heaviest == earlier.with_item_at(notice, last[scales.kinds[notice]]),
    next.size == last.size
  require every at, weight in next {
    weight == max(last[at], scales.weights.after[scales.kinds[notice]][at] + heaviest[notice])
  }

  claim scales.has_weighed(node, members[..done + 1], before, incoming, heaviest, next)
}

proof fn node_is_weighed(
  scales: Scales,
  node: Int,
  members: [Size],
  targets: [u32],
  before: Progress,
  incoming: [Weight],
  next: [Weight],
  after: Progress,
) {
  spec count = before.passed.size

  require scales.are_sound(count), 0 <= node < count, after.passed.size == count
  require scales.is_done_from(node + 1, before.passed, before.heaviest)
  require scales.is_fair(node, incoming),
    before.passed[node].is_empty() or incoming == before.passed[node]
  require scales.has_weighed(node, members, before.heaviest, incoming, after.heaviest, next)
  require every notice, other in scales.nodes {
    other != node or any member in members { member == notice }
  }

  require every to in 0..count { is_target(targets, to) == scales.edges.has((node, to)) }
  require is_passed_on(after.passed, before.passed.with_item_at(node, []), targets, next)

  claim scales.is_done_from(node, after.passed, after.heaviest)

  // What the node had for the notices below it is now with a node on the way to each.
  prove every b, other in scales.nodes {
    if other != node and scales.reaches(node, b) {
      other < node and scales.is_coming(node, after.passed, b, scales.offer(next, b))
    }
  } by {
    nodes_fall(scales, count, node, other)
    first_edge_exists(scales, count, node, other)
  }

  prove every b, other in scales.nodes {
    every weight: Int {
      if weight >= 0 and scales.is_coming(node + 1, before.passed, b, weight) {
        if other == node {
          after.heaviest[b] >= weight
        } else {
          scales.is_coming(node, after.passed, b, weight)
        }
      }
    }
  }
}

proof fn weighing_ends(
  descent: Descent,
  scales: Scales,
  passed: [List<Weight>],
  heaviest: [Weight],
) {
  require scales.nodes == descent.nodes,
    scales.edges == descent.edges,
    scales.kinds.size == scales.nodes.size
  require scales.is_done_from(0, passed, heaviest)
  claim descent.is_weighed(scales.kinds, scales.weights, heaviest)
}
