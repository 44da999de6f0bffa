// Finds the heaviest chain that leads up to each notice.
//
// Any notice on a chain may be skipped, which can make it heavier. So each node passes on, for
// every kind of notice, the weight that a chain would have if a notice of that kind came next.

part of chains

// A graph has at most 2^30 nodes, which leaves room for a weight of 3 at each of them.
internal type Weight = u32

// What a notice adds to a chain, by its kind and by that of the notice before it, if there is one.
internal data Weights { at_start: List<Weight>, after: List<List<Weight>> }

// The chains with each component drawn as one node, so that every edge leads to a lower node.
internal type Descent { notice_count: Size, graph: Graph, members: List<List<Size>> }

internal fn Chains.descent(self) -> Descent {
  var members = List.filled(@label_count, List<Size>())
  for notice in 0..@links.notice_count { members[@labels[notice]].push(notice) }

  edges = @links.edges.map(((from, to)) => (@labels[from], @labels[to]))
  Descent { notice_count: @links.notice_count, graph: build(@label_count, edges), members }
}

// For each notice, the weight of the heaviest chain that ends with it. Tied notices have to add
// nothing to each other.
internal fn Descent.heaviest(self, kinds: [Size], weights: Weights) -> List<Weight> {
  var heaviest = List.filled(@notice_count, Weight(0))

  // A node only has a list from when it's first passed one until it has passed that on.
  var passed = List.filled(@members.size, List<Weight>())
  for node in reverse 0..@members.size {
    var next = replace(edit passed[node], [])
    if next.is_empty() {
      if @members[node].is_empty() { continue }
      next = weights.at_start
    }

    for notice in @members[node] {
      heaviest[notice] = next[kinds[notice]]
      raise(edit next, weights.after[kinds[notice]], heaviest[notice])
    }

    for to in @graph.successors(node) {
      if to == node { continue }
      if passed[to].is_empty() { passed[to] = next } else { raise(edit passed[to], next, 0) }
    }
  }

  heaviest
}

// Raises each weight to at least the one at its index in `floors`, plus `extra`.
simd fn raise(edit weights: [Weight], floors: [Weight], extra: Weight) {
  require floors.size == weights.size

  for at in 0..weights.size { weights[at] = max(weights[at], floors[at] + extra) }
}
