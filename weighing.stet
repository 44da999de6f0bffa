// Finds the heaviest chain that leads up to each notice.
//
// Any notice on a chain may be skipped, which can make it heavier. So each node passes on, for
// every kind of notice, the weight that a chain would have if a notice of that kind came next.

part of chains

// A graph has at most 2^30 nodes, which leaves room for a weight of 3 at each of them.
internal type Weight = u32

// What a notice adds to a chain, by its kind and by that of the notice before it, if there is one.
internal data Weights { at_start: List<Weight>, after: List<List<Weight>> }

// The chains with each component drawn as one node, so that every edge leads to a lower node.
internal type Descent {
  // Each notice's node, and each node's notices.
  nodes: List<Int>,
  members: List<List<Size>>,
  graph: Graph,
  edges: ProofOnly<List<(Int, Int)>>,
}
  claim holds(@graph, @members.size, @edges), descend(@edges), are_members(@members, @nodes)

internal fn Chains.descent(self) -> Descent {
  claim result.follows(@links)

  nodes = copy @labels[..@links.notice_count]
  var members = List.filled(@label_count, List<Size>())
  for notice, node in nodes { members[node].push(notice) }

  edges = @links.edges
    .map(((from, to)) => (@labels[from], @labels[to]))
    .filter(((from, to)) => from != to)
  proof components_keep_chains(@links, @labels, @label_count, edges)
  Descent { nodes, members, graph: build(@label_count, edges), edges: proof_only(edges) }
}

// For each notice, the weight of the heaviest chain that ends with it. Tied notices should add
// nothing to each other.
internal fn Descent.heaviest(self, kinds: [Size], weights: Weights) -> List<Weight> {
  spec scales = Scales { edges: @edges, nodes: @nodes, kinds, weights }

  proved require @can_weigh(kinds, weights)
  claim @is_weighed(kinds, weights, result)

  var heaviest = List.filled(@nodes.size, Weight(0))

  // A node only has a list from when it's first passed one until it has passed that on.
  var passed = List.filled(@members.size, List<Weight>())
  proof weighing_begins(scales, @members.size, passed, heaviest)
  for node in reverse 0..@members.size {
    invariant scales.is_done_from(node, passed, heaviest)

    spec before = Progress { passed, heaviest }
    var next = replace(edit passed[node], [])
    if next.is_empty() and @members[node].is_empty() { continue }
    if next.is_empty() { next = weights.at_start }
    spec incoming = next
    for done, notice in @members[node] {
      // Each member so far has its weight, and has raised the list for the notices after it.
      invariant scales.has_weighed(
        node,
        @members[node][..done],
        before.heaviest,
        incoming,
        heaviest,
        next,
      )

      spec last = next
      spec earlier = heaviest
      heaviest[notice] = next[kinds[notice]]
      raise(edit next, weights.after[kinds[notice]], heaviest[notice])
      proof member_is_weighed(
        scales,
        node,
        @members[node],
        done,
        before.heaviest,
        incoming,
        earlier,
        last,
        heaviest,
        next,
      )
    }

    pass_on(edit passed, @graph.successors(node), next)
    proof node_is_weighed(
      scales,
      node,
      @members[node],
      @graph.successors(node),
      before,
      incoming,
      next,
      Progress { passed, heaviest },
    )
  }

  proof weighing_ends(self, scales, passed, heaviest)
  heaviest
}

fn pass_on(edit passed: [List<Weight>], targets: [u32], next: [Weight]) {
  claim is_passed_on(passed, old passed, targets, next)

  for to in targets {
    if passed[to].is_empty() { passed[to] = next } else { raise(edit passed[to], next, 0) }
  }
}

// Raises each weight to at least the one at its index in `floors`, plus `extra`.
simd fn raise(edit weights: [Weight], floors: [Weight], extra: Weight) {
  require floors.size == weights.size
  claim every at, weight in weights { weight == max((old weights)[at], floors[at] + extra) }

  for at in 0..weights.size { weights[at] = max(weights[at], floors[at] + extra) }
}
