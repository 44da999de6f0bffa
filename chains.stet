// Follows chains of links, to find which notices are later than which, and which are tied.

part weighing, proofs/chains, proofs/weighing

import graph { Graph }
import ./links { Links, Numbering, has_edge_to_notice }

internal type Chains {
  pub readonly links: Links,
  graph: Graph,
  // Each node's strongly connected component.
  labels: List<Int>,
  label_count: Size,
}
  claim holds(@graph, @links.node_count, @links.edges)
  claim @labels.size == @links.node_count and are_components(@links.edges, @labels, @label_count)
  claim never_rise(@links.edges, @labels)

internal fn Chains.new(take links: Links) -> Chains {
  claim result.links == links

  built = build(links.node_count, links.edges)
  (labels, label_count) = components(built, links.edges)
  Chains { links, graph: built, labels, label_count }
}

// Whether a chain of links puts one notice no later than the other.
internal spec fn is_chained(links: Links, first: Int, second: Int) -> Bool {
  opaque

  every numbering: Numbering {
    if links.allow(numbering) { numbering.at(first) <= numbering.at(second) }
  }
}

// Has a flag for each notice, which is set if one of these is no later than it.
internal fn Chains.from_any(self, notices: [Int]) -> List<Bool> {
  proved require every notice in notices { 0 <= notice < @links.notice_count }
  claim result.size >= @links.notice_count
  claim every later in 0..@links.notice_count {
    result[later] == any notice in notices { is_chained(@links, notice, later) }
  }

  proof chains_are_routes(@links)
  reached(@graph, proof_only(@links.edges), notices)
}

fn build(node_count: Size, edges: [(Int, Int)]) -> Graph {
  claim holds(result, node_count, edges)

  Graph.from_edges(node_count, edges) else panic("a graph holds 2^30 links")
}

fn reached(built: Graph, edges: ProofOnly<List<(Int, Int)>>, starts: [Int]) -> List<Bool> {
  proved require holds(built, built.node_count, edges)
  claim result.size == built.node_count
  claim every node, is_reached in result {
    is_reached == any start in starts { leads(edges, start, node) }
  }

  var is_marked = List.filled(built.node_count, false)

  // allow(slow-guard): checking the starts costs less than the search does.
  found = built.mark_reached(edit is_marked, starts, (_, _) => true)
  spec nodes = found.map(node => Int(node))
  proof search_is_exact(edges, starts, nodes, is_marked)
  is_marked
}

// Notices that are each no later than the others. It's an ending if no other notice is later.
internal data Tie { notices: List<Size>, is_ending: Bool }

internal spec fn Tie.is_true_of(self, links: Links) -> Bool {
  every a in @notices {
    a < links.notice_count
      and (every b in 0..links.notice_count {
        (any member in @notices { member == b })
          == (is_chained(links, a, b) and is_chained(links, b, a))
      })
      and @is_ending == every b in 0..links.notice_count {
        is_chained(links, b, a) or not is_chained(links, a, b)
      }
  }
}

// Every notice is in one of these, even if it's alone there. Some have no notices.
internal fn Chains.ties(self) -> List<Tie> {
  claim every tie in result { tie.is_true_of(@links) }
  claim every notice in 0..@links.notice_count {
    any tie in result {
      any member in tie.notices { member == notice }
    }
  }

  has_exit = exits(@links.edges, @labels, @label_count)
  var ties = has_exit.map(can_leave => Tie { notices: [], is_ending: not can_leave })
  for notice in 0..@links.notice_count { ties[@labels[notice]].notices.push(notice) }

  proof ties_are_true(@links, @labels, has_exit, ties)
  ties
}

// A key that sorts notices into an order which keeps to the chains. Only tied notices share one.
internal type Place = (Int, Int)

// Gives each notice a place. Those with low ranks come first, along with all that must precede
// them.
internal fn Chains.places(self, ranks: [Int]) -> List<Place> {
  claim are_places(@links, result)

  notice_labels = @labels[..@links.notice_count]
  var lowest = List.filled(@label_count, Int.max_value())
  for notice, label in notice_labels { lowest[label] = min(lowest[label], ranks[notice]) }

  pass_back(edit lowest, @links.edges.map(((from, to)) => (@labels[from], @labels[to])))
  proof ranks_keep_chains(@links, @labels, lowest)
  notice_labels.map(label => (lowest[label], -label))
}

// Lowers each node's rank to the lowest that it leads to.
fn pass_back(edit ranks: [Int], edges: [(Int, Int)]) {
  proved require every edge in edges { 0 <= edge.1 <= edge.0 < ranks.size }
  claim every edge in edges { ranks[edge.0] <= ranks[edge.1] }

  built = build(ranks.size, edges)
  for from in 0..ranks.size {
    // No edge leads to a higher node, so the ranks that this one reads are settled.
    invariant every edge in edges { edge.0 >= from or ranks[edge.0] <= ranks[edge.1] }

    if built.successors(from).min_by(to => ranks[to]) is some(to) {
      ranks[from] = min(ranks[from], ranks[to])
    }
  }
}

// For each component, whether an edge leaves it.
fn exits(edges: [(Int, Int)], labels: [Int], count: Size) -> List<Bool> {
  claim result.size == count
  claim every label, has_exit in result {
    has_exit == any edge in edges { leaves(edge, labels, label) }
  }

  var has_exit = List.filled(count, false)
  for (from, to) in edges {
    if labels[from] != labels[to] { has_exit[labels[from]] = true }
  }

  has_exit
}

// Labels each node with its strongly connected component, and counts the components.
fn components(built: Graph, edges: [(Int, Int)]) -> (List<Int>, Size) {
  claim result.0.size == built.node_count and are_components(edges, result.0, result.1)
  claim never_rise(edges, result.0)

  // The library doesn't prove this search, so its answer is checked.
  found = built.strongly_connected_components()
  labels = found.labels.map(label => Int(label))
  roots = List.filled_by(found.count, label => Int(found.members(label)[0]))
  if not check_components(edges, labels, roots) { panic("the library finds a graph's components") }
  (labels, roots.size)
}

// Labels are right if no edge leads to a higher one, and if each node can get to and from its
// label's root without meeting another label.
fn check_components(edges: [(Int, Int)], labels: [Int], roots: [Int]) -> Bool {
  claim if result {
    are_components(edges, labels, roots.size) and never_rise(edges, labels)
  }

  if edges.any(((from, to)) => labels[from] < labels[to]) { return false }
  for label, root in roots {
    if labels[root] != label { return false }
  }

  inner = edges.filter(((from, to)) => labels[from] == labels[to])
  flipped = inner.map(((from, to)) => (to, from))
  if not reach_all(labels.size, inner, roots) or not reach_all(labels.size, flipped, roots) {
    return false
  }

  proof check_is_enough(edges, inner, flipped, labels, roots)
  true
}

fn reach_all(node_count: Size, edges: [(Int, Int)], roots: [Int]) -> Bool {
  claim if result {
    every node in 0..node_count {
      any root in roots { leads(edges, root, node) }
    }
  }

  // Most nodes are at most one edge from a root, and then there's no need to build a graph.
  var is_near = List.filled(node_count, false)
  for root in roots { is_near[root] = true }

  for (from, to) in edges {
    invariant is_near.size == node_count, are_led_to(edges, roots, is_near)

    if is_near[from] { is_near[to] = true }
  }

  if not is_near.has(false) { return true }
  is_reached = reached(build(node_count, edges), proof_only(edges), roots)
  not is_reached.has(false)
}
