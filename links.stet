// A graph whose first nodes are notices, and whose edges each say "is no later than".
//
// Its claims don't speak of routes. They say which ways to number the nodes keep to the edges,
// since the positions of notices along a path are such a numbering.

part proofs/links

// A number for each node, or for each notice.
internal spec data Numbering { values: List<Int> }

internal spec fn Numbering.at(self, node: Int) -> Int {
  opaque

  claim if 0 <= node < @values.size { result == @values[node] }

  @values.get(node) else 0
}

internal spec fn Numbering.keeps(self, edges: [(Int, Int)]) -> Bool {
  every edge in edges { @at(edge.0) <= @at(edge.1) }
}

internal type Links {
  pub readonly notice_count: Size,
  pub readonly node_count: Size,
  pub readonly edges: List<(Int, Int)>,
}
  claim @notice_count <= @node_count
  claim every edge in @edges { 0 <= edge.0 < @node_count and 0 <= edge.1 < @node_count }
  claim every node in @notice_count..@node_count { has_edge_to_notice(@edges, node, @notice_count) }

// Whether the edges let the notices be numbered like this.
internal spec fn Links.allow(self, numbering: Numbering) -> Bool {
  extends(numbering, @notice_count, @edges)
}

internal fn Links.new(notice_count: Size) -> Links {
  claim result.notice_count == notice_count
  claim every numbering: Numbering { result.allow(numbering) }

  Links { notice_count, node_count: notice_count, edges: [] }
}

// Puts a notice no later than the notices on a ladder from this height up, if there are any.
internal data Foothold { notice: Size, height: Size }

internal spec fn Numbering.climbs(self, rungs: [Size], footholds: [Foothold]) -> Bool {
  every foothold in footholds {
    every height in foothold.height..rungs.size { @at(foothold.notice) <= @at(rungs[height]) }
  }
}

// An edge for each pair would take quadratic space. So this adds a ladder of extra nodes, with a
// rung for each notice in `rungs`, and each foothold is one edge onto it.
internal fn Links.add_ladder(edit self, rungs: [Size], footholds: [Foothold]) {
  proved require every notice in rungs { notice < @notice_count }
  proved require every foothold in footholds { foothold.notice < @notice_count }
  claim @notice_count == old @notice_count
  claim every numbering: Numbering {
    @allow(numbering) == ((old self).allow(numbering) and numbering.climbs(rungs, footholds))
  }

  added = ladder_edges(@node_count, rungs, footholds)
  proof ladder_is_exact(@notice_count, @node_count, @edges, added, rungs, footholds)
  proof rungs_lead_to_notices(@notice_count, @node_count, @edges, added, rungs, footholds)
  @edges.append(added)
  @node_count += rungs.size
}

fn ladder_edges(bottom: Size, rungs: [Size], footholds: [Foothold]) -> List<(Int, Int)> {
  claim is_ladder(result, bottom, rungs, footholds)

  var edges = List<(Int, Int)>()
  for height, notice in rungs {
    edges.push((bottom + height, notice))
    if height > 0 { edges.push((bottom + height - 1, bottom + height)) }
  }

  for foothold in footholds {
    if foothold.height < rungs.size { edges.push((foothold.notice, bottom + foothold.height)) }
  }

  edges
}
