// Why a ladder says just what an edge for each pair would.

part of links

spec fn has_edge(edges: [(Int, Int)], from: Int, to: Int) -> Bool {
  any edge in edges { edge.0 == from and edge.1 == to }
}

internal spec fn has_edge_to_notice(edges: [(Int, Int)], from: Int, notice_count: Int) -> Bool {
  any edge in edges { edge.0 == from and edge.1 < notice_count }
}

spec fn Numbering.agrees_with(self, other: Numbering, count: Int) -> Bool {
  every node in 0..count { @at(node) == other.at(node) }
}

// Whether the other nodes can be given numbers too, in a way that keeps to the edges.
spec fn extends(numbering: Numbering, notice_count: Int, edges: [(Int, Int)]) -> Bool {
  opaque

  any full: Numbering {
    full.keeps(edges) and full.agrees_with(numbering, notice_count)
  }
}

spec fn is_ladder_edge(
  from: Int,
  to: Int,
  bottom: Int,
  rungs: [Size],
  footholds: [Foothold],
) -> Bool {
  top = bottom + rungs.size
  (bottom <= from < top and to == rungs[from - bottom])
    or (bottom <= from and to == from + 1 and to < top)
    or (to < top
      and any foothold in footholds { from == foothold.notice and to == bottom + foothold.height })
}

spec fn has_rung(edges: [(Int, Int)], bottom: Int, height: Int, notice: Int) -> Bool {
  has_edge(edges, bottom + height, notice)
    and (height == 0 or has_edge(edges, bottom + height - 1, bottom + height))
}

spec fn is_ladder(edges: [(Int, Int)], bottom: Int, rungs: [Size], footholds: [Foothold]) -> Bool {
  (every edge in edges { is_ladder_edge(edge.0, edge.1, bottom, rungs, footholds) })
    and (every height, notice in rungs { has_rung(edges, bottom, height, notice) })
    and every foothold in footholds {
      foothold.height >= rungs.size or has_edge(edges, foothold.notice, bottom + foothold.height)
    }
}

proof fn rung_is_no_later(
  full: Numbering,
  edges: [(Int, Int)],
  bottom: Int,
  rungs: [Size],
  low: Int,
  high: Int,
) {
  require full.keeps(edges), 0 <= low <= high < rungs.size
  require every height, notice in rungs { has_rung(edges, bottom, height, notice) }
  claim full.at(bottom + low) <= full.at(rungs[high])
  decreases high - low

  if low < high { rung_is_no_later(full, edges, bottom, rungs, low + 1, high) }
}

// The number to give a rung: the least among the notices from there up.
spec fn least_from(numbering: Numbering, rungs: [Size], low: Int) -> Int {
  decreases rungs.size - low
  claim if 0 <= low < rungs.size {
    (every height in low..rungs.size { result <= numbering.at(rungs[height]) })
      and any height in low..rungs.size { result == numbering.at(rungs[height]) }
  }

  if low < 0 or low >= rungs.size { return 0 }
  if low == rungs.size - 1 { return numbering.at(rungs[low]) }
  min(numbering.at(rungs[low]), least_from(numbering, rungs, low + 1))
}

spec fn Numbering.with_rungs(self, bottom: Int, rungs: [Size]) -> Numbering {
  opaque

  require bottom >= 0
  claim result.agrees_with(self, bottom)
  claim every node in bottom..bottom + rungs.size {
    result.at(node) == least_from(self, rungs, node - bottom)
  }

  nodes = range_list(0, bottom + rungs.size)
  Numbering {
    values: nodes.map(node => if node < bottom {
      @at(node)
    } else {
      least_from(self, rungs, node - bottom)
    }),
  }
}

proof fn ladder_edge_is_kept(
  below: Numbering,
  from: Int,
  to: Int,
  bottom: Int,
  rungs: [Size],
  footholds: [Foothold],
) {
  require bottom >= 0,
    is_ladder_edge(from, to, bottom, rungs, footholds),
    below.climbs(rungs, footholds)
  require every notice in rungs { notice < bottom },
    every foothold in footholds { foothold.notice < bottom }
  claim below.with_rungs(bottom, rungs).at(from) <= below.with_rungs(bottom, rungs).at(to)
}

proof fn ladder_is_exact(
  count: Int,
  bottom: Int,
  edges: [(Int, Int)],
  added: [(Int, Int)],
  rungs: [Size],
  footholds: [Foothold],
) {
  require 0 <= count <= bottom, is_ladder(added, bottom, rungs, footholds)
  require every edge in edges { 0 <= edge.0 < bottom and 0 <= edge.1 < bottom }
  require every notice in rungs { notice < count },
    every foothold in footholds { foothold.notice < count }
  claim every numbering: Numbering {
    extends(numbering, count, edges + added)
      == (extends(numbering, count, edges) and numbering.climbs(rungs, footholds))
  }

  prove every numbering: Numbering {
    every full: Numbering {
      if full.keeps(edges + added) and full.agrees_with(numbering, count) {
        extends(numbering, count, edges) and numbering.climbs(rungs, footholds)
      }
    }
  } by {
    prove full.keeps(edges), full.keeps(added)
    prove every foothold in footholds {
      every height in foothold.height..rungs.size {
        full.at(foothold.notice) <= full.at(rungs[height])
      }
    } by {
      rung_is_no_later(full, added, bottom, rungs, foothold.height, height)
    }
  }

  prove every numbering: Numbering {
    every below: Numbering {
      if below.keeps(edges)
          and below.agrees_with(numbering, count)
          and numbering.climbs(rungs, footholds) {
        extends(numbering, count, edges + added)
      }
    }
  } by {
    full = below.with_rungs(bottom, rungs)
    prove below.climbs(rungs, footholds)
    prove every edge in added { full.at(edge.0) <= full.at(edge.1) } by {
      ladder_edge_is_kept(below, edge.0, edge.1, bottom, rungs, footholds)
    }

    prove full.keeps(edges + added) and full.agrees_with(numbering, count)
  }
}

proof fn rungs_lead_to_notices(
  count: Int,
  bottom: Int,
  edges: [(Int, Int)],
  added: [(Int, Int)],
  rungs: [Size],
  footholds: [Foothold],
) {
  require is_ladder(added, bottom, rungs, footholds), every notice in rungs { notice < count }
  require every node in count..bottom { has_edge_to_notice(edges, node, count) }
  claim every node in count..bottom + rungs.size {
    has_edge_to_notice(edges + added, node, count)
  } by {
    if node >= bottom {
      prove has_rung(added, bottom, node - bottom, rungs[node - bottom])
    }
  }
}
