// Why the searches of a graph find just what every numbering of it agrees on.

part of chains

spec fn holds(built: Graph, node_count: Int, edges: [(Int, Int)]) -> Bool {
  built.node_count == node_count and built.has_edges_among(edges) and every edge in edges {
    0 <= edge.0 < node_count and 0 <= edge.1 < node_count and built.has_edge(edge.0, u32(edge.1))
  }
}

// Whether the edges put one node no later than the other, which they do if it leads there.
spec fn leads(edges: [(Int, Int)], from: Int, to: Int) -> Bool {
  opaque

  every numbering: Numbering {
    if numbering.keeps(edges) { numbering.at(from) <= numbering.at(to) }
  }
}

proof fn chains_are_routes(links: Links) {
  claim every a in 0..links.notice_count {
    every b in 0..links.notice_count { is_chained(links, a, b) == leads(links.edges, a, b) }
  }
}

// Whether each node that was found is a start, or has an edge from one that was found earlier.
spec fn is_search(edges: [(Int, Int)], starts: [Int], found: [Int]) -> Bool {
  every at, node in found {
    starts.has(node) or any earlier in 0..at { edges.has((found[earlier], node)) }
  }
}

spec fn is_inside(edge: (Int, Int), node_count: Int) -> Bool {
  0 <= edge.0 < node_count and 0 <= edge.1 < node_count
}

spec fn is_closed(edges: [(Int, Int)], is_marked: [Bool]) -> Bool {
  every edge in edges {
    is_inside(edge, is_marked.size) and (is_marked[edge.1] or not is_marked[edge.0])
  }
}

proof fn found_is_led_to(edges: [(Int, Int)], starts: [Int], found: [Int], at: Int) {
  require is_search(edges, starts, found), 0 <= at < found.size
  claim any start in starts { leads(edges, start, found[at]) }
  decreases at

  if found[..at].find_where(node => edges.has((node, found[at]))) is some(earlier) {
    found_is_led_to(edges, starts, found, earlier)
  }
}

proof fn search_is_exact(edges: [(Int, Int)], starts: [Int], found: [Int], is_marked: [Bool]) {
  require is_search(edges, starts, found), is_closed(edges, is_marked)
  require every node, is_reached in is_marked { is_reached == found.has(node) }
  require every start in starts { 0 <= start < is_marked.size and is_marked[start] }
  claim every node, is_reached in is_marked {
    is_reached == any start in starts { leads(edges, start, node) }
  }

  prove every at, node in found {
    any start in starts { leads(edges, start, node) }
  } by {
    found_is_led_to(edges, starts, found, at)
  }

  // Nothing that's marked has to come before anything that isn't.
  numbering = Numbering { values: is_marked.map(flag => if flag { 1 } else { 0 }) }
  prove numbering.keeps(edges)
}

spec fn are_components(edges: [(Int, Int)], labels: [Int], count: Int) -> Bool {
  every a, label in labels {
    0 <= label < count and every b, other in labels {
      (label == other) == (leads(edges, a, b) and leads(edges, b, a))
    }
  }
}

spec fn never_rise(edges: [(Int, Int)], labels: [Int]) -> Bool {
  every edge in edges {
    is_inside(edge, labels.size) and labels[edge.0] >= labels[edge.1]
  }
}

internal spec fn are_places(links: Links, places: [Place]) -> Bool {
  places.size == links.notice_count and every a, first in places {
    every b, second in places {
      (if is_chained(links, a, b) { first <= second })
        and if first == second { is_chained(links, a, b) }
    }
  }
}

spec fn are_led_to(edges: [(Int, Int)], roots: [Int], is_marked: [Bool]) -> Bool {
  every node, flag in is_marked {
    if flag {
      any root in roots { leads(edges, root, node) }
    }
  }
}

proof fn labels_fall(edges: [(Int, Int)], labels: [Int], from: Int, to: Int) {
  require never_rise(edges, labels), is_inside((from, to), labels.size)
  claim if leads(edges, from, to) { labels[from] >= labels[to] }

  numbering = Numbering { values: labels.map(label => -label) }
  prove numbering.keeps(edges)
}

proof fn label_is_kept(edges: [(Int, Int)], labels: [Int], from: Int, to: Int) {
  require every edge in edges {
    is_inside(edge, labels.size) and labels[edge.0] == labels[edge.1]
  }

  require is_inside((from, to), labels.size), leads(edges, from, to)
  claim labels[from] == labels[to]

  labels_fall(edges, labels, from, to)
  prove Numbering { values: labels }.keeps(edges)
}

proof fn own_root_leads(edges: [(Int, Int)], labels: [Int], roots: [Int], node: Int) {
  require every edge in edges {
    is_inside(edge, labels.size) and labels[edge.0] == labels[edge.1]
  }

  require every label, root in roots { 0 <= root < labels.size and labels[root] == label }
  require 0 <= node < labels.size, any root in roots { leads(edges, root, node) }
  claim 0 <= labels[node] < roots.size and leads(edges, roots[labels[node]], node)

  if roots.find_where(root => leads(edges, root, node)) is some(label) {
    label_is_kept(edges, labels, roots[label], node)
  }
}

proof fn flipped_leads_back(edges: [(Int, Int)], flipped: [(Int, Int)], from: Int, to: Int) {
  require every edge in flipped { edges.has((edge.1, edge.0)) }, leads(flipped, to, from)
  claim leads(edges, from, to)

  prove every numbering: Numbering {
    if numbering.keeps(edges) { numbering.at(from) <= numbering.at(to) }
  } by {
    negated = Numbering { values: numbering.values.map(value => -value) }
    prove every edge in flipped {
      negated.at(edge.0) == -numbering.at(edge.0) and negated.at(edge.1) == -numbering.at(edge.1)
    }

    prove negated.keeps(flipped)
  }
}

proof fn check_is_enough(
  edges: [(Int, Int)],
  inner: [(Int, Int)],
  flipped: [(Int, Int)],
  labels: [Int],
  roots: [Int],
) {
  require never_rise(edges, labels)
  require every label, root in roots { 0 <= root < labels.size and labels[root] == label }
  require every edge in inner { edges.has(edge) and labels[edge.0] == labels[edge.1] }
  require every edge in flipped {
    edges.has((edge.1, edge.0)) and labels[edge.0] == labels[edge.1]
  }

  require every node in 0..labels.size {
    any root in roots { leads(inner, root, node) }
  }

  require every node in 0..labels.size {
    any root in roots { leads(flipped, root, node) }
  }

  claim are_components(edges, labels, roots.size)

  prove every node, label in labels {
    0 <= label < roots.size
      and leads(edges, roots[label], node)
      and leads(edges, node, roots[label])
  } by {
    own_root_leads(inner, labels, roots, node)
    flipped_leads_back(edges, flipped, node, roots[label])
  }

  prove every a, label in labels {
    every b, other in labels {
      (label == other) == (leads(edges, a, b) and leads(edges, b, a))
    }
  } by {
    labels_fall(edges, labels, b, a)
  }
}

spec fn leaves(edge: (Int, Int), labels: [Int], label: Int) -> Bool {
  is_inside(edge, labels.size) and labels[edge.0] == label and labels[edge.1] != label
}

// A node outside the component leads to a notice outside it, since every rung has a notice.
proof fn exit_leads_to_a_notice(links: Links, labels: [Int], count: Int, a: Int, edge: (Int, Int)) {
  require labels.size == links.node_count, are_components(links.edges, labels, count)
  require 0 <= a < links.notice_count, links.edges.has(edge), leaves(edge, labels, labels[a])
  claim any b in 0..links.notice_count { leads(links.edges, a, b) and not leads(links.edges, b, a) }

  if edge.1 < links.notice_count { return }
  prove has_edge_to_notice(links.edges, edge.1, links.notice_count)
}

proof fn no_exit_leads_nowhere(edges: [(Int, Int)], labels: [Int], a: Int, b: Int) {
  require is_inside((a, b), labels.size), leads(edges, a, b)
  require every edge in edges {
    is_inside(edge, labels.size) and not leaves(edge, labels, labels[a])
  }

  claim labels[a] == labels[b]

  numbering = Numbering { values: labels.map(label => if label == labels[a] { 1 } else { 0 }) }
  prove numbering.keeps(edges)
}

// Whether the first `count` notices have each been put in the tie for their label.
spec fn are_gathered(ties: [Tie], labels: [Int], has_exit: [Bool], count: Int) -> Bool {
  ties.size == has_exit.size
    and count <= labels.size
    and (every label, tie in ties {
      tie.is_ending != has_exit[label]
        and every member in tie.notices { member < count and labels[member] == label }
    })
    and every notice in 0..count {
      0 <= labels[notice] < ties.size
        and any member in ties[labels[notice]].notices { member == notice }
    }
}

proof fn ties_are_true(links: Links, labels: [Int], has_exit: [Bool], ties: [Tie]) {
  require labels.size == links.node_count, are_components(links.edges, labels, has_exit.size)
  require every label, flag in has_exit {
    flag == any edge in links.edges { leaves(edge, labels, label) }
  }

  require are_gathered(ties, labels, has_exit, links.notice_count)
  claim every tie in ties { tie.is_true_of(links) }

  prove every a in 0..links.notice_count {
    has_exit[labels[a]] == any b in 0..links.notice_count {
      leads(links.edges, a, b) and not leads(links.edges, b, a)
    }
  } by {
    if links.edges.first_where(edge => leaves(edge, labels, labels[a])) is some(exit) {
      exit_leads_to_a_notice(links, labels, has_exit.size, a, exit)
    } else {
      prove every b in 0..links.notice_count {
        if leads(links.edges, a, b) { labels[a] == labels[b] }
      } by {
        no_exit_leads_nowhere(links.edges, labels, a, b)
      }
    }
  }

  chains_are_routes(links)
}

proof fn ranks_keep_chains(links: Links, labels: [Int], ranks: [Int]) {
  require labels.size == links.node_count, are_components(links.edges, labels, ranks.size)
  require never_rise(links.edges, labels)
  require every edge in links.edges { ranks[labels[edge.0]] <= ranks[labels[edge.1]] }
  claim every a in 0..links.notice_count {
    every b in 0..links.notice_count {
      if is_chained(links, a, b) {
        ranks[labels[a]] <= ranks[labels[b]] and labels[a] >= labels[b]
      } else {
        labels[a] != labels[b]
      }
    }
  } by {
    labels_fall(links.edges, labels, a, b)
  }

  prove Numbering { values: labels.map(label => ranks[label]) }.keeps(links.edges)
}
