import ./links { Foothold }

// Nodes 0 and 1 are on a cycle, which leads to node 2.
const lasso: List<(Int, Int)> = [(0, 1), (1, 0), (1, 2)]

test "the check accepts a graph's components" { expect check_components(lasso, [1, 1, 0], [2, 0]) }

test "the check rejects a cycle that's split, and nodes that are joined without one" {
  expect not check_components(lasso, [2, 1, 0], [2, 1, 0])
  expect not check_components(lasso, [0, 0, 0], [each(0, 2)])
  expect not check_components(lasso, [0, 0, 0], [0, 2])
}

test "the check follows a cycle whose edges are listed out of order" {
  expect check_components([(2, 3), (1, 2), (3, 0), (0, 1)], [0, 0, 0, 0], [each(0..4)])
}

// Each pair puts one notice no later than another.
fn heaviest(pairs: [(Size, Size)], kinds: [Size], weights: Weights) -> List<Weight> {
  var links = Links.new(kinds.size)
  for (first, second) in pairs {
    links.add_ladder([second], [Foothold { notice: first, height: 0 }])
  }

  Chains.new(links).descent().heaviest(kinds, weights)
}

// A chain gains one whenever the kind changes.
const changes = Weights { at_start: [1, 1], after: [[0, 1], [1, 0]] }

test "where chains meet, the heavier one carries on" {
  expect heaviest([(0, 1), (1, 2), (2, 4), (3, 4)], [0, 1, 0, 0, 1], changes) == [1, 2, 3, 1, 4]
}

test "tied notices share what comes before them and after them" {
  expect heaviest([(0, 1), (1, 2), (2, 1), (2, 3)], [0, 1, 1, 0], changes) == [1, 2, 2, 3]
}

test "a chain skips a notice that would make it lighter" {
  weights = Weights { at_start: [1, 1, 1], after: [[0, 0, 2], [0, 0, 0], [0, 0, 0]] }
  expect heaviest([(0, 1), (1, 2)], [0, 1, 2], weights) == [1, 1, 3]
}
