// Nodes 0 and 1 are on a cycle, which leads to node 2.
const lasso: List<(Int, Int)> = [(0, 1), (1, 0), (1, 2)]

test "the check accepts a graph's components" { expect check_components(lasso, [1, 1, 0], [2, 0]) }

test "the check rejects a cycle that's split, and nodes that are joined without one" {
  expect not check_components(lasso, [2, 1, 0], [2, 1, 0])
  expect not check_components(lasso, [0, 0, 0], [each(0, 2)])
  expect not check_components(lasso, [0, 0, 0], [0, 2])
}

test "the check follows a cycle whose edges are listed out of order" {
  expect check_components([(2, 3), (1, 2), (3, 0), (0, 1)], [0, 0, 0, 0], [each(0..4)])
}
