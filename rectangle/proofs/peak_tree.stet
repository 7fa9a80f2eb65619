// What each node of the tree says about the leaves below it.

part of peak_tree

spec fn is_power_of_two(n: Int) -> Bool {
  if n <= 1 { n == 1 } else { n % 2 == 0 and is_power_of_two(n / 2) }
}

spec fn is_tree(nodes: [Node]) -> Bool {
  nodes.size % 2 == 0
    and is_power_of_two(nodes.size / 2)
    and every k in 1..nodes.size { is_up_to_date(nodes, k) }
}

spec fn is_up_to_date(nodes: [Node], k: Int) -> Bool {
  if not (1 <= k < nodes.size) { return false }
  if k >= nodes.size / 2 { return nodes[k].peak == nodes[k].sum }
  left = nodes[2 * k]
  right = nodes[2 * k + 1]
  nodes[k].sum == left.sum + right.sum and nodes[k].peak == max(left.peak, left.sum + right.peak)
}

spec fn Node.is_within(self, limit: Int) -> Bool {
  -limit <= @sum <= limit and -limit <= @peak <= limit
}

spec fn Node.is_near(self, other: Node, limit: Int) -> Bool {
  -limit <= @sum - other.sum <= limit and -limit <= @peak - other.peak <= limit
}

// The sum of the first few leaves.
spec fn sum_of_leaves(nodes: [Node], count: Int) -> Int {
  if count <= 0 { return 0 }
  sum_of_leaves(nodes, count - 1) + (nodes.get(nodes.size / 2 + count - 1)?.sum else 0)
}

// The leaves below node k are start..start + width.
spec fn has_leaves(nodes: [Node], k: Int, start: Int, width: Int) -> Bool {
  1 <= k < nodes.size
    and width >= 1
    and is_power_of_two(width)
    and k * width == nodes.size / 2 + start
    and 0 <= start <= nodes.size / 2 - width
}

proof fn children_have_halves(nodes: [Node], k: Int, start: Int, width: Int) {
  require has_leaves(nodes, k, start, width), k < nodes.size / 2
  claim width % 2 == 0
  claim has_leaves(nodes, 2 * k, start, width / 2)
  claim has_leaves(nodes, 2 * k + 1, start + width / 2, width / 2)
}

proof fn node_sums_up(nodes: [Node], k: Int, start: Int, width: Int) {
  require is_tree(nodes), has_leaves(nodes, k, start, width)
  decreases width
  claim sum_of_leaves(nodes, start + width) == sum_of_leaves(nodes, start) + nodes[k].sum
  claim every i in start..start + width {
    sum_of_leaves(nodes, i + 1) <= sum_of_leaves(nodes, start) + nodes[k].peak
  }

  if k < nodes.size / 2 {
    node_sums_up(nodes, 2 * k, start, width / 2)
    node_sums_up(nodes, 2 * k + 1, start + width / 2, width / 2)
  }
}
