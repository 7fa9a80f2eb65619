// A row of numbers that takes additions to a range of them, and knows its greatest at all times.
//
// It stores each number's difference from the one before, so adding to a range changes two leaves,
// and the greatest number is the greatest sum of a prefix.

part proofs/peak_tree

// `peak` is the greatest sum of the node's first leaves, taking at least one.
type Node { sum: i128, peak: i128 }

// Node 1 is the root, the children of node k are 2k and 2k + 1, and the leaves are the second half.
// The leaves that pad the row are 0, so they only repeat its last number. `changes` counts the
// changes to leaves, which limits how large a node can be.
pub type PeakTree {
  pub readonly size: Size,
  nodes: List<Node>,
  pub readonly changes: ProofOnly<Int>,
}
  claim is_tree(@nodes) and 0 < @size <= @nodes.size / 2
  claim every k in @nodes.size / 2 + @size..@nodes.size { @nodes[k].sum == 0 }
  claim @changes >= 0 and every node in @nodes { node.is_within(@changes * max_amount) }

// The size of the greatest weight. This many changes of that size can't overflow.
const max_amount: i128 = 1 << 63
const max_changes = 1 << 60

// The number at an index of the row.
pub spec fn PeakTree.at(self, index: Int) -> Int { sum_of_leaves(@nodes, index + 1) }

// Returns a row of zeros.
pub fn PeakTree.new(size: Size) -> PeakTree {
  require size > 0
  claim result.size == size and result.changes == 0
  claim every i in 0..size { result.at(i) == 0 }

  var leaf_count = 1
  while leaf_count < size { leaf_count *= 2 }

  nodes = List.filled(2 * leaf_count, Node { sum: 0, peak: 0 })
  PeakTree { size, nodes, changes: proof_only(0) }
}

// Adds the amount to each number in start..end.
pub fn PeakTree.add(edit self, start: Size, end: Size, amount: i128) {
  require start < end <= @size
  proved require amount.abs() <= max_amount, @changes + 2 <= max_changes
  claim @size == old @size and @changes <= old @changes + 2
  claim every i in 0..@size {
    @at(i) == (old self).at(i) + if start <= i < end { amount } else { 0 }
  }

  @add_from(start, amount)
  if end < @size { @add_from(end, -amount) }
}

fn PeakTree.add_from(edit self, start: Size, amount: i128) {
  proved require start < @size, amount.abs() <= max_amount, @changes < max_changes
  claim @size == old @size and @changes == old @changes + 1
  claim every i in 0..@size {
    @at(i) == (old self).at(i) + if start <= i { amount } else { 0 }
  }

  claim never panics
  claim terminates

  spec before = @nodes
  spec leaf = @nodes.size / 2 + start
  var at = @nodes.size / 2 + start
  sum = @nodes[at].sum + amount
  @nodes[at] = Node { sum, peak: sum }
  while at > 1 {
    invariant every k in 0..at { @nodes[k] == before[k] }
    invariant at % 2 == 1 or at + 1 >= before.size or @nodes[at + 1] == before[at + 1]
    invariant every k in before.size / 2..before.size { k == leaf or @nodes[k] == before[k] }
    invariant every k in 1..before.size { k == at / 2 or is_up_to_date(@nodes, k) }
    invariant every k, node in @nodes { node.is_near(before[k], max_amount) }

    at /= 2
    left = @nodes[2 * at]
    right = @nodes[2 * at + 1]
    @nodes[at] = Node { sum: left.sum + right.sum, peak: max(left.peak, left.sum + right.peak) }
  }

  @changes = proof_only(@changes + 1)
}

// Returns the greatest number in the row.
pub fn PeakTree.peak(self) -> i128 {
  claim every i in 0..@size { @at(i) <= result }

  proof node_sums_up(@nodes, 1, 0, @nodes.size / 2)
  @nodes[1].peak
}

// Returns the index of the first number that equals the peak.
pub fn PeakTree.find_peak(self) -> Size {
  claim result < @size and @at(result) == @peak()
  claim every i in 0..result { @at(i) < @peak() }

  leaf_count = @nodes.size / 2
  var at = 1

  // The node's leaves are start..start + width.
  spec var start = 0
  spec var width = leaf_count
  while at < leaf_count {
    invariant has_leaves(@nodes, at, start, width)
    invariant sum_of_leaves(@nodes, start) + @nodes[at].peak == @nodes[1].peak
    invariant every i in 0..start { @at(i) < @nodes[1].peak }

    proof children_have_halves(@nodes, at, start, width)
    spec width = width / 2
    proof node_sums_up(@nodes, 2 * at, start, width)
    at = if @nodes[2 * at].peak == @nodes[at].peak { 2 * at } else { 2 * at + 1 }
    spec start = start + if at % 2 == 1 { width } else { 0 }
  }

  prove width == 1 and start == at - leaf_count
  at - leaf_count
}
