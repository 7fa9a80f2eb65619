// A row of numbers that takes additions to a range of them, and knows its greatest at all times.
//
// It stores each number's difference from the one before, so adding to a range changes two leaves,
// and the greatest number is the greatest sum of a prefix.

// `peak` is the greatest sum of the node's first leaves, taking at least one.
type Node { sum: i128, peak: i128 }

// Node 1 is the root, the children of node k are 2k and 2k + 1, and the leaves are the second half.
// The leaves that pad the row are 0, so they only repeat its last number.
pub type PeakTree { size: Size, nodes: List<Node> }

// Returns a row of zeros.
pub fn PeakTree.new(size: Size) -> PeakTree {
  require size > 0

  var leaf_count = 1
  while leaf_count < size { leaf_count *= 2 }
  PeakTree { size, nodes: List.filled(2 * leaf_count, Node { sum: 0, peak: 0 }) }
}

// Adds the amount to each number in start..end.
pub fn PeakTree.add(edit self, start: Size, end: Size, amount: i128) {
  require start < end <= @size

  @add_from(start, amount)
  if end < @size { @add_from(end, -amount) }
}

fn PeakTree.add_from(edit self, start: Size, amount: i128) {
  var at = @nodes.size / 2 + start
  sum = @nodes[at].sum + amount
  @nodes[at] = Node { sum, peak: sum }
  while at > 1 {
    at /= 2
    left = @nodes[2 * at]
    right = @nodes[2 * at + 1]
    @nodes[at] = Node { sum: left.sum + right.sum, peak: max(left.peak, left.sum + right.peak) }
  }
}

// Returns the greatest number in the row.
pub fn PeakTree.peak(self) -> i128 { @nodes[1].peak }

// Returns the index of the first number that equals the peak.
pub fn PeakTree.find_peak(self) -> Size {
  leaf_count = @nodes.size / 2
  var at = 1
  while at < leaf_count {
    at = if @nodes[2 * at].peak == @nodes[at].peak { 2 * at } else { 2 * at + 1 }
  }

  at - leaf_count
}
