type RowSize = Int where 1 <= it <= 40

test "it agrees with a plain list" (size: RowSize, additions: List<(u8, u8, Int)>) {
  var tree = PeakTree(size), row = List.filled(size, i128(0))
  for (a, b, amount) in additions {
    start = min(Int(a) % size, Int(b) % size)
    end = max(Int(a) % size, Int(b) % size) + 1
    tree.add(start, end, amount)
    for i in start..end { row[i] += amount }

    expect tree.peak() == row.max()
    expect tree.find_peak() == row.find(tree.peak())
  }
}

test "the padding is never the peak of a row that's all negative" {
  var tree = PeakTree(3)
  tree.add(0, 3, -5)
  tree.add(2, 3, 1)
  expect tree.peak() == -4 and tree.find_peak() == 2
}
