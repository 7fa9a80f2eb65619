// Why the sweep finds the best of the cells into which the two axes cut the allowed positions.

part of sweep

// The weight in a row of the first few bands.
spec fn row_total(bands: [Band], row: Int, count: Int) -> Int {
  require 0 <= count <= bands.size

  if count == 0 { return 0 }
  band = bands[count - 1]
  row_total(bands, row, count - 1) + if band.rows.has(row) { band.weight } else { 0 }
}

// The weight in a cell of the first few bands, each of which is covered in its span of columns.
spec fn cell_total(bands: [Band], spans: [Span], column: Int, row: Int, count: Int) -> Int {
  require 0 <= count <= bands.size, spans.size == bands.size

  if count == 0 { return 0 }
  band = bands[count - 1]
  is_covered = spans[count - 1].has(column) and band.rows.has(row)
  cell_total(bands, spans, column, row, count - 1) + if is_covered { band.weight } else { 0 }
}

// The tree has the totals of the bands left..entered.
spec fn holds_bands(
  totals: PeakTree,
  bands: [Band],
  left: Int,
  entered: Int,
  row_count: Int,
) -> Bool {
  0 <= left <= entered <= bands.size
    and totals.size == row_count
    and totals.changes <= 2 * (entered + left)
    and every row in 0..row_count {
      totals.at(row) == row_total(bands, row, entered) - row_total(bands, row, left)
    }
}

// No cell has a greater total, and none in an earlier column, or lower in this one, ties with it.
spec fn Best.is_best_of(
  self,
  bands: [Band],
  spans: [Span],
  column_count: Int,
  row_count: Int,
) -> Bool {
  spans.size == bands.size
    and @column < column_count
    and @row < row_count
    and @total == cell_total(bands, spans, @column, @row, bands.size)
    and every column in 0..column_count {
      every row in 0..row_count {
        is_earlier = column < @column or (column == @column and row < @row)
        cell_total(bands, spans, column, row, bands.size) <= @total - if is_earlier { 1 } else { 0 }
      }
    }
}

proof fn cell_has_a_run(
  bands: [Band],
  spans: [Span],
  column: Int,
  row: Int,
  left: Int,
  entered: Int,
  count: Int,
) {
  require spans.size == bands.size, 0 <= left <= entered <= bands.size, 0 <= count <= bands.size
  require every i, span in spans { span.has(column) == (left <= i < entered) }
  claim cell_total(bands, spans, column, row, count)
    == row_total(bands, row, min(entered, count)) - row_total(bands, row, min(left, count))

  if count > 0 {
    cell_has_a_run(bands, spans, column, row, left, entered, count - 1)
  }
}
