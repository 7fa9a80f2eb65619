// Finds the best corner for a rectangle, in O(n log n) time.
//
// The rectangle moves from left to right. A tree holds the total that it would cover at each
// height, and is updated as each point enters or leaves.

part proofs/corner, proofs/sweep

import ../limits { Bounds, Extent, Limits }
import ../position { Position }
import ../window { Length, Point, is_allowed_corner, is_in_rectangle, weight_in_rectangle }
import ./axis { Axis, Halves, Span, Step, covering, reaches }
import ./fit
import ./peak_tree { PeakTree }

// A point, with the rows in which the rectangle reaches its y.
type Band { x: Int, weight: Int, rows: Span }

type Best { total: i128, column: Size, row: Size }

// Of equal totals the sweep keeps the first, which is one that a point has just entered unless a
// penalty has just left. So only penalties lead to half positions.
pub fn best_corner(points: [Point], width: Length, height: Length, limits: Limits) -> Position {
  proved require fit.fits(points, width, height)
  proved require fit.has_room(width, height, limits), fit.is_in_bounds(points, limits)
  claim is_allowed_corner(points, result, width, height)
  claim limits.allow_corner(result, width, height)
  claim every other: Position {
    if is_allowed_corner(points, other, width, height)
        and limits.allow_corner(other, width, height) {
      weight_in_rectangle(points, other, width, height)
        <= weight_in_rectangle(points, result, width, height)
    }
  }

  claim result.is_on_halves()
  claim if points.all(point => point.weight >= 0) { result.is_whole() }

  if points.is_empty() and limits.bounds is none { return Position.at(0, 0) }

  across = allowed(points, point => point.x, width, limits.across())
  up = allowed(points, point => point.y, height, limits.up())
  step: Step = if limits.on_whole_numbers { 2 } else { 1 }
  (x, y) = best_halves(points, width, height, step, across, up)
  corner = Position.at(x, y, 2)
  proof if step == 2 or points.all(point => point.weight >= 0) {
    first_best_is_whole(points, width, height, step, across, up, x, y, corner)
  }

  proof best_of_halves_is_best(points, width, height, limits, step, across, up, x, y, corner)
  corner
}

// Returns the x and y of the best corner among these positions, in halves.
fn best_halves(
  points: [Point],
  width: Length,
  height: Length,
  step: Step,
  across: Halves,
  up: Halves,
) -> (i128, i128) {
  proved require across.is_usable(), up.is_usable()
  claim is_best_in(points, width, height, step, across, up, result.0, result.1)

  var weighted = points.filter(point => point.weight != 0)
  weighted.sort_by_int(point => point.y)
  rows = Axis(weighted.map(point => point.y), height, step, up)
  bands = bands_of(weighted, rows)
  columns = Axis(bands.map(band => band.x), width, step, across)
  prove every x in across.start..across.end {
    every y in up.start..up.end {
      total_at(points, width, height, step, x, y)
        == cell_total(bands, columns.spans, columns.stretch_of(x), rows.stretch_of(y), bands.size)
    }
  } by {
    cell_has_its_points(points, weighted, bands, columns, rows, width, height, step, x, y)
  }

  best = sweep(bands, columns, rows.stretch_count())
  (columns.middle(best.column), rows.middle(best.row))
}

// Returns a band for each point that some row reaches, from left to right.
fn bands_of(points: [Point], rows: Axis) -> List<Band> {
  proved require rows.spans.size == points.size
  claim is_permutation(result, unsorted_bands(points, rows.spans, points.size))
  claim result.sorted((a, b) => a.x < b.x)
  claim every band in result { band.rows.start < band.rows.end < rows.cuts.size }

  var bands = List<Band>()
  for i, point in points {
    span = rows.spans[i]
    if span.start < span.end {
      bands.push(Band { x: point.x, weight: point.weight, rows: span })
    }
  }

  bands.sort_by_int(band => band.x)
  bands
}

// Returns the positions along an axis that keep the required points covered, and the rectangle in
// its bounds. If there are neither, it returns enough positions to include one that covers nothing.
pub fn allowed(
  points: [Point],
  along: pure fn(Point) -> Int,
  length: Length,
  extent: Extent?,
) -> Halves {
  proved require not points.is_empty() or extent is not none
  proved require if extent is some(Extent { low, high }) {
    high - low >= length
      and every point in points { low <= along(point) <= high or not point.is_required }
  }

  proved require every a in points {
    every b in points {
      if a.is_required and b.is_required { along(b) - along(a) <= length }
    }
  }

  claim result.is_usable() and is_enough(result, points, along, length, extent)

  inside = extent.map(ends => Halves {
    start: 2 * i128(ends.low),
    end: 2 * (i128(ends.high) - length) + 1,
  })

  if fit.outermost_required(points, along) is some((least, greatest)) {
    start = covering(along(points[greatest]), length, 1).start
    end = covering(along(points[least]), length, 1).end
    room = inside else return Halves { start, end }
    return Halves { start: max(start, room.start), end: min(end, room.end) }
  }

  if inside is some(room) { return room }

  var least = along(points[0]), greatest = least
  for point in points {
    least = min(least, along(point))
    greatest = max(greatest, along(point))
  }

  Halves { start: covering(least, length, 1).start - 2, end: covering(greatest, length, 1).end }
}

fn sweep(bands: [Band], columns: Axis, row_count: Size) -> Best {
  proved require row_count > 0, columns.spans.size == bands.size
  proved require every band in bands { band.rows.start < band.rows.end <= row_count }
  claim result.is_best_of(bands, columns.spans, columns.stretch_count(), row_count)
  claim never panics
  claim terminates

  var totals = PeakTree(row_count), best: Best? = none, entered = 0, left = 0
  for column in 0..columns.stretch_count() {
    invariant holds_bands(totals, bands, left, entered, row_count)
    invariant every i, span in columns.spans {
      (i < entered) == (span.start < column) and (i < left) == (span.end < column)
    }

    invariant (best is none) == (column == 0)
    invariant if best is some(known) { known.is_best_of(bands, columns.spans, column, row_count) }

    while entered < bands.size and columns.spans[entered].start == column {
      invariant holds_bands(totals, bands, left, entered, row_count)
      invariant every i, span in columns.spans {
        if i < entered { span.start <= column } else { span.start >= column }
      }

      band = bands[entered]
      totals.add(band.rows.start, band.rows.end, band.weight)
      entered += 1
    }

    while left < bands.size and columns.spans[left].end == column {
      invariant every i, span in columns.spans {
        if i < left { span.end <= column } else { span.end >= column }
      }

      band = bands[left]
      totals.add(band.rows.start, band.rows.end, -i128(band.weight))
      left += 1
    }

    // The tree now has just the bands that are covered in this column.
    prove every i, span in columns.spans { span.has(column) == (left <= i < entered) }
    prove every row in 0..row_count {
      totals.at(row) == cell_total(bands, columns.spans, column, row, bands.size)
    } by {
      cell_has_a_run(bands, columns.spans, column, row, left, entered, bands.size)
    }

    if best is some(known) and known.total >= totals.peak() { continue }
    best = Best { total: totals.peak(), column, row: totals.find_peak() }
  }

  best else panic("an axis has at least one stretch")
}
