// Why the best cell has the best corner that the limits allow.

part of sweep

// The weight that's covered from the corner (x, y), in halves.
pub spec fn total_at(points: [Point], width: Int, height: Int, step: Int, x: Int, y: Int) -> Int {
  points.sum(point => if reaches(x, point.x, width, step) and reaches(y, point.y, height, step) {
    point.weight
  } else {
    0
  })
}

// No corner among these has a greater total. If this one is on a half, the one before does worse.
spec fn is_best_in(
  points: [Point],
  width: Int,
  height: Int,
  step: Int,
  across: Halves,
  up: Halves,
  x: Int,
  y: Int,
) -> Bool {
  best = total_at(points, width, height, step, x, y)
  across.has(x)
    and up.has(y)
    and (x % 2 == 0 or x == across.start or total_at(points, width, height, step, x - 1, y) < best)
    and (y % 2 == 0 or y == up.start or total_at(points, width, height, step, x, y - 1) < best)
    and every other_x in across.start..across.end {
      every other_y in up.start..up.end {
        total_at(points, width, height, step, other_x, other_y) <= best
      }
    }
}

// The positions all keep the required points, and stay in the bounds. Any other position doesn't,
// or if there are neither, covers nothing, as the first of these does.
pub spec fn is_enough(
  positions: Halves,
  points: [Point],
  along: pure fn(Point) -> Int,
  length: Int,
  extent: Extent?,
) -> Bool {
  if positions.start % 2 != 0 { return false }
  if extent is none and not points.any(point => point.is_required) {
    return every point in points {
      positions.start < 2 * (along(point) - length) and 2 * along(point) < positions.end
    }
  }

  (every point in points {
    if point.is_required {
      2 * (along(point) - length) <= positions.start and positions.end <= 2 * along(point) + 1
    }
  })
    and (if extent is some(ends) {
      2 * ends.low <= positions.start and positions.end <= 2 * (ends.high - length) + 1
    })
    and ((extent is some(ends) and positions.start == 2 * ends.low) or any point in points {
      point.is_required and positions.start == 2 * (along(point) - length)
    })
    and ((extent is some(ends) and positions.end == 2 * (ends.high - length) + 1)
      or any point in points { point.is_required and positions.end == 2 * along(point) + 1 })
}

spec fn unsorted_bands(points: [Point], spans: [Span], count: Int) -> [Band] {
  require 0 <= count <= points.size, spans.size == points.size

  if count == 0 { return [] }
  point = points[count - 1]
  rows = spans[count - 1]
  earlier = unsorted_bands(points, spans, count - 1)
  if rows.start < rows.end {
    earlier + [Band { x: point.x, weight: point.weight, rows }]
  } else {
    earlier
  }
}

spec fn Band.share(self, width: Int, step: Int, x: Int, row: Int) -> Int {
  if reaches(x, @x, width, step) and @rows.has(row) { @weight } else { 0 }
}

proof fn cell_has_its_points(
  points: [Point],
  weighted: [Point],
  bands: [Band],
  columns: Axis,
  rows: Axis,
  width: Int,
  height: Int,
  step: Int,
  x: Int,
  y: Int,
) {
  require is_permutation(weighted, points.filter(point => point.weight != 0))
  require rows.tracks(weighted.map(point => point.y), height, step), rows.allowed().has(y)
  require columns.tracks(bands.map(band => band.x), width, step), columns.allowed().has(x)
  require is_permutation(bands, unsorted_bands(weighted, rows.spans, weighted.size))
  claim total_at(points, width, height, step, x, y)
    == cell_total(bands, columns.spans, columns.stretch_of(x), rows.stretch_of(y), bands.size)

  row = rows.stretch_of(y)
  bands_have_their_points(weighted, rows.spans, width, height, step, x, y, row, weighted.size)
  cell_has_its_bands(bands, columns.spans, width, step, x, columns.stretch_of(x), row, bands.size)
}

proof fn bands_have_their_points(
  points: [Point],
  spans: [Span],
  width: Int,
  height: Int,
  step: Int,
  x: Int,
  y: Int,
  row: Int,
  count: Int,
) {
  require 0 <= count <= points.size, spans.size == points.size
  require every i, span in spans { span.has(row) == reaches(y, points[i].y, height, step) }
  claim unsorted_bands(points, spans, count).sum(band => band.share(width, step, x, row))
    == total_at(points[..count], width, height, step, x, y)

  if count > 0 {
    bands_have_their_points(points, spans, width, height, step, x, y, row, count - 1)
  }
}

proof fn cell_has_its_bands(
  bands: [Band],
  spans: [Span],
  width: Int,
  step: Int,
  x: Int,
  column: Int,
  row: Int,
  count: Int,
) {
  require 0 <= count <= bands.size, spans.size == bands.size
  require every i, span in spans { span.has(column) == reaches(x, bands[i].x, width, step) }
  claim cell_total(bands, spans, column, row, count)
    == bands[..count].sum(band => band.share(width, step, x, row))

  if count > 0 {
    cell_has_its_bands(bands, spans, width, step, x, column, row, count - 1)
  }
}

// A fraction as halves. If it isn't whole, this is the half between the same two whole numbers.
pub spec fn in_halves(numerator: Int, denominator: Int) -> Int {
  require denominator > 0

  below = numerator.floor_div(denominator)
  if below * denominator == numerator { 2 * below } else { 2 * below + 1 }
}

proof fn halves_reach_the_same(numerator: Int, denominator: Int, coordinate: Int, length: Int) {
  require denominator > 0
  claim reaches(in_halves(numerator, denominator), coordinate, length, 1)
    == (0 <= coordinate * denominator - numerator <= length * denominator)
}

pub proof fn halves_are_kept(numerator: Int, denominator: Int, halves: Int) {
  require denominator > 0, numerator * 2 == halves * denominator
  claim in_halves(numerator, denominator) == halves
  claim if halves % 2 == 0 { numerator % denominator == 0 }
}

// Any corner covers the same points as one on halves.
pub proof fn halves_cover_the_same(
  points: [Point],
  width: Int,
  height: Int,
  step: Int,
  corner: Position,
  x: Int,
  y: Int,
) {
  require x == in_halves(corner.x_numerator.value(), corner.denominator.value())
  require y == in_halves(corner.y_numerator.value(), corner.denominator.value())
  require step == 1 or (step == 2 and x % 2 == 0 and y % 2 == 0)
  claim every point in points {
    is_in_rectangle(point, corner, width, height)
      == (reaches(x, point.x, width, step) and reaches(y, point.y, height, step))
  } by {
    halves_reach_the_same(corner.x_numerator.value(), corner.denominator.value(), point.x, width)
    halves_reach_the_same(corner.y_numerator.value(), corner.denominator.value(), point.y, height)
  }

  claim weight_in_rectangle(points, corner, width, height)
    == total_at(points, width, height, step, x, y)
}

pub spec fn is_within(position: Int, length: Int, extent: Extent?) -> Bool {
  ends = extent else return true
  2 * ends.low <= position <= 2 * (ends.high - length)
}

proof fn halves_compare_the_same(numerator: Int, denominator: Int, low: Int, high: Int) {
  require denominator > 0
  claim (2 * low <= in_halves(numerator, denominator) <= 2 * high)
    == (low * denominator <= numerator <= high * denominator)
  claim (in_halves(numerator, denominator) % 2 == 0) == (numerator % denominator == 0)
}

// Any corner obeys the same limits as one on halves.
pub proof fn halves_obey_the_same(
  limits: Limits,
  width: Int,
  height: Int,
  corner: Position,
  x: Int,
  y: Int,
) {
  require x == in_halves(corner.x_numerator.value(), corner.denominator.value())
  require y == in_halves(corner.y_numerator.value(), corner.denominator.value())
  claim limits.allow_corner(corner, width, height)
    == (is_within(x, width, limits.across())
      and is_within(y, height, limits.up())
      and (not limits.on_whole_numbers or (x % 2 == 0 and y % 2 == 0)))

  scale = corner.denominator.value()
  bounds = limits.bounds else Bounds { min_x: 0, min_y: 0, max_x: 0, max_y: 0 }
  halves_compare_the_same(corner.x_numerator.value(), scale, bounds.min_x, bounds.max_x - width)
  halves_compare_the_same(corner.y_numerator.value(), scale, bounds.min_y, bounds.max_y - height)
}

proof fn best_of_halves_is_best(
  points: [Point],
  width: Int,
  height: Int,
  limits: Limits,
  step: Int,
  across: Halves,
  up: Halves,
  x: Int,
  y: Int,
  corner: Position,
) {
  require is_enough(across, points, point => point.x, width, limits.across()),
    is_enough(up, points, point => point.y, height, limits.up())
  require is_best_in(points, width, height, step, across, up, x, y), corner.is_at(x, y, 2)
  require if limits.on_whole_numbers { step == 2 and x % 2 == 0 and y % 2 == 0 } else { step == 1 }
  claim is_allowed_corner(points, corner, width, height)
  claim limits.allow_corner(corner, width, height)
  claim every other: Position {
    if is_allowed_corner(points, other, width, height)
        and limits.allow_corner(other, width, height) {
      weight_in_rectangle(points, other, width, height)
        <= weight_in_rectangle(points, corner, width, height)
    }
  }

  // The corner snaps back to the halves that it was made from, along both axes.
  halves_are_kept(corner.y_numerator.value(), corner.denominator.value(), y)
  halves_are_kept(corner.x_numerator.value(), corner.denominator.value(), x)
  halves_cover_the_same(points, width, height, step, corner, x, y)
  halves_obey_the_same(limits, width, height, corner, x, y)
  prove every other: Position {
    if is_allowed_corner(points, other, width, height)
        and limits.allow_corner(other, width, height) {
      weight_in_rectangle(points, other, width, height)
        <= total_at(points, width, height, step, x, y)
    }
  } by {
    other_x = in_halves(other.x_numerator.value(), other.denominator.value())
    other_y = in_halves(other.y_numerator.value(), other.denominator.value())
    halves_obey_the_same(limits, width, height, other, other_x, other_y)
    halves_cover_the_same(points, width, height, step, other, other_x, other_y)
    if not (across.has(other_x) and up.has(other_y)) {
      prove limits.bounds is none and not points.any(point => point.is_required)
      prove total_at(points, width, height, step, other_x, other_y) == 0
      prove total_at(points, width, height, step, across.start, up.start) == 0
    }
  }
}

// Points only enter at whole positions, so a step back from a half loses nothing, unless a penalty
// has just left there.
proof fn first_best_is_whole(
  points: [Point],
  width: Int,
  height: Int,
  step: Int,
  across: Halves,
  up: Halves,
  x: Int,
  y: Int,
  corner: Position,
) {
  require step == 2 or (step == 1 and points.all(point => point.weight >= 0))
  require across.start % 2 == 0, up.start % 2 == 0
  require is_best_in(points, width, height, step, across, up, x, y), corner.is_at(x, y, 2)
  claim x % 2 == 0 and y % 2 == 0 and corner.is_whole()

  prove x % 2 == 0
    or total_at(points, width, height, step, x - 1, y)
      >= total_at(points, width, height, step, x, y)
  prove y % 2 == 0
    or total_at(points, width, height, step, x, y - 1)
      >= total_at(points, width, height, step, x, y)

  halves_are_kept(corner.y_numerator.value(), corner.denominator.value(), y)
}
