// Why the columns of a block stand for every center that obeys the limits.

part of whole_fit

spec fn is_covered_from(point: Point, x: Int, y: Int, diameter: Int) -> Bool {
  4 * ((point.x - x) * (point.x - x) + (point.y - y) * (point.y - y)) <= diameter * diameter
}

spec fn misses_one(points: [Point], group: [Size], x: Int, y: Int, diameter: Int) -> Bool {
  any i in group {
    i < points.size and not is_covered_from(points[i], x, y, diameter)
  }
}

// No center in column x covers the group, unless it's in these rows.
spec fn only_fits_in(
  rows: Range,
  points: [Point],
  group: [Size],
  x: Int,
  up: Range,
  diameter: Int,
) -> Bool {
  every y in up.low..up.high + 1 {
    rows.low <= y <= rows.high or misses_one(points, group, x, y, diameter)
  }
}

// No center in the block's columns before `end` covers the group.
spec fn fails_before(
  end: Int,
  points: [Point],
  group: [Size],
  block: Block,
  diameter: Int,
) -> Bool {
  every x in block.across.low..min(end, block.across.high + 1) {
    every y in block.up.low..block.up.high + 1 { misses_one(points, group, x, y, diameter) }
  }
}

spec fn is_conflict(points: [Point], group: [Size], block: Block, diameter: Int) -> Bool {
  (every i in group { is_required(points, i) })
    and not group.is_empty()
    and fails_before(block.across.high + 1, points, group, block, diameter)
}

proof fn conflict_is_beyond_limits(
  points: [Point],
  group: [Size],
  diameter: WholeDiameter,
  bounds: Bounds?,
) {
  spec limits = Limits { bounds, on_whole_numbers: true }

  require is_conflict(points, group, allowed_centers(diameter, bounds), diameter)

  claim are_beyond_limits(points, group, diameter, limits)

  prove every center: Position {
    if limits.allow_center(center, diameter) {
      any i in group { not is_in_disk(points[i], center, diameter) }
    }
  } by {
    center_misses_one(points, group, diameter, bounds, center)
  }
}

proof fn center_misses_one(
  points: [Point],
  group: [Size],
  diameter: WholeDiameter,
  bounds: Bounds?,
  center: Position,
) {
  require is_conflict(points, group, allowed_centers(diameter, bounds), diameter)
  require Limits { bounds, on_whole_numbers: true }.allow_center(center, diameter)
  claim any i in group { not is_in_disk(points[i], center, diameter) }

  scale = center.denominator.value()
  (x, y) = (center.x_numerator.value() / scale, center.y_numerator.value() / scale)
  prove every i in group {
    is_in_disk(points[i], center, diameter) == is_covered_from(points[i], x, y, diameter)
  } by {
    whole_covers_the_same(points[i], center, x, y, diameter)
  }

  if is_covered_from(points[group[0]], x, y, diameter) {
    covered_is_near(points[group[0]], x, y, diameter)
    if bounds is some(inside) {
      unscaled(2 * inside.min_x + diameter, 2 * x, 2 * inside.max_x - diameter, scale)
      unscaled(2 * inside.min_y + diameter, 2 * y, 2 * inside.max_y - diameter, scale)
    }

    prove misses_one(points, group, x, y, diameter)
  }
}

proof fn unscaled(low: Int, number: Int, high: Int, scale: Int) {
  require scale > 0
  claim (low * scale <= number * scale <= high * scale) == (low <= number <= high)
}

proof fn whole_covers_the_same(point: Point, center: Position, x: Int, y: Int, diameter: Int) {
  spec scale = center.denominator.value()

  require center.x_numerator.value() == x * scale, center.y_numerator.value() == y * scale

  claim is_in_disk(point, center, diameter) == is_covered_from(point, x, y, diameter)

  squared = (point.x - x) * (point.x - x) + (point.y - y) * (point.y - y)

  // Both sides of the comparison grow by the same factor.
  prove scaled_gap_squared(point, center) == squared * (scale * scale)
}

proof fn covered_is_near(point: Point, x: Int, y: Int, diameter: Int) {
  require diameter >= 0
  claim if is_covered_from(point, x, y, diameter) {
    (point.x - x).abs() <= diameter / 2 and (point.y - y).abs() <= diameter / 2
  }
}

proof fn far_columns_miss(point: Point, columns: Range, block: Block, diameter: WholeDiameter) {
  require columns == block.across.near(point.x, diameter / 2)
  claim every x in block.across.low..block.across.high + 1 {
    columns.low <= x <= columns.high
      or every y in block.up.low..block.up.high + 1 { not is_covered_from(point, x, y, diameter) }
  } by {
    prove every y in block.up.low..block.up.high + 1 {
      columns.low <= x <= columns.high or not is_covered_from(point, x, y, diameter)
    } by {
      covered_is_near(point, x, y, diameter)
    }
  }
}
