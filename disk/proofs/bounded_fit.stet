// Why no center in the room covers two points that are too far from it on average.

part of bounded_fit

spec fn none_covers(a: Point, b: Point, diameter: Int, bounds: Bounds) -> Bool {
  every center: Position {
    not (Limits { bounds }.allow_center(center, diameter)
      and is_in_disk(a, center, diameter)
      and is_in_disk(b, center, diameter))
  }
}

spec fn exact_gap(low: Int, high: Int, sum: Int, whole: Int) -> Int {
  if whole * low > 2 * sum { return whole * low - 2 * sum }
  max(2 * sum - whole * high, 0)
}

// The least that the points' mean squared distance can be from a center in the room, in halves and
// times (p + q)².
spec fn least_mean(a: Point, b: Point, p: Int, q: Int, diameter: Int, bounds: Bounds) -> Int {
  Bounds { min_x, min_y, max_x, max_y } = bounds
  x = exact_gap(2 * min_x + diameter, 2 * max_x - diameter, p * a.x + q * b.x, p + q)
  y = exact_gap(2 * min_y + diameter, 2 * max_y - diameter, p * a.y + q * b.y, p + q)
  4 * (p * q * squared_gap(a, b)) + x * x + y * y
}

proof fn too_far_to_cover(a: Point, b: Point, p: Int, q: Int, diameter: Int, bounds: Bounds) {
  require p >= 0, q >= 0
  claim if least_mean(a, b, p, q, diameter, bounds) > ((p + q) * diameter) * ((p + q) * diameter) {
    none_covers(a, b, diameter, bounds)
  }

  prove every center: Position {
    if Limits { bounds }.allow_center(center, diameter)
        and is_in_disk(a, center, diameter)
        and is_in_disk(b, center, diameter) {
      least_mean(a, b, p, q, diameter, bounds) <= ((p + q) * diameter) * ((p + q) * diameter)
    }
  } by {
    mean_in_disk(a, b, p, q, center, diameter, bounds)
  }
}

proof fn mean_in_disk(
  a: Point,
  b: Point,
  p: Int,
  q: Int,
  center: Position,
  diameter: Int,
  bounds: Bounds,
) {
  require p >= 0, q >= 0, Limits { bounds }.allow_center(center, diameter)
  require is_in_disk(a, center, diameter), is_in_disk(b, center, diameter)
  claim least_mean(a, b, p, q, diameter, bounds) <= ((p + q) * diameter) * ((p + q) * diameter)

  Bounds { min_x, min_y, max_x, max_y } = bounds
  scale = center.denominator.value()
  (left, right) = (2 * min_x + diameter, 2 * max_x - diameter)
  (bottom, top) = (2 * min_y + diameter, 2 * max_y - diameter)
  x = p * x_gap(a, center) + q * x_gap(b, center)
  y = p * y_gap(a, center) + q * y_gap(b, center)
  gap_is_least(left, right, p * a.x + q * b.x, p + q, center.x_numerator.value(), scale, x)
  gap_is_least(bottom, top, p * a.y + q * b.y, p + q, center.y_numerator.value(), scale, y)

  spread = p * q * squared_gap(a, b)
  mean = p * scaled_gap_squared(a, center) + q * scaled_gap_squared(b, center)
  prove spread * (scale * scale) + x * x + y * y == (p + q) * mean
  unscaled(
    spread,
    exact_gap(left, right, p * a.x + q * b.x, p + q),
    exact_gap(bottom, top, p * a.y + q * b.y, p + q),
    x,
    y,
    scale * scale,
    ((p + q) * diameter) * ((p + q) * diameter),
  )
}

// `off` is how far the mean is from a center in the range.
proof fn gap_is_least(
  low: Int,
  high: Int,
  sum: Int,
  whole: Int,
  numerator: Int,
  scale: Int,
  off: Int,
) {
  spec gap = exact_gap(low, high, sum, whole)

  require whole >= 0, scale > 0, low * scale <= 2 * numerator <= high * scale
  require off == sum * scale - whole * numerator

  claim gap * gap * (scale * scale) <= 4 * (off * off)

  prove 0 <= gap * scale <= (2 * off).abs()
}

proof fn unscaled(spread: Int, gap_x: Int, gap_y: Int, x: Int, y: Int, factor: Int, limit: Int) {
  require factor > 0, gap_x * gap_x * factor <= 4 * (x * x), gap_y * gap_y * factor <= 4 * (y * y)
  require 4 * (spread * factor + x * x + y * y) <= limit * factor
  claim 4 * spread + gap_x * gap_x + gap_y * gap_y <= limit
}
