// Why points that are spread too widely can't share a disk.

part of fit

spec fn squared_gap(a: Point, b: Point) -> Int {
  (a.x - b.x) * (a.x - b.x) + (a.y - b.y) * (a.y - b.y)
}

// The variance of the points, weighted by p, q and r, times the square of p + q + r.
spec fn spread_of(a: Point, b: Point, c: Point, p: Int, q: Int, r: Int) -> Int {
  p * q * squared_gap(a, b) + q * r * squared_gap(b, c) + r * p * squared_gap(c, a)
}

// However the points are weighted, their variance is at most their mean squared distance from any
// center. So it can't be more than the square of the radius of a disk that covers them.
proof fn too_spread_to_cover(a: Point, b: Point, c: Point, p: Int, q: Int, r: Int, diameter: Int) {
  require p >= 0, q >= 0, r >= 0
  claim if 4 * spread_of(a, b, c, p, q, r) > ((p + q + r) * diameter) * ((p + q + r) * diameter) {
    no_disk_covers(a, b, c, diameter)
  }

  prove every center: Position {
    if is_in_disk(a, center, diameter)
        and is_in_disk(b, center, diameter)
        and is_in_disk(c, center, diameter) {
      4 * spread_of(a, b, c, p, q, r) <= ((p + q + r) * diameter) * ((p + q + r) * diameter)
    }
  } by {
    spread_in_disk(a, b, c, p, q, r, center, diameter)
  }
}

proof fn spread_in_disk(
  a: Point,
  b: Point,
  c: Point,
  p: Int,
  q: Int,
  r: Int,
  center: Position,
  diameter: Int,
) {
  require p >= 0, q >= 0, r >= 0
  require is_in_disk(a, center, diameter),
    is_in_disk(b, center, diameter),
    is_in_disk(c, center, diameter)
  claim 4 * spread_of(a, b, c, p, q, r) <= ((p + q + r) * diameter) * ((p + q + r) * diameter)

  scale = center.denominator.value()
  whole = p + q + r
  along_x = variance(x_gap(a, center), x_gap(b, center), x_gap(c, center), p, q, r)
  along_y = variance(y_gap(a, center), y_gap(b, center), y_gap(c, center), p, q, r)
  mean_x = mean_square(x_gap(a, center), x_gap(b, center), x_gap(c, center), p, q, r)
  mean_y = mean_square(y_gap(a, center), y_gap(b, center), y_gap(c, center), p, q, r)
  variance_is_least(x_gap(a, center), x_gap(b, center), x_gap(c, center), p, q, r)
  variance_is_least(y_gap(a, center), y_gap(b, center), y_gap(c, center), p, q, r)
  prove along_x + along_y == scale * scale * spread_of(a, b, c, p, q, r)
  prove 4 * (mean_x + mean_y) <= whole * (diameter * scale) * (diameter * scale)
  prove 4 * (along_x + along_y) <= whole * whole * (diameter * scale) * (diameter * scale)
}

spec fn variance(a: Int, b: Int, c: Int, p: Int, q: Int, r: Int) -> Int {
  p * q * (a - b) * (a - b) + q * r * (b - c) * (b - c) + r * p * (c - a) * (c - a)
}

spec fn mean_square(a: Int, b: Int, c: Int, p: Int, q: Int, r: Int) -> Int {
  p * a * a + q * b * b + r * c * c
}

proof fn variance_is_least(a: Int, b: Int, c: Int, p: Int, q: Int, r: Int) {
  claim variance(a, b, c, p, q, r) <= (p + q + r) * mean_square(a, b, c, p, q, r)

  mean = p * a + q * b + r * c
  prove variance(a, b, c, p, q, r) + mean * mean == (p + q + r) * mean_square(a, b, c, p, q, r)
}
