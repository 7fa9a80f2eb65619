// Why points that are spread too widely can't share a disk.

part of fit

// However the points are weighted, their variance is at most their mean squared distance from any
// center. So it can't be more than the square of the radius of a disk that covers them.
proof fn too_spread_to_cover(a: Point, b: Point, c: Point, p: Int, q: Int, r: Int, diameter: Int) {
  require p >= 0, q >= 0, r >= 0
  claim if 4 * sides_of(a, b, c).spread(p, q, r)
      > ((p + q + r) * diameter) * ((p + q + r) * diameter) {
    no_disk_covers(a, b, c, diameter)
  }

  prove every center: Position {
    if is_in_disk(a, center, diameter)
        and is_in_disk(b, center, diameter)
        and is_in_disk(c, center, diameter) {
      4 * sides_of(a, b, c).spread(p, q, r) <= ((p + q + r) * diameter) * ((p + q + r) * diameter)
    }
  } by {
    Position { x_numerator, y_numerator, denominator } = center
    spread_in_disk(
      a,
      b,
      c,
      p,
      q,
      r,
      RawPosition { x_numerator, y_numerator, denominator },
      diameter,
    )
  }
}

// The same as `is_in_disk`, for a center in any terms.
spec fn is_in_reach(point: Point, center: RawPosition, diameter: Int) -> Bool {
  across = diameter * center.denominator.value()
  4 * raw_gap_squared(point, center) <= across * across
}

proof fn spread_in_disk(
  a: Point,
  b: Point,
  c: Point,
  p: Int,
  q: Int,
  r: Int,
  center: RawPosition,
  diameter: Int,
) {
  require p >= 0, q >= 0, r >= 0
  require is_in_reach(a, center, diameter),
    is_in_reach(b, center, diameter),
    is_in_reach(c, center, diameter)
  claim 4 * sides_of(a, b, c).spread(p, q, r) <= ((p + q + r) * diameter) * ((p + q + r) * diameter)

  scale = center.denominator.value()
  whole = p + q + r
  mean =
    p * raw_gap_squared(a, center) + q * raw_gap_squared(b, center) + r * raw_gap_squared(c, center)
  spread_about(a, b, c, p, q, r, center)
  prove sides_of(a, b, c).spread(p, q, r) * (scale * scale) <= whole * mean
  cancel(
    4 * sides_of(a, b, c).spread(p, q, r),
    (whole * diameter) * (whole * diameter),
    scale * scale,
  )
}

// With the shares of its center, an acute triangle's variance is the square of its circle's radius.
proof fn spread_of_center(sides: Sides, p: Int, q: Int, r: Int, diameter: Int) {
  require sides.has_shares(p, q, r), sides.is_acute()
  claim if 4 * sides.spread(p, q, r) <= ((p + q + r) * diameter) * ((p + q + r) * diameter) {
    sides.fits_if_acute(diameter)
  }

  prove sides.spread(p, q, r) == sides.product() * sides.whole()

  cancel(4 * sides.product(), diameter * diameter * sides.whole(), sides.whole())
}

proof fn fits_if_none_is_required(points: [Point], diameter: Int) {
  claim points.any(point => point.is_required) or fits(points, diameter)

  prove points.any(point => point.is_required) or is_allowed_center(points, origin(), diameter)
}

proof fn terms_do_not_matter(point: Point, a: Position, b: RawPosition, diameter: Int) {
  require a.is_at(b.x_numerator.value(), b.y_numerator.value(), b.denominator.value())
  claim is_in_disk(point, a, diameter) == is_in_reach(point, b, diameter)

  (under_a, under_b) = (a.denominator.value(), b.denominator.value())
  scaled_alike(
    x_gap(point, a),
    y_gap(point, a),
    under_a,
    raw_x_gap(point, b),
    raw_y_gap(point, b),
    under_b,
    diameter,
  )
}

proof fn scaled_alike(
  x_a: Int,
  y_a: Int,
  under_a: Int,
  x_b: Int,
  y_b: Int,
  under_b: Int,
  diameter: Int,
) {
  require under_a > 0, under_b > 0, x_a * under_b == x_b * under_a, y_a * under_b == y_b * under_a
  claim (4 * (x_a * x_a + y_a * y_a) <= (diameter * under_a) * (diameter * under_a))
    == (4 * (x_b * x_b + y_b * y_b) <= (diameter * under_b) * (diameter * under_b))

  prove (x_a * under_b) * (x_a * under_b) == (x_b * under_a) * (x_b * under_a)
  prove (y_a * under_b) * (y_a * under_b) == (y_b * under_a) * (y_b * under_a)

  cancel(
    4 * (x_a * x_a + y_a * y_a),
    (diameter * under_a) * (diameter * under_a),
    under_b * under_b,
  )
}

proof fn cancel(a: Int, b: Int, factor: Int) {
  require factor > 0
  claim (a * factor <= b * factor) == (a <= b)
}
