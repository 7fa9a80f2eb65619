// Why a circle gets larger when it takes in a point from outside.
//
// The old center lies between the outlier and some two points of the support. With the shares that
// put it there, those three have a variance above the square of the old radius. No shares give more
// variance than the square of the radius of their smallest circle, so that circle is larger.

part of circle

// What `grown` knows of each circle that it tries.
spec fn Circle.is_made_from(self, points: [Point], support: [Size], outlier: Int) -> Bool {
  require 0 <= outlier < points.size, every i in support { i < points.size }

  @is_smallest(points)
    and (every i in @support { i == outlier or support.has(i) })
    and every diameter: i128 {
      if groups_fit(points, support, outlier, diameter) { @fits(points, diameter) }
    }
}

// Whether the pair's circle is larger than the one with this size and the square of this scale.
spec fn pair_exceeds(side: Int, size: Int, under: Int) -> Bool { side * under > 4 * size }

spec fn Sides.exceeds(self, size: Int, under: Int) -> Bool {
  @is_acute() and @product() * under > size * @whole()
}

// The outlier needs a larger circle with the support's point k, alone or with one of the first few.
spec fn Circle.is_outgrown_at(self, points: [Point], outlier: Int, k: Int, count: Int) -> Bool {
  require 0 <= outlier < points.size, every i in @support { i < points.size }
  require 0 <= count <= k < @support.size

  b = points[@support[k]]
  under = @scale() * @scale()
  pair_exceeds(squared_gap(b, points[outlier]), @size(points), under) or any j in 0..count {
    sides_of(points[@support[j]], b, points[outlier]).exceeds(@size(points), under)
  }
}

spec fn Circle.has_larger_group(self, points: [Point], outlier: Int, count: Int) -> Bool {
  require 0 <= outlier < points.size, every i in @support { i < points.size }
  require count <= @support.size

  any k in 0..count { @is_outgrown_at(points, outlier, k, k) }
}

proof fn triangle_compares(circle: Circle, triangle: Circle, points: [Point], sides: Sides) {
  require sides.is_acute(), triangle.scale() == sides.whole()
  require triangle.size(points) == sides.product() * sides.whole()
  claim every diameter: i128 {
    if sides.fits_if_acute(diameter) { triangle.fits(points, diameter) }
  } by {
    mul_monotonic(4 * sides.product(), diameter * diameter * sides.whole(), sides.whole())
  }

  claim if sides.exceeds(circle.size(points), circle.scale() * circle.scale()) {
    circle.size(points) * (triangle.scale() * triangle.scale())
      < triangle.size(points) * (circle.scale() * circle.scale())
  }
}

proof fn some_group_is_larger(circle: Circle, points: [Point], outlier: Size) {
  require circle.is_smallest(points), outlier < points.size
  require raw_gap_squared(points[outlier], circle.center) > circle.size(points)
  claim circle.has_larger_group(points, outlier, circle.support.size)

  center = circle.center
  out = points[outlier]
  a = points[circle.support[0]]
  last = circle.support.size - 1
  c = points[circle.support[last]]
  if last < 2 {
    outgrows_halfway(a, c, out, center)
  } else {
    b = points[circle.support[1]]
    some_side_surrounds(a, b, c, out, center)
    if surrounds(a, b, out, center) { outgrows_inside(a, b, out, center) }
    if surrounds(b, c, out, center) { outgrows_inside(b, c, out, center) }
    if surrounds(a, c, out, center) { outgrows_inside(a, c, out, center) }
  }
}

// The center is in the triangle, and not on the line through a and b.
spec fn surrounds(a: Point, b: Point, out: Point, center: RawPosition) -> Bool {
  (turn(a, b, center) > 0 and turn(b, out, center) >= 0 and turn(out, a, center) >= 0)
    or (turn(a, b, center) < 0 and turn(b, out, center) <= 0 and turn(out, a, center) <= 0)
}

proof fn some_side_surrounds(a: Point, b: Point, c: Point, out: Point, center: RawPosition) {
  require is_inside(center, a, b, c)
  claim surrounds(a, b, out, center) or surrounds(b, c, out, center) or surrounds(a, c, out, center)

  prove turn(b, c, center) * turn(a, out, center)
      + turn(c, a, center) * turn(b, out, center)
      + turn(a, b, center) * turn(c, out, center)
    == 0
  prove not (turn(a, out, center) > 0 and turn(b, out, center) > 0 and turn(c, out, center) > 0)
}

// The outlier needs a larger circle with a, b or both, than the one through them about this center.
spec fn outgrows(a: Point, b: Point, out: Point, center: RawPosition) -> Bool {
  size = raw_gap_squared(a, center)
  under = center.denominator.value() * center.denominator.value()
  pair_exceeds(squared_gap(a, out), size, under)
    or pair_exceeds(squared_gap(b, out), size, under)
    or sides_of(a, b, out).exceeds(size, under)
}

proof fn outgrows_inside(a: Point, b: Point, out: Point, center: RawPosition) {
  require surrounds(a, b, out, center)
  require raw_gap_squared(a, center) == raw_gap_squared(b, center)
  require raw_gap_squared(a, center) < raw_gap_squared(out, center)
  claim outgrows(a, b, out, center)

  way = turn(a, b, center).sign()
  p = way * turn(b, out, center)
  q = way * turn(out, a, center)
  r = way * turn(a, b, center)
  prove p * raw_x_gap(a, center) + q * raw_x_gap(b, center) + r * raw_x_gap(out, center) == 0
  prove p * raw_y_gap(a, center) + q * raw_y_gap(b, center) + r * raw_y_gap(out, center) == 0
  prove (p + q + r) * r * (raw_gap_squared(out, center) - raw_gap_squared(a, center)) > 0
  outgrows_by_shares(a, b, out, center, p, q, r)
}

// Here the center is on a side, so this gives the outlier a very small share.
proof fn outgrows_halfway(a: Point, b: Point, out: Point, center: RawPosition) {
  require is_halfway(center, a, b), raw_gap_squared(a, center) < raw_gap_squared(out, center)
  claim outgrows(a, b, out, center)

  far = raw_gap_squared(out, center)
  prove (2 * far + 1) * (far - raw_gap_squared(a, center)) > far
  outgrows_by_shares(a, b, out, center, far, far, 1)
}

proof fn outgrows_by_shares(
  a: Point,
  b: Point,
  out: Point,
  center: RawPosition,
  p: Int,
  q: Int,
  r: Int,
) {
  spec size = raw_gap_squared(a, center)
  spec x = p * raw_x_gap(a, center) + q * raw_x_gap(b, center) + r * raw_x_gap(out, center)
  spec y = p * raw_y_gap(a, center) + q * raw_y_gap(b, center) + r * raw_y_gap(out, center)

  require p >= 0, q >= 0, r > 0, raw_gap_squared(b, center) == size
  require (p + q + r) * r * (raw_gap_squared(out, center) - size) > x * x + y * y

  claim outgrows(a, b, out, center)

  under = center.denominator.value() * center.denominator.value()
  sides = sides_of(a, b, out)
  spread_about(a, b, out, p, q, r, center)
  spread_about(a, b, out, 1, 1, 0, center)
  spread_needs_a_circle(sides, p, q, r, size, under)
}

// The variance of the corners, weighted by p, q and r, times the square of p + q + r.
pub spec fn Sides.spread(self, p: Int, q: Int, r: Int) -> Int {
  p * q * @c + q * r * @a + r * p * @b
}

// A variance is the mean squared distance from any center, less that of the mean itself.
pub proof fn spread_about(
  a: Point,
  b: Point,
  c: Point,
  p: Int,
  q: Int,
  r: Int,
  center: RawPosition,
) {
  spec x = p * raw_x_gap(a, center) + q * raw_x_gap(b, center) + r * raw_x_gap(c, center)
  spec y = p * raw_y_gap(a, center) + q * raw_y_gap(b, center) + r * raw_y_gap(c, center)
  claim sides_of(a, b, c).spread(p, q, r) * (
    center.denominator.value() * center.denominator.value()
  )
      + x * x
      + y * y
    == (p + q + r) * (
      p * raw_gap_squared(a, center) + q * raw_gap_squared(b, center)
        + r * raw_gap_squared(c, center)
    )
}

proof fn spread_needs_a_circle(sides: Sides, p: Int, q: Int, r: Int, size: Int, under: Int) {
  require p >= 0, q >= 0, r > 0, under > 0, size >= 0, sides.a >= 0, sides.b >= 0, sides.c >= 0
  require sides.spread(p, q, r) * under > (p + q + r) * (p + q + r) * size
  claim pair_exceeds(sides.a, size, under)
    or pair_exceeds(sides.b, size, under)
    or pair_exceeds(sides.c, size, under)
    or sides.exceeds(size, under)

  all = (p + q + r) * (p + q + r)
  spread = sides.spread(p, q, r)
  prove all > 0
  if sides.a >= sides.b + sides.c {
    // The smallest circle around an obtuse triangle is that of its longest side.
    spread_if_obtuse(sides, p, q, r)
    at_least_as_large(spread, all, sides.a, 4, size, under)
  } else if sides.b >= sides.c + sides.a {
    spread_if_obtuse(Sides { a: sides.b, b: sides.c, c: sides.a }, q, r, p)
    at_least_as_large(spread, all, sides.b, 4, size, under)
  } else if sides.c >= sides.a + sides.b {
    spread_if_obtuse(Sides { a: sides.c, b: sides.a, c: sides.b }, r, p, q)
    at_least_as_large(spread, all, sides.c, 4, size, under)
  } else {
    spread_if_acute(sides, p, q, r)

    // Around an acute one, it's the circle through all three corners.
    at_least_as_large(spread, all, sides.product(), sides.whole(), size, under)
  }
}

// If a / under_a is at most b / under_b, then b / under_b exceeds whatever it does.
proof fn at_least_as_large(a: Int, under_a: Int, b: Int, under_b: Int, c: Int, under_c: Int) {
  require under_a > 0, under_b > 0, under_c > 0
  require a * under_b <= b * under_a, a * under_c > under_a * c
  claim b * under_c > c * under_b
}

proof fn spread_if_obtuse(sides: Sides, p: Int, q: Int, r: Int) {
  require p >= 0, q >= 0, r >= 0, sides.b >= 0, sides.c >= 0, sides.a >= sides.b + sides.c
  claim sides.spread(p, q, r) * 4 <= sides.a * ((p + q + r) * (p + q + r))

  mul_nonnegative(sides.b, (q - r + p) * (q - r + p))
  mul_nonnegative(sides.c, (q - r - p) * (q - r - p))
}

// What's lost is the squared distance of the mean from the center, along and across the side c.
proof fn spread_if_acute(sides: Sides, p: Int, q: Int, r: Int) {
  require sides.c > 0, sides.whole() > 0
  claim sides.spread(p, q, r) * sides.whole() <= sides.product() * ((p + q + r) * (p + q + r))

  Sides { a, b, c } = sides
  all = p + q + r
  bend = a + b - c
  along = (q - p) * c + r * (b - a)
  loses_two_squares(a * b, c, sides.whole(), sides.spread(p, q, r), all, r, bend, along)
}

proof fn loses_two_squares(
  ab: Int,
  c: Int,
  whole: Int,
  spread: Int,
  all: Int,
  r: Int,
  bend: Int,
  along: Int,
) {
  require c > 0, whole > 0, bend * bend + whole == 4 * ab
  require along * along + 4 * c * spread
    == all * all * c * c + 2 * r * all * c * bend - r * r * whole
  claim spread * whole <= ab * c * (all * all)

  lost = ab * c * (all * all) - spread * whole
  prove (bend * bend + whole) * (all * all * c * c) == 4 * ab * (all * all * c * c)
  prove whole * (along * along + 4 * c * spread)
    == whole * (all * all * c * c + 2 * r * all * c * bend - r * r * whole)

  // What's lost is a sum of two squares, so it isn't negative.
  across = r * whole - all * c * bend
  prove 4 * c * lost == whole * (along * along) + across * across
  prove c * lost >= 0
}
