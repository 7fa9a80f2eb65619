// What makes a circle the smallest around its support, and how circles are ranked by size.

part of circle

pub spec fn squared_gap(a: Point, b: Point) -> Int {
  claim result >= 0

  (a.x - b.x) * (a.x - b.x) + (a.y - b.y) * (a.y - b.y)
}

// These three measure from a raw position as window.stet's gaps do from a `Position`.
pub spec fn raw_x_gap(point: Point, from: RawPosition) -> Int {
  point.x * from.denominator.value() - from.x_numerator.value()
}

pub spec fn raw_y_gap(point: Point, from: RawPosition) -> Int {
  point.y * from.denominator.value() - from.y_numerator.value()
}

pub spec fn raw_gap_squared(point: Point, from: RawPosition) -> Int {
  raw_x_gap(point, from) * raw_x_gap(point, from) + raw_y_gap(point, from) * raw_y_gap(point, from)
}

// The squares of the sides that face a triangle's corners a, b and c.
pub spec data Sides { a: Int, b: Int, c: Int }

pub spec fn sides_of(a: Point, b: Point, c: Point) -> Sides {
  Sides { a: squared_gap(b, c), b: squared_gap(c, a), c: squared_gap(a, b) }
}

pub spec fn share_of(opposite: Int, one: Int, other: Int) -> Int {
  opposite * (one + other - opposite)
}

pub spec fn Sides.has_shares(self, p: Int, q: Int, r: Int) -> Bool {
  p == share_of(@a, @c, @b) and q == share_of(@b, @a, @c) and r == share_of(@c, @b, @a)
}

pub spec fn Sides.is_acute(self) -> Bool {
  share_of(@a, @c, @b) > 0 and share_of(@b, @a, @c) > 0 and share_of(@c, @b, @a) > 0
}

// The square of the radius of the circle through the corners is `product` over `whole`.
pub spec fn Sides.product(self) -> Int { @a * @b * @c }

pub spec fn Sides.whole(self) -> Int {
  share_of(@a, @c, @b) + share_of(@b, @a, @c) + share_of(@c, @b, @a)
}

// Unless the triangle is acute, its sides decide whether it fits.
pub spec fn Sides.fits_if_acute(self, diameter: Int) -> Bool {
  not @is_acute() or 4 * @product() <= diameter * diameter * @whole()
}

// The outlier fits in the disk with any one or two points of the support.
pub spec fn groups_fit(points: [Point], support: [Size], outlier: Int, diameter: Int) -> Bool {
  require 0 <= outlier < points.size, every i in support { i < points.size }

  every k, b in support {
    squared_gap(points[b], points[outlier]) <= diameter * diameter and every j in 0..k {
      sides_of(points[support[j]], points[b], points[outlier]).fits_if_acute(diameter)
    }
  }
}

// The square of the radius is `size` over the square of `scale`.
pub spec fn Circle.size(self, points: [Point]) -> Int {
  claim result >= 0

  first = @support.first() else return 0
  point = points.get(first) else return 0
  raw_gap_squared(point, @center)
}

pub spec fn Circle.scale(self) -> Int { @center.denominator.value() }

pub spec fn Circle.fits(self, points: [Point], diameter: Int) -> Bool {
  4 * @size(points) <= (diameter * @scale()) * (diameter * @scale())
}

// The cross product of two points' offsets from a center.
spec fn turn(a: Point, b: Point, center: RawPosition) -> Int {
  raw_x_gap(a, center) * raw_y_gap(b, center) - raw_y_gap(a, center) * raw_x_gap(b, center)
}

spec fn is_halfway(center: RawPosition, a: Point, b: Point) -> Bool {
  raw_x_gap(a, center) + raw_x_gap(b, center) == 0
    and raw_y_gap(a, center) + raw_y_gap(b, center) == 0
}

spec fn is_inside(center: RawPosition, a: Point, b: Point, c: Point) -> Bool {
  (turn(a, b, center) > 0 and turn(b, c, center) > 0 and turn(c, a, center) > 0)
    or (turn(a, b, center) < 0 and turn(b, c, center) < 0 and turn(c, a, center) < 0)
}

// A triangle's scale is 16 times the square of its area, and no area is over 2^128.
spec fn max_scale() -> Int { 1 << 260 }

// The support is on the border, and surrounds the center.
pub spec fn Circle.is_smallest(self, points: [Point]) -> Bool {
  1 <= @support.size <= 3
    and @scale() <= max_scale()
    and (every i in @support { i < points.size })
    and (every i in @support { raw_gap_squared(points[i], @center) == @size(points) })
    and if @support.size == 3 {
      is_inside(@center, points[@support[0]], points[@support[1]], points[@support[2]])
    } else {
      is_halfway(@center, points[@support[0]], points[@support[@support.size - 1]])
    }
}

// The square of the radius as a whole number, in units so fine that no two sizes get the same one.
pub spec fn Circle.rank(self, points: [Point]) -> Int {
  opaque
  @size(points) * fineness() / (@scale() * @scale())
}

pub spec fn fineness() -> Int {
  opaque

  claim result > 0

  (max_scale() * max_scale()) * (max_scale() * max_scale())
}

proof fn larger_ranks_higher(a: Circle, b: Circle, points: [Point]) {
  require a.scale() <= max_scale(), b.scale() <= max_scale()
  claim (a.rank(points) < b.rank(points))
    == (a.size(points) * (b.scale() * b.scale()) < b.size(points) * (a.scale() * a.scale()))

  unfold fineness()
  prove a.scale() * a.scale() <= max_scale() * max_scale()
  fine_units_keep_order(
    a.size(points),
    a.scale() * a.scale(),
    b.size(points),
    b.scale() * b.scale(),
    fineness(),
  )
}

proof fn fine_units_keep_order(a: Int, under_a: Int, b: Int, under_b: Int, units: Int) {
  require a >= 0, b >= 0, under_a > 0, under_b > 0, under_a * under_b <= units
  claim (a * units / under_a < b * units / under_b) == (a * under_b < b * under_a)

  rank_a = a * units / under_a
  rank_b = b * units / under_b
  both = under_a * under_b
  prove rank_a * both <= a * under_b * units <= (rank_a + 1) * both - 1
  prove rank_b * both <= b * under_a * units <= (rank_b + 1) * both - 1
}

pub proof fn rank_is_limited(circle: Circle, points: [Point], diameter: Int) {
  require circle.fits(points, diameter)
  claim circle.rank(points) <= diameter * diameter * fineness()

  mul_monotonic(
    circle.size(points),
    (diameter * circle.scale()) * (diameter * circle.scale()),
    fineness(),
  )
}

proof fn shares_give_the_center(a: Point, b: Point, c: Point, center: RawPosition) {
  spec sides = sides_of(a, b, c)
  spec p = share_of(sides.a, sides.c, sides.b)
  spec q = share_of(sides.b, sides.a, sides.c)
  spec r = share_of(sides.c, sides.b, sides.a)

  require sides.is_acute(), center.denominator.value() == p + q + r
  require center.x_numerator.value() == p * a.x + q * b.x + r * c.x
  require center.y_numerator.value() == p * a.y + q * b.y + r * c.y

  claim raw_gap_squared(a, center) == sides.product() * sides.whole()
  claim raw_gap_squared(b, center) == sides.product() * sides.whole()
  claim raw_gap_squared(c, center) == sides.product() * sides.whole()
  claim is_inside(center, a, b, c) and sides.whole() <= max_scale()

  gap_from_mean(a, b, c, p, q, r, center)
  gap_from_mean(b, c, a, q, r, p, center)
  gap_from_mean(c, a, b, r, p, q, center)
  shares_are_equally_far(sides, p, q, r)
  shares_are_equally_far(Sides { a: sides.b, b: sides.c, c: sides.a }, q, r, p)
  shares_are_equally_far(Sides { a: sides.c, b: sides.a, c: sides.b }, r, p, q)
  prove sides.whole() == 4 * twice_area(a, b, c) * twice_area(a, b, c)
  prove twice_area(a, b, c) == twice_area(b, c, a) and twice_area(a, b, c) == twice_area(c, a, b)
  square_is_limited(twice_area(a, b, c), 1 << 129)
}

spec fn twice_area(a: Point, b: Point, c: Point) -> Int {
  (b.x - a.x) * (c.y - a.y) - (b.y - a.y) * (c.x - a.x)
}

// Where a corner is, seen from the mean of the corners, weighted by p, q and r.
proof fn gap_from_mean(a: Point, b: Point, c: Point, p: Int, q: Int, r: Int, center: RawPosition) {
  require p > 0, q > 0, r > 0, center.denominator.value() == p + q + r
  require center.x_numerator.value() == p * a.x + q * b.x + r * c.x
  require center.y_numerator.value() == p * a.y + q * b.y + r * c.y
  claim raw_gap_squared(a, center)
    == (q + r) * (q * squared_gap(a, b) + r * squared_gap(c, a)) - q * r * squared_gap(b, c)
  claim turn(a, b, center).sign() == twice_area(a, b, c).sign()

  prove turn(a, b, center) == (r * (p + q + r)) * twice_area(a, b, c)
}

proof fn shares_are_equally_far(sides: Sides, p: Int, q: Int, r: Int) {
  require sides.has_shares(p, q, r)
  claim (q + r) * (q * sides.c + r * sides.b) - q * r * sides.a == sides.product() * sides.whole()
}
