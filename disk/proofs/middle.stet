// Why a circle can't grow forever.

part of middle

// A disk this wide could cover any points at all.
spec fn widest() -> Int { 1 << 66 }

proof fn any_group_fits(points: [Point], support: [Size], outlier: Size) {
  require outlier < points.size, every i in support { i < points.size }
  claim groups_fit(points, support, outlier, widest())

  prove every a in points {
    every b in points { squared_gap(a, b) <= 1 << 130 }
  }

  prove every a in points {
    every b in points { sides_of(a, b, points[outlier]).fits_if_acute(widest()) }
  } by {
    short_sides_fit(sides_of(a, b, points[outlier]))
  }
}

// An acute triangle's circle is less than twice as wide as its longest side.
proof fn short_sides_fit(sides: Sides) {
  require 0 <= sides.a <= 1 << 130, 0 <= sides.b <= 1 << 130, 0 <= sides.c <= 1 << 130
  claim sides.fits_if_acute(widest())

  Sides { a, b, c } = sides
  if sides.is_acute() {
    if a >= b and a >= c {
      longest_side_limits(a, b, c, sides.whole())
    } else if b >= c {
      longest_side_limits(b, c, a, sides.whole())
    } else {
      longest_side_limits(c, a, b, sides.whole())
    }
  }
}

proof fn longest_side_limits(a: Int, b: Int, c: Int, whole: Int) {
  require 0 <= b <= a, 0 <= c <= a, a <= b + c, a <= 1 << 130
  require whole == 4 * b * c - (b + c - a) * (b + c - a)
  claim a * b * c <= (1 << 130) * whole
}
