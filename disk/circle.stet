// The smallest circle around a few points, and how it grows to take in one more.

part proofs/circle, proofs/growth

import big { Integer }
import ../position { Position }
import ../window { Point, square_is_limited }

// The smallest circle around one, two or three points, which are all on its border.
pub data Circle { support: List<Size>, center: RawPosition }

// Unlike a `Position`, this needn't be in its lowest terms. The proofs rely on its denominator.
pub data RawPosition { x_numerator: Integer, y_numerator: Integer, denominator: Integer }
  where denominator.sign() > 0

pub fn RawPosition.of(position: Position) -> RawPosition {
  Position { x_numerator, y_numerator, denominator } = position
  RawPosition { x_numerator, y_numerator, denominator }
}

pub fn RawPosition.reduced(self) -> Position { Position(@x_numerator, @y_numerator, @denominator) }

pub fn Circle.at_point(points: [Point], a: Size) -> Circle {
  require a < points.size
  claim result.support == [a] and result.is_smallest(points) and result.size(points) == 0

  center = RawPosition {
    x_numerator: Integer.from_int(points[a].x),
    y_numerator: Integer.from_int(points[a].y),
    denominator: Integer.from_int(1),
  }

  Circle { support: [a], center }
}

fn Circle.around_pair(points: [Point], a: Size, b: Size) -> Circle {
  require a < points.size, b < points.size
  claim result.support == [a, b] and result.is_smallest(points)
  claim result.size(points) == squared_gap(points[a], points[b]) and result.scale() == 2

  center = RawPosition {
    x_numerator: Integer.from_i128(i128(points[a].x) + points[b].x),
    y_numerator: Integer.from_i128(i128(points[a].y) + points[b].y),
    denominator: Integer.from_int(2),
  }

  Circle { support: [a, b], center }
}

// Returns none unless the triangle is acute, since its smallest circle then rests on two corners.
fn Circle.around_triangle(points: [Point], a: Size, b: Size, c: Size) -> Circle? {
  require a < points.size, b < points.size, c < points.size
  spec sides = sides_of(points[a], points[b], points[c])
  claim (result is not none) == sides.is_acute()
  claim if result is some(circle) {
    circle.support == [a, b, c]
      and circle.is_smallest(points)
      and circle.scale() == sides.whole()
      and circle.size(points) == sides.product() * sides.whole()
  }

  (p, q, r) = try acute_shares(points[a], points[b], points[c])
  center = RawPosition {
    x_numerator: p.mul_int(points[a].x).add(q.mul_int(points[b].x)).add(r.mul_int(points[c].x)),
    y_numerator: p.mul_int(points[a].y).add(q.mul_int(points[b].y)).add(r.mul_int(points[c].y)),
    denominator: p.add(q).add(r),
  }

  proof shares_give_the_center(points[a], points[b], points[c], center)
  Circle { support: [a, b, c], center }
}

// Returns the smallest circle around the support and a point outside the circle. That's the largest
// of the smallest circles around the outlier and one or two of the others.
pub fn Circle.grown(self, points: [Point], outlier: Size) -> Circle {
  proved require @is_smallest(points), outlier < points.size
  proved require raw_gap_squared(points[outlier], @center) > @size(points)
  claim result.is_smallest(points) and result.rank(points) > @rank(points)
  claim every i in result.support { i == outlier or @support.has(i) }
  claim every diameter: i128 {
    if groups_fit(points, @support, outlier, diameter) { result.fits(points, diameter) }
  }

  var largest = Circle.at_point(points, outlier)
  for k, b in @support {
    invariant largest.is_made_from(points, @support, outlier)
    invariant largest.rank(points) > @rank(points) or not @has_larger_group(points, outlier, k)

    pair = Circle.around_pair(points, b, outlier)
    proof larger_ranks_higher(self, pair, points)
    largest = larger(largest, pair, points)
    for j, a in @support[..k] {
      invariant largest.is_made_from(points, @support, outlier)
      invariant largest.rank(points) > @rank(points)
        or not (@has_larger_group(points, outlier, k) or @is_outgrown_at(points, outlier, k, j))

      triangle = Circle.around_triangle(points, a, b, outlier) else continue
      proof larger_ranks_higher(self, triangle, points)
      proof triangle_compares(
        self,
        triangle,
        points,
        sides_of(points[a], points[b], points[outlier]),
      )
      largest = larger(largest, triangle, points)
    }
  }

  proof some_group_is_larger(self, points, outlier)
  largest
}

// Returns the larger of two circles, or the second if they're the same size.
fn larger(a: Circle, b: Circle, points: [Point]) -> Circle {
  proved require a.is_smallest(points), b.is_smallest(points)
  claim result == a or result == b
  claim result.rank(points) == max(a.rank(points), b.rank(points))

  proof larger_ranks_higher(b, a, points)
  (scale_a, scale_b) = (a.center.denominator, b.center.denominator)
  size_a = raw_distance_squared(points[a.support[0]], a.center).mul(scale_b.mul(scale_b))
  size_b = raw_distance_squared(points[b.support[0]], b.center).mul(scale_a.mul(scale_a))
  if size_a.compare(size_b) > 0 { a } else { b }
}

// Returns the barycentric coordinates of the center of the circle through three points, if their
// triangle is acute.
pub fn acute_shares(a: Point, b: Point, c: Point) -> (Integer, Integer, Integer)? {
  spec sides = sides_of(a, b, c)
  claim (result is not none) == sides.is_acute()
  claim if result is some((p, q, r)) { sides.has_shares(p.value(), q.value(), r.value()) }

  (try corner_share(a, b, c), try corner_share(b, c, a), try corner_share(c, a, b))
}

fn corner_share(corner: Point, a: Point, b: Point) -> Integer? {
  spec exact = share_of(squared_gap(a, b), squared_gap(corner, a), squared_gap(b, corner))
  claim if result is some(share) { share.value() == exact and exact > 0 } else { exact <= 0 }

  opposite = distance_squared(a, b)
  share = opposite.mul(distance_squared(corner, a).add(distance_squared(b, corner)).sub(opposite))
  if share.sign() > 0 { share } else { none }
}

pub fn distance_squared(a: Point, b: Point) -> Integer {
  claim result.value() == squared_gap(a, b)

  x = Integer.from_i128(i128(a.x) - b.x)
  y = Integer.from_i128(i128(a.y) - b.y)
  x.mul(x).add(y.mul(y))
}

// Returns the square of the distance times the square of the center's denominator.
pub fn raw_distance_squared(point: Point, from: RawPosition) -> Integer {
  claim result.value() == raw_gap_squared(point, from)

  x = from.denominator.mul_int(point.x).sub(from.x_numerator)
  y = from.denominator.mul_int(point.y).sub(from.y_numerator)
  x.mul(x).add(y.mul(y))
}
