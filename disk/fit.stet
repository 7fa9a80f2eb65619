// Decides whether a disk can cover all of the required points.
//
// If it can't, then some two or three of them already don't fit. They're found by growing a circle
// that rests on at most three points, until it's too large or its center serves for all of them.

part proofs/fit

import big { Integer }
import ../position { Position }
import ../refusal { Refusal, is_required, no_disk_covers }
import ../window { Disk, Length, Point, big_gap, is_in_disk, x_gap, y_gap }

// The smallest circle around a few points, which are all on its border.
type Circle { support: List<Size>, center: Position }

// Returns the reason why the required points don't fit, or none if they do.
pub fn refusal(points: [Point], diameter: Length) -> Refusal? {
  claim if result is some(reason) { reason.is_true_of_disk(points, diameter) }

  first = try points.find_where(point => point.is_required)
  var circle = Circle { support: [first], center: Position.at(points[first].x, points[first].y) }

  // The circle grows in each pass, so no support comes up twice.
  loop {
    outlier = try farthest_outside(points, Disk { center: circle.center, diameter })
    if conflict(points, circle.support, outlier, diameter) is some(reason) { return reason }
    circle = grown(points, circle.support, outlier)
  }
}

// Returns the required point that the disk misses by most, if it misses any.
fn farthest_outside(points: [Point], disk: Disk) -> Size? {
  claim if result is some(i) { is_required(points, i) }

  var farthest: Size? = none, greatest = Integer.from_int(0)
  for i, point in points {
    if not point.is_required or disk.covers(point) { continue }
    distance = scaled_distance_squared(point, disk.center)
    if distance.compare(greatest) > 0 { (farthest, greatest) = (i, distance) }
  }

  farthest
}

// Returns the outlier and one or two points of the support, if some such group doesn't fit.
fn conflict(points: [Point], support: [Size], outlier: Size, diameter: Length) -> Refusal? {
  proved require is_required(points, outlier), every i in support { is_required(points, i) }
  claim if result is some(reason) { reason.is_true_of_disk(points, diameter) }

  for a in support {
    if is_pair_too_large(points[a], points[outlier], diameter) { return :too_far_apart(a, outlier) }
  }

  for k, b in support {
    for a in support[..k] {
      if is_triangle_too_large(points[a], points[b], points[outlier], diameter) {
        return :too_spread_out(a, b, outlier)
      }
    }
  }

  none
}

fn is_pair_too_large(a: Point, b: Point, diameter: Length) -> Bool {
  claim if result { no_disk_covers(a, b, b, diameter) }

  proof too_spread_to_cover(a, b, b, 1, 1, 0, diameter)
  distance_squared(a, b).compare(Integer.from_int(diameter).mul_int(diameter)) > 0
}

// Whether the triangle is acute, and the circle through its corners is larger than the disk.
fn is_triangle_too_large(a: Point, b: Point, c: Point, diameter: Length) -> Bool {
  claim if result { no_disk_covers(a, b, c, diameter) }

  (share_a, share_b, share_c) = acute_shares(a, b, c) else return false
  whole = share_a.add(share_b).add(share_c)

  // This is the square of the circle's radius times the square of `whole`.
  spread = share_a
    .mul(share_b)
    .mul(distance_squared(a, b))
    .add(share_b.mul(share_c).mul(distance_squared(b, c)))
    .add(share_c.mul(share_a).mul(distance_squared(c, a)))
  proof too_spread_to_cover(a, b, c, share_a.value(), share_b.value(), share_c.value(), diameter)
  across = whole.mul_int(diameter)
  spread.mul_int(4).compare(across.mul(across)) > 0
}

// Returns the smallest circle around the support and the outlier. That's the largest of the
// smallest circles around the outlier and one or two of the others.
fn grown(points: [Point], support: [Size], outlier: Size) -> Circle {
  claim every i in result.support { i == outlier or support.has(i) }

  var circles = List<Circle>()
  equal_shares = [Integer.from_int(1), Integer.from_int(1)]
  for k, b in support {
    circles.push(balanced(points, [b, outlier], equal_shares))
    for a in support[..k] {
      (share_a, share_b, share_c) =
        acute_shares(points[a], points[b], points[outlier]) else continue
      circles.push(balanced(points, [a, b, outlier], [share_a, share_b, share_c]))
    }
  }

  circles.sort_with((a, b) => is_smaller(a, b, points[outlier]))
  circles.pop() else panic("a support is never empty")
}

// Returns the circle whose center is the mean of the support, weighted by the shares.
fn balanced(points: [Point], support: [Size], shares: [Integer]) -> Circle {
  claim result.support == support

  var x = Integer.from_int(0), y = Integer.from_int(0), whole = Integer.from_int(0)
  for k, share in shares {
    x = x.add(share.mul_int(points[support[k]].x))
    y = y.add(share.mul_int(points[support[k]].y))
    whole = whole.add(share)
  }

  Circle { support, center: Position(x, y, whole) }
}

// Compares two circles that pass through the same point.
fn is_smaller(a: Circle, b: Circle, on_both: Point) -> Bool {
  size_a = scaled_distance_squared(on_both, a.center).mul(b.center.denominator.pow(2))
  size_b = scaled_distance_squared(on_both, b.center).mul(a.center.denominator.pow(2))
  size_a.compare(size_b) < 0
}

// Returns the barycentric coordinates of the center of the circle through three points, if their
// triangle is acute. Otherwise the smallest circle around them rests on just two.
fn acute_shares(a: Point, b: Point, c: Point) -> (Integer, Integer, Integer)? {
  claim if result is some((p, q, r)) { p.value() > 0 and q.value() > 0 and r.value() > 0 }

  (try corner_share(a, b, c), try corner_share(b, c, a), try corner_share(c, a, b))
}

fn corner_share(corner: Point, a: Point, b: Point) -> Integer? {
  opposite = distance_squared(a, b)
  share = opposite.mul(distance_squared(corner, a).add(distance_squared(corner, b)).sub(opposite))
  if share.sign() > 0 { share } else { none }
}

fn distance_squared(a: Point, b: Point) -> Integer {
  claim result.value() == squared_gap(a, b)

  x = Integer.from_i128(i128(a.x) - b.x)
  y = Integer.from_i128(i128(a.y) - b.y)
  x.mul(x).add(y.mul(y))
}

// Returns the square of the distance times the square of the position's denominator.
fn scaled_distance_squared(point: Point, from: Position) -> Integer {
  (x, y) = big_gap(point, from)
  x.mul(x).add(y.mul(y))
}
