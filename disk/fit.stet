// Decides whether a disk can cover all of the required points.
//
// If it can't, then some two or three of them already don't fit. They're found by growing a circle
// that rests on at most three points, until it's too large or its center serves for all of them.

part proofs/fit

import big { Integer }
import ../limits { Limits }
import ../position { Position, origin }
import ../refusal { Refusal, is_required, no_disk_covers }
import ../window { Disk, Length, Point, is_allowed_center, is_in_disk, x_gap, y_gap }
import ./circle {
  RawPosition, Circle, Sides, acute_shares, distance_squared, fineness, groups_fit, rank_is_limited,
  raw_distance_squared, raw_gap_squared, raw_x_gap, raw_y_gap, sides_of, spread_about, squared_gap,
}

// Some center covers all of the required points.
pub spec fn fits(points: [Point], diameter: Int) -> Bool {
  any center: Position { is_allowed_center(points, center, diameter) }
}

// Returns the reason why the required points don't fit, or none if they do.
pub fn refusal(points: [Point], diameter: Length) -> Refusal? {
  claim if result is some(reason) { reason.is_true_of_disk(points, diameter, Limits {}) }
  claim if result is none { fits(points, diameter) }
  claim never panics except ["deep recursion"]
  claim terminates

  proof fits_if_none_is_required(points, diameter)
  first = try points.find_where(point => point.is_required)
  var circle = Circle.at_point(points, first)
  loop {
    invariant circle.is_smallest(points) and circle.fits(points, diameter)
    invariant every i in circle.support { is_required(points, i) }
    invariant circle.rank(points) <= diameter * diameter * fineness() by {
      rank_is_limited(circle, points, diameter)
    }

    decreases diameter * diameter * fineness() - circle.rank(points)

    // In its lowest terms, a center seldom needs big integers.
    disk = Disk { center: circle.center.reduced(), diameter }
    outlier = farthest_outside(points, disk) else return none

    if conflict(points, circle.support, outlier, diameter) is some(reason) { return reason }
    proof terms_do_not_matter(points[outlier], disk.center, circle.center, diameter)
    circle = circle.grown(points, outlier)
  }
}

// Returns the required point that the disk misses by most, if it misses any.
fn farthest_outside(points: [Point], disk: Disk) -> Size? {
  claim if result is some(i) {
    is_required(points, i) and not is_in_disk(points[i], disk.center, disk.diameter)
  }

  claim if result is none { is_allowed_center(points, disk.center, disk.diameter) }

  center = RawPosition.of(disk.center)
  var farthest: Size? = none, greatest = Integer.from_int(0)
  for i, point in points {
    invariant if farthest is none {
      greatest.value() == 0 and is_allowed_center(points[..i], disk.center, disk.diameter)
    }

    if not point.is_required or disk.covers(point) { continue }
    distance = raw_distance_squared(point, center)
    if distance.compare(greatest) > 0 { (farthest, greatest) = (i, distance) }
  }

  farthest
}

// Returns the outlier and one or two points of the support, if some such group doesn't fit.
fn conflict(points: [Point], support: [Size], outlier: Size, diameter: Length) -> Refusal? {
  proved require is_required(points, outlier), every i in support { is_required(points, i) }
  claim if result is some(reason) { reason.is_true_of_disk(points, diameter, Limits {}) }
  claim if result is none { groups_fit(points, support, outlier, diameter) }

  for a in support {
    if is_pair_too_large(points[a], points[outlier], diameter) { return :too_far_apart(a, outlier) }
  }

  for k, b in support {
    for a in support[..k] {
      if is_triangle_too_large(points[a], points[b], points[outlier], diameter) {
        return :too_spread_out(a, b, outlier)
      }
    }
  }

  none
}

fn is_pair_too_large(a: Point, b: Point, diameter: Length) -> Bool {
  claim if result { no_disk_covers(a, b, b, diameter) }
  claim result == (squared_gap(a, b) > diameter * diameter)

  proof too_spread_to_cover(a, b, b, 1, 1, 0, diameter)
  distance_squared(a, b).compare(Integer.from_int(diameter).mul_int(diameter)) > 0
}

// Whether the triangle is acute, and the circle through its corners is larger than the disk.
fn is_triangle_too_large(a: Point, b: Point, c: Point, diameter: Length) -> Bool {
  claim if result { no_disk_covers(a, b, c, diameter) }
  claim result or sides_of(a, b, c).fits_if_acute(diameter)

  (share_a, share_b, share_c) = acute_shares(a, b, c) else return false
  whole = share_a.add(share_b).add(share_c)

  // This is the square of the circle's radius times the square of `whole`.
  spread = share_a
    .mul(share_b)
    .mul(distance_squared(a, b))
    .add(share_b.mul(share_c).mul(distance_squared(b, c)))
    .add(share_c.mul(share_a).mul(distance_squared(c, a)))
  prove spread.value()
    == sides_of(a, b, c).spread(share_a.value(), share_b.value(), share_c.value())
  proof too_spread_to_cover(a, b, c, share_a.value(), share_b.value(), share_c.value(), diameter)
  proof spread_of_center(
    sides_of(a, b, c),
    share_a.value(),
    share_b.value(),
    share_c.value(),
    diameter,
  )
  across = whole.mul_int(diameter)
  prove across.value() == (share_a.value() + share_b.value() + share_c.value()) * diameter
  spread.mul_int(4).compare(across.mul(across)) > 0
}
