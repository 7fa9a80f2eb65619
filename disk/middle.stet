// Finds the center of the smallest circle around some points.

part proofs/middle

import ../position { Position }
import ../window { Point }
import ./circle {
  Circle, Sides, fineness, groups_fit, rank_is_limited, raw_distance_squared, raw_gap_squared,
  sides_of, squared_gap,
}

// The circle grows to take in the farthest point, until none is outside.
pub fn middle_of(points: [Point]) -> Position {
  require not points.is_empty()

  var circle = Circle.at_point(points, 0)
  while farthest_outside(points, circle) is some(outlier) {
    // Each circle is larger than the last, and there's a limit to their size.
    invariant circle.is_smallest(points) and circle.fits(points, widest())
    invariant circle.rank(points) <= widest() * widest() * fineness() by {
      rank_is_limited(circle, points, widest())
    }

    decreases widest() * widest() * fineness() - circle.rank(points)

    proof any_group_fits(points, circle.support, outlier)
    circle = circle.grown(points, outlier)
  }

  circle.center.reduced()
}

fn farthest_outside(points: [Point], circle: Circle) -> Size? {
  proved require circle.is_smallest(points)
  claim if result is some(i) {
    i < points.size and raw_gap_squared(points[i], circle.center) > circle.size(points)
  }

  var farthest: Size? = none
  var greatest = raw_distance_squared(points[circle.support[0]], circle.center)
  for i, point in points {
    invariant greatest.value() >= circle.size(points)

    distance = raw_distance_squared(point, circle.center)
    if distance.compare(greatest) > 0 { (farthest, greatest) = (i, distance) }
  }

  farthest
}
