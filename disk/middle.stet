// Finds the center of the smallest circle around some points.

import ../position { Position }
import ../window { Point }
import ./circle { Circle, scaled_distance_squared }

// The circle grows to take in the farthest point, until none is outside.
pub fn middle_of(points: [Point]) -> Position {
  require not points.is_empty()

  var circle = Circle.at_point(points, 0)
  while farthest_outside(points, circle) is some(outlier) { circle = circle.grown(points, outlier) }

  Position { x_numerator, y_numerator, denominator } = circle.center
  Position(x_numerator, y_numerator, denominator)
}

fn farthest_outside(points: [Point], circle: Circle) -> Size? {
  var farthest: Size? = none
  var greatest = scaled_distance_squared(points[circle.support[0]], circle.center)
  for i, point in points {
    distance = scaled_distance_squared(point, circle.center)
    if distance.compare(greatest) > 0 { (farthest, greatest) = (i, distance) }
  }

  farthest
}
