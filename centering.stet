// What centering means for either shape.

import ./window { Point }

// Returns the covered points that are required or have a positive weight. They're all marked as
// required, so that the code that keeps required points in a window can keep these.
pub fn subjects_of(points: [Point], covered: [Size]) -> List<Point> {
  covered
    .map(i => points[i])
    .filter(point => point.is_required or point.weight > 0)
    .map(point => Point { ..point, is_required: true })
}

// Returns the penalties that aren't covered. A window that keeps its subjects and stays clear of
// these can't lose weight by moving.
pub fn dodged_penalties(points: [Point], covered: [Size]) -> List<Point> {
  var is_covered = List.filled(points.size, false)
  for i in covered { is_covered[i] = true }

  var dodged = List<Point>()
  for i, point in points {
    if point.weight < 0 and not is_covered[i] { dodged.push(point) }
  }

  dodged
}
