// What centering means for either shape.

import ./window { Point }

// Returns the covered points that are required or have a positive weight. They're all marked as
// required, so that the code that keeps required points in a window can keep these.
pub fn subjects_of(points: [Point], covered: [Size]) -> List<Point> {
  covered
    .map(i => points[i])
    .filter(point => point.is_required or point.weight > 0)
    .map(point => Point { ..point, is_required: true })
}
