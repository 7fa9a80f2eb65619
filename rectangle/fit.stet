// Decides whether a rectangle can cover all of the required points.

import ../refusal { Refusal, is_required }
import ../window { Length, Point }

// No two required points span more than the width or the height.
pub spec fn fits(points: [Point], width: Int, height: Int) -> Bool {
  every a in points {
    every b in points {
      if a.is_required and b.is_required { b.x - a.x <= width and b.y - a.y <= height }
    }
  }
}

// Returns the reason why the required points don't fit, or none if they do.
pub fn refusal(points: [Point], width: Length, height: Length) -> Refusal? {
  claim if result is some(reason) { reason.is_true_of_rectangle(points, width, height) }
  claim (result is none) == fits(points, width, height)

  if too_far_apart(points, point => point.x, width) is some((left, right)) {
    return :too_wide(left, right)
  }

  (low, high) = try too_far_apart(points, point => point.y, height)
  :too_tall(low, high)
}

// Returns the two outermost required points along an axis, if they span more than the length.
fn too_far_apart(points: [Point], along: pure fn(Point) -> Int, length: Length) -> (Size, Size)? {
  (least, greatest) = try outermost_required(points, along)
  span = i128(along(points[greatest])) - along(points[least])
  if span > length { (least, greatest) } else { none }
}

// Returns the indexes of the least and the greatest required points along an axis.
pub fn outermost_required(points: [Point], along: pure fn(Point) -> Int) -> (Size, Size)? {
  claim if result is some((a, b)) { is_required(points, a) and is_required(points, b) }
  claim every point in points {
    if point.is_required {
      result is some((a, b)) and along(points[a]) <= along(point) <= along(points[b])
    }
  }

  first = try points.find_where(point => point.is_required)
  var least: Size = first, greatest: Size = first
  for i, point in points {
    if not point.is_required { continue }
    if along(point) < along(points[least]) { least = i }
    if along(point) > along(points[greatest]) { greatest = i }
  }

  (least, greatest)
}
