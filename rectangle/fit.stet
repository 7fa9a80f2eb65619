// Decides whether a rectangle can cover all of the required points, and obey the limits.

import ../limits { Limits }
import ../refusal { Refusal, is_required }
import ../window { Length, Point }

// No two required points span more than the width or the height.
pub spec fn fits(points: [Point], width: Int, height: Int) -> Bool {
  every a in points {
    every b in points {
      if a.is_required and b.is_required { b.x - a.x <= width and b.y - a.y <= height }
    }
  }
}

pub spec fn has_room(width: Int, height: Int, limits: Limits) -> Bool {
  bounds = limits.bounds else return true
  bounds.max_x - bounds.min_x >= width and bounds.max_y - bounds.min_y >= height
}

pub spec fn is_in_bounds(points: [Point], limits: Limits) -> Bool {
  bounds = limits.bounds else return true
  every point in points { bounds.has(point.x, point.y) or not point.is_required }
}

// Returns the first reason why there is no placement, or none if there is one.
pub fn refusal(
  points: [Point],
  width: Length,
  height: Length,
  limits: Limits = Limits {},
) -> Refusal? {
  claim if result is some(reason) { reason.is_true_of_rectangle(points, width, height, limits) }
  claim (result is none)
    == (has_room(width, height, limits)
      and fits(points, width, height)
      and is_in_bounds(points, limits))

  claim (result is some(:no_room)) == not has_room(width, height, limits)
  claim if result is some(:beyond_limits(_)) { fits(points, width, height) }

  if limits.bounds is some(bounds) and not bounds.can_hold(width, height) { return :no_room }

  if too_far_apart(points, point => point.x, width) is some((left, right)) {
    return :too_wide(left, right)
  }

  if too_far_apart(points, point => point.y, height) is some((low, high)) {
    return :too_tall(low, high)
  }

  // A rectangle that's pushed back into the bounds only loses the points that are outside them.
  bounds = try limits.bounds
  outside = try points.find_where(point => point.is_required and not bounds.has(point.x, point.y))
  :beyond_limits([outside])
}

// Returns the two outermost required points along an axis, if they span more than the length.
fn too_far_apart(points: [Point], along: pure fn(Point) -> Int, length: Length) -> (Size, Size)? {
  (least, greatest) = try outermost_required(points, along)
  span = i128(along(points[greatest])) - along(points[least])
  if span > length { (least, greatest) } else { none }
}

// Returns the indexes of the least and the greatest required points along an axis.
pub fn outermost_required(points: [Point], along: pure fn(Point) -> Int) -> (Size, Size)? {
  claim if result is some((a, b)) { is_required(points, a) and is_required(points, b) }
  claim every point in points {
    if point.is_required {
      result is some((a, b)) and along(points[a]) <= along(point) <= along(points[b])
    }
  }

  first = try points.find_where(point => point.is_required)
  var least: Size = first, greatest: Size = first
  for i, point in points {
    if not point.is_required { continue }
    if along(point) < along(points[least]) { least = i }
    if along(point) > along(points[greatest]) { greatest = i }
  }

  (least, greatest)
}
