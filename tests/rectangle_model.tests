// A slow, plain answer for rectangles, which shares no code with the package.

import catchment { Limits, Point }

// Returns the greatest total of any allowed placement, or none if there is no such placement.
pub fn best_total(points: [Point], width: Int, height: Int, limits: Limits = Limits {}) -> i128? {
  var totals = List<i128>(), xs = points.map(point => point.x), ys = points.map(point => point.y)
  if limits.bounds is some(bounds) {
    xs.extend([bounds.min_x, bounds.max_x])
    ys.extend([bounds.min_y, bounds.max_y])
  }

  bottoms = edges_to_try(ys, height)
  for left in edges_to_try(xs, width) {
    for bottom in bottoms {
      if not obeys(limits, left, bottom, width, height) { continue }
      if total_at(points, left, bottom, width, height) is some(total) { totals.push(total) }
    }
  }

  totals.max()
}

// Returns, in thirds, each position at which either edge is on a point, just beside it or a whole
// step from it.
fn edges_to_try(coordinates: [Int], length: Int) -> List<i128> {
  var edges = Set.of([i128(0)])
  for coordinate in coordinates {
    for nudge in [-3, -1, 0, 1, 3] {
      edges.add(3 * i128(coordinate) + nudge)
      edges.add(3 * (i128(coordinate) - length) + nudge)
    }
  }

  edges.keys()
}

// The corner is in thirds.
fn obeys(limits: Limits, left: i128, bottom: i128, width: Int, height: Int) -> Bool {
  if limits.on_whole_numbers and (left % 3 != 0 or bottom % 3 != 0) { return false }
  bounds = limits.bounds else return true
  left >= 3 * i128(bounds.min_x)
    and bottom >= 3 * i128(bounds.min_y)
    and left + 3 * i128(width) <= 3 * i128(bounds.max_x)
    and bottom + 3 * i128(height) <= 3 * i128(bounds.max_y)
}

fn total_at(points: [Point], left: i128, bottom: i128, width: Int, height: Int) -> i128? {
  var total: i128 = 0
  for point in points {
    is_covered = left <= 3 * i128(point.x) <= left + 3 * i128(width)
      and bottom <= 3 * i128(point.y) <= bottom + 3 * i128(height)
    if is_covered { total += point.weight } else if point.is_required { return none }
  }

  total
}
