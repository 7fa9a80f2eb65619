// A slow, plain answer for disks on whole numbers, which shares no code with the package.

import catchment { Bounds, Point }

// Returns the greatest total of any allowed placement, or none if there is no such placement. It
// tries every center near a point, and so the diameter has to be small.
pub fn best_total(points: [Point], diameter: Int, bounds: Bounds?) -> i128? {
  // If some center in the bounds covers nothing, then so does their corner or one beside a disk.
  reach = diameter / 2 + 1
  var centers = Set<(i128, i128)>()
  centers.add(match bounds {
    some(inside) =>
      (i128(inside.min_x) + (diameter + 1) / 2, i128(inside.min_y) + (diameter + 1) / 2)
    none => (i128(1) << 70, 0)
  })

  for point in points {
    for x in -reach..=reach {
      for y in -reach..=reach { centers.add((i128(point.x) + x, i128(point.y) + y)) }
    }
  }

  allowed = centers.keys().filter(((x, y)) => is_inside(x, y, diameter, bounds))
  allowed.filter_map(((x, y)) => total_at(points, x, y, diameter)).max()
}

fn is_inside(x: i128, y: i128, diameter: Int, bounds: Bounds?) -> Bool {
  Bounds { min_x, min_y, max_x, max_y } = bounds else return true
  [x - min_x, max_x - x, y - min_y, max_y - y].all(gap => 2 * gap >= diameter)
}

fn total_at(points: [Point], x: i128, y: i128, diameter: Int) -> i128? {
  var total: i128 = 0
  for point in points {
    (gap_x, gap_y) = ((x - point.x).abs(), (y - point.y).abs())
    is_covered =
      max(gap_x, gap_y) <= diameter and 4 * (gap_x * gap_x + gap_y * gap_y) <= diameter * diameter
    if is_covered { total += point.weight } else if point.is_required { return none }
  }

  total
}
