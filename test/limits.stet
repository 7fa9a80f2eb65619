// Runs everyday sizes under limits through the built package: 100,000 points in a picture of 4,000
// by 3,000, and a window 1,000 across.

import catchment { Bounds, Limits, Point, place_disk, place_rectangle }
import ./helpers { confirm, crowd }

const count = 100_000
const width = 4_000
const height = 3_000
const radius = 500
const picture = Bounds { min_x: 0, min_y: 0, max_x: width, max_y: height }

// Totals every whole center that keeps the window in the picture. The window reaches `reaches[k]`
// up and down, k columns from its center.
fn best_of_all_pixels(points: [Point], reaches: [Int]) -> Int {
  by_column = points.sorted_by(point => point.x)
  var totals = List<Int>()
  for x in radius..=width - radius {
    var changes = List.filled(height + 2, 0)
    start = by_column.partition_point(point => point.x < x - radius)
    for point in by_column[start..by_column.partition_point(point => point.x <= x + radius)] {
      reach = reaches[(point.x - x).abs()]
      changes[max(point.y - reach, 0)] += point.weight
      changes[min(point.y + reach, height) + 1] -= point.weight
    }

    for y in 1..changes.size { changes[y] += changes[y - 1] }
    totals.push(changes[radius..=height - radius].max() else panic("there is room"))
  }

  totals.max() else panic("there is room")
}

fn confirm_crowd(name: Str, points: [Point]) {
  size = 2 * radius
  all_limits = [
    Limits { bounds: picture, on_whole_numbers: true },
    Limits { bounds: picture },
    Limits { on_whole_numbers: true },
  ]

  // Neither limit alone can do worse than both.
  crops = all_limits.map(limits => place_rectangle(points, size, size, limits).total)
  flat = List.filled(radius + 1, radius)
  confirm(
    "a crop of {name}",
    crops[0] == best_of_all_pixels(points, flat) and crops.min() == crops[0],
  )

  disks = all_limits.map(limits => place_disk(points, size, limits).total)
  round = List.filled_by(radius + 1, k => (radius * radius - k * k).isqrt())
  confirm(
    "a disk on {name}",
    disks[0] == best_of_all_pixels(points, round) and disks.min() == disks[0],
  )

  // This swaps the walls about, and floats can't hold its coordinates.
  scale = 1_000_000_000_039
  least = Int.min_value()
  moved = points.map(point => Point { ..point, x: least + scale * point.y, y: -scale * point.x })
  bounds = Bounds { min_x: least, min_y: -scale * width, max_x: least + scale * height, max_y: 0 }
  confirm(
    "a moved disk on {name}",
    place_disk(moved, scale * size, Limits { bounds }).total == disks[1],
  )
}

fn main() {
  confirm_crowd("gains and penalties", crowd(count, picture, (-10, 10)))
  confirm_crowd("penalties", crowd(count, picture, (-3, -1)))

  prize = Point { x: 0, y: 1_500, weight: 1 << 40 }
  confirm_crowd("a prize at the edge", crowd(count, picture, (1, 1)) + [prize])
}
