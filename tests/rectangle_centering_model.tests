// A slow, plain account of where a rectangle is centered, which shares no code with the package. It
// tries every corner on halves, and so the numbers have to be small.

import catchment { Limits, Point, Position }

// Its x and y are in halves.
pub type Corner = (Int, Int)

pub fn in_halves(position: Position) -> Corner {
  Position { x_numerator, y_numerator, denominator } = position
  Position(x_numerator.mul_int(2), y_numerator.mul_int(2), denominator).to_ints()
    else panic("it's on halves")
}

pub fn squared_gap(a: Corner, b: Corner) -> Int { (a.0 - b.0).pow(2) + (a.1 - b.1).pow(2) }

pub fn covers(corner: Corner, width: Int, height: Int, point: Point) -> Bool {
  0 <= 2 * point.x - corner.0 <= 2 * width and 0 <= 2 * point.y - corner.1 <= 2 * height
}

// They're in order of x, and then of y.
pub fn obedient_corners(width: Int, height: Int, limits: Limits) -> List<Corner> {
  var corners = List<Corner>()
  for x in -32..=16 {
    for y in -32..=16 {
      if limits.on_whole_numbers and (x % 2 != 0 or y % 2 != 0) { continue }
      if limits.bounds is some(bounds)
          and not (2 * bounds.min_x <= x <= 2 * (bounds.max_x - width)
            and 2 * bounds.min_y <= y <= 2 * (bounds.max_y - height)) {
        continue
      }

      corners.push((x, y))
    }
  }

  corners
}

// Returns the first of the corners that put the rectangle's center nearest to the subjects' middle.
pub fn model_aim(subjects: [Point], width: Int, height: Int, corners: [Corner]) -> Corner {
  middle = (
    ends_added(subjects.map(point => point.x)) - width,
    ends_added(subjects.map(point => point.y)) - height,
  )
  corners.min_by(corner => squared_gap(corner, middle)) else panic("there is room")
}

fn ends_added(numbers: [Int]) -> Int {
  sorted = numbers.sorted()
  sorted[0] + sorted[sorted.size - 1]
}
