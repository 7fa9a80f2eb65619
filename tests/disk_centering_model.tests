// A slow, plain account of where a disk is centered, which shares no code with the package. It
// tries every center on quarters, and so the numbers have to be small.

import big { Integer }
import catchment { Limits, Point, Position }

// Returns the square of a distance as a fraction.
pub fn squared_gap(a: Position, b: Position) -> (Integer, Integer) {
  x = a.x_numerator.mul(b.denominator).sub(b.x_numerator.mul(a.denominator))
  y = a.y_numerator.mul(b.denominator).sub(b.y_numerator.mul(a.denominator))
  (x.pow(2).add(y.pow(2)), a.denominator.mul(b.denominator).pow(2))
}

pub fn is_less(a: (Integer, Integer), b: (Integer, Integer)) -> Bool {
  a.0.mul(b.1).compare(b.0.mul(a.1)) < 0
}

// Returns the first center with the least measure.
fn least_by(centers: [Position], measure: fn(Position) -> (Integer, Integer)) -> Position {
  var best = copy centers[0], least = measure(best)
  for center in centers {
    size = measure(center)
    if is_less(size, least) { (best, least) = (center, size) }
  }

  best
}

// Of the centers that are equally far from two or three subjects, this is the one whose farthest
// subject is nearest.
pub fn model_middle(subjects: [Point]) -> Position {
  var centers = List<Position>()
  for i, a in subjects {
    for j, b in subjects[..i + 1] {
      centers.push(Position.at(a.x + b.x, a.y + b.y, 2))
      for c in subjects[..j] {
        (b_x, b_y, c_x, c_y) = (b.x - a.x, b.y - a.y, c.x - a.x, c.y - a.y)
        (to_b, to_c) = (b_x * b_x + b_y * b_y, c_x * c_x + c_y * c_y)
        scale = 2 * (b_x * c_y - b_y * c_x)
        if scale == 0 { continue }
        (x, y) = (scale * a.x + c_y * to_b - b_y * to_c, scale * a.y + b_x * to_c - c_x * to_b)
        centers.push(Position.at(x * scale.sign(), y * scale.sign(), scale.abs()))
      }
    }
  }

  least_by(centers, center => {
    gaps = subjects.map(point => squared_gap(Position.at(point.x, point.y), center))
    var greatest = copy gaps[0]
    for gap in gaps {
      if is_less(greatest, gap) { greatest = gap }
    }

    greatest
  })
}

// Returns x and y in quarters, in order of x and then of y.
pub fn obedient_centers(diameter: Int, limits: Limits) -> List<(Int, Int)> {
  step = if limits.on_whole_numbers { 4 } else { 1 }
  var centers = List<(Int, Int)>()
  for column in -52 / step..=52 / step {
    for row in -52 / step..=52 / step { centers.push((column * step, row * step)) }
  }

  bounds = limits.bounds else return centers
  centers.filter(((x, y)) => {
    [x - 4 * bounds.min_x, 4 * bounds.max_x - x, y - 4 * bounds.min_y, 4 * bounds.max_y - y].all(
      gap => gap >= 2 * diameter
    )
  })
}

pub fn model_aim(middle: Position, diameter: Int, limits: Limits) -> Position {
  if limits.on_whole_numbers {
    centers = obedient_centers(diameter, limits).map(((x, y)) => Position.at(x, y, 4))
    return least_by(centers, center => squared_gap(center, middle))
  }

  // Each of its coordinates is the middle's own, or else on a wall.
  bounds = limits.bounds else return middle
  scale = middle.denominator.to_int() else panic("it's small")
  (x, y) = (
    middle.x_numerator.to_int() else panic("it's small"),
    middle.y_numerator.to_int() else panic("it's small"),
  )
  Position.at(
    (2 * x).clamp((2 * bounds.min_x + diameter) * scale, (2 * bounds.max_x - diameter) * scale),
    (2 * y).clamp((2 * bounds.min_y + diameter) * scale, (2 * bounds.max_y - diameter) * scale),
    2 * scale,
  )
}

// The center is in quarters.
pub fn covers(x: Int, y: Int, diameter: Int, point: Point) -> Bool {
  (4 * point.x - x).pow(2) + (4 * point.y - y).pow(2) <= 4 * diameter * diameter
}
