// Says exactly which points a window covers, and what they add up to. Every answer is tallied here,
// whichever search chose its position.

import big { Integer }
import ./position { Position }

// A negative weight is a penalty for covering the point. A required point has to be covered.
pub data Point { x: Int, y: Int, weight: Int = 1, is_required: Bool = false }

pub type Length = Int where it >= 0

// An upright rectangle. Its corner is the one with the least x and the least y.
pub data Rectangle { corner: Position, width: Length, height: Length }

pub data Disk { center: Position, diameter: Length }

// `covered` holds indexes into the points, in rising order. The total is an i128 so that no sum of
// weights can overflow.
pub data Placement<Window> { window: Window, covered: List<Size>, total: i128 }

// How far a point is from a position along each axis, times the position's denominator.
pub spec fn x_gap(point: Point, from: Position) -> Int {
  point.x * from.denominator.value() - from.x_numerator.value()
}

pub spec fn y_gap(point: Point, from: Position) -> Int {
  point.y * from.denominator.value() - from.y_numerator.value()
}

pub spec fn is_in_rectangle(point: Point, corner: Position, width: Int, height: Int) -> Bool {
  0 <= x_gap(point, corner) <= width * corner.denominator.value()
    and 0 <= y_gap(point, corner) <= height * corner.denominator.value()
}

// The square of the distance, times the square of the position's denominator.
pub spec fn scaled_gap_squared(point: Point, from: Position) -> Int {
  x_gap(point, from) * x_gap(point, from) + y_gap(point, from) * y_gap(point, from)
}

pub spec fn is_in_disk(point: Point, center: Position, diameter: Int) -> Bool {
  across = diameter * center.denominator.value()
  4 * scaled_gap_squared(point, center) <= across * across
}

pub spec fn is_allowed_corner(points: [Point], corner: Position, width: Int, height: Int) -> Bool {
  every point in points {
    is_in_rectangle(point, corner, width, height) or not point.is_required
  }
}

pub spec fn is_allowed_center(points: [Point], center: Position, diameter: Int) -> Bool {
  every point in points { is_in_disk(point, center, diameter) or not point.is_required }
}

pub spec fn weight_in_rectangle(points: [Point], corner: Position, width: Int, height: Int) -> Int {
  points.sum(point => if is_in_rectangle(point, corner, width, height) { point.weight } else { 0 })
}

pub spec fn weight_in_disk(points: [Point], center: Position, diameter: Int) -> Int {
  points.sum(point => if is_in_disk(point, center, diameter) { point.weight } else { 0 })
}

// Whether the point is inside the rectangle or on its border.
pub fn Rectangle.covers(self, point: Point) -> Bool {
  claim result == is_in_rectangle(point, @corner, @width, @height)

  if small_gap(point, @corner) is some((x, y, scale)) {
    return 0 <= x <= i128(@width) * scale and 0 <= y <= i128(@height) * scale
  }

  (x, y) = big_gap(point, @corner)
  is_between_zero_and(x, @corner.denominator.mul_int(@width))
    and is_between_zero_and(y, @corner.denominator.mul_int(@height))
}

// Below this, four times a sum of two squares fits in an i128.
const square_limit: i128 = 1 << 62

pub proof fn square_is_limited(n: Int, limit: Int) {
  require -limit <= n <= limit
  claim n * n <= limit * limit
}

// Whether the point is inside the disk or on its border.
pub fn Disk.covers(self, point: Point) -> Bool {
  claim result == is_in_disk(point, @center, @diameter)

  if small_gap(point, @center) is some((x, y, scale)) {
    across = i128(@diameter) * scale
    if across < square_limit and x.abs() < square_limit and y.abs() < square_limit {
      proof square_is_limited(x, square_limit - 1)
      proof square_is_limited(y, square_limit - 1)
      return 4 * (x * x + y * y) <= across * across
    }
  }

  (x, y) = big_gap(point, @center)
  across = @center.denominator.mul_int(@diameter)
  x.mul(x).add(y.mul(y)).mul_int(4).compare(across.mul(across)) <= 0
}

// Returns both gaps and the denominator, unless the position needs big integers, which are slower.
fn small_gap(point: Point, from: Position) -> (i128, i128, Int)? {
  claim if result is some((x, y, scale)) {
    x == x_gap(point, from) and y == y_gap(point, from) and scale == from.denominator.value()
  }

  scale = try from.denominator.to_int()
  x = i128(point.x) * scale - try from.x_numerator.to_int()
  y = i128(point.y) * scale - try from.y_numerator.to_int()
  (x, y, scale)
}

fn big_gap(point: Point, from: Position) -> (Integer, Integer) {
  claim result.0.value() == x_gap(point, from) and result.1.value() == y_gap(point, from)

  x = from.denominator.mul_int(point.x).sub(from.x_numerator)
  y = from.denominator.mul_int(point.y).sub(from.y_numerator)
  (x, y)
}

fn is_between_zero_and(number: Integer, high: Integer) -> Bool {
  claim result == (0 <= number.value() <= high.value())

  number.sign() >= 0 and number.compare(high) <= 0
}

// Returns what the rectangle covers where it stands.
pub fn Rectangle.tally(self, points: [Point]) -> Placement<Rectangle> {
  claim result.window == self and adds_up(points, result.covered, result.total)
  claim every i, point in points {
    result.covered.has(i) == is_in_rectangle(point, @corner, @width, @height)
  }

  claim result.total == weight_in_rectangle(points, @corner, @width, @height)

  is_covered = points.map(point => @covers(point))
  (covered, total) = add_up(points, is_covered)
  Placement { window: self, covered, total }
}

// Returns what the disk covers where it stands.
pub fn Disk.tally(self, points: [Point]) -> Placement<Disk> {
  claim result.window == self and adds_up(points, result.covered, result.total)
  claim every i, point in points {
    result.covered.has(i) == is_in_disk(point, @center, @diameter)
  }

  claim result.total == weight_in_disk(points, @center, @diameter)

  is_covered = points.map(point => @covers(point))
  (covered, total) = add_up(points, is_covered)
  Placement { window: self, covered, total }
}

// The list names real points in rising order, so none twice, and the total is the sum of their
// weights.
pub spec fn adds_up(points: [Point], covered: [Size], total: Int) -> Bool {
  (every i in covered { i < points.size })
    and (every k in 1..covered.size { covered[k - 1] < covered[k] })
    and total == covered.sum(i => points.get(i)?.weight else 0)
}

// The weight of those of the first few points that are marked.
spec fn marked_weight(points: [Point], is_marked: [Bool], count: Int) -> Int {
  require 0 <= count <= points.size, is_marked.size == points.size

  if count == 0 { return 0 }
  marked_weight(points, is_marked, count - 1)
    + if is_marked[count - 1] { points[count - 1].weight } else { 0 }
}

fn add_up(points: [Point], is_covered: [Bool]) -> (List<Size>, i128) {
  require is_covered.size == points.size
  claim adds_up(points, result.0, result.1)
  claim every i in 0..points.size { result.0.has(i) == is_covered[i] }
  claim result.1 == marked_weight(points, is_covered, points.size)

  var covered = List<Size>(), total: i128 = 0
  for i, point in points {
    if is_covered[i] {
      covered.push(i)
      total += point.weight
    }
  }

  (covered, total)
}
