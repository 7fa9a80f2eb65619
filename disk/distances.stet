// Measures how far a center is from its aim, exactly or as a float.

import big { Integer }
import ../centering { is_no_farther, scaled_gap }
import ../position { Position }

pub fn comes_as_near(center: Position, other: Position, aim: Position) -> Bool {
  claim result == is_no_farther(center, other, aim)

  to_center = scaled_distance(center, aim).mul(other.denominator.mul(other.denominator))
  to_other = scaled_distance(other, aim).mul(center.denominator.mul(center.denominator))
  to_center.compare(to_other) <= 0
}

// Returns the square of the distance, times the squares of both denominators.
pub fn scaled_distance(a: Position, b: Position) -> Integer {
  claim result.value() == scaled_gap(a, b)

  (x, y) = scaled_offset(a, b)
  x.mul(x).add(y.mul(y))
}

// The subtraction is exact, so this is as close for large coordinates as for small ones.
pub fn distance(a: Position, b: Position) -> F64 {
  (x, y) = scaled_offset(a, b)
  (across, up) = Position(x, y, a.denominator.mul(b.denominator)).to_floats()
  across.hypot(up)
}

// Returns a less b, times both denominators.
fn scaled_offset(a: Position, b: Position) -> (Integer, Integer) {
  x = a.x_numerator.mul(b.denominator).sub(b.x_numerator.mul(a.denominator))
  y = a.y_numerator.mul(b.denominator).sub(b.y_numerator.mul(a.denominator))
  (x, y)
}
