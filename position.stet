// Exact positions. The best place for a window often lies between whole numbers, and may be a
// single spot that any rounding would miss.

import big { Integer }

// The position (x_numerator / denominator, y_numerator / denominator).
pub data Position { x_numerator: Integer, y_numerator: Integer, denominator: Integer }
  where denominator.sign() > 0

// Returns the position (x / denominator, y / denominator), in its lowest terms.
pub fn Position.new(x: Integer, y: Integer, denominator: Integer) -> Position {
  require denominator.sign() > 0

  common = denominator.magnitude.gcd(x.magnitude).gcd(y.magnitude).to_integer()
  Position {
    x_numerator: quotient(x, common),
    y_numerator: quotient(y, common),
    denominator: quotient(denominator, common),
  }
}

// The same as `new`, for numbers of a fixed size.
pub fn Position.at(x: i128, y: i128, denominator: Int = 1) -> Position {
  require denominator > 0

  Position(Integer.from_i128(x), Integer.from_i128(y), Integer.from_int(denominator))
}

// Returns x and y, if both are whole numbers that fit in an Int.
pub fn Position.to_ints(self) -> (Int, Int)? {
  (try whole(@x_numerator, @denominator), try whole(@y_numerator, @denominator))
}

// Returns the nearest floats to x and y, for drawing. A window that's moved there may cover other
// points than it does at the exact position.
pub fn Position.to_floats(self) -> (F64, F64) {
  (nearest_float(@x_numerator, @denominator), nearest_float(@y_numerator, @denominator))
}

// A position prints as "(7/2, -1)".
pub Position is Shown {
  fn text(self) -> Text {
    "({fraction_text(@x_numerator, @denominator)}, {fraction_text(@y_numerator, @denominator)})"
  }
}

// Divides, and rounds down.
pub fn quotient(numerator: Integer, denominator: Integer) -> Integer {
  (numerator.div_rem_floor(denominator) else panic("a denominator is never 0")).quotient
}

fn whole(numerator: Integer, denominator: Integer) -> Int? {
  division = try numerator.div_rem_floor(denominator)
  if division.remainder.is_zero() { division.quotient.to_int() } else { none }
}

fn nearest_float(numerator: Integer, denominator: Integer) -> F64 {
  numerator.divide_to_float(denominator) else { F64(numerator.sign()) * F64.infinity() }
}

fn fraction_text(numerator: Integer, denominator: Integer) -> Text {
  common = denominator.magnitude.gcd(numerator.magnitude).to_integer()
  top = quotient(numerator, common)
  if common == denominator { "{top}" } else { "{top}/{quotient(denominator, common)}" }
}
