// Exact positions. The best place for a window often lies between whole numbers, and may be a
// single spot that any rounding would miss.

part proofs/position

import big { Integer }

// The position (x_numerator / denominator, y_numerator / denominator). It's always in its lowest
// terms, so each place has just one. Make it with `Position.new` or `Position.at`.
pub type Position {
  pub readonly x_numerator: Integer,
  pub readonly y_numerator: Integer,
  pub readonly denominator: Integer,
} where denominator.sign() > 0
  claim are_coprime(@x_numerator.value(), @y_numerator.value(), @denominator.value())

Position is Equal

// Whether this is the position (x / denominator, y / denominator), in whatever terms.
pub spec fn Position.is_at(self, x: Int, y: Int, denominator: Int) -> Bool {
  @x_numerator.value() * denominator == x * @denominator.value()
    and @y_numerator.value() * denominator == y * @denominator.value()
}

pub proof fn equal_just_at_the_same_place(a: Position, b: Position) {
  claim (a == b) == a.is_at(b.x_numerator.value(), b.y_numerator.value(), b.denominator.value())

  (under_a, under_b) = (a.denominator.value(), b.denominator.value())
  if a.is_at(b.x_numerator.value(), b.y_numerator.value(), under_b) {
    lowest_terms_are_least(
      a.x_numerator.value(),
      a.y_numerator.value(),
      under_a,
      b.x_numerator.value(),
      b.y_numerator.value(),
      under_b,
    )
    lowest_terms_are_least(
      b.x_numerator.value(),
      b.y_numerator.value(),
      under_b,
      a.x_numerator.value(),
      a.y_numerator.value(),
      under_a,
    )
    a.x_numerator.equals_by_value(b.x_numerator)
    a.y_numerator.equals_by_value(b.y_numerator)
    a.denominator.equals_by_value(b.denominator)
  }
}

pub spec fn Position.is_whole(self) -> Bool {
  @x_numerator.value() % @denominator.value() == 0
    and @y_numerator.value() % @denominator.value() == 0
}

pub spec fn Position.is_on_halves(self) -> Bool {
  2 * @x_numerator.value() % @denominator.value() == 0
    and 2 * @y_numerator.value() % @denominator.value() == 0
}

// Returns the position (x / denominator, y / denominator), in its lowest terms.
pub fn Position.new(x: Integer, y: Integer, denominator: Integer) -> Position {
  require denominator.sign() > 0
  claim result.is_at(x.value(), y.value(), denominator.value())
  claim never panics except ["deep recursion"]
  claim terminates

  of_x = common_divisor(denominator, x)
  common = common_divisor(of_x, y)
  proof divides_through(common.value(), of_x.value(), x.value())
  proof divides_through(common.value(), of_x.value(), denominator.value())
  (x_numerator, y_numerator) = (quotient(x, common), quotient(y, common))
  under = quotient(denominator, common)
  proof quotients_are_coprime(
    x_numerator.value(),
    y_numerator.value(),
    under.value(),
    common.value(),
    of_x.value(),
    x.value(),
    y.value(),
    denominator.value(),
  )
  Position { x_numerator, y_numerator, denominator: under }
}

// The same as `new`, for numbers of a fixed size.
pub fn Position.at(x: i128, y: i128, denominator: Int = 1) -> Position {
  require denominator > 0
  claim result.is_at(x, y, denominator)

  Position(Integer.from_i128(x), Integer.from_i128(y), Integer.from_int(denominator))
}

// Returns x and y, if both are whole numbers that fit in an Int.
pub fn Position.to_ints(self) -> (Int, Int)? {
  claim every x: Int {
    every y: Int { (result == (x, y)) == @is_at(x, y, 1) }
  }

  (try whole(@x_numerator, @denominator), try whole(@y_numerator, @denominator))
}

// Returns the nearest floats to x and y, for drawing. A window that's moved there may cover other
// points than it does at the exact position.
pub fn Position.to_floats(self) -> (F64, F64) {
  (nearest_float(@x_numerator, @denominator), nearest_float(@y_numerator, @denominator))
}

// A position prints as "(7/2, -1)".
pub Position is Shown {
  fn text(self) -> Text {
    "({fraction_text(@x_numerator, @denominator)}, {fraction_text(@y_numerator, @denominator)})"
  }
}

// Divides, and rounds down.
pub fn quotient(numerator: Integer, denominator: Integer) -> Integer {
  claim if divides(denominator.value(), numerator.value()) {
    result.value() * denominator.value() == numerator.value()
  }

  (numerator.div_rem_floor(denominator) else panic("a denominator is never 0")).quotient
}

// Returns the greatest common divisor, by Euclid's algorithm. The one in `big` has no claims.
fn common_divisor(positive: Integer, other: Integer) -> Integer {
  proved require positive.value() > 0
  claim divides(result.value(), positive.value()) and divides(result.value(), other.value())
  claim result.value() == gcd(other.value(), positive.value())

  var a = copy other, b = copy positive

  // Both numbers stay sums of multiples of a and b.
  spec var for_positive = (0, 1)
  spec var for_other = (1, 0)
  loop {
    invariant b.value() > 0
    invariant positive.value() == for_positive.0 * a.value() + for_positive.1 * b.value()
    invariant other.value() == for_other.0 * a.value() + for_other.1 * b.value()
    invariant gcd(a.value(), b.value()) == gcd(other.value(), positive.value())
    decreases b.value()

    division = a.div_rem_floor(b) else panic("a remainder of 0 ends the loop")
    spec times = division.quotient.value()
    spec for_positive = (for_positive.0 * times + for_positive.1, for_positive.0)
    spec for_other = (for_other.0 * times + for_other.1, for_other.0)
    if division.remainder.is_zero() { return b }

    a = replace(edit b, division.remainder)
  }
}

fn whole(numerator: Integer, denominator: Integer) -> Int? {
  proved require denominator.value() > 0
  claim every n: Int {
    (result == n) == (numerator.value() == n * denominator.value())
  }

  division = try numerator.div_rem_floor(denominator)
  if division.remainder.is_zero() { division.quotient.to_int() } else { none }
}

fn nearest_float(numerator: Integer, denominator: Integer) -> F64 {
  numerator.divide_to_float(denominator) else { F64(numerator.sign()) * F64.infinity() }
}

fn fraction_text(numerator: Integer, denominator: Integer) -> Text {
  require denominator.sign() > 0

  common = common_divisor(denominator, numerator)
  top = quotient(numerator, common)
  if common == denominator { "{top}" } else { "{top}/{quotient(denominator, common)}" }
}
