// Judges an answer under limits by README.md's rules, for either shape.

import big { Integer }
import catchment { Limits, Point, Position, Refusal }

// The window reaches from `before` halves short of its position to `after` halves past it, in x and
// in y.
pub fn expect_obeys(limits: Limits, position: Position, before: i128, after: (i128, i128)) {
  Position { x_numerator, y_numerator, denominator } = position
  expect denominator.to_int() == 1 or not limits.on_whole_numbers
  bounds = limits.bounds else return
  for (numerator, low, high, past) in [
    (x_numerator, bounds.min_x, bounds.max_x, after.0),
    (y_numerator, bounds.min_y, bounds.max_y, after.1),
  ] {
    halves = numerator.mul_int(2)
    expect halves.compare(denominator.mul(Integer.from_i128(2 * i128(low) + before))) >= 0
    expect halves.compare(denominator.mul(Integer.from_i128(2 * i128(high) - past))) <= 0
  }
}

// `unlimited` is the refusal that the call gets without limits. `can_cover` asks a model whether
// some position that obeys the limits covers these required points.
pub fn expect_first_true_reason(
  reason: Refusal,
  points: [Point],
  unlimited: Refusal?,
  can_cover: fn([Point]) -> Bool,
) {
  if not can_cover([]) {
    expect reason == :no_room
  } else if unlimited is not none {
    expect reason == unlimited
  } else {
    :beyond_limits(named) = reason else panic("the limits are to blame, but {reason}")
    for k in 1..named.size { expect named[k - 1] < named[k] }
    expect named.all(i => points[i].is_required) and not can_cover(named.map(i => points[i]))
    for spared in named {
      expect can_cover(named.filter(i => i != spared).map(i => points[i]))
    }
  }
}
