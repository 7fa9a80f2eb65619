test "a position is kept in its lowest terms" {
  expect Position.at(6, -9, 12) == Position.at(2, -3, 4)
  expect Position.at(0, 0, 7) == Position.at(0, 0)
}

type Denominator = Int where it > 0

test "a common factor changes nothing" (x: Int, y: Int, denominator: Denominator, factor: u64) {
  times = Integer.from_i128(i128(factor) + 1)
  scaled = Position(times.mul_int(x), times.mul_int(y), times.mul_int(denominator))
  expect scaled == Position.at(x, y, denominator)
}

test "each coordinate prints as a whole number or a fraction" {
  expect "{Position.at(7, -2, 2)}" == "(7/2, -1)"
  expect "{Position.at(0, -2, 6)}" == "(0, -1/3)"
}

test "only a whole position that fits converts to Ints" {
  expect Position.at(8, -2, 2).to_ints() == (4, -1)
  expect Position.at(8, -1, 2).to_ints() is none
  expect Position.at(i128(Int.min_value()) - 1, 0).to_ints() is none
}

test "a position converts to the nearest floats" {
  expect Position.at(3, -1, 3).to_floats() == (1.0, -1.0 / 3.0)

  one = Integer.from_int(1)
  expect Position(one.shl(2000).neg(), one, one).to_floats() == (-F64.infinity(), 1.0)
}
