import random

test "a neighbor that's a whole diameter away enters and leaves at once" {
  (enters, leaves) = crossings(each(3, -3), each(4, -4), 5)
  expect compare(enters, leaves, 5) == 0 and not starts_covered(enters, leaves)
}

test "only a neighbor that's covered just below the x axis starts covered" {
  // The disk starts with its center at (5, 0).
  for (x, y, is_covered) in [(4, 0, true), (5, -5, true), (5, 5, false), (10, 0, false)] {
    (enters, leaves) = crossings(x, y, 10)
    expect starts_covered(enters, leaves) == is_covered
  }
}

test "a crossing's rational direction is exact" {
  (x, y, scale) = crossings(5, 5, 10).1.diameter_vector(10, 0)
  expect x.is_zero() and y == scale.mul_int(10)
}

test "every two crossings of a small disk are in order" {
  diameter = each(1, 2, 5)
  scale = each(1, 1_234_567_890_123_456_789)
  var offsets = List<(Int, Int)>()
  for x in -diameter..=diameter {
    for y in -diameter..=diameter { offsets.push((x * scale, y * scale)) }
  }

  expect_in_order(offsets, diameter * scale)
}

test "crossings that floats can't tell apart are in order" (seed: u64) {
  var rng = random.new(seed)
  scale = 1 << (30 + rng.below(30))

  // These are all on the border when the center is at (5, 0), until they're nudged.
  on_border = [(10, 0), (10, 0), (9, 3), (9, -3), (2, 4), (5, -5), (0, 0), (0, 0)]
  offsets = on_border.map(((x, y)) => (x * scale + rng.below(3) - 1, y * scale + rng.below(3) - 1))
  expect_in_order(offsets, 10 * scale)
  expect_in_order(offsets.map(((x, y)) => (-y, x)), 10 * scale)
}

fn expect_in_order(offsets: [(Int, Int)], diameter: Length) {
  var all = List<Crossing>()
  for (x, y) in offsets {
    if (x == 0 and y == 0) or slack(x, y, diameter) < 0 { continue }
    (enters, leaves) = crossings(x, y, diameter)
    all.extend([enters, leaves])
  }

  angles = all.map(one => precise_angle(one, diameter))
  for i, a in all {
    for j, b in all {
      gap = angles[i].sub(angles[j])
      is_tie = gap.magnitude.bit_length() < 16
      expect compare(a, b, diameter) == if is_tie { 0 } else { gap.sign() }
    }
  }
}

// Returns the angle along the diamond, times 2^600.
fn precise_angle(one: Crossing, diameter: Length) -> Integer {
  (x, y, _) = one.diameter_vector(diameter, 600)
  rise = y.shl(600).div_rounded(x.abs().add(y.abs()), :half_even) else panic("u isn't 0")
  quarter = Integer.from_int(1).shl(600)
  if x.sign() < 0 { return quarter.mul_int(2).sub(rise) }
  if y.sign() < 0 { quarter.mul_int(4).add(rise) } else { rise }
}

test "an angle is off by less than 2^-47, which is far less than the tolerance" (seed: u64) {
  var rng = random.new(seed)
  diameter = 1 + rng.below(Int.max_value() >> rng.below(62))

  // Half of the neighbors are as far away as they can be, where the least slack is left.
  x = rng.below(diameter) >> (20 * rng.below(3))
  room = Integer.from_i128(slack(x, 0, diameter)).magnitude.sqrt().to_integer().to_int()
  y = max((room else panic("it's at most the diameter")) >> [0, 0, 1, 45][rng.below(4)], 1)
  (enters, leaves) = crossings(x * each(1, -1), y * each(1, -1), diameter)
  for one in [enters, leaves] {
    rough = Integer.from_float(one.angle * 2.0.powi(600)) else panic("an angle is finite")
    expect rough.sub(precise_angle(one, diameter)).magnitude.bit_length() <= 600 - 47
  }

  expect 8.0 * 0.5.powi(47) < tolerance < 0.01
}

// Such a neighbor enters and leaves within a rounding or two of the same angle.
test "a neighbor that's covered for a hair's breadth doesn't start covered" (seed: u64) {
  var rng = random.new(seed)
  for _ in 0..100 {
    // The offset (x, y) is shorter than x + 1 by very little. It's then turned away from the axis.
    y = 2 * ((1 << 28) + rng.below(1 << 28))
    x = y * y / 2 + rng.below(1 << 14)
    (enters, leaves) = crossings(3 * x - 4 * y, 4 * x + 3 * y, 5 * (x + 1))
    expect not starts_covered(enters, leaves)
  }
}
