// Turns the best spot of a turn into an exact center.

import big { Integer }
import ../position { Position, quotient }
import ../window { Disk, Length, Point }
import ./crossing { Crossing }
import ./room { Room }
import ./turn { Spot }

// With 64-bit coordinates, two different crossings are more than 2^-600 of a turn apart, and the
// room beside the moment halfway between them is at least about the square of that. That's an
// argument and not a proof. The hardest input that we know takes about 310, and is in center.tests.
const max_halvings = 2_000

// Returns a center in the room at which the disk covers every required point, and has the spot's
// total.
pub fn center_for(spot: Spot, points: [Point], diameter: Length, room: Room? = none) -> Position {
  match spot.phase {
    :at(crossing) => {
      (x, y, scale) = crossing.diameter_vector(diameter, 0)
      center = from_pivot(spot, x, y, scale.mul_int(2))
      if achieves(Disk { center, diameter }, points, room, spot.total) { return center }
    }

    // The sweep's own center has the pivot on its border, and is seldom rational. So this tries
    // centers ever closer to it, on ever finer grids, which also favors simple and roomy ones.
    :between(start, end) => for halvings in 0..max_halvings {
      center = beside_the_turn(spot, start, end, diameter, halvings) else continue
      if achieves(Disk { center, diameter }, points, room, spot.total) { return center }
    }
  }

  panic("the sweep's best total can be had at its spot")
}

// Returns a center that's halfway between two crossings, and that leaves the pivot inside the
// border if it's wanted, or else outside, by about radius / 2^halvings.
fn beside_the_turn(
  spot: Spot,
  start: Crossing,
  end: Crossing,
  diameter: Length,
  halvings: Size,
) -> Position? {
  bits = 64 + 2 * halvings
  (start_x, start_y) = fixed_point(start, diameter, bits)
  (end_x, end_y) = fixed_point(end, diameter, bits)

  // The middle of an arc lies at a right angle to its chord.
  toward_x = end_y.sub(start_y)
  toward_y = start_x.sub(end_x)
  length = toward_x.mul(toward_x).add(toward_y.mul(toward_y)).magnitude.sqrt().to_integer()

  // The grid is the coarsest whose rounding can't move the pivot across the border.
  one = Integer.from_int(1)
  grid = one.shl(max(halvings + 2 - Integer.from_int(diameter).magnitude.bit_length(), 0))

  // The center is diameter * (2^halvings ± 1) / 2^(halvings + 1) from the pivot.
  steps = one.shl(halvings).add_int(if spot.pivot.is_wanted() { -1 } else { 1 })
  numerator = steps.mul_int(diameter).mul(grid)
  denominator = length.shl(halvings + 1)
  x = try toward_x.mul(numerator).div_rounded(denominator, :half_even)
  y = try toward_y.mul(numerator).div_rounded(denominator, :half_even)
  from_pivot(spot, x, y, grid)
}

// Returns the crossing's diameter vector times 2^bits.
fn fixed_point(crossing: Crossing, diameter: Length, bits: Size) -> (Integer, Integer) {
  (x, y, scale) = crossing.diameter_vector(diameter, bits)
  (quotient(x.shl(bits), scale), quotient(y.shl(bits), scale))
}

fn from_pivot(spot: Spot, x: Integer, y: Integer, scale: Integer) -> Position {
  Position(scale.mul_int(spot.pivot.x).add(x), scale.mul_int(spot.pivot.y).add(y), scale)
}

fn achieves(disk: Disk, points: [Point], room: Room?, total: i128) -> Bool {
  if room is some(inside) and not inside.has(disk.center) { return false }
  points.all(point => not point.is_required or disk.covers(point))
    and disk.tally(points).total == total
}
