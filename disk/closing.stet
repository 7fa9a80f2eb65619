// Finds the center nearest to an aim at which the disk covers the required points and no others.
//
// Few of the points decide where that is. So this takes the nearest center that suits the points
// that it has heeded so far, and heeds the one that's most in the way there, until none is. Heeding
// a point only rules centers out, so the first that suits them all is the nearest.

import big { Integer }
import ../position { Position, quotient }
import ../window { Disk, Length, Point }

// Some centers that suit the points that have been heeded. They include the nearest that does.
pub trait Candidates {
  nearest(self) -> Position?
  heed(edit self, point: Point)
}

// This keeps centering within about a second. Blocks, rings and swarms of points take under 20, but
// a fence whose every penalty blocks a little of a thin gap can take more.
const max_heeded = 100

// Returns none if no candidate is left, or if too many points are in the way.
pub fn close_in<C: Candidates>(take candidates: C, points: [Point], diameter: Length) -> Position? {
  var left = take candidates
  for _ in 0..=max_heeded {
    center = try left.nearest()
    left.heed(most_in_the_way(Disk { center, diameter }, points) else return center)
  }

  none
}

// Returns a required point that the disk misses, or another that it covers.
fn most_in_the_way(disk: Disk, points: [Point]) -> Point? {
  Position { x_numerator, y_numerator, denominator } = disk.center
  (x, y) = (Mixed.of(x_numerator, denominator), Mixed.of(y_numerator, denominator))
  depths = points.map(point => {
    power = power_of(point, x, y, disk.diameter)
    if point.is_required { power } else { -power }
  })

  deepest = points[try depths.find_max_by(depth => depth)]
  if disk.covers(deepest) != deepest.is_required { return deepest }

  // This is some thousand times the error in the depth of a point that's near the border.
  margin = 1e-12 * (F64(disk.diameter) + 4.0)
  for i, point in points {
    if depths[i] > -margin and disk.covers(point) != point.is_required { return point }
  }

  none
}

// A coordinate, as a whole number and a fraction from 0 to 1.
type Mixed { whole: i128, fraction: F64 }

fn Mixed.of(numerator: Integer, denominator: Integer) -> Mixed {
  whole = quotient(numerator, denominator)
  rest = numerator.sub(whole.mul(denominator))
  Mixed {
    whole: whole.to_i128() else panic("a center is near a point"),
    fraction: rest.divide_to_float(denominator) else panic("it's at most 1"),
  }
}

// Returns the square of a point's distance from a center, less that of the radius. The whole
// numbers cancel before they're rounded, so even the widest disk tells neighboring points apart.
fn power_of(point: Point, x: Mixed, y: Mixed, diameter: Length) -> F64 {
  (gap_x, gap_y) = (gap(point.x, x), gap(point.y, y))
  whole = i128(gap_x) * gap_x + i128(gap_y) * gap_y - i128(diameter) * diameter / 4
  F64(whole)
    - F64(diameter % 2) / 4.0
    + x.fraction * (x.fraction - 2.0 * F64(gap_x))
    + y.fraction * (y.fraction - 2.0 * F64(gap_y))
}

// A gap that's too large for an Int is more than any radius, and so is the largest that fits.
fn gap(number: Int, from: Mixed) -> Int {
  Int((number - from.whole).clamp(-Int.max_value(), Int.max_value()))
}
