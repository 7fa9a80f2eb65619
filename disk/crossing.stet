// Puts in exact order the moments at which points cross the border of a disk that turns about a
// pivot on that border.
//
// Take a neighbor at the offset v from the pivot, and let D be the diameter. The neighbor is on the
// border when the diameter that starts at the pivot is
//
//   u = v ± t * (-v.y, v.x), where t = sqrt((D² - |v|²) / |v|²).
//
// The disk turns counterclockwise, so the neighbor enters at the minus and leaves at the plus.
// Floats order the crossings that are well apart, and big integers order the rest.

import big { Integer }
import ../window { Length }

// Angles are measured in quarter turns from the x axis, along a diamond and not a circle, which
// keeps their order. One is off by less than 2^-47, because D² - |v|² is exact before it's rounded,
// and no term of u is longer than u. So angles that differ by more than this are in the right
// order.
const tolerance = 1e-12

pub table Way | sign: Int {
  enters      | -1
  leaves      | 1
}

// The neighbor is at (x, y) from the pivot.
pub type Crossing { x: Int, y: Int, pub readonly way: Way, angle: F64 }

// Returns where a neighbor enters and leaves. It can't be at the pivot, or beyond the disk's reach.
pub fn crossings(x: Int, y: Int, diameter: Length) -> (Crossing, Crossing) {
  require 0 < length_squared(x, y) <= i128(diameter) * diameter

  t = (F64(slack(x, y, diameter)) / F64(length_squared(x, y))).sqrt()
  (crossing(x, y, :enters, t, diameter), crossing(x, y, :leaves, t, diameter))
}

fn crossing(x: Int, y: Int, way: Way, t: F64, diameter: Length) -> Crossing {
  u_x = F64(x) - F64(way.sign) * t * F64(y)
  u_y = F64(y) + F64(way.sign) * t * F64(x)
  rise = u_y / (u_x.abs() + u_y.abs())
  if u_x < 0.0 { return Crossing { x, y, way, angle: 2.0 - rise } }

  // Near the x axis, rounding could move a crossing from the end of the turn to its start.
  is_below_axis = if rise.abs() > tolerance {
    rise < 0.0
  } else {
    sign_with_root(Integer.from_int(y), Integer.from_int(x).mul_int(way.sign), x, y, diameter) < 0
  }

  Crossing { x, y, way, angle: if is_below_axis { 4.0 + rise } else { rise } }
}

// Whether a neighbor is covered just before the turn starts. None is covered for more than half a
// turn, so that's when it enters long after it leaves.
pub fn starts_covered(enters: Crossing, leaves: Crossing) -> Bool {
  enters.angle > leaves.angle + 1.0
}

// Returns -1 if a comes before b, 0 if they happen at once, and 1 if a comes after b.
pub fn compare(a: Crossing, b: Crossing, diameter: Length) -> Int {
  if a.angle < b.angle - tolerance { return -1 }
  if a.angle > b.angle + tolerance { return 1 }
  compare_close(a, b, diameter)
}

// Compares crossings that are less than a quarter turn apart, by asking where b's neighbor is at
// the moment of a. That neighbor is covered while u is near its direction, and b is one end of that
// time.
fn compare_close(a: Crossing, b: Crossing, diameter: Length) -> Int {
  dot = Integer.from_i128(i128(a.x) * b.x + i128(a.y) * b.y)
  cross = Integer.from_i128(i128(a.x) * b.y - i128(a.y) * b.x)

  // With w for b's neighbor, these are the signs of w × u and of u · w - |w|².
  past_middle = sign_with_root(cross.neg(), dot.mul_int(a.way.sign), a.x, a.y, diameter)
  if past_middle == -b.way.sign { return past_middle }

  excess = dot.sub(Integer.from_i128(length_squared(b.x, b.y)))
  inside = sign_with_root(excess, cross.mul_int(a.way.sign), a.x, a.y, diameter)
  -inside * b.way.sign
}

// Returns the sign of whole + factor * t, with the t of the neighbor at (x, y).
fn sign_with_root(whole: Integer, factor: Integer, x: Int, y: Int, diameter: Length) -> Int {
  whole_squared = whole.mul(whole).mul(Integer.from_i128(length_squared(x, y)))
  root_squared = factor.mul(factor).mul(Integer.from_i128(slack(x, y, diameter)))
  match whole_squared.compare(root_squared) {
    1 => whole.sign()
    -1 => factor.sign()
    else => if whole.sign() == factor.sign() { whole.sign() } else { 0 }
  }
}

// Returns u as two numerators and a denominator. It's exact if u is rational, and otherwise within
// 2^-bits.
pub fn Crossing.diameter_vector(self, diameter: Length, bits: Size) -> (Integer, Integer, Integer) {
  squared = Integer.from_i128(length_squared(@x, @y))
  radicand = squared.mul(Integer.from_i128(slack(@x, @y, diameter))).shl(2 * bits)
  root = radicand.magnitude.sqrt().to_integer().mul_int(@way.sign)
  scale = squared.shl(bits)
  (scale.mul_int(@x).sub(root.mul_int(@y)), scale.mul_int(@y).add(root.mul_int(@x)), scale)
}

fn length_squared(x: Int, y: Int) -> i128 { i128(x) * x + i128(y) * y }

fn slack(x: Int, y: Int, diameter: Length) -> i128 {
  i128(diameter) * diameter - length_squared(x, y)
}
