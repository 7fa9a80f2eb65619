// Decides whether a disk inside its bounds can cover required points that would fit without them.
//
// The centers that cover those points form a convex piece of the plane, and so does the room. If
// the two don't meet, then by Helly's theorem one or two of the points are already to blame.

part proofs/bounded_fit

import big { Integer }
import ../limits { Bounds, Limits }
import ../position { Position }
import ../refusal { are_beyond_limits, is_required }
import ../window { Length, Point, is_in_disk, scaled_gap_squared, square_is_limited, x_gap, y_gap }
import ./circle { distance_squared, squared_gap }
import ./edge { Edge, edges }
import ./room { Range, Room }

// Returns the points to blame in rising order, or none if they can all be covered.
pub fn blamed(points: [Point], diameter: Length, bounds: Bounds) -> List<Size>? {
  claim if result is some(named) {
    are_beyond_limits(points, named, diameter, Limits { bounds })
  }

  // Points that keep the center off every edge keep it out of the room, unless some center inside
  // serves for all of the required points.
  room = Room(bounds, diameter)
  var suspects = List<Size>()
  for edge in edges(room, diameter) {
    invariant every i in suspects { is_required(points, i) }

    suspects.append(tightest_on(edge, points))
  }

  suspects.sort()
  suspects.dedup()

  for a in suspects {
    if is_out_of_reach(points[a], diameter, bounds) { return [a] }
  }

  for k, b in suspects {
    for a in suspects[..k] {
      if are_out_of_reach(points[a], points[b], diameter, bounds) { return [a, b] }
    }
  }

  none
}

// Returns required points that are all covered from a center on the edge only if the others are.
fn tightest_on(edge: Edge, points: [Point]) -> List<Size> {
  claim every i in result { is_required(points, i) }

  first = points.find_where(point => point.is_required) else return []
  var shared = edge.covering(points[first].x, points[first].y) else return [first]
  var last_in: Size = first, first_out: Size = first
  for i, point in points {
    if not point.is_required { continue }
    steps = edge.covering(point.x, point.y) else return [i]
    if steps.start.compare(shared.start) > 0 { (last_in, shared.start) = (i, steps.start) }
    if steps.end.compare(shared.end) < 0 { (first_out, shared.end) = (i, steps.end) }
  }

  [last_in, first_out]
}

fn is_out_of_reach(point: Point, diameter: Length, bounds: Bounds) -> Bool {
  claim if result { none_covers(point, point, diameter, bounds) }

  is_too_far_on_average(point, point, Integer.from_int(1), Integer.from_int(0), diameter, bounds)
}

// For points that fit together, and can each be reached alone. Then the center in the room that
// comes closest to covering both is on a wall, and is equally far from them.
fn are_out_of_reach(a: Point, b: Point, diameter: Length, bounds: Bounds) -> Bool {
  claim if result { none_covers(a, b, diameter, bounds) }

  Room { across, up } = Room(bounds, diameter)
  (x, y) = (Integer.from_int(b.x).sub_int(a.x), Integer.from_int(b.y).sub_int(a.y))
  for (wall, from, toward, along) in [
    (across.low, a.x, x, y),
    (across.high, a.x, x, y),
    (up.low, a.y, y, x),
    (up.high, a.y, y, x),
  ] {
    // With these shares, the points' mean is level with that center.
    share_b = distance_squared(a, b).sub(toward.mul(Integer.from_i128(wall - 2 * i128(from))))
    share_a = along.mul(along).mul_int(2).sub(share_b)
    if is_too_far_on_average(a, b, share_a, share_b, diameter, bounds) { return true }
  }

  false
}

// Whether the points' mean squared distance, weighted by these shares, is over the square of the
// radius from every center in the room. It's least from the one that's nearest to their mean.
fn is_too_far_on_average(
  a: Point,
  b: Point,
  share_a: Integer,
  share_b: Integer,
  diameter: Length,
  bounds: Bounds,
) -> Bool {
  claim if result { none_covers(a, b, diameter, bounds) }

  if share_a.sign() < 0 or share_b.sign() < 0 { return false }

  room = Room(bounds, diameter)
  whole = share_a.add(share_b)
  x = gap_to(room.across, share_a.mul_int(a.x).add(share_b.mul_int(b.x)), whole)
  y = gap_to(room.up, share_a.mul_int(a.y).add(share_b.mul_int(b.y)), whole)
  spread = share_a.mul(share_b).mul(distance_squared(a, b))
  across = whole.mul_int(diameter)
  proof too_far_to_cover(a, b, share_a.value(), share_b.value(), diameter, bounds)
  prove 4 * spread.value() + x.value() * x.value() + y.value() * y.value()
    == least_mean(a, b, share_a.value(), share_b.value(), diameter, bounds)
  spread.mul_int(4).add(x.mul(x)).add(y.mul(y)).compare(across.mul(across)) > 0
}

// Returns how many halves sum / whole is outside the range, times `whole`.
fn gap_to(range: Range, sum: Integer, whole: Integer) -> Integer {
  claim result.value() == exact_gap(range.low, range.high, sum.value(), whole.value())

  below = whole.mul(Integer.from_i128(range.low)).sub(sum.mul_int(2))
  above = sum.mul_int(2).sub(whole.mul(Integer.from_i128(range.high)))
  if below.sign() > 0 { below } else if above.sign() > 0 { above } else { Integer.from_int(0) }
}
