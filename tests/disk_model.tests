// A slow, plain answer for disks, which shares no code with the package.
//
// Around each point is a circle of the centers that have it on the border. Those circles cut up the
// plane, and the model tries a center in every piece: just beside each place where two circles
// meet, and exactly at each place where two touch or three meet.

import big { Integer }
import catchment { Point }

// The center (x / scale, y / scale).
type Center { x: Integer, y: Integer, scale: Integer }

// Returns the greatest total of any allowed placement, or none if there is no such placement. It
// steps 2^-bits to get beside a meeting, which has to be less than any piece's size.
pub fn best_total(points: [Point], diameter: Int, bits: Size) -> i128? {
  var centers = List<Center>()
  for i, a in points {
    centers.push(Center { x: wide(a.x), y: wide(a.y), scale: wide(1) })
    for j, b in points[..i] {
      centers.append(around_meetings(a, b, diameter, bits))
      for c in points[..j] { centers.append(equally_far(a, b, c)) }
    }
  }

  far_away = Center { x: wide(1).shl(70), y: wide(0), scale: wide(1) }
  (centers + [far_away]).filter_map(center => total_at(points, center, diameter)).max()
}

fn around_meetings(a: Point, b: Point, diameter: Int, bits: Size) -> List<Center> {
  (x, y, squared) = offset(a, b)
  slack = wide(diameter).pow(2).sub(squared)
  if squared.is_zero() or slack.sign() < 0 { return [] }

  // A center is at the midpoint, plus `along` times (x, y) and `across` times (-y, x), over
  // `scale`.
  unit = wide(1).shl(2 * bits)
  scale = unit.mul(squared).mul_int(2)
  to_meeting = slack.mul(squared).mul(unit).mul(unit).magnitude.sqrt().to_integer()
  step = wide(1).shl(bits)

  var centers = List<Center>()
  for side in [-1, 1] {
    for (steps_along, steps_across) in [(1, 0), (-1, 0), (0, 1), (0, -1), (0, 0)] {
      along = unit.mul(squared).add(step.mul_int(steps_along))
      across = to_meeting.mul_int(side).add(step.mul_int(steps_across))
      centers.push(Center {
        x: scale.mul_int(a.x).add(along.mul(x)).sub(across.mul(y)),
        y: scale.mul_int(a.y).add(along.mul(y)).add(across.mul(x)),
        scale,
      })
    }
  }

  centers
}

fn equally_far(a: Point, b: Point, c: Point) -> List<Center> {
  (b_x, b_y, b_squared) = offset(a, b)
  (c_x, c_y, c_squared) = offset(a, c)
  scale = b_x.mul(c_y).sub(b_y.mul(c_x)).mul_int(2)
  if scale.is_zero() { return [] }

  x = scale.mul_int(a.x).add(c_y.mul(b_squared)).sub(b_y.mul(c_squared))
  y = scale.mul_int(a.y).add(b_x.mul(c_squared)).sub(c_x.mul(b_squared))
  [Center { x, y, scale }]
}

fn total_at(points: [Point], center: Center, diameter: Int) -> i128? {
  var total: i128 = 0
  limit = center.scale.mul_int(diameter).pow(2)
  for point in points {
    x = center.scale.mul_int(point.x).sub(center.x)
    y = center.scale.mul_int(point.y).sub(center.y)
    is_covered = x.mul(x).add(y.mul(y)).mul_int(4).compare(limit) <= 0
    if is_covered { total += point.weight } else if point.is_required { return none }
  }

  total
}

fn offset(from: Point, to: Point) -> (Integer, Integer, Integer) {
  x = wide(to.x).sub_int(from.x)
  y = wide(to.y).sub_int(from.y)
  (x, y, x.mul(x).add(y.mul(y)))
}

fn wide(number: Int) -> Integer { Integer.from_int(number) }
