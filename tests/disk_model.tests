// A slow, plain answer for disks, which shares no code with the package.
//
// Around each point is a circle of the centers that have it on the border. Those circles cut up the
// plane, and the model tries a center in every piece: just beside each place where two circles
// meet, and exactly at each place where two touch or three meet.
//
// Bounds add four walls that the center can't pass. So it also tries their corners, and each place
// where a circle meets a wall, and just beside that along the wall.

import big { Integer }
import catchment { Bounds, Limits, Point, Position }

// The center (x / scale, y / scale).
type Center { x: Integer, y: Integer, scale: Integer }

// Returns the greatest total of any allowed placement, or none if there is no such placement. It
// steps 2^-bits to get beside a meeting, which has to be less than any piece's size.
pub fn best_total(points: [Point], diameter: Int, bits: Size, limits: Limits = Limits {}) -> i128? {
  var centers = on_walls(points, diameter, bits, limits)
  for i, a in points {
    centers.push(Center { x: wide(a.x), y: wide(a.y), scale: wide(1) })
    for j, b in points[..i] {
      centers.append(around_meetings(a, b, diameter, bits))
      for c in points[..j] { centers.append(equally_far(a, b, c)) }
    }
  }

  far_away = Center { x: wide(1).shl(70), y: wide(0), scale: wide(1) }
  (centers + [far_away])
    .filter(center => obeys(limits, center, diameter))
    .filter_map(center => total_at(points, center, diameter))
    .max()
}

// Returns a total above this one that some allowed placement has, or none if there is none.
//
// This tries the same pieces, but copes with thousands of points. It takes the meetings one at a
// time, and only works exactly at those where a generous estimate beats the total.
pub fn better_total(
  points: [Point],
  diameter: Int,
  bits: Size,
  total: i128,
  limits: Limits = Limits {},
) -> i128? {
  required_count = points.count(point => point.is_required)
  if limits.bounds is none and required_count == 0 and total < 0 { return 0 }

  for center in on_walls(points, diameter, bits, limits) {
    if total_at(points, center, diameter) is some(found) and found > total { return found }
  }

  for a in points {
    // No center on a's circle, or just beside it, covers a point that's farther than this.
    reach = F64(diameter) * 1.01
    near = points.filter(point => gap(a.x, point.x).hypot(gap(a.y, point.y)) <= reach)
    if near.count(point => point.is_required) < required_count { continue }

    marks = near.map(point => Mark { x: gap(a.x, point.x), y: gap(a.y, point.y), point })
    var centers: List<Center> = [Center { x: wide(a.x), y: wide(a.y), scale: wide(1) }]
    for b in near {
      if may_beat(a, b, marks, diameter, total) {
        centers.append(around_meetings(a, b, diameter, bits))
      }
    }

    for center in centers {
      if not obeys(limits, center, diameter) { continue }
      if total_at(near, center, diameter) is some(found) and found > total { return found }
    }
  }

  none
}

// Returns the least distance from the aim to a center that obeys the bounds, and at which the disk
// covers just the required points. Unless that's the aim itself, it's beside a meeting, beside a
// wall, or beside the place where one circle is nearest to the aim.
pub fn least_distance(
  points: [Point],
  diameter: Int,
  bits: Size,
  aim: Position,
  limits: Limits,
) -> F64? {
  from = Center { x: aim.x_numerator, y: aim.y_numerator, scale: aim.denominator }
  var centers = on_walls(points, diameter, bits, limits) + [from]
  for i, a in points {
    centers.append(toward(from, a, diameter, bits))
    for b in points[..i] { centers.append(around_meetings(a, b, diameter, bits)) }
  }

  scored = points.map(point => Point { ..point, weight: if point.is_required { 0 } else { -1 } })
  centers
    .filter(center => obeys(limits, center, diameter) and total_at(scored, center, diameter) == 0)
    .map(center => {
      (x, y) = (center.x.mul(from.scale), center.y.mul(from.scale))
      across = x.sub(from.x.mul(center.scale)).divide_to_float(center.scale.mul(from.scale))
      up = y.sub(from.y.mul(center.scale)).divide_to_float(center.scale.mul(from.scale))
      (across else panic("it's finite")).hypot(up else panic("it's finite"))
    })
    .min()
}

// Returns centers just inside and outside a point's circle, in the direction of the aim.
fn toward(aim: Center, point: Point, diameter: Int, bits: Size) -> List<Center> {
  var x = aim.x.sub(aim.scale.mul_int(point.x)).shl(bits)
  y = aim.y.sub(aim.scale.mul_int(point.y)).shl(bits)
  if x.is_zero() and y.is_zero() { x = wide(1).shl(bits) }

  length = x.pow(2).add(y.pow(2)).magnitude.sqrt().to_integer()
  [-1, 1].map(step => {
    scale = length.add_int(step).mul_int(2)
    Center {
      x: scale.mul_int(point.x).add(x.mul_int(diameter)),
      y: scale.mul_int(point.y).add(y.mul_int(diameter)),
      scale,
    }
  })
}

// The same as `least_distance`, but squared, for whole centers and an aim that's one of them. In
// each column, it tries the aim's row and those at and beside each circle.
pub fn least_whole_distance_squared(
  points: [Point],
  diameter: Int,
  aim: (Int, Int),
  limits: Limits,
) -> Int? {
  var least: Int? = none
  for x in aim.0 - diameter..=aim.0 + diameter {
    var rows: List<Int> = [aim.1]
    for point in points {
      slack = diameter.pow(2) - 4 * (x - point.x).pow(2)
      if slack < 0 { continue }
      reach = slack.isqrt() / 2
      rows.extend([point.y - reach - 1, point.y - reach, point.y + reach, point.y + reach + 1])
    }

    for y in rows {
      squared = (x - aim.0).pow(2) + (y - aim.1).pow(2)
      if least is some(known) and known <= squared { continue }
      if points.all(point => {
        (4 * ((x - point.x).pow(2) + (y - point.y).pow(2)) <= diameter.pow(2)) == point.is_required
      }) and obeys(limits, Center { x: wide(x), y: wide(y), scale: wide(1) }, diameter) {
        least = squared
      }
    }
  }

  least
}

// A point, at its offset from another.
type Mark { x: F64, y: F64, point: Point }

// Estimates the total where a's circle meets b's on the left of the line from a to b, which is the
// right of the line from b to a. Each point near the border is taken to be where it does most good.
fn may_beat(a: Point, b: Point, marks: [Mark], diameter: Int, total: i128) -> Bool {
  (x, y) = (gap(a.x, b.x), gap(a.y, b.y))
  squared = x * x + y * y
  if squared == 0.0 { return false }

  // Where the circles nearly touch, this root is only good to about 1e-8.
  across = max(F64(diameter).powi(2) / squared - 1.0, 0.0).sqrt()
  (center_x, center_y) = ((x - across * y) / 2.0, (y + across * x) / 2.0)
  inner = (F64(diameter) / 2.0 * (1.0 - 1e-6)).powi(2)
  outer = (F64(diameter) / 2.0 * (1.0 + 1e-6)).powi(2)

  var at_best: i128 = 0
  for mark in marks {
    (off_x, off_y) = (mark.x - center_x, mark.y - center_y)
    distance = off_x * off_x + off_y * off_y
    if distance < inner {
      at_best += mark.point.weight
    } else if distance <= outer {
      at_best += max(mark.point.weight, 0)
    } else if mark.point.is_required {
      return false
    }
  }

  at_best > total
}

fn gap(from: Int, to: Int) -> F64 { F64(i128(to) - from) }

fn around_meetings(a: Point, b: Point, diameter: Int, bits: Size) -> List<Center> {
  (x, y, squared) = offset(a, b)
  slack = wide(diameter).pow(2).sub(squared)
  if squared.is_zero() or slack.sign() < 0 { return [] }

  // A center is at the midpoint, plus `along` times (x, y) and `across` times (-y, x), over
  // `scale`.
  unit = wide(1).shl(2 * bits)
  scale = unit.mul(squared).mul_int(2)
  to_meeting = slack.mul(squared).mul(unit).mul(unit).magnitude.sqrt().to_integer()
  step = wide(1).shl(bits)

  var centers = List<Center>()
  for side in [-1, 1] {
    for (steps_along, steps_across) in [(1, 0), (-1, 0), (0, 1), (0, -1), (0, 0)] {
      along = unit.mul(squared).add(step.mul_int(steps_along))
      across = to_meeting.mul_int(side).add(step.mul_int(steps_across))
      centers.push(Center {
        x: scale.mul_int(a.x).add(along.mul(x)).sub(across.mul(y)),
        y: scale.mul_int(a.y).add(along.mul(y)).add(across.mul(x)),
        scale,
      })
    }
  }

  centers
}

fn on_walls(points: [Point], diameter: Int, bits: Size, limits: Limits) -> List<Center> {
  Bounds { min_x, min_y, max_x, max_y } = limits.bounds else return []
  scale = wide(2).shl(bits)
  radius = wide(diameter).shl(bits)
  xs = [scale.mul_int(min_x).add(radius), scale.mul_int(max_x).sub(radius)]
  ys = [scale.mul_int(min_y).add(radius), scale.mul_int(max_y).sub(radius)]

  var centers = xs.flat_map(x => ys.map(y => Center { x, y, scale }))
  for point in points {
    (point_x, point_y) = (scale.mul_int(point.x), scale.mul_int(point.y))
    for x in xs {
      for y in around_ends(point_y, x.sub(point_x), radius) { centers.push(Center { x, y, scale }) }
    }

    for y in ys {
      for x in around_ends(point_x, y.sub(point_y), radius) { centers.push(Center { x, y, scale }) }
    }
  }

  centers.filter(center => obeys(limits, center, diameter))
}

// Returns the places at and beside each end of a chord that's `off` from its circle's center.
fn around_ends(middle: Integer, off: Integer, radius: Integer) -> List<Integer> {
  squared = radius.mul(radius).sub(off.mul(off))
  if squared.sign() < 0 { return [] }

  half = squared.magnitude.sqrt().to_integer()
  [middle.sub(half), middle.add(half)].flat_map(end => [-1, 0, 1].map(step => end.add_int(step)))
}

fn obeys(limits: Limits, center: Center, diameter: Int) -> Bool {
  bounds = limits.bounds else return true
  scale = center.scale.abs()
  [(center.x, bounds.min_x, bounds.max_x), (center.y, bounds.min_y, bounds.max_y)].all(
    ((at, low, high)) => {
      place = at.mul_int(center.scale.sign())
      [place.sub(scale.mul_int(low)), scale.mul_int(high).sub(place)].all(gap => {
        gap.mul_int(2).compare(scale.mul_int(diameter)) >= 0
      })
    }
  )
}

fn equally_far(a: Point, b: Point, c: Point) -> List<Center> {
  (b_x, b_y, b_squared) = offset(a, b)
  (c_x, c_y, c_squared) = offset(a, c)
  scale = b_x.mul(c_y).sub(b_y.mul(c_x)).mul_int(2)
  if scale.is_zero() { return [] }

  x = scale.mul_int(a.x).add(c_y.mul(b_squared)).sub(b_y.mul(c_squared))
  y = scale.mul_int(a.y).add(b_x.mul(c_squared)).sub(c_x.mul(b_squared))
  [Center { x, y, scale }]
}

fn total_at(points: [Point], center: Center, diameter: Int) -> i128? {
  var total: i128 = 0
  limit = center.scale.mul_int(diameter).pow(2)
  for point in points {
    x = center.scale.mul_int(point.x).sub(center.x)
    y = center.scale.mul_int(point.y).sub(center.y)
    is_covered = x.mul(x).add(y.mul(y)).mul_int(4).compare(limit) <= 0
    if is_covered { total += point.weight } else if point.is_required { return none }
  }

  total
}

fn offset(from: Point, to: Point) -> (Integer, Integer, Integer) {
  x = wide(to.x).sub_int(from.x)
  y = wide(to.y).sub_int(from.y)
  (x, y, x.mul(x).add(y.mul(y)))
}

fn wide(number: Int) -> Integer { Integer.from_int(number) }
