// Decides whether a disk on whole numbers can cover required points that would fit without limits.
//
// It goes through the columns of centers with a small group of the points. Where the group can be
// covered, the farthest point is either covered too, or joins the group. So if no column serves,
// the group is to blame.

part proofs/whole_fit

import ../limits { Bounds, Limits, WholeDiameter }
import ../position { Position }
import ../refusal { are_beyond_limits, is_required }
import ../window { Point, is_in_disk, scaled_gap_squared }
import ./room { Block, Range, Room }

// No center that covers a point is this far from the origin.
const horizon: i128 = 1 << 64

// Returns the points to blame in rising order, or none if they can all be covered.
pub fn blamed(points: [Point], diameter: WholeDiameter, bounds: Bounds?) -> List<Size>? {
  claim if result is some(named) {
    are_beyond_limits(points, named, diameter, Limits { bounds, on_whole_numbers: true })
  }

  block = allowed_centers(diameter, bounds)
  required = List.filled_by(points.size, i => Size(i)).filter(i => points[i].is_required)
  group = try conflict(points, required, diameter, block)

  var named = copy group
  for spared in group {
    // A point is only dropped if the rest conflict without it.
    invariant is_conflict(points, named, block, diameter)

    if conflict(points, named.filter(i => i != spared), diameter, block) is some(fewer) {
      named = fewer
    }
  }

  named.sort()
  proof conflict_is_beyond_limits(points, named, diameter, bounds)
  named
}

fn allowed_centers(diameter: WholeDiameter, bounds: Bounds?) -> Block {
  if bounds is some(inside) { return Room(inside, diameter).whole_centers() }
  everywhere = Range { low: -horizon, high: horizon }
  Block { across: everywhere, up: everywhere }
}

// Returns a few of the candidates that no center in the block covers together, or none if one
// covers them all.
fn conflict(
  points: [Point],
  candidates: [Size],
  diameter: WholeDiameter,
  block: Block,
) -> List<Size>? {
  proved require every i in candidates { is_required(points, i) }
  claim if result is some(group) { is_conflict(points, group, block, diameter) }

  first = try candidates.first()
  var group: List<Size> = [first]
  columns = block.across.near(points[first].x, diameter / 2)
  proof far_columns_miss(points[first], columns, block, diameter)
  for step in 0..Int(max(columns.span() + 1, 0)) {
    invariant group.has(first) and every i in group { is_required(points, i) }
    invariant fails_before(columns.low + step, points, group, block, diameter)

    x = columns.low + step
    var rows = copy block.up
    for i in group {
      invariant only_fits_in(rows, points, group, x, block.up, diameter)

      rows = narrowed(rows, x, points[i], diameter)
      if rows.is_empty() { break }
    }

    while not rows.is_empty() {
      invariant only_fits_in(rows, points, group, x, block.up, diameter)
      decreases max(rows.high - rows.low + 1, 0)

      y = rows.low
      outlier = farthest(points, candidates, x, y)
      rows = narrowed(rows, x, points[outlier], diameter)
      if rows.low == y and not rows.is_empty() { return none }
      group.push(outlier)
    }
  }

  group
}

// Returns those of the rows in which a center in column x covers the point.
fn narrowed(rows: Range, x: i128, point: Point, diameter: WholeDiameter) -> Range {
  claim result.low > result.high or (rows.low <= result.low and result.high <= rows.high)
  claim every y in rows.low..rows.high + 1 {
    (result.low <= y <= result.high) == is_covered_from(point, x, y, diameter)
  }

  if (x - point.x).abs() > diameter / 2 { return Range { low: 1, high: 0 } }
  gap = Int(x - point.x)
  rows.near(point.y, (diameter * diameter / 4 - gap * gap).isqrt())
}

// The required points fit in the disk, and the center covers one, so these squares are small.
fn farthest(points: [Point], candidates: [Size], x: i128, y: i128) -> Size {
  claim candidates.has(result)

  candidates.max_by(i => {
    (gap_x, gap_y) = (x - points[i].x, y - points[i].y)
    gap_x * gap_x + gap_y * gap_y
  }) else panic("there is a candidate")
}
