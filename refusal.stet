import ./limits { Limits, max_whole_diameter }
import ./position { Position }
import ./window { Point, is_allowed_center, is_in_disk, is_in_rectangle }

// Why there is no placement. The indexes are those of required points that can't be covered
// together: by any window of the given size, or for `beyond_limits`, by one that obeys the limits.
pub type Refusal =
  | disk_too_large
  | no_room
  | too_wide(left: Size, right: Size)
  | too_tall(low: Size, high: Size)
  | too_far_apart(first: Size, second: Size)
  | too_spread_out(first: Size, second: Size, third: Size)
  | beyond_limits(points: List<Size>)

pub Refusal is Shown {
  fn text(self) -> Text {
    match self {
      :disk_too_large =>
        "a disk on whole numbers can be at most {max_whole_diameter.with_commas()} across"
      :no_room => "the bounds have no room for the window"
      :too_wide(a, b) => "required points {a} and {b} span more than the rectangle's width"
      :too_tall(a, b) => "required points {a} and {b} span more than the rectangle's height"
      :too_far_apart(a, b) => "required points {a} and {b} span more than the disk's diameter"
      :too_spread_out(a, b, c) => "required points {a}, {b} and {c} need a larger disk"
      :beyond_limits(points) =>
        "the required points would fit, but no position within the limits covers {listed(points)}"
    }
  }
}

// Returns "point 1", "points 1 and 2" or "points 1, 2 and 3".
fn listed(points: [Size]) -> Text {
  names = points.map(i => "{i}")
  if names.size <= 1 { return "point {names.join("")}" }
  "points {names[..names.size - 1].join(", ")} and {names[names.size - 1]}"
}

// No corner obeys the limits, or two required points span more than a side of the rectangle, or one
// is out of reach of every corner that obeys the limits.
pub spec fn Refusal.is_true_of_rectangle(
  self,
  points: [Point],
  width: Int,
  height: Int,
  limits: Limits,
) -> Bool {
  match self {
    :no_room => every corner: Position { not limits.allow_corner(corner, width, height) }
    :too_wide(a, b) =>
      is_required(points, a) and is_required(points, b) and points[b].x - points[a].x > width
    :too_tall(a, b) =>
      is_required(points, a) and is_required(points, b) and points[b].y - points[a].y > height
    :beyond_limits(named) => named.size == 1
      and is_required(points, named[0])
      and every corner: Position {
        not (limits.allow_corner(corner, width, height)
          and is_in_rectangle(points[named[0]], corner, width, height))
      }
    :disk_too_large | :too_far_apart(_, _) | :too_spread_out(_, _, _) => false
  }
}

// The disk is over the one limit on size, or no center obeys the limits, or the refusal names
// required points that the disk doesn't cover together.
pub spec fn Refusal.is_true_of_disk(self, points: [Point], diameter: Int, limits: Limits) -> Bool {
  match self {
    :disk_too_large => limits.on_whole_numbers and diameter > 1_000_000
    :no_room => every center: Position { not limits.allow_center(center, diameter) }
    :beyond_limits(named) => are_beyond_limits(points, named, diameter, limits)
      and any center: Position { is_allowed_center(points, center, diameter) }
    :too_wide(_, _) | :too_tall(_, _) => false
    :too_far_apart(a, b) => is_required(points, a)
      and is_required(points, b)
      and no_disk_covers(points[a], points[b], points[b], diameter)
    :too_spread_out(a, b, c) => is_required(points, a)
      and is_required(points, b)
      and is_required(points, c)
      and no_disk_covers(points[a], points[b], points[c], diameter)
  }
}

// The named points are required, and no center that obeys the limits covers them all.
pub spec fn are_beyond_limits(
  points: [Point],
  named: [Size],
  diameter: Int,
  limits: Limits,
) -> Bool {
  (every i in named { is_required(points, i) }) and every center: Position {
    not limits.allow_center(center, diameter)
      or any i in named { not is_in_disk(points[i], center, diameter) }
  }
}

pub spec fn is_required(points: [Point], index: Int) -> Bool {
  0 <= index < points.size and points[index].is_required
}

pub spec fn no_disk_covers(a: Point, b: Point, c: Point, diameter: Int) -> Bool {
  every center: Position {
    not (is_in_disk(a, center, diameter)
      and is_in_disk(b, center, diameter)
      and is_in_disk(c, center, diameter))
  }
}
