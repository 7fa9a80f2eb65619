import ./position { Position }
import ./window { Point, is_in_disk }

// Why there is no placement. Each case holds the indexes of required points that no window of the
// given size can cover together.
pub type Refusal =
  | too_wide(left: Size, right: Size)
  | too_tall(low: Size, high: Size)
  | too_far_apart(first: Size, second: Size)
  | too_spread_out(first: Size, second: Size, third: Size)

pub Refusal is Shown {
  fn text(self) -> Text {
    match self {
      :too_wide(a, b) => "required points {a} and {b} span more than the rectangle's width"
      :too_tall(a, b) => "required points {a} and {b} span more than the rectangle's height"
      :too_far_apart(a, b) => "required points {a} and {b} span more than the disk's diameter"
      :too_spread_out(a, b, c) => "required points {a}, {b} and {c} need a larger disk"
    }
  }
}

// The refusal names two required points that span more than a side of the rectangle.
pub spec fn Refusal.is_true_of_rectangle(self, points: [Point], width: Int, height: Int) -> Bool {
  match self {
    :too_wide(a, b) =>
      is_required(points, a) and is_required(points, b) and points[b].x - points[a].x > width
    :too_tall(a, b) =>
      is_required(points, a) and is_required(points, b) and points[b].y - points[a].y > height
    :too_far_apart(_, _) | :too_spread_out(_, _, _) => false
  }
}

// The refusal names required points that the disk doesn't cover together at any center.
pub spec fn Refusal.is_true_of_disk(self, points: [Point], diameter: Int) -> Bool {
  match self {
    :too_wide(_, _) | :too_tall(_, _) => false
    :too_far_apart(a, b) => is_required(points, a)
      and is_required(points, b)
      and no_disk_covers(points[a], points[b], points[b], diameter)
    :too_spread_out(a, b, c) => is_required(points, a)
      and is_required(points, b)
      and is_required(points, c)
      and no_disk_covers(points[a], points[b], points[c], diameter)
  }
}

pub spec fn is_required(points: [Point], index: Int) -> Bool {
  0 <= index < points.size and points[index].is_required
}

pub spec fn no_disk_covers(a: Point, b: Point, c: Point, diameter: Int) -> Bool {
  every center: Position {
    not (is_in_disk(a, center, diameter)
      and is_in_disk(b, center, diameter)
      and is_in_disk(c, center, diameter))
  }
}
