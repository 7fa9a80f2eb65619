// What a caller may ask of a window's position, besides that it covers the required points.

import ./position { Position }

// The least and greatest x and y of a picture or a stage.
pub data Bounds { min_x: Int, min_y: Int, max_x: Int, max_y: Int }

// The whole window has to lie inside the bounds, and may touch their edge. On whole numbers, a
// rectangle's corner or a disk's center has a whole x and y.
pub data Limits { bounds: Bounds? = none, on_whole_numbers: Bool = false }

// The work of placing a disk on whole numbers grows with its diameter.
internal const max_whole_diameter = 1_000_000

internal type WholeDiameter = Int where 0 <= it <= max_whole_diameter

// The bounds along one axis.
internal data Extent { low: Int, high: Int }

internal fn Limits.across(self) -> Extent? {
  bounds = try @bounds
  Extent { low: bounds.min_x, high: bounds.max_x }
}

internal fn Limits.up(self) -> Extent? {
  bounds = try @bounds
  Extent { low: bounds.min_y, high: bounds.max_y }
}

// Whether the bounds are at least this wide and this tall.
internal fn Bounds.can_hold(self, width: i128, height: i128) -> Bool {
  i128(@max_x) - @min_x >= width and i128(@max_y) - @min_y >= height
}

// Whether a spot is inside the bounds or on their edge.
internal fn Bounds.has(self, x: Int, y: Int) -> Bool {
  @min_x <= x <= @max_x and @min_y <= y <= @max_y
}

pub spec fn Limits.allow_corner(self, corner: Position, width: Int, height: Int) -> Bool {
  if @on_whole_numbers and not corner.is_whole() { return false }
  bounds = @bounds else return true
  (x, y) = (corner.x_numerator.value(), corner.y_numerator.value())
  scale = corner.denominator.value()
  bounds.min_x * scale <= x <= (bounds.max_x - width) * scale
    and bounds.min_y * scale <= y <= (bounds.max_y - height) * scale
}

pub spec fn Limits.allow_center(self, center: Position, diameter: Int) -> Bool {
  if @on_whole_numbers and not center.is_whole() { return false }
  bounds = @bounds else return true
  (x, y) = (center.x_numerator.value(), center.y_numerator.value())
  scale = center.denominator.value()
  (2 * bounds.min_x + diameter) * scale <= 2 * x <= (2 * bounds.max_x - diameter) * scale
    and (2 * bounds.min_y + diameter) * scale <= 2 * y <= (2 * bounds.max_y - diameter) * scale
}
