// Decides whether a disk can obey the limits, and cover all of the required points.

import ../limits { Bounds, Limits, max_whole_diameter }
import ../position { Position }
import ../refusal { Refusal }
import ../window { Length, Point }
import ./bounded_fit
import ./fit
import ./whole_fit

pub spec fn is_too_large(diameter: Int, limits: Limits) -> Bool {
  limits.on_whole_numbers and diameter > 1_000_000
}

// Around a whole center, a disk needs its radius rounded up on each side.
pub spec fn has_room(diameter: Int, limits: Limits) -> Bool {
  bounds = limits.bounds else return true
  needed = if limits.on_whole_numbers { 2 * diameter.ceil_div(2) } else { diameter }
  bounds.max_x - bounds.min_x >= needed and bounds.max_y - bounds.min_y >= needed
}

proof fn center_needs_room(center: Position, diameter: Length, limits: Limits) {
  claim if limits.allow_center(center, diameter) { has_room(diameter, limits) }

  if limits.bounds is some(Bounds { min_x, min_y, max_x, max_y }) {
    scale = center.denominator.value()
    has_span(2 * min_x + diameter, 2 * max_x - diameter, center.x_numerator.value(), scale)
    has_span(2 * min_y + diameter, 2 * max_y - diameter, center.y_numerator.value(), scale)
  }
}

// A range of halves that holds a whole number isn't just one odd half.
proof fn has_span(low: Int, high: Int, numerator: Int, scale: Int) {
  require scale > 0
  claim if low * scale <= 2 * numerator <= high * scale {
    low <= high and (numerator % scale != 0 or low <= 2 * (numerator / scale) <= high)
  }
}

// Returns the first reason why there is no placement, or none if there is one.
pub fn refusal(points: [Point], diameter: Length, limits: Limits) -> Refusal? {
  claim if result is some(reason) { reason.is_true_of_disk(points, diameter, limits) }
  claim (result is some(:disk_too_large)) == is_too_large(diameter, limits)
  claim (result is some(:no_room))
    == (not is_too_large(diameter, limits) and not has_room(diameter, limits))

  claim if result is none { fit.fits(points, diameter) }
  claim if limits == Limits {} { (result is none) == fit.fits(points, diameter) }

  if limits.on_whole_numbers and diameter > max_whole_diameter { return :disk_too_large }

  needed = if limits.on_whole_numbers { diameter + diameter % 2 } else { diameter }
  if limits.bounds is some(bounds) and not bounds.can_hold(needed, needed) {
    prove every center: Position { not limits.allow_center(center, diameter) } by {
      center_needs_room(center, diameter, limits)
    }

    return :no_room
  }

  if fit.refusal(points, diameter) is some(reason) { return reason }

  if limits.on_whole_numbers {
    return :beyond_limits(try whole_fit.blamed(points, diameter, limits.bounds))
  }

  :beyond_limits(try bounded_fit.blamed(points, diameter, try limits.bounds))
}
