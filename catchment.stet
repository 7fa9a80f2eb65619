// Positions a rectangle or a disk of fixed size to cover the greatest total weight of points.

pub module

part proofs/catchment

import ./centering { subjects_of }
import ./disk/centering as disk_centering
import ./disk/fit as disk_fit
import ./disk/limited_fit
import ./disk/room
import ./disk/search as disk_search
import ./limits as limit_types
import ./position
import ./rectangle/centering as rectangle_centering
import ./rectangle/fit as rectangle_fit
import ./rectangle/sweep as rectangle_sweep
import ./refusal
import ./window { adds_up, is_allowed_corner, is_in_disk, is_in_rectangle, weight_in_rectangle }

pub type Point = window.Point
pub type Length = window.Length
pub type Bounds = limit_types.Bounds
pub type Limits = limit_types.Limits
pub type Position = position.Position
pub type Rectangle = window.Rectangle
pub type Disk = window.Disk
pub type Placement<Window> = window.Placement<Window>
pub type Refusal = refusal.Refusal

// Returns a placement of an upright rectangle that obeys the limits and covers every required
// point, and that no other such placement beats. If it's `centered`, it's moved toward the middle
// of its subjects, as README.md describes. Otherwise its corner is on whole numbers if no weight is
// negative.
pub fn place_rectangle(
  points: [Point],
  width: Length,
  height: Length,
  limits: Limits = Limits {},
  centered: Bool = false,
) -> Placement<Rectangle> fails Refusal {
  claim if succeeds {
    result.window.width == width
      and result.window.height == height
      and adds_up(points, result.covered, result.total)
  }

  claim if succeeds {
    every i, point in points {
      result.covered.has(i) == is_in_rectangle(point, result.window.corner, width, height)
    }
  }

  claim if succeeds {
    every i, point in points { result.covered.has(i) or not point.is_required }
  }

  claim if succeeds { limits.allow_corner(result.window.corner, width, height) }

  // No corner that obeys the limits and covers the required points has a greater total.
  claim if succeeds {
    every corner: Position {
      if limits.allow_corner(corner, width, height)
          and is_allowed_corner(points, corner, width, height) {
        weight_in_rectangle(points, corner, width, height) <= result.total
      }
    }
  }

  claim if succeeds and not centered and points.all(point => point.weight >= 0) {
    result.window.corner.is_whole()
  }

  claim if fails reason { reason.is_true_of_rectangle(points, width, height, limits) }

  // Of several true reasons, the first is given.
  claim if fails reason {
    (reason is :no_room) == not rectangle_fit.has_room(width, height, limits)
      and if reason is :beyond_limits(_) { rectangle_fit.fits(points, width, height) }
  }

  // Nobody is turned away who could have been served.
  claim if fails {
    every corner: Position {
      not limits.allow_corner(corner, width, height) or any point in points {
        point.is_required and not is_in_rectangle(point, corner, width, height)
      }
    }
  }

  // The recursions are in `big`, which halves very long numbers to multiply and divide them.
  claim never panics except ["deep recursion"]
  claim terminates

  if rectangle_fit.refusal(points, width, height, limits) is some(reason) { fail reason }

  corner = rectangle_sweep.best_corner(points, width, height, limits)
  placement = Rectangle { corner, width, height }.tally(points)
  if centered { rectangle_centering.centered(placement, points, limits) } else { placement }
}

// Returns a placement of a disk that obeys the limits and covers every required point, and that no
// other such placement beats. Note that its size is given as a diameter, and not as a radius. If
// it's `centered`, it's moved toward the middle of its subjects, as README.md describes.
pub fn place_disk(
  points: [Point],
  diameter: Length,
  limits: Limits = Limits {},
  centered: Bool = false,
) -> Placement<Disk> fails Refusal {
  claim if succeeds {
    result.window.diameter == diameter and adds_up(points, result.covered, result.total)
  }

  claim if succeeds {
    every i, point in points {
      result.covered.has(i) == is_in_disk(point, result.window.center, diameter)
    }
  }

  claim if succeeds {
    every i, point in points { result.covered.has(i) or not point.is_required }
  }

  claim if succeeds { limits.allow_center(result.window.center, diameter) }
  claim if fails reason { reason.is_true_of_disk(points, diameter, limits) }

  // Of several true reasons, the first is given.
  spec is_too_large = limited_fit.is_too_large(diameter, limits)
  claim if is_too_large { fails :disk_too_large }
  claim if not is_too_large and not limited_fit.has_room(diameter, limits) { fails :no_room }

  // Apart from the limit on size, nobody is turned away who could have been served.
  claim if fails and not is_too_large {
    every center: Position {
      not limits.allow_center(center, diameter) or any point in points {
        point.is_required and not is_in_disk(point, center, diameter)
      }
    }
  }

  // Required points that can't fit are always refused. The test for that is proved to end without a
  // panic, and nothing else runs unless they fit.
  claim if not disk_fit.fits(points, diameter) { fails }
  claim if limits == Limits {} { fails == not disk_fit.fits(points, diameter) }
  claim terminates

  if limited_fit.refusal(points, diameter, limits) is some(reason) { fail reason }

  placement = best_disk(points, diameter, limits)
  if centered { disk_centering.centered(placement, points, limits) } else { placement }
}

// The search isn't proved, so what it says of its center is checked exactly.
fn best_disk(points: [Point], diameter: Length, limits: Limits) -> Placement<Disk> {
  proved require disk_fit.fits(points, diameter)
  claim result.window.diameter == diameter and disk_centering.is_sound(result, points, limits)

  best = disk_search.best_center(points, diameter, limits)
  disk = Disk { center: best.center, diameter }
  if points.any(point => point.is_required and not disk.covers(point)) {
    panic("the search only keeps centers that cover the required points")
  }

  if not room.obeys(disk, limits) { panic("the search only keeps centers that obey the limits") }

  placement = disk.tally(points)
  if placement.total != best.total { panic("the search's center has the total that it won with") }
  placement
}
