// Moves a best disk toward the middle of its subjects.

part proofs/centering

import big { Integer }
import ../centering { dodged_penalties, is_no_farther, subjects_of }
import ../limits { Limits }
import ../position { Position, quotient }
import ../window {
  Disk, Length, Placement, Point, adds_up, is_allowed_center, is_in_disk, weight_in_disk,
}
import ./approach { nearer_center }
import ./distances { comes_as_near }
import ./limited_fit { has_room }
import ./middle { middle_of }
import ./room { Range, Room }

// Returns a placement with the same total as the best one that's given.
pub fn centered(take best: Placement<Disk>, points: [Point], limits: Limits) -> Placement<Disk> {
  proved require is_sound(best, points, limits), has_room(best.window.diameter, limits)
  claim is_sound(result, points, limits)
  claim result.total == best.total and result.window.diameter == best.window.diameter
  claim is_centered(
    result,
    best,
    aim_of(subjects_of(points, best.covered), best.window.diameter, limits),
    points,
  )

  subjects = subjects_of(points, best.covered)
  diameter = best.window.diameter
  aim = aim_of(subjects, diameter, limits) else return best
  if if_as_good(Disk { center: aim, diameter }, points, best.total) is some(at_aim) {
    return at_aim
  }

  // The search measures from its grid, so what it finds may be no nearer than where the disk is.
  penalties = dodged_penalties(points, best.covered)
  center = nearer_center(best.window, aim, subjects, penalties, limits) else return best
  if not comes_as_near(center, best.window.center, aim) { return best }

  disk = Disk { center, diameter }
  if not room.obeys(disk, limits) {
    panic("the approach only keeps centers that obey the limits")
  }

  if_as_good(disk, points, best.total)
    else panic("a disk that keeps its subjects and takes no penalty is as good")
}

// Returns the disk's placement if it covers the required points and has this total. Under limits,
// even the aim may miss a subject.
fn if_as_good(disk: Disk, points: [Point], total: i128) -> Placement<Disk>? {
  if points.any(point => point.is_required and not disk.covers(point)) { return none }
  placement = disk.tally(points)
  if placement.total == total { placement } else { none }
}

// Returns the center that obeys the limits and is nearest to the subjects' middle. The limits hold
// along each axis separately.
pub fn aim_of(subjects: [Point], diameter: Length, limits: Limits) -> Position? {
  proved require has_room(diameter, limits)
  claim (result is none) == subjects.is_empty()
  claim if result is some(aim) { limits.allow_center(aim, diameter) }

  if subjects.is_empty() { return none }
  middle = middle_of(subjects)
  Position { x_numerator, y_numerator, denominator } = middle
  inside = limits.bounds.map(bounds => Room(bounds, diameter))
  x = nearest_along(x_numerator, denominator, inside?.across, limits.on_whole_numbers)
  y = nearest_along(y_numerator, denominator, inside?.up, limits.on_whole_numbers)
  aim = Position(x, y, denominator.mul_int(2))
  proof aim_obeys(aim, x.value(), y.value(), denominator.value(), diameter, limits)
  aim
}

// The range is in halves, and the result is over twice the denominator.
fn nearest_along(
  numerator: Integer,
  denominator: Integer,
  range: Range?,
  is_whole: Bool,
) -> Integer {
  proved require denominator.value() > 0
  proved require if range is some(Range { low, high }) {
    low <= high and (not is_whole or low < high or low % 2 == 0)
  }

  claim obeys_along(result.value(), 2 * denominator.value(), range, is_whole)

  var nearest = numerator.mul_int(2)
  if is_whole {
    // A tie goes to the lesser number.
    twice = denominator.mul_int(2)
    nearest = quotient(nearest.add(denominator).sub_int(1), twice).mul(twice)
  }

  halves = range else return nearest
  wholes = halves.on_grid(1)
  (low, high) = if is_whole { (2 * wholes.low, 2 * wholes.high) } else { (halves.low, halves.high) }
  least = denominator.mul(Integer.from_i128(low))
  most = denominator.mul(Integer.from_i128(high))
  if nearest.compare(least) < 0 {
    least
  } else if nearest.compare(most) > 0 {
    most
  } else {
    nearest
  }
}
