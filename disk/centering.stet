// Moves a best disk toward the middle of its subjects.

import big { Integer }
import ../centering { dodged_penalties, subjects_of }
import ../limits { Limits }
import ../position { Position, quotient }
import ../window { Disk, Length, Placement, Point }
import ./approach { nearer_center }
import ./middle { middle_of }
import ./room { Range, Room }

// Returns a placement with the same total as the best one that's given.
pub fn centered(take best: Placement<Disk>, points: [Point], limits: Limits) -> Placement<Disk> {
  subjects = subjects_of(points, best.covered)
  if subjects.is_empty() { return best }

  diameter = best.window.diameter
  aim = nearest_obedient(middle_of(subjects), diameter, limits)
  if if_as_good(Disk { center: aim, diameter }, points, best.total) is some(at_aim) {
    return at_aim
  }

  // The search measures from its grid, so what it finds may be no nearer than where the disk is.
  penalties = dodged_penalties(points, best.covered)
  center = nearer_center(best.window, aim, subjects, penalties, limits) else return best
  if not is_no_farther(center, best.window.center, aim) { return best }

  disk = Disk { center, diameter }
  if not room.obeys(disk, limits) {
    panic("the approach only keeps centers that obey the limits")
  }

  if_as_good(disk, points, best.total)
    else panic("a disk that keeps its subjects and takes no penalty is as good")
}

// Returns the disk's placement if it covers the required points and has this total. Under limits,
// even the aim may miss a subject.
fn if_as_good(disk: Disk, points: [Point], total: i128) -> Placement<Disk>? {
  if points.any(point => point.is_required and not disk.covers(point)) { return none }
  placement = disk.tally(points)
  if placement.total == total { placement } else { none }
}

// Returns the nearest center that obeys the limits. They hold along each axis separately.
fn nearest_obedient(center: Position, diameter: Length, limits: Limits) -> Position {
  inside = limits.bounds.map(bounds => Room(bounds, diameter))
  x = nearest_along(center.x_numerator, center.denominator, inside?.across, limits.on_whole_numbers)
  y = nearest_along(center.y_numerator, center.denominator, inside?.up, limits.on_whole_numbers)
  Position(x, y, center.denominator.mul_int(2))
}

// The range is in halves, and the result is over twice the denominator.
fn nearest_along(
  numerator: Integer,
  denominator: Integer,
  range: Range?,
  is_whole: Bool,
) -> Integer {
  var nearest = numerator.mul_int(2)
  if is_whole {
    // A tie goes to the lesser number.
    twice = denominator.mul_int(2)
    nearest = quotient(nearest.add(denominator).sub_int(1), twice).mul(twice)
  }

  Range { low, high } = range else return nearest
  least = denominator.mul(Integer.from_i128(if is_whole { low + low.floor_mod(2) } else { low }))
  most = denominator.mul(Integer.from_i128(if is_whole { high - high.floor_mod(2) } else { high }))
  if nearest.compare(least) < 0 {
    least
  } else if nearest.compare(most) > 0 {
    most
  } else {
    nearest
  }
}

fn is_no_farther(center: Position, other: Position, aim: Position) -> Bool {
  to_center = scaled_distance(center, aim).mul(other.denominator.mul(other.denominator))
  to_other = scaled_distance(other, aim).mul(center.denominator.mul(center.denominator))
  to_center.compare(to_other) <= 0
}

// Returns the square of the distance, times the squares of both denominators.
fn scaled_distance(a: Position, b: Position) -> Integer {
  x = a.x_numerator.mul(b.denominator).sub(b.x_numerator.mul(a.denominator))
  y = a.y_numerator.mul(b.denominator).sub(b.y_numerator.mul(a.denominator))
  x.mul(x).add(y.mul(y))
}
