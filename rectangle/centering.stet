// Moves a best rectangle toward the middle of its subjects. Positions are counted in halves.

part proofs/centering

import ../centering {
  are_dodged, are_subjects, dodged_penalties, is_no_farther, scaled_gap, subjects_of,
}
import ../limits { Extent, Limits }
import ../position { Position }
import ../window {
  Length, Placement, Point, Rectangle, adds_up, is_allowed_corner, is_in_rectangle,
  weight_in_rectangle,
}
import ./approach { Slide, is_as_near, is_clear, is_nearest, nearest_clear, squared_distance }
import ./axis { Halves, Step, reaches }
import ./fit
import ./sweep {
  allowed, halves_are_kept, halves_cover_the_same, halves_obey_the_same, in_halves, is_within,
}

// The slide's play keeps the subjects covered, and the rectangle in its bounds.
fn slide_for(
  subjects: [Point],
  along: pure fn(Point) -> Int,
  length: Length,
  extent: Extent?,
  step: Step,
) -> Slide {
  proved require not subjects.is_empty(), every point in subjects { point.is_required }
  proved require any position: i128 { keeps(position, subjects, along, length, extent) }
  claim result.is_sound() and result.length == length and result.step == step
  claim is_play(result.play, subjects, along, length, extent)
  claim result.aim == aim_along(subjects, along, length, extent, step)

  (least, greatest) = fit.outermost_required(subjects, along) else panic("there is a subject")
  middle = i128(along(subjects[least])) + along(subjects[greatest]) - length
  play = allowed(subjects, along, length, extent)

  // Rounding down breaks a tie in favor of the lesser position.
  aim = (middle - middle.floor_mod(step)).clamp(play.start, play.end - 1)
  Slide { length, step, play, aim }
}

// Returns a placement that's no worse than the best one that's given.
pub fn centered(
  take best: Placement<Rectangle>,
  points: [Point],
  limits: Limits,
) -> Placement<Rectangle> {
  proved require is_sound(best, points, limits), best.window.corner.is_on_halves()
  claim is_sound(result, points, limits) and result.total >= best.total
  claim result.window.width == best.window.width and result.window.height == best.window.height
  claim is_centered(result, best, subjects_of(points, best.covered), points, limits)
  claim never panics except ["deep recursion"]
  claim terminates

  subjects = subjects_of(points, best.covered)
  if subjects.is_empty() { return best }

  Rectangle { corner, width, height } = best.window
  step: Step = if limits.on_whole_numbers { 2 } else { 1 }
  proof start_keeps_subjects(best, points, subjects, limits)
  across = slide_for(subjects, point => point.x, width, limits.across(), step)
  up = slide_for(subjects, point => point.y, height, limits.up(), step)

  corner_at_aim = Position.at(across.aim, up.aim, 2)
  spec aim = corner_at_aim
  proof move_keeps_subjects(best, points, subjects, limits, across, up, aim, across.aim, up.aim)
  prove is_aim(aim, subjects, width, height, limits)
  at_aim = Rectangle { corner: corner_at_aim, width, height }.tally(points)
  if at_aim.total >= best.total {
    prove is_no_farther(aim, corner, aim)
    return at_aim
  }

  penalties = dodged_penalties(points, best.covered)
  proof start_is_clear(best, points, subjects, penalties, limits, across, up)
  (x, y) = nearest_clear(penalties, across, up) else panic("the best corner is clear")
  nearest = Position.at(x, y, 2)
  proof move_keeps_subjects(best, points, subjects, limits, across, up, nearest, x, y)
  proof clear_move_loses_nothing(best, points, penalties, limits, across, up, nearest, x, y)
  proof nearest_is_no_farther(nearest, corner, aim, x, y, penalties, across, up)
  Rectangle { corner: nearest, width, height }.tally(points)
}
