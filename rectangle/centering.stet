// Moves a best rectangle toward the middle of its subjects. Positions are counted in halves.

import ../centering { dodged_penalties, subjects_of }
import ../limits { Extent, Limits }
import ../position { Position }
import ../window { Length, Placement, Point, Rectangle }
import ./approach { Slide, nearest_clear }
import ./axis { Step }
import ./fit
import ./sweep { allowed }

// The slide's play keeps the subjects covered, and the rectangle in its bounds.
fn slide_for(
  subjects: [Point],
  along: pure fn(Point) -> Int,
  length: Length,
  extent: Extent?,
  step: Step,
) -> Slide {
  (least, greatest) = fit.outermost_required(subjects, along) else panic("there is a subject")
  middle = i128(along(subjects[least])) + along(subjects[greatest]) - length
  play = allowed(subjects, along, length, extent)

  // Rounding down breaks a tie in favor of the lesser position.
  Slide {
    length,
    step,
    play,
    aim: (middle - middle.floor_mod(step)).clamp(play.start, play.end - 1),
  }
}

// Returns a placement with the same total as the best one that's given.
pub fn centered(
  take best: Placement<Rectangle>,
  points: [Point],
  limits: Limits,
) -> Placement<Rectangle> {
  subjects = subjects_of(points, best.covered)
  if subjects.is_empty() { return best }

  (width, height) = (best.window.width, best.window.height)
  step: Step = if limits.on_whole_numbers { 2 } else { 1 }
  across = slide_for(subjects, point => point.x, width, limits.across(), step)
  up = slide_for(subjects, point => point.y, height, limits.up(), step)
  at_aim = Rectangle { corner: Position.at(across.aim, up.aim, 2), width, height }.tally(points)
  if at_aim.total == best.total { return at_aim }

  (x, y) = nearest_clear(dodged_penalties(points, best.covered), across, up)
    else panic("the best corner is clear")
  Rectangle { corner: Position.at(x, y, 2), width, height }.tally(points)
}
