// Moves a best rectangle toward the middle of its subjects. Positions are counted in halves.

import ../centering { subjects_of }
import ../limits { Extent, Limits }
import ../position { Position }
import ../window { Length, Placement, Point, Rectangle }
import ./axis { Halves, Step }
import ./fit
import ./sweep { allowed }

// How the rectangle can move along one axis. Its `play` keeps the subjects covered and stays in the
// bounds.
type Slide { play: Halves, aim: i128 }

fn Slide.new(
  subjects: [Point],
  along: pure fn(Point) -> Int,
  length: Length,
  extent: Extent?,
  step: Step,
) -> Slide {
  (least, greatest) = fit.outermost_required(subjects, along) else panic("there is a subject")
  middle = i128(along(subjects[least])) + along(subjects[greatest]) - length
  play = allowed(subjects, along, length, extent)

  // Rounding down breaks a tie in favor of the lesser position.
  Slide { play, aim: (middle - middle.floor_mod(step)).clamp(play.start, play.end - 1) }
}

// Returns a placement with the same total as the best one that's given.
pub fn centered(
  take best: Placement<Rectangle>,
  points: [Point],
  limits: Limits,
) -> Placement<Rectangle> {
  subjects = subjects_of(points, best.covered)
  if subjects.is_empty() { return best }

  (width, height) = (best.window.width, best.window.height)
  step: Step = if limits.on_whole_numbers { 2 } else { 1 }
  across = Slide(subjects, point => point.x, width, limits.across(), step)
  up = Slide(subjects, point => point.y, height, limits.up(), step)
  at_aim = Rectangle { corner: Position.at(across.aim, up.aim, 2), width, height }.tally(points)
  if at_aim.total == best.total { at_aim } else { best }
}
