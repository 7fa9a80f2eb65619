// Moves a blocked disk toward its aim, so that it keeps its subjects and stays clear of some
// penalties.
//
// The nearest such center is seldom a fraction, and may not exist, since a penalty on the border is
// covered. Three methods share the job, and each gives one of README.md's promises:
// - grid_search.stet goes first. It finds a simple fraction in limited time, but can miss a thin
//   gap. If it finishes on whole numbers, it has found the nearest center.
// - columns.stet finds the nearest center on whole numbers when the grid search doesn't finish.
// - corners.stet brings any other disk within a millionth of its diameter of the nearest center.
//
// The last two are exact, but give up if closing.stet has to heed over 100 points. The disk then
// falls short, and is left where the grid search put it.

import ../limits { Limits }
import ../position { Position }
import ../window { Disk, Point }
import ./columns { nearer_whole_center }
import ./corners { nearer_corner }
import ./grid_search { search_grid }
import ./room { Room }

// Returns none unless it finds a center that's nearer than the disk's own, if only on the grid.
// That one and the aim have to obey the limits, and the subjects have to be marked as required.
pub fn nearer_center(
  disk: Disk,
  aim: Position,
  subjects: [Point],
  penalties: [Point],
  limits: Limits,
) -> Position? {
  grid = search_grid(disk, aim, subjects, penalties, limits)
  if limits.on_whole_numbers and grid.is_finished { return grid.center }

  so_far = Disk { ..disk, center: grid.center else disk.center }
  room = limits.bounds.map(bounds => Room(bounds, disk.diameter))
  exact = if limits.on_whole_numbers {
    nearer_whole_center(so_far, aim, subjects + penalties, room)
  } else {
    nearer_corner(so_far, aim, subjects + penalties, room)
  }

  exact else grid.center
}
