// Finds the best center for a disk.

import /position { Position }
import /window { Length, Point }
import ./center { center_for }
import ./sites { Sites }
import ./turn { Spot, best_spot }

// The required points have to fit.
pub fn best_center(points: [Point], diameter: Length) -> Position {
  sites = Sites(points, diameter)
  if not sites.all.any(site => site.is_wanted()) { return clear_of(points, diameter) }

  // A disk of no size has no border to turn on, and covers one site.
  if diameter == 0 {
    site = sites.all.max_by(site => (site.is_required, site.weight)) else panic("a site is wanted")
    return Position.at(site.x, site.y)
  }

  if best_of_turns(sites) is some(spot) and (sites.required_count > 0 or spot.total > 0) {
    return center_for(spot, points, diameter)
  }

  clear_of(points, diameter)
}

fn best_of_turns(sites: Sites) -> Spot? {
  var best: Spot? = none
  for pivot in sites.all {
    spot = best_spot(pivot, sites) else continue
    if best is some(known) and known.total >= spot.total { continue }
    best = spot
  }

  best
}

// Returns a center at which the disk covers nothing.
fn clear_of(points: [Point], diameter: Length) -> Position {
  leftmost = points.min_by(point => point.x) else return Position.at(0, 0)
  Position.at(i128(leftmost.x) - diameter / 2 - 1, leftmost.y)
}
