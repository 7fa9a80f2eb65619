// Finds the best center for a disk.

import ../position { Position }
import ../window { Length, Point }
import ./center { center_for }
import ./fit
import ./sites { Sites }
import ./survey { Known, Lead, Survey, survey }
import ./turn { Spot, best_spot }

// Returns the best center, and the total that the search expects there.
pub fn best_center(points: [Point], diameter: Length) -> Known {
  proved require fit.fits(points, diameter)

  sites = Sites(points, diameter)
  if not sites.all.any(site => site.is_wanted()) { return clear_of(points, diameter) }

  // A disk of no size has no border to turn on, and covers one site.
  if diameter == 0 {
    site = sites.all.max_by(site => (site.is_required, site.weight)) else panic("a site is wanted")
    return Known { center: Position.at(site.x, site.y), total: site.weight }
  }

  Survey { known, leads } = survey(sites)
  var best = known
  if sites.required_count == 0 and known is none { best = clear_of(points, diameter) }

  if best_of_turns(sites, leads, best?.total) is some(spot) {
    return Known { center: center_for(spot, points, diameter), total: spot.total }
  }

  best else panic("some center covers the required points, since they fit")
}

// Returns the best spot in the turns about the leads, if it beats the total that's already known.
fn best_of_turns(sites: Sites, leads: [Lead], known_total: i128?) -> Spot? {
  var best: Spot? = none, to_beat = known_total
  for lead in leads {
    if to_beat is some(total) and total >= lead.bound { break }
    spot = best_spot(sites.all[lead.site], sites) else continue
    if to_beat is some(total) and total >= spot.total { continue }
    to_beat = spot.total
    best = spot
  }

  best
}

// Returns a center at which the disk covers nothing.
fn clear_of(points: [Point], diameter: Length) -> Known {
  center = match points.min_by(point => point.x) {
    some(leftmost) => Position.at(i128(leftmost.x) - diameter / 2 - 1, leftmost.y)
    none => Position.at(0, 0)
  }

  Known { center, total: 0 }
}
