// Finds the best center for a disk.

import ../limits { Limits }
import ../position { Position }
import ../window { Length, Point }
import ./center { center_for }
import ./edge { best_on_edges }
import ./fit
import ./sites { Sites }
import ./survey { Known, Lead, Survey, survey }
import ./turn { Spot, best_spot }
import ./whole_search { best_whole_center }

// Returns the best center, and the total that the search expects there. Some center has to obey the
// limits and cover the required points.
pub fn best_center(points: [Point], diameter: Length, limits: Limits = Limits {}) -> Known {
  proved require fit.fits(points, diameter)

  sites = Sites(points, diameter, limits.bounds)
  if limits.on_whole_numbers {
    return best_whole_center(sites) else panic("some center is allowed")
  }

  // These are the centers that no turn would find.
  var best: Known? = none
  if sites.room is some(room) {
    best = best_on_edges(sites, room)
    if room.is_all_edge() { return best else panic("some center is allowed") }
  } else if sites.required_count == 0 {
    clear = clear_of(points, diameter)
    if not sites.all.any(site => site.is_wanted()) { return clear }
    best = clear
  }

  // A disk of no size has no border to turn on, and covers one site.
  if diameter == 0 {
    if sites.all.max_by(site => (site.is_required, site.weight)) is some(site)
        and site.is_wanted() {
      return Known { center: Position.at(site.x, site.y), total: site.weight }
    }
  } else {
    Survey { known, leads } = survey(sites, best?.total)
    best = known else best
    if best_of_turns(sites, leads, best?.total) is some(spot) {
      return Known { center: center_for(spot, points, diameter, sites.room), total: spot.total }
    }
  }

  best else panic("some center is allowed")
}

// Returns the best spot in the turns about the leads, if it beats the total that's already known.
fn best_of_turns(sites: Sites, leads: [Lead], known_total: i128?) -> Spot? {
  var best: Spot? = none, to_beat = known_total
  for lead in leads {
    if to_beat is some(total) and total >= lead.bound { break }
    spot = best_spot(sites.all[lead.site], sites) else continue
    if to_beat is some(total) and total >= spot.total { continue }
    to_beat = spot.total
    best = spot
  }

  best
}

// Returns a center at which the disk covers nothing.
fn clear_of(points: [Point], diameter: Length) -> Known {
  center = match points.min_by(point => point.x) {
    some(leftmost) => Position.at(i128(leftmost.x) - diameter / 2 - 1, leftmost.y)
    none => Position.at(0, 0)
  }

  Known { center, total: 0 }
}
