// Finds the best center for a disk.

import ../limits { Limits }
import ../position { Position }
import ../window { Length, Point }
import ./best { Best, Known }
import ./edge { best_on_edges }
import ./fit
import ./sites { Sites }
import ./survey { Depth, survey }
import ./turns { Turns }
import ./whole_search { best_whole_center }

// Returns the best center, and the total that the search expects there. Some center has to obey the
// limits and cover the required points.
pub fn best_center(points: [Point], diameter: Length, limits: Limits = Limits {}) -> Known {
  proved require fit.fits(points, diameter)

  sites = Sites(points, diameter, limits.bounds)
  if limits.on_whole_numbers {
    return best_whole_center(sites) else panic("some center is allowed")
  }

  // These are the centers that no turn would find.
  var best: Known? = none
  if sites.room is some(room) {
    best = best_on_edges(sites, room)
    if room.is_all_edge() { return best else panic("some center is allowed") }
  } else if sites.required_count == 0 {
    clear = clear_of(points, diameter)
    if not sites.all.any(site => site.is_wanted()) { return clear }
    best = clear
  }

  // A disk of no size has no border to turn on, and covers one site.
  if diameter == 0 {
    if sites.all.max_by(site => (site.is_required, site.weight)) is some(site)
        and site.is_wanted() {
      return Known { center: Position.at(site.x, site.y), total: site.weight }
    }
  } else {
    var so_far = Best(best)
    survey_and_turn(sites, edit so_far)
    best = so_far.winner(points, sites)
  }

  best else panic("some center is allowed")
}

// A close survey starts over, so it's only made if the rough one leaves many turns.
fn survey_and_turn(sites: Sites, edit best: Best) {
  var turns = Turns(sites)
  for depth in Depth.all {
    survey(sites, depth, edit turns, edit best)
    if follow_leads(sites, edit turns, edit best, may_give_up: depth is :rough) { return }
  }
}

// Starting over only pays if the turns would take at least this many times their credit.
const min_overrun = 6

// Turns about the leads that might beat the best so far. Returns false if it gave up, which it may
// do when the turns' credit runs out with most of them still to make.
fn follow_leads(sites: Sites, edit turns: Turns, edit best: Best, may_give_up: Bool) -> Bool {
  leads = turns.take_leads()
  for i, lead in leads {
    if not best.is_beaten_by(lead.bound) { break }
    if may_give_up
        and not turns.has_credit()
        and leads.get(i * min_overrun) is some(later)
        and best.is_beaten_by(later.bound) {
      return false
    }

    turns.make(lead.site, sites, edit best)
  }

  true
}

// Returns a center at which the disk covers nothing.
fn clear_of(points: [Point], diameter: Length) -> Known {
  center = match points.min_by(point => point.x) {
    some(leftmost) => Position.at(i128(leftmost.x) - diameter / 2 - 1, leftmost.y)
    none => Position.at(0, 0)
  }

  Known { center, total: 0 }
}
