// Finds the best center for a disk.

import ../limits { Limits }
import ../position { Position }
import ../window { Length, Point }
import ./best { Best, Known }
import ./edge { best_on_edges }
import ./fit
import ./sites { Sites }
import ./survey { Depth, survey }
import ./turns { Turns }
import ./whole_search { best_whole_center }

// Returns the best center, and the total that the search expects there. Some center has to obey the
// limits and cover the required points.
pub fn best_center(points: [Point], diameter: Length, limits: Limits = Limits {}) -> Known {
  proved require fit.fits(points, diameter)

  sites = Sites(points, diameter, limits.bounds)
  best = if limits.on_whole_numbers {
    best_whole_center(sites)
  } else {
    best_free_center(points, sites)
  }

  best else panic("some center is allowed")
}

// For a disk that needn't be on whole numbers.
fn best_free_center(points: [Point], sites: Sites) -> Known? {
  start = best_without_turning(points, sites)
  if not is_worth_turning(sites) { return start }
  if sites.diameter == 0 { return best_lone_site(sites) else start }

  var best = Best(start)
  survey_and_turn(sites, edit best)
  best.winner(points, sites)
}

// Returns the best of the centers that no turn would find. In bounds they're on the room's edges,
// and otherwise they cover nothing.
fn best_without_turning(points: [Point], sites: Sites) -> Known? {
  if sites.room is some(room) { return best_on_edges(sites, room) }
  if sites.required_count == 0 { clear_of(points, sites.diameter) } else { none }
}

// Returns a center at which the disk covers nothing.
fn clear_of(points: [Point], diameter: Length) -> Known {
  center = match points.min_by(point => point.x) {
    some(leftmost) => Position.at(i128(leftmost.x) - diameter / 2 - 1, leftmost.y)
    none => Position.at(0, 0)
  }

  Known { center, total: 0 }
}

// Whether some other center could do better than the best without turning.
fn is_worth_turning(sites: Sites) -> Bool {
  if sites.room is some(room) { return not room.is_all_edge() }
  sites.all.any(site => site.is_wanted())
}

// A disk of no size has no border to turn on, and covers one site.
fn best_lone_site(sites: Sites) -> Known? {
  site = try sites.all.max_by(site => (site.is_required, site.weight))
  if not site.is_wanted() { return none }
  Known { center: Position.at(site.x, site.y), total: site.weight }
}

// A close survey starts over, so it's only made if the rough one leaves many turns.
fn survey_and_turn(sites: Sites, edit best: Best) {
  var turns = Turns(sites)
  for depth in Depth.all {
    survey(sites, depth, edit turns, edit best)
    if follow_leads(sites, edit turns, edit best, may_give_up: depth is :rough) { return }
  }
}

// Starting over only pays if the turns would take at least this many times their credit.
const min_overrun = 6

// Turns about the leads that might beat the best so far. Returns false if it gave up, which it may
// do when the turns' credit runs out with most of them still to make.
fn follow_leads(sites: Sites, edit turns: Turns, edit best: Best, may_give_up: Bool) -> Bool {
  leads = turns.take_leads()
  for i, lead in leads {
    if not best.is_beaten_by(lead.bound) { break }
    if may_give_up
        and not turns.has_credit()
        and leads.get(i * min_overrun) is some(later)
        and best.is_beaten_by(later.bound) {
      return false
    }

    turns.make(lead.site, sites, edit best)
  }

  true
}
