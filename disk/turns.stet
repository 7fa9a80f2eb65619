// Keeps track of the turns that the survey asks for, and weighs their cost against its own.

import ./best { Best }
import ./sites { Sites }
import ./turn { best_spot }

// The turn about the site with this index needn't be made once a total of `bound` is known.
pub data Lead { site: Size, bound: i128 }

// Work is counted in sites that are in doubt in a square. A turn takes about as long as this much.
const work_per_turn = 25
const work_per_neighbor = 12

// The lists have an entry for each site, and its bound is none unless it's a lead. `credit` is the
// work that may go into turns before they hold up the survey.
pub type Turns { is_made: List<Bool>, bounds: List<i128?>, credit: F64 = 0.0 }

pub fn Turns.new(sites: Sites) -> Turns {
  Turns { is_made: List.filled(sites.all.size, false), bounds: List.filled(sites.all.size, none) }
}

pub fn Turns.has_made(self, site: Size) -> Bool { @is_made[site] }

pub fn Turns.add_credit(edit self, work: F64) { @credit += work }

pub fn Turns.has_credit(self) -> Bool { @credit > 0.0 }

// Turns about the site with this index, unless that's been done, and offers what it finds.
pub fn Turns.make(edit self, site: Size, sites: Sites, edit best: Best) {
  if replace(edit @is_made[site], true) { return }

  pivot = sites.all[site]
  @credit -= F64(work_per_turn + work_per_neighbor * sites.neighbors(pivot).size)
  if best_spot(pivot, sites) is some(spot) { best.offer_spot(spot) }
}

pub fn Turns.add_lead(edit self, site: Size, bound: i128) {
  @bounds[site] = max(bound, @bounds[site] else bound)
}

// Returns the leads in falling order of bound, and forgets them.
pub fn Turns.take_leads(edit self) -> List<Lead> {
  var leads = List<Lead>()
  for site in 0..@bounds.size {
    if @bounds[site].take() is some(bound) { leads.push(Lead { site, bound }) }
  }

  leads.sort_by(lead => -lead.bound)
  leads
}
