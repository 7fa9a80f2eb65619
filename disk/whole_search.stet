// Finds the best center on whole numbers, by branch and bound over blocks of centers.
//
// As in the survey, each site is surely covered, surely missed or in doubt in a block. But here all
// numbers are whole, and a block of one center leaves nothing in doubt, so no turns are needed. At
// worst, that takes time in proportion to the diameter for each site.

import ../limits { WholeDiameter }
import ../position { Position }
import ./room { Block, Range }
import ./sites { Cover, Site, Sites }
import ./survey { Known }

// `sure` is for the sites that all of the block's centers cover, and `bound` is the most that an
// allowed one can cover.
type Branch { block: Block, sure: Cover, bound: i128 }

type Search { diameter: WholeDiameter, required_count: Int, best: Branch? = none }

// Returns none if no whole center in the room covers the required sites.
pub fn best_whole_center(sites: Sites) -> Known? {
  block = if sites.room is some(room) { room.whole_centers() } else { around(sites) }
  if block.is_empty() { return none }

  var search = Search { diameter: sites.diameter, required_count: sites.required_count }
  var doubtful = copy sites.all
  search.explore(try search.branch(block, Cover {}, doubtful), edit doubtful)

  best = try search.best
  center = Position.at(best.block.across.middle(), best.block.up.middle())
  Known { center, total: best.bound }
}

// Returns every center that covers a site, and some that cover nothing.
fn around(sites: Sites) -> Block {
  reach = sites.diameter / 2 + 1
  Block {
    across: range_around(sites.all.map(site => site.x), reach),
    up: range_around(sites.all.map(site => site.y), reach),
  }
}

fn range_around(numbers: [Int], reach: Int) -> Range {
  Range { low: i128(numbers.min() else 0) - reach, high: i128(numbers.max() else 0) + reach }
}

// The sites are those that were in doubt in the outer block. Every block works in the front of that
// same list, so that a crowd isn't held once more for each split.
fn Search.explore(edit self, branch: Branch, edit sites: [Site]) {
  require not branch.block.is_empty()
  decreases branch.block.across.span() + branch.block.up.span()

  if @best is some(best) and best.bound >= branch.bound { return }

  var count = 0
  for i in 0..sites.size {
    (_, is_in_doubt) = @reach(sites[i], branch.block)
    sites.swap(count, i)
    count += Int(is_in_doubt)
  }

  if count == 0 {
    @best = branch
    return
  }

  (first, second) = halves(branch.block) else panic("one center leaves nothing in doubt")
  edit doubtful = sites[..count]
  var a = @branch(first, branch.sure, doubtful), b = @branch(second, branch.sure, doubtful)
  if a is some(one) and b is some(other) and other.bound > one.bound { swap(edit a, edit b) }
  if a is some(better) { @explore(better, edit doubtful) }
  if b is some(worse) { @explore(worse, edit doubtful) }
}

// Splits a block across its longer side, unless it has just one center.
fn halves(block: Block) -> (Block, Block)? {
  if block.across.span() >= block.up.span() {
    (left, right) = try block.across.halves()
    return (Block { ..block, across: left }, Block { ..block, across: right })
  }

  (lower, upper) = try block.up.halves()
  (Block { ..block, up: lower }, Block { ..block, up: upper })
}

// Returns a branch inside one with these sure and doubtful sites, or none if it misses a required
// site.
fn Search.branch(self, block: Block, outer: Cover, sites: [Site]) -> Branch? {
  var sure = copy outer, hoped_for = Cover {}

  // This has no branches, since a site's reach is too hard to predict.
  for site in sites {
    (is_covered, is_in_doubt) = @reach(site, block)
    sure.add_if(is_covered, site)
    hoped_for.add_if(is_in_doubt & (site.is_required | (site.weight > 0)), site)
  }

  if sure.required_count + hoped_for.required_count < @required_count { return none }
  Branch { block, sure, bound: sure.total + hoped_for.total }
}

// Returns whether all of the block's centers cover the site, and whether just some do.
fn Search.reach(self, site: Site, block: Block) -> (Bool, Bool) {
  (near_x, far_x) = @gaps(site.x, block.across)
  (near_y, far_y) = @gaps(site.y, block.up)
  limit = @diameter * @diameter / 4
  by_all = far_x * far_x + far_y * far_y <= limit
  by_some = near_x * near_x + near_y * near_y <= limit
  (by_all, by_some & (not by_all))
}

// Returns how far a number is from the nearest and the farthest in a range. Any gap that's beyond
// the disk's reach counts as just over its diameter, so that it can be squared.
fn Search.gaps(self, number: Int, range: Range) -> (Int, Int) {
  beyond = i128(@diameter) + 1
  to_low = Int((range.low - number).clamp(-beyond, beyond))
  to_high = Int((range.high - number).clamp(-beyond, beyond))
  (max(max(to_low, -to_high), 0), max(-to_low, to_high))
}
