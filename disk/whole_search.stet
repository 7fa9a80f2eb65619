// Finds the best center on whole numbers, by branch and bound over blocks of centers.
//
// As in the survey, each site is surely covered, surely missed or in doubt in a block. But here all
// numbers are whole, and a small block has each of its centers tried, so no turns are needed. At
// worst, that takes time in proportion to the diameter for each site.

import ../limits { WholeDiameter }
import ../position { Position }
import ./best { Known }
import ./room { Block, Range, size_of }
import ./sites { Cover, Site, Sites }

// `sure` is for the sites that all of the block's centers cover, and `bound` is the most that an
// allowed one can cover.
type Branch { block: Block, sure: Cover, bound: i128 }

// A center that's k columns from a site covers it from up to `reaches[k]` rows away. Every center
// in the `best` block has its bound as the total.
type WholeSearch {
  diameter: WholeDiameter,
  reaches: List<Int>,
  required_count: Int,
  small_side: Size,
  best: Branch? = none,
}

// A block of up to this many centers each way is quicker to tally than to split.
const small_side = 64

// Returns none if no whole center in the room covers the required sites.
pub fn best_whole_center(sites: Sites, small: Size = small_side) -> Known? {
  block = if sites.room is some(room) { room.whole_centers() } else { around(sites) }
  if block.is_empty() { return none }

  diameter: WholeDiameter = sites.diameter
  reaches = List.filled_by(diameter / 2 + 1, gap => (diameter * diameter / 4 - gap * gap).isqrt())
  var search = WholeSearch {
    diameter,
    reaches,
    required_count: sites.required_count,
    small_side: small,
  }

  var doubtful = copy sites.all
  search.explore(try search.branch(block, Cover {}, doubtful), edit doubtful)

  best = try search.best
  center = Position.at(best.block.across.middle(), best.block.up.middle())
  Known { center, total: best.bound }
}

// Returns every center that covers a site, and some that cover nothing.
fn around(sites: Sites) -> Block {
  reach = sites.diameter / 2 + 1
  Block {
    across: range_around(sites.all.map(site => site.x), reach),
    up: range_around(sites.all.map(site => site.y), reach),
  }
}

fn range_around(numbers: [Int], reach: Int) -> Range {
  Range { low: i128(numbers.min() else 0) - reach, high: i128(numbers.max() else 0) + reach }
}

// The sites are those that were in doubt in the outer block. Every block works in the front of that
// same list, so that a crowd isn't held once more for each split.
fn WholeSearch.explore(edit self, branch: Branch, edit sites: [Site]) {
  require not branch.block.is_empty()
  claim terminates
  decreases size_of(branch.block)

  if @is_beaten(branch.bound) { return }

  var count = 0
  for i in 0..sites.size {
    (_, is_in_doubt) = @reach(sites[i], branch.block)
    sites.swap(count, i)
    count += Int(is_in_doubt)
  }

  if count == 0 {
    @best = branch
    return
  }

  edit doubtful = sites[..count]
  if max(branch.block.across.span(), branch.block.up.span()) < @small_side {
    @try_each_center(branch, doubtful)
    return
  }

  (first, second) = branch.block.split() else panic("one center leaves nothing in doubt")
  var a = @branch(first, branch.sure, doubtful), b = @branch(second, branch.sure, doubtful)
  if a is some(one) and b is some(other) and other.bound > one.bound { swap(edit a, edit b) }

  // allow(deep-input): each call splits a side of under 2^66, so there are at most 132 levels.
  if a is some(better) { @explore(better, edit doubtful) }
  if b is some(worse) { @explore(worse, edit doubtful) }
}

fn WholeSearch.is_beaten(self, bound: i128) -> Bool { @best is some(best) and best.bound >= bound }

// A site is covered from a run of each column's centers, so it changes the total at just two rows.
fn WholeSearch.try_each_center(edit self, branch: Branch, doubtful: [Site]) {
  Block { across, up } = branch.block
  (width, height) = (Int(across.span()) + 1, Int(up.span()) + 1)
  radius = @diameter / 2
  stride = height + 1
  var changes = List.filled(width * stride, Cover {})
  for site in doubtful {
    (x, y, change) = (Int(site.x - across.low), Int(site.y - up.low), Cover.of(site))
    for column in max(x - radius, 0)..min(x + radius + 1, width) {
      reach = @reaches[(column - x).abs()]
      (start, end) = (max(y - reach, 0), min(y + reach + 1, height))
      if start >= end { continue }
      changes[column * stride + start].add(change)
      changes[column * stride + end].add(change, -1)
    }
  }

  for column in 0..width {
    var cover = copy branch.sure
    for row in 0..height {
      cover.add(changes[column * stride + row])
      if cover.required_count == @required_count and not @is_beaten(cover.total) {
        block = Block.at(across.low + column, up.low + row)
        @best = Branch { block, sure: cover, bound: cover.total }
      }
    }
  }
}

// Returns a branch inside one with these sure and doubtful sites, or none if it misses a required
// site.
fn WholeSearch.branch(self, block: Block, outer: Cover, sites: [Site]) -> Branch? {
  claim if result is some(inner) { inner.block == block }

  var sure = copy outer, hoped_for = Cover {}

  // This has no branches, since a site's reach is too hard to predict.
  for site in sites {
    (is_covered, is_in_doubt) = @reach(site, block)
    sure.add_if(is_covered, site.weight, site.is_required)
    is_hoped_for = is_in_doubt & (site.is_required | (site.weight > 0))
    hoped_for.add_if(is_hoped_for, site.weight, site.is_required)
  }

  if sure.required_count + hoped_for.required_count < @required_count { return none }
  Branch { block, sure, bound: sure.total + hoped_for.total }
}

// Returns whether all of the block's centers cover the site, and whether just some do.
fn WholeSearch.reach(self, site: Site, block: Block) -> (Bool, Bool) {
  (near_x, far_x) = @gaps(site.x, block.across)
  (near_y, far_y) = @gaps(site.y, block.up)
  limit = @diameter * @diameter / 4
  by_all = far_x * far_x + far_y * far_y <= limit
  by_some = near_x * near_x + near_y * near_y <= limit
  (by_all, by_some & (not by_all))
}

// Returns how far a number is from the nearest and the farthest in a range. Any gap that's beyond
// the disk's reach counts as just over its diameter, so that it can be squared.
fn WholeSearch.gaps(self, number: Int, range: Range) -> (Int, Int) {
  beyond = i128(@diameter) + 1
  to_low = Int((range.low - number).clamp(-beyond, beyond))
  to_high = Int((range.high - number).clamp(-beyond, beyond))
  (max(max(to_low, -to_high), 0), max(-to_low, to_high))
}
