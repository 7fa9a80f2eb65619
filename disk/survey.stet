// Rules out most turns before they're made, by branch and bound over squares of centers.
//
// For a square, each site is surely covered, surely missed or in doubt, which bounds the total of
// any center in it. Where the doubtful sites' circles run side by side, lanes.stet has a closer
// bound. A square is dropped if a center that we know does as well, and is otherwise split. If it's
// too small to split, its doubtful sites become leads. The best total is then either the known
// center's, or is found in the turn about some lead, or in one that the survey made on its way.
//
// Floats are safe here, since a site that's within rounding of a border is always left in doubt.
// Rounding grows with the first square, so each group of sites gets a survey of its own. Otherwise
// one far site would leave a whole crowd in doubt.

import big { Integer }
import ../position { Position }
import ./best { Best, Known }
import ./lanes { Area, Mark, are_side_by_side, best_lane }
import ./room { Range }
import ./sites { Cover, Site, Sites }
import ./turns { Turns }

// A rough survey stops at small squares, and a close one goes on as far as floats can. In a small
// square either may make a turn, since the best center is often in a sliver that no middle hits.
//
// Those turns get this share of the work that's done. A close survey only counts its small squares,
// so if splitting them settles nothing, that adds about a third to the cost of their turns.
pub table Depth | turns_share: F64 {
  rough         | 0.0625
  close         | 3.0
}

// Work is counted in sites that are in doubt in a square. The square itself takes this much more.
const work_per_square = 10

// As a share of the first square's size, this is some hundred times any rounding error.
const relative_margin = 1e-13

// After this many splits a square is smaller than the margin, so another would settle nothing.
const max_splits = 44

// The centers within `half` of (x, y) along both axes. `sure` and `sure_count` are for the sites
// that all of them cover, and `bound` is the most that an allowed one can cover.
type Square { x: F64, y: F64, half: F64, sure: Cover, sure_count: Int, bound: i128 }

// The room along one axis, as offsets from the middle of the group.
type Walls { low: F64 = -F64.infinity(), high: F64 = F64.infinity() }

// The survey of one group. Its squares are measured from `origin`, which is the group's middle, and
// `work` is what it has done so far.
type Survey {
  sites: read Sites,
  depth: Depth,
  origin: (i128, i128),
  radius: F64,
  margin: F64,
  work: Int = 0,
  across: Walls = Walls {},
  up: Walls = Walls {},
}

// Looks for centers that beat the best so far. The turns get its leads, and credit for as much work
// as it did.
pub fn survey(sites: Sites, depth: Depth, edit turns: Turns, edit best: Best) {
  require sites.diameter > 0

  // The richest go first, since a good total rules out more of the rest.
  var groups = sites.groups()
  groups.sort_by(group => -group.sum(i => max(sites.all[i].weight, 0)))

  var work = 0
  for group in groups {
    work += survey_group(group, sites, depth, edit turns, edit best)
  }

  turns.add_credit(F64(work))
}

// Returns the work that it took. A center is only offered if it covers a site of this group, and so
// can't reach those of any other.
fn survey_group(
  group: [Size],
  sites: Sites,
  depth: Depth,
  edit turns: Turns,
  edit best: Best,
) -> Int {
  (origin_x, reach_x) = middle_and_reach(group.map(i => sites.all[i].x))
  (origin_y, reach_y) = middle_and_reach(group.map(i => sites.all[i].y))
  var marks = group.map(site => {
    Site { x, y, weight, is_required, .. } = sites.all[site]
    Mark { x: F64(x - origin_x), y: F64(y - origin_y), weight, is_required, site }
  })

  // A power of two keeps the middle of every square exact, and whole while that's possible.
  half = F64(power_of_two_from(max(reach_x, reach_y) + sites.diameter.ceil_div(2)))
  var surveying = Survey {
    sites,
    depth,
    origin: (origin_x, origin_y),
    radius: F64(sites.diameter) / 2.0,
    margin: half * relative_margin,
  }

  if sites.room is some(room) {
    surveying.across = Walls.of(room.across, origin_x)
    surveying.up = Walls.of(room.up, origin_y)
  }

  if surveying.square(0.0, 0.0, half, none, marks) is some(whole) {
    surveying.explore(whole, edit marks, max_splits, edit turns, edit best)
  }

  surveying.work
}

fn Walls.of(halves: Range, origin: i128) -> Walls {
  Walls { low: F64(halves.low - 2 * origin) / 2.0, high: F64(halves.high - 2 * origin) / 2.0 }
}

fn Walls.has(self, offset: F64, leeway: F64) -> Bool { @low - leeway <= offset <= @high + leeway }

// Whether a center is within the leeway of the room, or if that's negative, that far inside it.
fn Survey.is_in_room(self, x: F64, y: F64, leeway: F64) -> Bool {
  @across.has(x, leeway) and @up.has(y, leeway)
}

// Returns a whole number in the middle of some others, and how far the farthest is from it.
fn middle_and_reach(numbers: [Int]) -> (i128, i128) {
  least = i128(numbers.min() else panic("a group has a site"))
  greatest = i128(numbers.max() else panic("a group has a site"))
  middle = (least + greatest).floor_div(2)
  (middle, greatest - middle)
}

// Returns the first power of two that's at least as large as the number.
fn power_of_two_from(number: i128) -> i128 {
  var power: i128 = 1
  while power < number { power *= 2 }
  power
}

// The marks are those that were in doubt in the outer square. Every square works in the front of
// that same list, so that a crowd isn't held once more for each split.
fn Survey.explore(
  edit self,
  square: Square,
  edit marks: [Mark],
  splits_left: Size,
  edit turns: Turns,
  edit best: Best,
) {
  require splits_left <= max_splits
  decreases splits_left

  if not best.is_beaten_by(square.bound) { return }
  doubtful_count = @move_doubtful_to_front(square, edit marks)
  edit doubtful = marks[..doubtful_count]
  @try_middle(square, doubtful, edit best)
  if not best.is_beaten_by(square.bound) { return }

  is_small = @is_small(square, doubtful_count)
  area = Area { x: square.x, y: square.y, leeway: square.half + @margin }
  has_lanes = are_side_by_side(doubtful, area, @radius)
  work = work_per_square + doubtful_count * if has_lanes { 2 } else { 1 }
  @work += work
  if is_small or @depth is :rough { turns.add_credit(F64(work) * @depth.turns_share) }

  var bound = square.bound, beside_best: Size? = none
  if has_lanes {
    lane = best_lane(doubtful, area, @sites) else return
    (bound, beside_best) = (square.sure.total + lane.total, lane.site)
    if not best.is_beaten_by(bound) { return }
  }

  if is_small {
    // Once each doubtful site has had its turn, the square has nothing more to show.
    pivot = next_pivot(doubtful, beside_best, turns) else return
    if turns.has_credit() { turns.make(pivot, @sites, edit best) }
  }

  if splits_left == 0 or (is_small and @depth is :rough) {
    for mark in doubtful { turns.add_lead(mark.site, bound) }
    return
  }

  half = square.half / 2.0
  var quarters = [(-half, -half), (-half, half), (half, -half), (half, half)].filter_map(
    ((x, y)) => { @square(square.x + x, square.y + y, half, square, doubtful) }
  )

  quarters.sort_by(quarter => -quarter.bound)
  for quarter in quarters {
    @explore(quarter, edit doubtful, splits_left - 1, edit turns, edit best)
  }
}

// Returns a site that hasn't had its turn, and the favorite if that's one.
fn next_pivot(doubtful: [Mark], favorite: Size?, turns: Turns) -> Size? {
  if favorite is some(site) and not turns.has_made(site) { return site }
  doubtful.first_where(mark => not turns.has_made(mark.site))?.site
}

// Returns how many of the marks are in doubt in the square.
fn Survey.move_doubtful_to_front(self, square: Square, edit marks: [Mark]) -> Size {
  var count = 0
  for i in 0..marks.size {
    (_, is_in_doubt) = @reach(marks[i], square.x, square.y, square.half)
    marks.swap(count, i)
    count += Int(is_in_doubt)
  }

  count
}

// The number of squares in which a site is in doubt can double with each split. A square is small
// if following a site all around its circle would cost as much as its turn, which visits every site
// nearby. That overstates the cost when little of the circle is near the best center.
fn Survey.is_small(self, square: Square, doubtful_count: Size) -> Bool {
  nearby = F64(square.sure_count + doubtful_count)
  square.half * nearby * 4.0 <= @radius
}

// Returns a square inside the outer one, in which these marks are in doubt, or none if it misses
// the room or a required site. The first square has no outer one.
fn Survey.square(self, x: F64, y: F64, half: F64, outer: Square?, marks: [Mark]) -> Square? {
  if not @is_in_room(x, y, half + @margin) { return none }
  var sure = outer?.sure else Cover {}
  var sure_count = outer?.sure_count else 0
  var hoped_for = Cover {}

  // This has no branches, since a site's reach is too hard to predict.
  for mark in marks {
    (is_covered, is_in_doubt) = @reach(mark, x, y, half)
    sure.add_if(is_covered, mark.weight, mark.is_required)
    sure_count += Int(is_covered)
    is_hoped_for = is_in_doubt & (mark.is_required | (mark.weight > 0))
    hoped_for.add_if(is_hoped_for, mark.weight, mark.is_required)
  }

  if sure.required_count + hoped_for.required_count < @sites.required_count { return none }
  Square { x, y, half, sure, sure_count, bound: sure.total + hoped_for.total }
}

// Offers the square's middle if it's surely allowed, and surely better than the best so far.
fn Survey.try_middle(self, square: Square, doubtful: [Mark], edit best: Best) {
  if not @is_in_room(square.x, square.y, -@margin) { return }
  var at_worst = copy square.sure, covers_any = square.sure_count > 0
  for mark in doubtful {
    (is_covered, is_in_doubt) = @reach(mark, square.x, square.y, 0.0)
    at_worst.add_if(is_covered, mark.weight, mark.is_required)
    covers_any = covers_any | is_covered
    if is_in_doubt { at_worst.total += min(mark.weight, 0) }
  }

  if covers_any
      and at_worst.required_count == @sites.required_count
      and best.is_beaten_by(at_worst.total) {
    best.offer_center(Known { center: @position(square.x, square.y), total: at_worst.total })
  }
}

// Returns whether the centers within `half` of (x, y) surely cover the site, and whether it's in
// doubt.
fn Survey.reach(self, mark: Mark, x: F64, y: F64, half: F64) -> (Bool, Bool) {
  leeway = half + @margin
  gap_x = (mark.x - x).abs()
  gap_y = (mark.y - y).abs()
  by_all = @is_in_radius(gap_x + leeway, gap_y + leeway)
  by_some = @is_in_radius(max(gap_x - leeway, 0.0), max(gap_y - leeway, 0.0))
  (by_all, by_some & (not by_all))
}

fn Survey.is_in_radius(self, x: F64, y: F64) -> Bool { x * x + y * y <= @radius * @radius }

// The first square's half is at least 1, so a middle is a whole number of these parts.
const parts_per_unit = 1 << max_splits

// Returns the exact position of a square's middle.
fn Survey.position(self, x: F64, y: F64) -> Position {
  Position(in_parts(@origin.0, x), in_parts(@origin.1, y), Integer.from_int(parts_per_unit))
}

fn in_parts(origin: i128, offset: F64) -> Integer {
  parts = Integer.from_float(offset * F64(parts_per_unit)) else panic("an offset is finite")
  Integer.from_i128(origin).mul_int(parts_per_unit).add(parts)
}
