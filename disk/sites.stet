// Merges the points at each spot into one site, and finds the sites that one disk can cover
// together.

import ../limits { Bounds }
import ../window { Length, Point }
import ./room { Room }

// `column` is which of the upright strips, each as wide as the disk, holds the site.
pub data Site { column: Int, x: Int, y: Int, weight: i128, is_required: Bool }

// The sites are in order of column and then of y, so those near a spot lie in three runs. `room` is
// none if there are no bounds.
pub type Sites {
  pub readonly all: List<Site>,
  pub readonly diameter: Length,
  pub readonly required_count: Size,
  pub readonly room: Room?,
}

// Leaves out the sites that weigh nothing or are outside the bounds, unless they're required, since
// they can't affect the choice.
pub fn Sites.new(points: [Point], diameter: Length, bounds: Bounds? = none) -> Sites {
  strip_width = max(diameter, 1)
  var sorted = copy points
  sorted.sort_by_int(point => point.x)
  sorted.sort_by_int(point => point.y)
  sorted.sort_by_int(point => point.x.floor_div(strip_width))

  var all = List<Site>()
  for Point { x, y, weight, is_required } in sorted {
    if edit all.last() is some(site) and site.x == x and site.y == y {
      site.weight += weight
      site.is_required = site.is_required or is_required
    } else {
      all.push(Site { column: x.floor_div(strip_width), x, y, weight, is_required })
    }
  }

  all.retain(site => site.weight != 0 or site.is_required)
  if bounds is some(inside) {
    all.retain(site => inside.has(site.x, site.y) or site.is_required)
  }

  required_count = all.count(site => site.is_required)
  Sites { all, diameter, required_count, room: bounds.map(inside => Room(inside, diameter)) }
}

// Whether a placement is better off with the site than without it.
pub fn Site.is_wanted(self) -> Bool { @is_required or @weight > 0 }

// What some sites add up to, and how many of them are required. Only a change from one cover to
// another can have a count below 0.
pub data Cover { total: i128 = 0, required_count: Int = 0 }

pub fn Cover.of(site: Site) -> Cover {
  Cover { total: site.weight, required_count: Int(site.is_required) }
}

pub fn Cover.add(edit self, other: Cover, sign: Int = 1) {
  @total += sign * other.total
  @required_count += sign * other.required_count
}

// This has no branch, for loops in which it's too hard to predict which sites are counted. The mask
// has every bit set if this one is, and otherwise none.
pub fn Cover.add_if(edit self, is_counted: Bool, weight: i128, is_required: Bool) {
  mask = -i128(Int(is_counted))
  @total += weight & mask
  @required_count += Int(is_counted & is_required)
}

// Returns the other sites that are at most a diameter from the pivot.
pub fn Sites.neighbors(self, pivot: Site) -> List<Site> {
  var found = List<Site>()
  for step in -1..=1 {
    column = pivot.column.checked_add(step) else continue
    lowest = (column, i128(pivot.y) - @diameter)
    start = @all.partition_point(site => (site.column, i128(site.y)) < lowest)
    for site in @all[start..] {
      if site.column != column or site.y > i128(pivot.y) + @diameter { break }
      if is_neighbor(site, pivot, @diameter) { found.push(site) }
    }
  }

  found
}

fn is_neighbor(site: Site, pivot: Site, diameter: Length) -> Bool {
  x = i128(site.x) - pivot.x
  y = i128(site.y) - pivot.y

  // The first two tests keep the squares from overflowing.
  x.abs() <= diameter and y.abs() <= diameter and 0 < x * x + y * y <= i128(diameter) * diameter
}

// Returns the sites' indexes, in groups that are more than a diameter from each other. No group
// spans more than a diameter for each site that there is, however far apart the sites are.
pub fn Sites.groups(self) -> List<List<Size>> {
  strips = @split_at_gaps(List.filled_by(@all.size, i => i), site => site.x)
  strips.flat_map(strip => @split_at_gaps(strip, site => site.y))
}

// Sorts some sites along an axis, and parts them at each gap that's wider than the disk.
fn Sites.split_at_gaps(self, indexes: [Size], along: pure fn(Site) -> Int) -> List<List<Size>> {
  var sorted = indexes.map(i => (along(@all[i]), i))
  sorted.sort_by_int(((place, _)) => place)

  var runs = List<List<Size>>()
  for k, (place, i) in sorted {
    if k == 0 or i128(place) - sorted[k - 1].0 > @diameter { runs.push([]) }
    runs[runs.size - 1].push(i)
  }

  runs
}
