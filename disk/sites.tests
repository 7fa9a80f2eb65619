test "points at one spot are merged, and dropped if they cancel out" {
  points = [
    Point { x: 1, y: 1, weight: 4 },
    Point { x: 2, y: 1, weight: 3 },
    Point { x: 1, y: 1, weight: -4, is_required: true },
    Point { x: 2, y: 1, weight: -3 },
    Point { x: 1, y: 1, weight: 0, is_required: true },
  ]

  sites = Sites(points, 5)
  expect sites.all == [Site { column: 0, x: 1, y: 1, weight: 0, is_required: true }]
  expect sites.required_count == 1
}

type Coordinate = Int where -8 <= it <= 8
type Diameter = Int where 0 <= it <= 10

test "it finds the same neighbors as a plain search" (
  spots: [(Coordinate, Coordinate); 30],
  diameter: Diameter,
) {
  sites = Sites(spots.map(((x, y)) => Point { x, y }), diameter)
  for pivot in sites.all {
    near = sites.all.filter(
      site => (site.x - pivot.x).pow(2) + (site.y - pivot.y).pow(2) <= diameter.pow(2)
    )
    expect sites.neighbors(pivot) == near.filter(site => site != pivot)
  }
}

test "the ends of an Int's range aren't neighbors" {
  ends = [Int.min_value(), Int.max_value()]
  sites = Sites(ends.map(end => Point { x: end, y: end }), each(0, 1, Int.max_value()))
  expect sites.all.all(site => sites.neighbors(site).is_empty())
}

test "each site is in one group, with all of its neighbors" (
  spots: [(Coordinate, Coordinate); 8],
  diameter: Diameter,
) {
  sites = Sites(spots.map(((x, y)) => Point { x, y }), diameter)
  groups = sites.groups()
  expect groups.flat_map(group => group).sorted() == List.filled_by(sites.all.size, i => i)
  for group in groups {
    members = group.map(i => sites.all[i])
    for site in members {
      expect sites.neighbors(site).all(neighbor => members.has(neighbor))
    }
  }
}

test "a group spans at most a diameter for each site" (points: List<Point>, diameter: Length) {
  sites = Sites(points, diameter)
  limit = i128(diameter) * sites.all.size
  for group in sites.groups() {
    members = group.map(i => sites.all[i])
    for a in members {
      expect members.all(b => i128(a.x) - b.x <= limit and i128(a.y) - b.y <= limit)
    }
  }
}
