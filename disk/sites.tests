test "points at one spot are merged, and dropped if they cancel out" {
  points = [
    Point { x: 1, y: 1, weight: 4 },
    Point { x: 2, y: 1, weight: 3 },
    Point { x: 1, y: 1, weight: -4, is_required: true },
    Point { x: 2, y: 1, weight: -3 },
    Point { x: 1, y: 1, weight: 0, is_required: true },
  ]

  sites = Sites(points, 5)
  expect sites.all == [Site { column: 0, x: 1, y: 1, weight: 0, is_required: true }]
  expect sites.required_count == 1
}

type Coordinate = Int where -8 <= it <= 8
type Diameter = Int where 0 <= it <= 10

test "it finds the same neighbors as a plain search" (
  spots: [(Coordinate, Coordinate); 30],
  diameter: Diameter,
) {
  sites = Sites(spots.map(((x, y)) => Point { x, y }), diameter)
  for pivot in sites.all {
    near = sites.all.filter(
      site => (site.x - pivot.x).pow(2) + (site.y - pivot.y).pow(2) <= diameter.pow(2)
    )
    expect sites.neighbors(pivot) == near.filter(site => site != pivot)
  }
}

test "the ends of an Int's range aren't neighbors" {
  ends = [Int.min_value(), Int.max_value()]
  sites = Sites(ends.map(end => Point { x: end, y: end }), each(0, 1, Int.max_value()))
  expect sites.all.all(site => sites.neighbors(site).is_empty())
}
