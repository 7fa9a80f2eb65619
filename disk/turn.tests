import ../window { Point }

// Turns a disk of diameter 10 about the origin.
fn turn(pivot_weight: Int, others: [Point]) -> Spot? {
  sites = Sites([Point { x: 0, y: 0, weight: pivot_weight }] + others, 10)
  pivot = sites.all.first_where(site => site.x == 0 and site.y == 0) else panic("it's a site")
  best_spot(pivot, sites)
}

test "a wanted pivot counts, and a penalty doesn't" {
  expect turn(3, [])?.total == 3
  expect turn(-3, [Point { x: 4, y: 0, weight: 5 }])?.total == 5
}

test "the best may last for a single moment" {
  // With the center at (5, 0), one of these is entering and the other is leaving.
  others = [Point { x: 9, y: 3 }, Point { x: 5, y: -5 }]
  expect turn(1, others) is some(Spot { phase: :at(_), total: 3, .. })
  expect turn(1, others[..1]) is some(Spot { phase: :between(_, _), total: 2, .. })
}

test "a penalty on the border counts at that moment" {
  others = [Point { x: 6, y: 8, weight: 5 }, Point { x: 8, y: 4, weight: -2 }]
  expect turn(1, others)?.total == 4
}

test "a neighbor that only touches can't be had without the penalty" {
  expect turn(-1, [Point { x: 6, y: 8, weight: 5 }])?.total == 0
}

test "a turn that never covers the required sites has no spot" {
  expect turn(1, [Point { x: 11, y: 0, is_required: true }]) is none
}
