import ../tests/samples { crescent, cusp }
import ./sites { Sites }
import ./turn { best_spot }

test "each turn finds a center in a narrow cusp, with halvings to spare" {
  radius = each(10, 1 << 20, Int.max_value() / 2)
  expect_halvings_to_spare(cusp(radius), radius, total: 2, covered: [0, 1])
}

test "each turn finds a center in the narrowest piece that we know, with halvings to spare" {
  radius = each(10, 1 << 20, Int.max_value() / 2)
  expect_halvings_to_spare(crescent(radius), radius, total: 3, covered: [0])
}

fn expect_halvings_to_spare(points: [Point], radius: Int, total: i128, covered: [Size]) {
  sites = Sites(points, 2 * radius)
  spots = sites.all.filter_map(pivot => best_spot(pivot, sites)).filter(spot => spot.total == total)
  expect spots.size >= 3
  for spot in spots {
    center = center_for(spot, points, 2 * radius)
    expect Disk { center, diameter: 2 * radius }.tally(points).covered == covered

    // Each halving beyond the diameter's 63 bits makes the grid one bit finer.
    halvings_at_most = center.denominator.magnitude.bit_length() + 63
    expect 5 * halvings_at_most <= max_halvings
  }
}
