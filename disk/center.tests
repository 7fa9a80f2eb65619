import ../tests/samples { cusp }
import ./sites { Sites }
import ./turn { best_spot }

test "each turn finds a center in the narrowest piece that we know, with halvings to spare" {
  radius = each(10, 1 << 20, Int.max_value() / 2)
  points = cusp(radius)
  sites = Sites(points, 2 * radius)
  spots = sites.all.filter_map(pivot => best_spot(pivot, sites)).filter(spot => spot.total == 2)
  expect spots.size >= 3
  for spot in spots {
    center = center_for(spot, points, 2 * radius)
    expect Disk { center, diameter: 2 * radius }.tally(points).covered == [0, 1]

    // Each halving beyond the diameter's 63 bits makes the grid one bit finer.
    halvings_at_most = center.denominator.magnitude.bit_length() + 63
    expect 5 * halvings_at_most <= max_halvings
  }
}
