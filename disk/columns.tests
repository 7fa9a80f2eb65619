import random
import ../limits { Bounds, Limits }
import ../tests/disk_model

// Centering only needs the columns when its grid search runs out of work, so this calls them alone.
test "the columns close in on the nearest whole center, if there is one" (seed: u64) {
  var rng = random.new(seed)
  diameter = rng.below(60)
  points = List.filled_by(1 + rng.below(12), i => {
    is_required = i <= rng.below(2)
    reach = if is_required { diameter / 2 } else { diameter }
    Point { x: rng.below(2 * reach + 1) - reach, y: rng.below(2 * reach + 1) - reach, is_required }
  })

  ends = List.filled_by(4, _ => diameter.ceil_div(2) + rng.below(diameter + 1))
  bounds = Bounds { min_x: -ends[0], min_y: -ends[1], max_x: ends[2], max_y: ends[3] }
  within = 1 + rng.below(diameter * diameter + 1)
  least = disk_model.least_whole_distance_squared(points, diameter, (0, 0), Limits { bounds })

  columns = Columns((0, 0), within, diameter, Room(bounds, diameter).whole_centers())
  found = close_in(columns, points, diameter).map(center => {
    (x, y) = center.to_ints() else panic("it's whole")
    x * x + y * y
  })

  expect found == if least is some(squared) and squared < within { least } else { none }
}
