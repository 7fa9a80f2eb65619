import random
import ../tests/disk_model
import ../tests/samples { at, bounds_for, required }
import ./fit

const stage = Bounds { min_x: 0, min_y: 0, max_x: 20, max_y: 20 }

test "a point in a corner of the bounds is out of a disk's reach" {
  expect blamed([required(5, 5), required(1, 1), at(0, 0)], 10, stage) == [1]
  expect blamed([required(5, 5), required(2, 1), at(0, 0)], 10, stage) is none
}

test "two points may be out of reach though each can be covered" {
  expect blamed([required(0, 8), required(5, 10), required(0, 12)], 10, stage) == [0, 2]
  expect blamed([required(1, 7), required(2, 14)], 10, stage) is none
  expect blamed([required(1, 7), required(2, 15)], 10, stage) == [0, 1]
}

test "points that keep the center off every edge may still fit inside" {
  expect blamed([required(5, 10), required(15, 10)], 10, stage) is none
}

test "it blames just the points that the model can't cover" (seed: u64) {
  var rng = random.new(seed)
  diameter = rng.below(30)
  bounds = bounds_for(edit rng, diameter, diameter, 12)
  (x, y, side) = (rng.below(9) - 4, rng.below(9) - 4, diameter + 1)
  points = List.filled_by(rng.below(6), _ => {
    required(x + rng.below(side) - side / 2, y + rng.below(side) - side / 2)
  })

  if not bounds.can_hold(diameter, diameter) or fit.refusal(points, diameter) is not none { return }
  named = blamed(points, diameter, bounds) else {
    expect can_cover(points, diameter, bounds)
    return
  }

  expect not can_cover(named.map(i => points[i]), diameter, bounds)
  expect named.size == 1 or named.all(i => can_cover([points[i]], diameter, bounds))
}

fn can_cover(points: [Point], diameter: Length, bounds: Bounds) -> Bool {
  disk_model.best_total(points, diameter, 40, Limits { bounds }) is not none
}
