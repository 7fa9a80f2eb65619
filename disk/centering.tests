// A disk that's blocked comes as near to its aim as README.md says, at any size, however thin the
// way is and however many points there are.

import catchment { Bounds, place_disk }
import random
import ../tests/disk_model
import ../tests/samples { at }
import ./distances { scaled_distance }
import ./limited_fit

// Returns a few gains, and penalties that are right beside one, amid them, or anywhere in reach.
fn blocked(edit rng: random.Rng, diameter: Int) -> List<Point> {
  side = 1 + (diameter >> (1 + rng.below(3) * rng.below(8)))
  gains = List.filled_by(1 + rng.below(3), _ => at(rng.below(side), rng.below(side), 9))
  gains + List.filled_by(1 + rng.below(4), _ => {
    gain = gains[rng.below(gains.size)]
    reach = [2, 2, side, diameter / 2 + 1][rng.below(4)]
    at(gain.x + rng.below(2 * reach + 1) - reach, gain.y + rng.below(2 * reach + 1) - reach, -1)
  })
}

// Half are none. The others hold the origin, and leave anything from a line to plenty of room.
fn any_bounds(edit rng: random.Rng, diameter: Int) -> Bounds? {
  if rng.below(2) == 0 { return none }
  (min_x, min_y) = (-rng.below(diameter / 2 + 1), -rng.below(diameter / 2 + 1))
  (width, height) = (diameter + [0, 2, diameter / 2][rng.below(3)], diameter + rng.below(diameter))
  Bounds { min_x, min_y, max_x: min_x + width, max_y: min_y + height }
}

// `deciding` has the subjects, as required points, and the penalties that were dodged.
type Outcome { center: Position, aim: Position, deciding: List<Point> }

// Centers a disk on some copies of each point. Returns none if it's refused or has no subjects.
fn outcome(points: [Point], copies: Size, diameter: Length, limits: Limits) -> Outcome? {
  if limited_fit.refusal(points, diameter, limits) is not none { return none }
  all = List.filled_by(points.size * copies, i => points[i % points.size])
  plain = place_disk(all, diameter, limits)
  covered = plain.window.tally(points).covered
  subjects = subjects_of(points, covered)
  Outcome {
    center: centered(plain, all, limits).window.center,
    aim: try aim_of(subjects, diameter, limits),
    deciding: subjects + dodged_penalties(points, covered),
  }
}

fn distance(a: Position, b: Position) -> F64 {
  under = a.denominator.mul(b.denominator).pow(2)
  (scaled_distance(a, b).divide_to_float(under) else panic("it's finite")).sqrt()
}

test "it ends within a millionth of its diameter of the nearest center that there is" (seed: u64) {
  set_time_limit(120s)
  var rng = random.new(seed)
  for copies in [1, 1, 1, 1_000] {
    diameter = 2 + rng.below(16 << rng.below(58))
    limits = Limits { bounds: any_bounds(edit rng, diameter) }
    points = blocked(edit rng, diameter)
    Outcome { center, aim, deciding } = outcome(points, copies, diameter, limits) else continue
    least = disk_model.least_distance(deciding, diameter, 400, aim, limits)
      else panic("the disk stands at one such center")
    expect distance(center, aim) <= least + F64(diameter) / 1e6
  }
}

test "on whole numbers it ends at the nearest center that there is" (seed: u64) {
  set_time_limit(120s)
  var rng = random.new(seed)
  for copies in [1, 1_000] {
    diameter = 2 + rng.below(16 << rng.below(11))
    limits = Limits { bounds: any_bounds(edit rng, diameter), on_whole_numbers: true }
    points = blocked(edit rng, diameter)
    Outcome { center, aim, deciding } = outcome(points, copies, diameter, limits) else continue
    (x, y) = center.to_ints() else panic("it's whole")
    target = aim.to_ints() else panic("it's whole")
    least = disk_model.least_whole_distance_squared(deciding, diameter, target, limits)
      else panic("the disk stands at one such center")
    expect (x - target.0).pow(2) + (y - target.1).pow(2) <= least
  }
}
