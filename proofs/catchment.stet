// How a call that's centered compares with the same call that isn't.

part of catchment

pub proof fn centering_only_moves_a_rectangle(
  points: [Point],
  width: Length,
  height: Length,
  limits: Limits,
) {
  claim if place_rectangle(points, width, height, limits) fails reason {
    place_rectangle(points, width, height, limits, centered: true) fails same and same == reason
  }

  claim if place_rectangle(points, width, height, limits) returns plain {
    place_rectangle(points, width, height, limits, centered: true) returns moved
      and moved.total == plain.total
      and rectangle_centering.is_centered(
        moved,
        plain,
        subjects_of(points, plain.covered),
        points,
        limits,
      )
  }
}

pub proof fn centering_only_moves_a_disk(points: [Point], diameter: Length, limits: Limits) {
  claim if place_disk(points, diameter, limits) fails reason {
    place_disk(points, diameter, limits, centered: true) fails same and same == reason
  }

  claim if place_disk(points, diameter, limits, centered: true) fails reason {
    place_disk(points, diameter, limits) fails same and same == reason
  }

  claim if place_disk(points, diameter, limits) returns plain
      and place_disk(points, diameter, limits, centered: true) returns moved
      and disk_centering.aim_of(subjects_of(points, plain.covered), diameter, limits) returns aim {
    moved.total == plain.total and disk_centering.is_centered(moved, plain, aim, points)
  }
}
