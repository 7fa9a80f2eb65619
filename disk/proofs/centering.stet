// What centering promises of a disk, and why its aim obeys the limits.

part of centering

// The placement obeys the limits, covers the required points and says truly what it covers.
pub spec fn is_sound(placement: Placement<Disk>, points: [Point], limits: Limits) -> Bool {
  Disk { center, diameter } = placement.window
  limits.allow_center(center, diameter)
    and is_allowed_center(points, center, diameter)
    and adds_up(points, placement.covered, placement.total)
    and every i, point in points {
      placement.covered.has(i) == is_in_disk(point, center, diameter)
    }
}

// With no aim it stays. Otherwise it ends no farther from the aim, and is at the aim if that's as
// good.
pub spec fn is_centered(
  moved: Placement<Disk>,
  plain: Placement<Disk>,
  target: Position?,
  points: [Point],
) -> Bool {
  aim = target else return moved == plain
  Disk { center, diameter } = moved.window
  is_no_farther(center, plain.window.center, aim)
    and (center == aim
      or not is_allowed_center(points, aim, diameter)
      or weight_in_disk(points, aim, diameter) != plain.total)
}

spec fn obeys_along(numerator: Int, denominator: Int, range: Range?, is_whole: Bool) -> Bool {
  require denominator > 0

  (not is_whole or numerator % denominator == 0)
    and if range is some(Range { low, high }) {
      low * denominator <= 2 * numerator <= high * denominator
    }
}

proof fn along_is_obeyed(
  numerator: Int,
  denominator: Int,
  other: Int,
  under: Int,
  range: Range?,
  is_whole: Bool,
) {
  require denominator > 0, under > 0, numerator * (2 * under) == other * denominator
  require obeys_along(other, 2 * under, range, is_whole)
  claim obeys_along(numerator, denominator, range, is_whole)

  if is_whole { prove numerator == (other / (2 * under)) * denominator }
}

proof fn aim_obeys(aim: Position, x: Int, y: Int, under: Int, diameter: Length, limits: Limits) {
  spec inside = limits.bounds.map(bounds => Room(bounds, diameter))

  require under > 0, aim.is_at(x, y, 2 * under)
  require obeys_along(x, 2 * under, inside?.across, limits.on_whole_numbers)
  require obeys_along(y, 2 * under, inside?.up, limits.on_whole_numbers)

  claim limits.allow_center(aim, diameter)

  scale = aim.denominator.value()
  along_is_obeyed(aim.x_numerator.value(), scale, x, under, inside?.across, limits.on_whole_numbers)
  along_is_obeyed(aim.y_numerator.value(), scale, y, under, inside?.up, limits.on_whole_numbers)
}
