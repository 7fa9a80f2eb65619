// What centering promises of a rectangle, and why a move that keeps the subjects loses nothing.

part of centering

// The placement obeys the limits, covers the required points and says truly what it covers.
pub spec fn is_sound(placement: Placement<Rectangle>, points: [Point], limits: Limits) -> Bool {
  Rectangle { corner, width, height } = placement.window
  limits.allow_corner(corner, width, height)
    and is_allowed_corner(points, corner, width, height)
    and adds_up(points, placement.covered, placement.total)
    and placement.total == weight_in_rectangle(points, corner, width, height)
    and every i, point in points {
      placement.covered.has(i) == is_in_rectangle(point, corner, width, height)
    }
}

// The aim along one axis, in halves.
pub spec fn aim_along(
  subjects: [Point],
  along: pure fn(Point) -> Int,
  length: Int,
  extent: Extent?,
  step: Int,
) -> Int {
  coordinates = subjects.map(along)
  middle = (coordinates.min() else 0) + (coordinates.max() else 0) - length
  rounded = if step == 2 { 2 * middle.floor_div(2) } else { middle }
  ends = extent else return rounded
  max(2 * ends.low, min(rounded, 2 * (ends.high - length)))
}

pub spec fn is_aim(
  aim: Position,
  subjects: [Point],
  width: Int,
  height: Int,
  limits: Limits,
) -> Bool {
  step = if limits.on_whole_numbers { 2 } else { 1 }
  aim.is_at(
    aim_along(subjects, point => point.x, width, limits.across(), step),
    aim_along(subjects, point => point.y, height, limits.up(), step),
    2,
  )
}

// With no subjects it stays. Otherwise it keeps them, ends no farther from the aim, and is at the
// aim if that's as good.
pub spec fn is_centered(
  moved: Placement<Rectangle>,
  plain: Placement<Rectangle>,
  subjects: [Point],
  points: [Point],
  limits: Limits,
) -> Bool {
  if subjects.is_empty() { return moved == plain }
  Rectangle { corner, width, height } = moved.window
  (every point in subjects { is_in_rectangle(point, corner, width, height) })
    and any aim: Position {
      is_aim(aim, subjects, width, height, limits)
        and is_no_farther(corner, plain.window.corner, aim)
        and (corner == aim or weight_in_rectangle(points, aim, width, height) < plain.total)
    }
}

// From this position, the rectangle reaches over the subjects and stays in its bounds.
spec fn keeps(
  position: Int,
  subjects: [Point],
  along: pure fn(Point) -> Int,
  length: Int,
  extent: Extent?,
) -> Bool {
  is_within(position, length, extent)
    and every point in subjects { reaches(position, along(point), length, 1) }
}

proof fn halves_act_the_same(
  points: [Point],
  limits: Limits,
  width: Int,
  height: Int,
  corner: Position,
  x: Int,
  y: Int,
) {
  require corner.is_at(x, y, 2)
  claim every point in points {
    is_in_rectangle(point, corner, width, height)
      == (reaches(x, point.x, width, 1) and reaches(y, point.y, height, 1))
  }

  claim limits.allow_corner(corner, width, height)
    == (is_within(x, width, limits.across())
      and is_within(y, height, limits.up())
      and (not limits.on_whole_numbers or (x % 2 == 0 and y % 2 == 0)))

  halves_are_kept(corner.x_numerator.value(), corner.denominator.value(), x)
  halves_are_kept(corner.y_numerator.value(), corner.denominator.value(), y)
  halves_obey_the_same(limits, width, height, corner, x, y)
}

spec fn halves_of(corner: Position) -> (Int, Int) {
  scale = corner.denominator.value()
  (in_halves(corner.x_numerator.value(), scale), in_halves(corner.y_numerator.value(), scale))
}

spec fn is_play(
  play: Halves,
  subjects: [Point],
  along: pure fn(Point) -> Int,
  length: Int,
  extent: Extent?,
) -> Bool {
  every position: i128 {
    play.has(position) == keeps(position, subjects, along, length, extent)
  }
}

// These are the slides for a rectangle and its subjects.
spec fn are_slides(
  across: Slide,
  up: Slide,
  window: Rectangle,
  subjects: [Point],
  limits: Limits,
) -> Bool {
  across.is_sound()
    and up.is_sound()
    and across.length == window.width
    and up.length == window.height
    and across.step == up.step
    and (up.step == 2) == limits.on_whole_numbers
    and is_play(across.play, subjects, point => point.x, window.width, limits.across())
    and is_play(up.play, subjects, point => point.y, window.height, limits.up())
}

proof fn start_keeps_subjects(
  best: Placement<Rectangle>,
  points: [Point],
  subjects: [Point],
  limits: Limits,
) {
  spec corner = best.window.corner
  spec x = halves_of(corner).0
  spec y = halves_of(corner).1

  require is_sound(best, points, limits), corner.is_on_halves()
  require are_subjects(subjects, points, best.covered), not subjects.is_empty()

  claim corner.is_at(x, y, 2) and x.abs() < 1 << 66 and y.abs() < 1 << 66
  claim keeps(x, subjects, point => point.x, best.window.width, limits.across())
  claim keeps(y, subjects, point => point.y, best.window.height, limits.up())

  prove corner.is_at(x, y, 2)
  halves_act_the_same(points, limits, best.window.width, best.window.height, corner, x, y)
  prove reaches(x, subjects[0].x, best.window.width, 1)
    and reaches(y, subjects[0].y, best.window.height, 1)
}

proof fn start_is_clear(
  best: Placement<Rectangle>,
  points: [Point],
  subjects: [Point],
  penalties: [Point],
  limits: Limits,
  across: Slide,
  up: Slide,
) {
  spec corner = best.window.corner
  spec x = halves_of(corner).0
  spec y = halves_of(corner).1

  require is_sound(best, points, limits), corner.is_on_halves()
  require are_subjects(subjects, points, best.covered), not subjects.is_empty()
  require are_dodged(penalties, points, best.covered),
    are_slides(across, up, best.window, subjects, limits)

  claim is_clear(x, y, penalties, across, up)

  start_keeps_subjects(best, points, subjects, limits)
  halves_act_the_same(points, limits, best.window.width, best.window.height, corner, x, y)
}

proof fn move_keeps_subjects(
  best: Placement<Rectangle>,
  points: [Point],
  subjects: [Point],
  limits: Limits,
  across: Slide,
  up: Slide,
  to: Position,
  x: i128,
  y: i128,
) {
  spec width = best.window.width
  spec height = best.window.height

  require is_sound(best, points, limits), are_subjects(subjects, points, best.covered)
  require are_slides(across, up, best.window, subjects, limits)
  require to.is_at(x, y, 2), across.allows(x), up.allows(y)

  claim limits.allow_corner(to, width, height) and is_allowed_corner(points, to, width, height)
  claim every point in subjects { is_in_rectangle(point, to, width, height) }
  claim keeps_gains(best, points, to)

  halves_act_the_same(points, limits, width, height, to, x, y)
  prove keeps(x, subjects, point => point.x, width, limits.across())
  prove keeps(y, subjects, point => point.y, height, limits.up())
}

spec fn keeps_gains(best: Placement<Rectangle>, points: [Point], to: Position) -> Bool {
  every i, point in points {
    if best.covered.has(i) and point.weight > 0 {
      is_in_rectangle(point, to, best.window.width, best.window.height)
    }
  }
}

proof fn clear_move_loses_nothing(
  best: Placement<Rectangle>,
  points: [Point],
  penalties: [Point],
  limits: Limits,
  across: Slide,
  up: Slide,
  to: Position,
  x: Int,
  y: Int,
) {
  spec width = best.window.width
  spec height = best.window.height

  require is_sound(best, points, limits), are_dodged(penalties, points, best.covered)
  require across.length == width, up.length == height, keeps_gains(best, points, to)
  require to.is_at(x, y, 2), is_clear(x, y, penalties, across, up)

  claim weight_in_rectangle(points, to, width, height) >= best.total

  halves_act_the_same(points, limits, width, height, to, x, y)
  prove every i, point in points {
    if point.weight < 0 and not best.covered.has(i) {
      not is_in_rectangle(point, to, width, height)
    }
  }
}

proof fn nearest_is_no_farther(
  to: Position,
  from: Position,
  aim: Position,
  x: i128,
  y: i128,
  penalties: [Point],
  across: Slide,
  up: Slide,
) {
  spec start = halves_of(from)

  require to.is_at(x, y, 2), from.is_at(start.0, start.1, 2), aim.is_at(across.aim, up.aim, 2)
  require across.is_sound(), up.is_sound(), is_clear(start.0, start.1, penalties, across, up)
  require is_nearest((x, y), penalties, across, up)

  claim is_no_farther(to, from, aim)

  prove is_as_near((x, y), i128(start.0), i128(start.1), across, up)
  gap_in_halves(to, aim, x, y, across.aim, up.aim)
  gap_in_halves(from, aim, start.0, start.1, across.aim, up.aim)
  (under_to, under_from, under) =
    (to.denominator.value(), from.denominator.value(), aim.denominator.value())
  scales_keep_order(
    scaled_gap(to, aim),
    scaled_gap(from, aim),
    squared_distance(x, y, across, up),
    squared_distance(start.0, start.1, across, up),
    under_to * under_to,
    under_from * under_from,
    under * under,
  )
}

proof fn scales_keep_order(
  scaled_a: Int,
  scaled_b: Int,
  a: Int,
  b: Int,
  under_a: Int,
  under_b: Int,
  under: Int,
) {
  require 4 * scaled_a == a * under_a * under, 4 * scaled_b == b * under_b * under
  require a <= b, under_a > 0, under_b > 0, under > 0
  claim scaled_a * under_b <= scaled_b * under_a
}

proof fn gap_in_halves(a: Position, b: Position, a_x: Int, a_y: Int, b_x: Int, b_y: Int) {
  spec under_a = a.denominator.value()
  spec under_b = b.denominator.value()

  require a.is_at(a_x, a_y, 2), b.is_at(b_x, b_y, 2)

  claim 4 * scaled_gap(a, b)
    == ((a_x - b_x) * (a_x - b_x) + (a_y - b_y) * (a_y - b_y)) * (under_a * under_a)
      * (under_b * under_b)
}
