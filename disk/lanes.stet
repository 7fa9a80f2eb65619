// Bounds the total in a square of centers that's crossed by nearly parallel circles.
//
// Around each site is the circle of centers that have it on the border. Circles that run side by
// side cut a square into lanes, and no center does better than the best lane. That can be far less
// than all of the gains that are in doubt, as when two of them are just over a diameter apart.
//
// A site's power is the square of its distance from the center c, less the square of the radius, so
// it's covered when that's at most 0. Lanes are measured by the power t of one site, the guide. If
// another is at the offset g from the guide, m is halfway between them and D is the diameter, then
//
//   its power = t - 2 g · (c - m) = 2 |c - m|² + (|g|² - D²) / 2 - t.
//
// Apart from t, the first form changes little across the square for a site on the guide's side, and
// the second for a site that faces it.

import ./sites { Cover, Sites }

// A site, at its offset from the middle of its group. `site` is its index among all of the sites.
pub data Mark { x: F64, y: F64, weight: i128, is_required: Bool, site: Size }

// The centers within `leeway` of (x, y) along both axes, which includes a margin for rounding.
pub data Area { x: F64, y: F64, leeway: F64 }

// The most that the marks can add up to, and a site whose circle runs beside that lane.
pub data Lane { total: i128, site: Size }

// Somewhere from `low` to `high`, t crosses a mark's circle. A mark that faces the guide is covered
// after that, and any other before it.
type Band { low: F64, high: F64, is_facing: Bool }

// The mark with this index enters or leaves, wherever in its band is best for the total.
type Line { order: Int, mark: Size, sign: Int }

// Lanes are only worth sorting if most of a sample of the circles are within this many radians of
// the guide's, and bend by less than that in the area.
const max_angle = 0.125
const sample_size = 8

// This is some hundred times the error of converting a number to a float.
const relative_error = 1e-14

// The marks have to be in doubt in the area, and the first is the guide.
pub fn are_side_by_side(marks: [Mark], area: Area, radius: F64) -> Bool {
  if marks.size < 2 or 4.0 * area.leeway > radius * max_angle { return false }

  (x, y) = (marks[0].x - area.x, marks[0].y - area.y)
  count = min(marks.size, sample_size)
  var askew = 0
  for k in 1..count {
    mark = marks[k * marks.size / count]
    cross = x * (mark.y - area.y) - y * (mark.x - area.x)
    askew += Int(cross.abs() > radius * radius * max_angle)
    if 4 * askew > count { return false }
  }

  true
}

// Returns none if no lane covers the required marks. Its total is a true bound for any marks that
// are in doubt in an area that's small beside the disk, but a poor one unless they're side by side.
pub fn best_lane(marks: [Mark], area: Area, sites: Sites) -> Lane? {
  require not marks.is_empty()

  var cover = Cover {}, required_count = 0, lines = List<Line>()
  lines.reserve(marks.size)
  for i, mark in marks {
    Band { low, high, is_facing } = band(mark, marks[0], area, sites)
    cover.add_if(not is_facing, mark.weight, mark.is_required)
    required_count += Int(mark.is_required)

    is_for_the_better = is_facing == (mark.is_required or mark.weight > 0)
    order = if is_for_the_better { order_of(low) } else { order_of(high) + 1 }
    lines.push(Line { order, mark: i, sign: if is_facing { 1 } else { -1 } })
  }

  lines.sort_by_int(line => line.order)
  var best: Lane? = none
  keep_better(edit best, cover, required_count, marks[lines[0].mark])
  for line in lines {
    mark = marks[line.mark]
    cover.add(Cover { total: mark.weight, required_count: Int(mark.is_required) }, line.sign)
    keep_better(edit best, cover, required_count, mark)
  }

  best
}

fn keep_better(edit best: Lane?, cover: Cover, required_count: Int, beside: Mark) {
  if cover.required_count < required_count { return }
  if best is some(lane) and lane.total >= cover.total { return }
  best = Lane { total: cover.total, site: beside.site }
}

// Returns an even number that never falls as the float rises. The odd ones are left for lines that
// have to come last in a tie.
fn order_of(number: F64) -> Int {
  order = Int(number.abs().bits()) & ~1
  if number < 0.0 { -order } else { order }
}

// The offset and the excess are exact before they're rounded, so two sites that are a hair over a
// diameter apart are never in one lane.
fn band(mark: Mark, guide: Mark, area: Area, sites: Sites) -> Band {
  (site, origin) = (sites.all[mark.site], sites.all[guide.site])
  (offset_x, offset_y) = (i128(site.x) - origin.x, i128(site.y) - origin.y)
  (x, y) = (area.x - (mark.x + guide.x) / 2.0, area.y - (mark.y + guide.y) / 2.0)
  if max(offset_x.abs(), offset_y.abs()) <= sites.diameter / 2 {
    (g_x, g_y) = (F64(Int(offset_x)), F64(Int(offset_y)))
    middle = 2.0 * (g_x * x + g_y * y)
    spread = 2.0 * (g_x.abs() + g_y.abs()) * area.leeway
    return Band { low: middle - spread, high: middle + spread, is_facing: false }
  }

  excess = F64(offset_x * offset_x + offset_y * offset_y - i128(sites.diameter) * sites.diameter)
  error = excess.abs() * relative_error
  nearest = max(x.abs() - area.leeway, 0.0).powi(2) + max(y.abs() - area.leeway, 0.0).powi(2)
  farthest = (x.abs() + area.leeway).powi(2) + (y.abs() + area.leeway).powi(2)
  Band {
    low: 2.0 * nearest + excess / 2.0 - error,
    high: 2.0 * farthest + excess / 2.0 + error,
    is_facing: true,
  }
}
