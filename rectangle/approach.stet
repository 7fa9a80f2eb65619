// Finds the corner nearest to an aim that stays clear of some penalties, in O(n log n) time.
// Positions are counted in halves.
//
// The rectangle has no more play than its own size. So along each axis, a penalty is covered from
// the start of the play or up to its end, and the clear corners in each column are a single run.

import big { Integer }
import ../window { Length, Point }
import ./axis { Axis, Halves, Step, covering }

// How a rectangle can move along one axis, and where it wants to be.
pub data Slide { length: Length, step: Step, play: Halves, aim: i128 }

// Returns the position in a run that's nearest to the aim. The run's first is on a step.
fn Slide.nearest_in(self, run: Halves) -> i128 {
  last = run.end - 1
  @aim.clamp(run.start, last - last.floor_mod(@step))
}

// Two of these can add up to more than an i128 holds.
fn Slide.squared_gap(self, position: i128) -> Integer {
  gap = Integer.from_i128(position - @aim)
  gap.mul(gap)
}

// Returns the run of positions that don't reach over a coordinate.
fn Slide.clear_of(self, coordinate: Int) -> Halves {
  Halves { start, end } = covering(coordinate, @length, @step)
  overlap(
    @play,
    if start <= @play.start {
      Halves { ..@play, start: end }
    } else {
      Halves { ..@play, end: start }
    },
  )
}

fn overlap(a: Halves, b: Halves) -> Halves {
  Halves { start: max(a.start, b.start), end: min(a.end, b.end) }
}

// Of corners that are equally near, this returns the one with the least x.
pub fn nearest_clear(take penalties: List<Point>, across: Slide, up: Slide) -> (i128, i128)? {
  penalties.sort_by_int(point => point.x)
  columns = Axis(penalties.map(point => point.x), across.length, across.step, across.play)
  count = columns.stretch_count()

  // The rows that are left clear by the penalties on the left of each column, and on its right.
  var by_left = List.filled(count, up.play), by_right = copy by_left
  for i, span in columns.spans {
    if span.start == span.end { continue }
    edit rows = if span.start == 0 { by_left[span.end - 1] } else { by_right[span.start] }
    rows = overlap(rows, up.clear_of(penalties[i].y))
  }

  for k in reverse 1..count { by_left[k - 1] = overlap(by_left[k - 1], by_left[k]) }
  for k in 1..count { by_right[k] = overlap(by_right[k - 1], by_right[k]) }

  var nearest: (i128, i128)? = none, least = Integer.from_int(0)
  for k in 0..count {
    rows = overlap(by_left[k], by_right[k])
    if rows.start >= rows.end { continue }
    x = across.nearest_in(Halves { start: columns.cuts[k], end: columns.cuts[k + 1] })
    y = up.nearest_in(rows)
    distance = across.squared_gap(x).add(up.squared_gap(y))
    if nearest is none or distance.compare(least) < 0 { (nearest, least) = ((x, y), distance) }
  }

  nearest
}
