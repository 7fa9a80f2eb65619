// Finds the corner nearest to an aim that stays clear of some penalties, in O(n log n) time.
// Positions are counted in halves.
//
// The rectangle has no more play than its own size. So along each axis, a penalty is covered from
// the start of the play or up to its end, and the clear corners in each column are a single run.

part proofs/approach

import big { Integer }
import ../window { Length, Point }
import ./axis { Axis, Halves, Span, Step, covering, reaches }

// How a rectangle can move along one axis, and where it wants to be.
pub data Slide { length: Length, step: Step, play: Halves, aim: i128 }

// Returns the position in a run that's nearest to the aim. The run's first is on a step.
fn Slide.nearest_in(self, run: Halves) -> i128 {
  proved require @is_sound(), run.is_usable(), run.start % @step == 0
  claim run.has(result) and result % @step == 0
  claim every other in run.start..run.end {
    if other % @step == 0 { @squared_gap(result) <= @squared_gap(other) }
  }

  last = run.end - 1
  @aim.clamp(run.start, last - last.floor_mod(@step))
}

// Two of these can add up to more than an i128 holds.
fn Slide.exact_gap(self, position: i128) -> Integer {
  claim result.value() == @squared_gap(position)

  gap = Integer.from_i128(position - @aim)
  gap.mul(gap)
}

// Returns the run of positions that don't reach over a coordinate.
fn Slide.clear_of(self, coordinate: Int) -> Halves {
  proved require @is_sound()
  claim result.start % @step == 0 and every position: i128 {
    result.has(position)
      == (@play.has(position) and not reaches(position, coordinate, @length, @step))
  }

  Halves { start, end } = covering(coordinate, @length, @step)
  if start <= @play.start { return Halves { ..@play, start: max(end, @play.start) } }
  Halves { ..@play, end: min(start, @play.end) }
}

fn overlap(a: Halves, b: Halves) -> Halves {
  Halves { start: max(a.start, b.start), end: min(a.end, b.end) }
}

// Returns the rows in each column that stay clear of the penalties.
fn clear_rows(penalties: [Point], columns: Axis, up: Slide) -> List<Halves> {
  spec count = columns.cuts.size - 1
  spec spans = columns.spans
  proved require up.is_sound(), columns.spans.size == penalties.size
  proved require every span in columns.spans { span.start == 0 or span.end == count }
  claim result.size == count and every k, rows in result {
    leaves_just(rows, up, penalties, spans, penalties.size, (0, k), (k + 1, count))
  }

  // These are for the penalties on the left of each column, and for those on its right.
  var by_left = List.filled(columns.stretch_count(), up.play), by_right = copy by_left
  for i, span in columns.spans {
    // So far, each penalty is only counted in the last or the first column that covers it.
    invariant every k, rows in by_left {
      leaves_just(rows, up, penalties, spans, i, (0, 0), (k + 1, k + 1))
    }

    invariant every k, rows in by_right {
      leaves_just(rows, up, penalties, spans, i, (max(k, 1), k), (count, count))
    }

    if span.start == span.end { continue }
    edit rows = if span.start == 0 { by_left[span.end - 1] } else { by_right[span.start] }
    rows = overlap(rows, up.clear_of(penalties[i].y))
  }

  for k in reverse 1..by_left.size {
    invariant by_left.size == count and every j, rows in by_left {
      last_end = if j >= k - 1 { count } else { j + 1 }
      leaves_just(rows, up, penalties, spans, penalties.size, (0, 0), (j + 1, last_end))
    }

    by_left[k - 1] = overlap(by_left[k - 1], by_left[k])
  }

  for k in 1..by_right.size {
    invariant by_right.size == count and every j, rows in by_right {
      first_start = if j < k { 1 } else { j }
      leaves_just(rows, up, penalties, spans, penalties.size, (first_start, j), (count, count))
    }

    by_right[k] = overlap(by_right[k - 1], by_right[k])
  }

  List.filled_by(by_left.size, k => overlap(by_left[k], by_right[k]))
}

// Of corners that are equally near, this returns the one with the least x.
pub fn nearest_clear(penalties: [Point], across: Slide, up: Slide) -> (i128, i128)? {
  proved require across.is_sound(), up.is_sound()
  claim if result is some((x, y)) { is_clear(x, y, penalties, across, up) }
  claim is_nearest(result, penalties, across, up)
  claim never panics except ["deep recursion"]
  claim terminates

  var sorted = copy penalties
  sorted.sort_by_int(point => point.x)
  columns = Axis(sorted.map(point => point.x), across.length, across.step, across.play)

  var nearest: (i128, i128)? = none, least = Integer.from_int(0)
  for k, rows in clear_rows(sorted, columns, up) {
    invariant if nearest is some((x, y)) {
      is_clear(x, y, sorted, across, up) and least.value() == squared_distance(x, y, across, up)
    }

    invariant every x in across.play.start..columns.cuts[k] {
      every y: i128 {
        if is_clear(x, y, sorted, across, up) { is_as_near(nearest, x, y, across, up) }
      }
    }

    column = Halves { start: columns.cuts[k], end: columns.cuts[k + 1] }
    proof cell_is_clear(sorted, columns, k, rows, across, up)
    if rows.start >= rows.end { continue }
    (x, y) = (across.nearest_in(column), up.nearest_in(rows))
    distance = across.exact_gap(x).add(up.exact_gap(y))
    if nearest is none or distance.compare(least) < 0 { (nearest, least) = ((x, y), distance) }
  }

  nearest
}
