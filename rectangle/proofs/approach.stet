// What it means for a corner to be clear of the penalties, and the nearest that is.

part of approach

pub spec fn Slide.allows(self, position: Int) -> Bool {
  @play.has(position) and position % @step == 0
}

pub spec fn Slide.is_sound(self) -> Bool {
  @play.is_usable()
    and @play.start % 2 == 0
    and @play.end - @play.start <= 2 * @length + 1
    and @allows(@aim)
}

pub spec fn Slide.reaches_over(self, position: Int, coordinate: Int) -> Bool {
  reaches(position, coordinate, @length, @step)
}

pub spec fn is_clear(x: Int, y: Int, penalties: [Point], across: Slide, up: Slide) -> Bool {
  across.allows(x) and up.allows(y) and every point in penalties {
    not (across.reaches_over(x, point.x) and up.reaches_over(y, point.y))
  }
}

pub spec fn Slide.squared_gap(self, position: Int) -> Int { (position - @aim) * (position - @aim) }

pub spec fn squared_distance(x: Int, y: Int, across: Slide, up: Slide) -> Int {
  across.squared_gap(x) + up.squared_gap(y)
}

pub spec fn is_as_near(corner: (i128, i128)?, x: Int, y: Int, across: Slide, up: Slide) -> Bool {
  corner is some((near_x, near_y))
    and squared_distance(near_x, near_y, across, up) <= squared_distance(x, y, across, up)
}

pub spec fn is_nearest(
  corner: (i128, i128)?,
  penalties: [Point],
  across: Slide,
  up: Slide,
) -> Bool {
  every x: i128 {
    every y: i128 {
      if is_clear(x, y, penalties, across, up) { is_as_near(corner, x, y, across, up) }
    }
  }
}

// These are just the rows that stay clear of some of the first few penalties: those whose spans
// start and end within the given limits.
spec fn leaves_just(
  rows: Halves,
  up: Slide,
  penalties: [Point],
  spans: [Span],
  count: Int,
  starts: (Int, Int),
  ends: (Int, Int),
) -> Bool {
  require count <= spans.size, spans.size == penalties.size

  rows.start % up.step == 0
    and up.play.start <= rows.start
    and rows.end <= up.play.end
    and every y in up.play.start..up.play.end {
      rows.has(y) == every i in 0..count {
        not (starts.0 <= spans[i].start <= starts.1
          and ends.0 <= spans[i].end <= ends.1
          and up.reaches_over(y, penalties[i].y))
      }
    }
}

proof fn cell_is_clear(
  penalties: [Point],
  columns: Axis,
  k: Int,
  rows: Halves,
  across: Slide,
  up: Slide,
) {
  require 0 <= k < columns.cuts.size - 1, columns.allowed() == across.play
  require columns.tracks(penalties.map(point => point.x), across.length, across.step)
  require leaves_just(
    rows,
    up,
    penalties,
    columns.spans,
    penalties.size,
    (0, k),
    (k + 1, columns.cuts.size - 1),
  )
  claim every x in columns.cuts[k]..columns.cuts[k + 1] {
    every y: i128 {
      is_clear(x, y, penalties, across, up)
        == (x % across.step == 0 and y % up.step == 0 and rows.has(y))
    }
  }
}
