// A disk takes seconds at most on crowds that face each other, and on rows.

import catchment { Limits, Point, place_disk }
import tasks

// Each call here takes about a second or less.
const time_limit = 10s

type Fault { what: Text }

Fault is Shown {
  fn text(self) -> Text { @what }
}

fn total_in_time(what: Str, points: [Point], diameter: Int, limits: Limits = Limits {}) -> i128 {
  allowed = tasks.Limits { cpu: :total(time_limit) }
  tasks.isolated(
    allowed,
    f: () => place_disk(points, diameter, limits).total,
  ) catch tasks.StopReport(_) {
    fail Fault { what: "a disk {diameter} across takes over {time_limit} on {what}" }
  }
}

fn confirm_total(what: Str, points: [Point], diameter: Int, wanted: i128) {
  total = total_in_time(what, points, diameter)
  if total != wanted {
    fail Fault { what: "a disk {diameter} across gets {total} on {what}, and not {wanted}" }
  }
}

fn block(side: Size, x: Int, y: Int) -> List<Point> {
  List.filled_by(side * side, i => Point { x: x + i % side, y: y + i / side })
}

fn row(count: Size, x: Int, y: Int) -> List<Point> {
  List.filled_by(count, i => Point { x: x * i, y: y * i })
}

fn main() {
  for (diameter, total) in [(99_998, 10_000), (99_999, 10_000), (100_000, 10_001)] {
    for count in [20_000, 100_000] { confirm_total("a row", row(count, 10, 0), diameter, total) }
  }

  confirm_total("a diagonal", row(20_000, 1, 1), 10_001, 7_072)

  blocks = block(100, 0, 0) + block(100, 100_000, 0)
  confirm_total("two blocks", blocks, 100_000, 10_000)
  confirm_total("two blocks", blocks, 100_200, 20_000)
}
