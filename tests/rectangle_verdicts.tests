// Places a rectangle, and judges the answer or the refusal by the slow model.

import catchment { Length, Limits, Point, Refusal, place_rectangle }
import ./rectangle_model
import ./verdicts { expect_first_true_reason, expect_obeys }

pub fn expect_best(points: [Point], width: Length, height: Length, limits: Limits = Limits {}) {
  wanted = rectangle_model.best_total(points, width, height, limits)
  best = place_rectangle(points, width, height, limits) catch reason {
    expect wanted is none
    expect_first_true_reason(reason, points, unlimited_refusal(points, width, height), group => {
      rectangle_model.best_total(group, width, height, limits) is not none
    })

    return
  }

  expect best.total == wanted
  for i, point in points { expect best.covered.has(i) or not point.is_required }
  expect_obeys(limits, best.window.corner, 0, (2 * i128(width), 2 * i128(height)))
}

fn unlimited_refusal(points: [Point], width: Length, height: Length) -> Refusal? {
  _ = place_rectangle(points, width, height) catch reason { return reason }
  none
}
