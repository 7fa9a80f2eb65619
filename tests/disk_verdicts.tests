// Places a disk, and judges the answer or the refusal by the slow models.

import catchment { Length, Limits, Point, Refusal, place_disk }
import ./disk_model
import ./verdicts { expect_first_true_reason, expect_obeys }
import ./whole_disk_model

pub fn expect_best(
  points: [Point],
  diameter: Length,
  limits: Limits = Limits {},
  model_bits: Size = 40,
) {
  wanted = model_total(points, diameter, limits, model_bits)
  best = place_disk(points, diameter, limits) catch reason {
    expect wanted is none
    expect_first_true_reason(reason, points, unlimited_refusal(points, diameter), group => {
      model_total(group, diameter, limits, model_bits) is not none
    })

    return
  }

  expect best.total == wanted
  for i, point in points { expect best.covered.has(i) or not point.is_required }
  expect_obeys(limits, best.window.center, diameter, (diameter, diameter))

  // The model for crowds has to agree too, since disk_crowds.tests relies on it.
  if limits.on_whole_numbers { return }
  expect disk_model.better_total(points, diameter, model_bits, best.total, limits) is none
  expect disk_model.better_total(points, diameter, model_bits, best.total - 1, limits) == best.total
}

fn unlimited_refusal(points: [Point], diameter: Length) -> Refusal? {
  _ = place_disk(points, diameter) catch reason { return reason }
  none
}

fn model_total(points: [Point], diameter: Length, limits: Limits, bits: Size) -> i128? {
  if limits.on_whole_numbers {
    return whole_disk_model.best_total(points, diameter, limits.bounds)
  }

  disk_model.best_total(points, diameter, bits, limits)
}
