// What holds while an axis is being cut up.

part of axis

pub spec fn is_in_order(numbers: [Int]) -> Bool {
  every j in 0..numbers.size {
    every i in 0..j { numbers[i] <= numbers[j] }
  }
}

spec fn is_rising(cuts: [i128]) -> Bool {
  every j in 0..cuts.size {
    every i in 0..j { cuts[i] < cuts[j] }
  }
}

pub spec fn is_on_steps(cuts: [i128], step: Step, allowed: Halves) -> Bool {
  every cut in cuts { cut % step == 0 or cut == allowed.end }
}

spec fn entry_cut(coordinate: Int, length: Int, allowed: Halves) -> Int {
  max(allowed.start, min(2 * (coordinate - length), allowed.end))
}

spec fn exit_cut(coordinate: Int, step: Int, allowed: Halves) -> Int {
  max(allowed.start, min(2 * coordinate + step, allowed.end))
}

// The cuts so far are in order, and none is past the next point that enters or leaves.
spec fn is_cut_up_to(
  cuts: [i128],
  coordinates: [Int],
  length: Int,
  step: Int,
  allowed: Halves,
  entered: Int,
  left: Int,
) -> Bool {
  latest = cuts.last() else return false
  is_rising(cuts)
    and cuts.size <= 1 + entered + left
    and cuts[0] == allowed.start
    and latest <= allowed.end
    and (not (0 <= entered < coordinates.size)
      or latest <= entry_cut(coordinates[entered], length, allowed))
    and (not (0 <= left < coordinates.size) or latest <= exit_cut(coordinates[left], step, allowed))
}

// The points that have entered or left have the cuts at which they did.
spec fn has_spans(
  cuts: [i128],
  spans: [Span],
  coordinates: [Int],
  length: Int,
  step: Int,
  allowed: Halves,
  entered: Int,
  left: Int,
) -> Bool {
  spans.size == coordinates.size and every i, span in spans {
    (i >= entered
        or (span.start < cuts.size
          and cuts[span.start] == entry_cut(coordinates[i], length, allowed)))
      and (i >= left
        or (span.end < cuts.size and cuts[span.end] == exit_cut(coordinates[i], step, allowed)))
  }
}
