// Cuts the positions along one axis into stretches, in each of which no point enters or leaves.
//
// Points enter and leave only at whole positions, so one position between each two of those stands
// for all the rest. Positions are therefore counted in halves.

part proofs/axis

import ../window { Length }

// The positions start..end, in halves.
pub data Halves { start: i128, end: i128 }

// How many halves the rectangle moves at a time. With 2, a half counts as the whole position before
// it, so every stretch has a whole one.
pub type Step = Int where 1 <= it <= 2

// The stretches start..end.
pub data Span { start: Size, end: Size }

// Stretch k is the positions cuts[k]..cuts[k + 1]. Point i is covered throughout spans[i].
pub type Axis { pub readonly cuts: List<i128>, pub readonly spans: List<Span> }
  claim @cuts.size >= 2 and is_rising(@cuts)
  claim -max_halves <= @cuts[0] and @cuts[@cuts.size - 1] <= max_halves
  claim every span in @spans { span.start <= span.end < @cuts.size }
  claim every j, later in @spans {
    every i in 0..j {
      @spans[i].start <= later.start and @spans[i].end <= later.end
    }
  }

// No position is farther from 0 than this, which is twice a coordinate and a length, and some room.
const max_halves: i128 = 1 << 66

pub spec fn Halves.is_usable(self) -> Bool { -max_halves <= @start < @end <= max_halves }

pub spec fn Halves.has(self, position: Int) -> Bool { @start <= position < @end }

pub spec fn Span.has(self, stretch: Int) -> Bool { @start <= stretch < @end }

// Whether the rectangle reaches over a coordinate when its low edge is at the position.
pub spec fn reaches(position: Int, coordinate: Int, length: Int, step: Int) -> Bool {
  2 * (coordinate - length) <= position < 2 * coordinate + step
}

// The positions that the axis cuts up.
pub spec fn Axis.allowed(self) -> Halves { Halves { start: @cuts[0], end: @cuts[@cuts.size - 1] } }

pub spec fn Axis.stretch_of(self, position: Int) -> Int {
  claim if @allowed().has(position) {
    0 <= result < @cuts.size - 1 and @cuts[result] <= position < @cuts[result + 1]
  }

  (@cuts.find_where(cut => cut > position) else 0) - 1
}

// Each coordinate's span has just the stretches in which the rectangle reaches over it.
pub spec fn Axis.tracks(self, coordinates: [Int], length: Int, step: Int) -> Bool {
  @spans.size == coordinates.size and every i, span in @spans {
    every position in @allowed().start..@allowed().end {
      span.has(@stretch_of(position)) == reaches(position, coordinates[i], length, step)
    }
  }
}

// Returns the positions of the rectangle's low edge at which it reaches over a coordinate.
pub fn covering(coordinate: Int, length: Length, step: Step) -> Halves {
  Halves { start: 2 * (i128(coordinate) - length), end: 2 * i128(coordinate) + step }
}

// Cuts up the allowed positions, for points whose coordinates are in rising order.
pub fn Axis.new(coordinates: [Int], length: Length, step: Step, allowed: Halves) -> Axis {
  require allowed.start < allowed.end
  proved require allowed.is_usable(), is_in_order(coordinates)
  claim result.allowed() == allowed and result.tracks(coordinates, length, step)
  claim if allowed.start % 2 == 0 { is_on_steps(result.cuts, step, allowed) }
  claim result.cuts.size <= 2 * coordinates.size + 2
  claim never panics
  claim terminates

  var cuts: List<i128> = [allowed.start]
  var spans = List.filled(coordinates.size, Span { start: 0, end: 0 })

  // Points enter in the same order as they leave, so this merges two sorted lists.
  var entered = 0
  for i, coordinate in coordinates {
    invariant i <= entered <= coordinates.size and spans.size == coordinates.size
    invariant is_cut_up_to(cuts, coordinates, length, step, allowed, entered, i)
    invariant has_spans(cuts, spans, coordinates, length, step, allowed, entered, i)
    invariant if allowed.start % 2 == 0 { is_on_steps(cuts, step, allowed) }

    leaves_at = covering(coordinate, length, step).end
    while entered < coordinates.size {
      invariant has_spans(cuts, spans, coordinates, length, step, allowed, entered, i)
      invariant if allowed.start % 2 == 0 { is_on_steps(cuts, step, allowed) }

      enters_at = covering(coordinates[entered], length, step).start
      if enters_at > leaves_at { break }
      spans[entered].start = cut_at(edit cuts, enters_at, allowed)
      entered += 1
    }

    spans[i].end = cut_at(edit cuts, leaves_at, allowed)
  }

  _ = cut_at(edit cuts, allowed.end, allowed)
  Axis { cuts, spans }
}

// Returns the stretch that starts at the position. What happens before the allowed positions counts
// from their start, and what happens after them is put at their end, where it has no effect.
fn cut_at(edit cuts: List<i128>, position: i128, allowed: Halves) -> Size {
  cut = min(position, allowed.end)
  if cut > cuts[cuts.size - 1] { cuts.push(cut) }
  cuts.size - 1
}

pub fn Axis.stretch_count(self) -> Size { @cuts.size - 1 }

// Returns the middle whole position of a stretch, in halves, or its only position if it has no
// whole one.
pub fn Axis.middle(self, stretch: Size) -> i128 {
  require stretch < @stretch_count()
  claim @allowed().has(result) and @stretch_of(result) == stretch
  claim if result % 2 != 0 and @allowed().has(result - 1) { @stretch_of(result - 1) < stretch }
  claim never panics

  first_whole = (@cuts[stretch] + 1).floor_div(2)
  last_whole = (@cuts[stretch + 1] - 1).floor_div(2)
  if first_whole > last_whole { return @cuts[stretch] }
  2 * (first_whole + last_whole).floor_div(2)
}
