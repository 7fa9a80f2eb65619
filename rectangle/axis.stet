// Cuts the positions along one axis into stretches, in each of which no point enters or leaves.
//
// Points enter and leave only at whole positions, so one position between each two of those stands
// for all the rest. Positions are therefore counted in halves.

import ../window { Length }

// The positions start..end, in halves.
pub data Halves { start: i128, end: i128 }

// The stretches start..end.
pub data Span { start: Size, end: Size }

// Stretch k is the positions cuts[k]..cuts[k + 1]. Point i is covered throughout spans[i].
pub type Axis { cuts: List<i128>, pub readonly spans: List<Span> }

// Returns the positions of the rectangle's low edge at which it reaches over a coordinate.
pub fn covering(coordinate: Int, length: Length) -> Halves {
  Halves { start: 2 * (i128(coordinate) - length), end: 2 * i128(coordinate) + 1 }
}

// Cuts up the allowed positions, for points whose coordinates are in rising order.
pub fn Axis.new(coordinates: [Int], length: Length, allowed: Halves) -> Axis {
  require allowed.start < allowed.end

  var axis = Axis {
    cuts: [allowed.start],
    spans: List.filled(coordinates.size, Span { start: 0, end: 0 }),
  }

  // Points enter in the same order as they leave, so this merges two sorted lists.
  var entered = 0
  for i, coordinate in coordinates {
    leaves_at = covering(coordinate, length).end
    while entered < coordinates.size {
      enters_at = covering(coordinates[entered], length).start
      if enters_at > leaves_at { break }
      axis.spans[entered].start = cut_at(edit axis.cuts, enters_at, allowed)
      entered += 1
    }

    axis.spans[i].end = cut_at(edit axis.cuts, leaves_at, allowed)
  }

  _ = cut_at(edit axis.cuts, allowed.end, allowed)
  axis
}

// Returns the stretch that starts at the position. What happens before the allowed positions counts
// from their start, and what happens after them is put at their end, where it has no effect.
fn cut_at(edit cuts: List<i128>, position: i128, allowed: Halves) -> Size {
  cut = min(position, allowed.end)
  if cut > cuts[cuts.size - 1] { cuts.push(cut) }
  cuts.size - 1
}

pub fn Axis.stretch_count(self) -> Size { @cuts.size - 1 }

// Returns the middle whole position of a stretch, in halves, or its only position if it has no
// whole one.
pub fn Axis.middle(self, stretch: Size) -> i128 {
  first_whole = (@cuts[stretch] + 1).floor_div(2)
  last_whole = (@cuts[stretch + 1] - 1).floor_div(2)
  if first_whole > last_whole { return @cuts[stretch] }
  2 * (first_whole + last_whole).floor_div(2)
}
