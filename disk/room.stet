// The centers that keep a disk inside its bounds. They're counted in halves, since a radius may be
// one.

import big { Integer }
import ../limits { Bounds }
import ../position { Position }
import ../window { Length }

// The numbers low..=high.
pub data Range { low: i128, high: i128 }

// It may be as little as a line or a single spot.
pub data Room { across: Range, up: Range }

pub fn Room.new(bounds: Bounds, diameter: Length) -> Room {
  Room {
    across: Range {
      low: 2 * i128(bounds.min_x) + diameter,
      high: 2 * i128(bounds.max_x) - diameter,
    },
    up: Range { low: 2 * i128(bounds.min_y) + diameter, high: 2 * i128(bounds.max_y) - diameter },
  }
}

pub fn Room.is_all_edge(self) -> Bool { @across.low == @across.high or @up.low == @up.high }

pub fn Room.has(self, center: Position) -> Bool {
  @across.has(center.x_numerator, center.denominator)
    and @up.has(center.y_numerator, center.denominator)
}

fn Range.has(self, numerator: Integer, denominator: Integer) -> Bool {
  halves = numerator.mul_int(2)
  halves.compare(denominator.mul(Integer.from_i128(@low))) >= 0
    and halves.compare(denominator.mul(Integer.from_i128(@high))) <= 0
}
