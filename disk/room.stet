// The centers that keep a disk inside its bounds. They're counted in halves, since a radius may be
// one.

import big { Integer }
import ../limits { Bounds, Limits }
import ../position { Position, quotient }
import ../window { Disk, Length }

// The numbers low..=high.
pub data Range { low: i128, high: i128 }

// It may be as little as a line or a single spot.
pub data Room { across: Range, up: Range }

// Centers on a grid, such as the whole numbers. They're counted in its steps, and not in halves.
pub data Block { across: Range, up: Range }

pub fn Room.new(bounds: Bounds, diameter: Length) -> Room {
  Room {
    across: Range {
      low: 2 * i128(bounds.min_x) + diameter,
      high: 2 * i128(bounds.max_x) - diameter,
    },
    up: Range { low: 2 * i128(bounds.min_y) + diameter, high: 2 * i128(bounds.max_y) - diameter },
  }
}

pub fn obeys(disk: Disk, limits: Limits) -> Bool {
  claim if result { limits.allow_center(disk.center, disk.diameter) }

  if limits.on_whole_numbers and disk.center.denominator.to_int() != 1 { return false }
  bounds = limits.bounds else return true
  Room(bounds, disk.diameter).has(disk.center)
}

pub fn Room.is_all_edge(self) -> Bool { @across.low == @across.high or @up.low == @up.high }

pub fn Room.has(self, center: Position) -> Bool {
  @across.has(center.x_numerator, center.denominator)
    and @up.has(center.y_numerator, center.denominator)
}

fn Range.has(self, numerator: Integer, denominator: Integer) -> Bool {
  halves = numerator.mul_int(2)
  halves.compare(denominator.mul(Integer.from_i128(@low))) >= 0
    and halves.compare(denominator.mul(Integer.from_i128(@high))) <= 0
}

// Returns the room's centers on a grid that has this many steps to a unit.
pub fn Room.on_grid(self, scale: Int) -> Block {
  Block { across: @across.on_grid(scale), up: @up.on_grid(scale) }
}

pub fn Room.whole_centers(self) -> Block { @on_grid(1) }

// Rounds a range of halves in to the steps of a grid.
pub fn Range.on_grid(self, scale: Int) -> Range {
  Range { low: (@low * scale + 1).floor_div(2), high: (@high * scale).floor_div(2) }
}

// Returns a center's x and y in the steps of a grid, rounded down.
pub fn rounded_to_grid(center: Position, scale: Int) -> (i128, i128) {
  (
    steps_in(center.x_numerator, center.denominator, scale),
    steps_in(center.y_numerator, center.denominator, scale),
  )
}

fn steps_in(numerator: Integer, denominator: Integer, scale: Int) -> i128 {
  quotient(numerator.mul_int(scale), denominator).to_i128() else panic("a center is near a point")
}

pub fn Block.at(x: i128, y: i128) -> Block {
  Block { across: Range { low: x, high: x }, up: Range { low: y, high: y } }
}

// Returns the centers within reach of (x, y) along both axes, less any that are outside `allowed`.
pub fn Block.around(x: i128, y: i128, reach: i128, allowed: Block?) -> Block {
  across = Range { low: x - reach, high: x + reach }
  up = Range { low: y - reach, high: y + reach }
  inside = allowed else return Block { across, up }
  Block { across: across.shared_with(inside.across), up: up.shared_with(inside.up) }
}

pub fn Block.is_empty(self) -> Bool { @across.is_empty() or @up.is_empty() }

spec fn is_smaller(inner: Block, outer: Block) -> Bool {
  not inner.is_empty() and size_of(inner) < size_of(outer)
}

pub spec fn size_of(block: Block) -> Int {
  block.across.high - block.across.low + block.up.high - block.up.low
}

// Splits a block across its longer side, unless it has just one center.
pub fn Block.split(self) -> (Block, Block)? {
  require not @is_empty()
  claim if result is some((a, b)) { is_smaller(a, self) and is_smaller(b, self) }

  if @across.span() >= @up.span() {
    (left, right) = try @across.split()
    return (Block { ..self, across: left }, Block { ..self, across: right })
  }

  (lower, upper) = try @up.split()
  (Block { ..self, up: lower }, Block { ..self, up: upper })
}

pub fn Range.is_empty(self) -> Bool { @low > @high }

pub fn Range.span(self) -> i128 { @high - @low }

pub fn Range.middle(self) -> i128 { @low + @span() / 2 }

// Splits a range in two, unless it has just one number.
fn Range.split(self) -> (Range, Range)? {
  if @span() <= 0 { return none }
  (Range { low: @low, high: @middle() }, Range { low: @middle() + 1, high: @high })
}

// Returns the part of the range that's within reach of a number.
pub fn Range.near(self, number: Int, reach: Int) -> Range {
  @shared_with(Range { low: i128(number) - reach, high: i128(number) + reach })
}

fn Range.shared_with(self, other: Range) -> Range {
  Range { low: max(@low, other.low), high: min(@high, other.high) }
}
