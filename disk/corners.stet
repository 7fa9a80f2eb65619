// The centers that may be nearest to an aim, when they needn't be on whole numbers.
//
// Around each point is the circle of centers that have it on the border. The nearest center is the
// aim, or where a circle comes nearest to the aim, or where a circle meets another or a wall. Those
// places are seldom fractions, and a penalty on the border is covered. So each circle is first
// moved a few steps of a grid toward its good side, and then rounding to the grid can't cross it.

import big { Integer }
import ../position { Position, quotient }
import ../window { Disk, Length, Point }
import ./closing { Candidates, close_in }
import ./distances { distance }
import ./room { Range, Room }

// Rounding moves a place by less than 2 steps.
const clearance = 4

// A corner has to be nearer by the diameter over this, which is README.md's millionth.
const tolerances_per_diameter = 1 << 20

// The coarse grids have up to 2^30 and 2^60 steps to a diameter. On the first, the clearance is
// still far less than the tolerance. The second fits thinner gaps, and is about the finest on which
// `Disk.covers` can do without big integers.
const coarse_bits_per_diameter = [30, 60]

// A place on the grid, in steps.
type Place { x: Integer, y: Integer }

type Corner { place: Place, distance: F64 }

// A unit has 2^bits steps. Only corners that are less than `within` units from the aim are kept.
type Corners {
  diameter: Length,
  room: Room?,
  bits: Bits,
  aim: Place,
  within: F64,
  heeded: List<Point> = [],
  all: List<Corner> = [],
}

// The grid has the halves, and so the walls.
type Bits = Int where 1 <= it <= 500

// Returns none unless it finds a center that's nearer than the disk's own by about a millionth of
// its diameter. There the disk covers the required points and no others.
pub fn nearer_corner(disk: Disk, aim: Position, points: [Point], room: Room?) -> Position? {
  Disk { center, diameter } = disk
  tolerance = F64(diameter) / F64(tolerances_per_diameter)
  diameter_bits = diameter.bit_width()

  // This grid has a center in any gap that's 10⁻⁸ / diameter⁵ wide. The thinnest that we know is
  // the crescent in samples.tests, which is about 1 / radius⁴.
  finest = Corners(aim, distance(center, aim) - tolerance, diameter, room, 5 * diameter_bits + 30)
  nearest = try close_in(finest, points, diameter)

  // A coarser one often comes about as near, with a simpler fraction.
  within = distance(nearest, aim) + tolerance / 2.0
  for bits in coarse_bits_per_diameter {
    coarse = Corners(aim, within, diameter, room, max(bits - diameter_bits, 1))
    if close_in(coarse, points, diameter) is some(simpler) { return simpler }
  }

  nearest
}

fn Corners.new(aim: Position, within: F64, diameter: Length, room: Room?, bits: Bits) -> Corners {
  place = Place {
    x: quotient(aim.x_numerator.shl(bits), aim.denominator),
    y: quotient(aim.y_numerator.shl(bits), aim.denominator),
  }

  var corners = Corners { diameter, room, bits, aim: place, within }
  corners.add(place)
  corners
}

Corners is Candidates {
  fn nearest(self) -> Position? {
    Place { x, y } = (try @all.min_by(corner => corner.distance)).place
    Position(x, y, @in_steps(1))
  }

  fn heed(edit self, point: Point) {
    @all = @all.filter(corner => @suits(corner.place, point))
    places =
      [@toward_aim(point)] + @on_walls(point) + @heeded.flat_map(other => @meetings(point, other))
    @heeded.push(point)
    for place in places { @add(place) }
  }
}

// A place that's outside the room is moved into it, since rounding may be all that put it there.
fn Corners.add(edit self, near: Place) {
  place = match @room {
    some(Room { across, up }) => Place { x: @kept_in(near.x, across), y: @kept_in(near.y, up) }
    none => near
  }

  to_aim = @in_units(place.x.sub(@aim.x)).hypot(@in_units(place.y.sub(@aim.y)))
  if to_aim < @within and @heeded.all(point => @suits(place, point)) {
    @all.push(Corner { place, distance: to_aim })
  }
}

fn Corners.suits(self, place: Place, point: Point) -> Bool {
  (x, y) = (place.x.sub(@in_steps(point.x)), place.y.sub(@in_steps(point.y)))
  (x.mul(x).add(y.mul(y)).compare(@from_halves(@diameter).pow(2)) <= 0) == point.is_required
}

// If the aim is at the point, all of its circle is as near, and this returns one place on it.
fn Corners.toward_aim(self, point: Point) -> Place {
  origin = Place { x: @in_steps(point.x), y: @in_steps(point.y) }
  (x, y) = (@aim.x.sub(origin.x), @aim.y.sub(origin.y))
  radius = @radius(point)
  squared = x.mul(x).add(y.mul(y))
  if squared.is_zero() { return Place { ..origin, x: origin.x.add(radius) } }

  Place {
    x: origin.x.add(root(quotient(radius.mul(x).pow(2), squared)).mul_int(x.sign())),
    y: origin.y.add(root(quotient(radius.mul(y).pow(2), squared)).mul_int(y.sign())),
  }
}

fn Corners.on_walls(self, point: Point) -> List<Place> {
  Room { across, up } = @room else return []
  var places = List<Place>()
  for wall in [across.low, across.high] {
    for y in @chord_ends(point, wall - 2 * i128(point.x), point.y) {
      places.push(Place { x: @from_halves(wall), y })
    }
  }

  for wall in [up.low, up.high] {
    for x in @chord_ends(point, wall - 2 * i128(point.y), point.x) {
      places.push(Place { x, y: @from_halves(wall) })
    }
  }

  places
}

// Returns where a point's circle meets a wall that's `gap` halves from it, along that wall.
fn Corners.chord_ends(self, point: Point, gap: i128, middle: Int) -> List<Integer> {
  squared = @radius(point).pow(2).sub(@from_halves(gap).pow(2))
  if squared.sign() < 0 { return [] }
  [-1, 1].map(side => @in_steps(middle).add(root(squared).mul_int(side)))
}

// With v for the offset from a to b, the circles meet at (along * v ± across * (-v.y, v.x)) / 2|v|²
// from a.
fn Corners.meetings(self, a: Point, b: Point) -> List<Place> {
  (x, y) = (Integer.from_i128(i128(b.x) - a.x), Integer.from_i128(i128(b.y) - a.y))
  length_squared = x.mul(x).add(y.mul(y))
  along = length_squared.shl(@bits).add(@radius(a).sub(@radius(b)).mul_int(@diameter))
  squared = length_squared.mul(@radius(a).pow(2)).mul_int(4).sub(along.pow(2))
  if squared.sign() < 0 or length_squared.is_zero() { return [] }

  (under, length) = (length_squared.mul_int(2), root(squared))
  [length.neg(), length].map(across => Place {
    x: @in_steps(a.x).add(quotient(along.mul(x).sub(across.mul(y)), under)),
    y: @in_steps(a.y).add(quotient(along.mul(y).add(across.mul(x)), under)),
  })
}

// Returns the radius of a point's circle once it's been moved.
fn Corners.radius(self, point: Point) -> Integer {
  @from_halves(@diameter).add_int(if point.is_required { -clearance } else { clearance })
}

fn Corners.kept_in(self, steps: Integer, halves: Range) -> Integer {
  (low, high) = (@from_halves(halves.low), @from_halves(halves.high))
  if steps.compare(low) < 0 { low } else if steps.compare(high) > 0 { high } else { steps }
}

fn Corners.in_steps(self, units: Int) -> Integer { Integer.from_int(units).shl(@bits) }

fn Corners.from_halves(self, halves: i128) -> Integer { Integer.from_i128(halves).shl(@bits - 1) }

fn Corners.in_units(self, steps: Integer) -> F64 {
  (steps.to_float() else panic("a place has under 1,000 bits")) * 0.5.powi(@bits)
}

fn root(number: Integer) -> Integer { number.magnitude.sqrt().to_integer() }
