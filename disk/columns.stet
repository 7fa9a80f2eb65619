// The centers that may be nearest to an aim, on whole numbers.
//
// In each column of centers, one ray goes up from the aim's row and another goes down. Each stands
// at its first center that suits the points that have been heeded.

import ../limits { WholeDiameter }
import ../position { Position }
import ../window { Disk, Point }
import ./closing { Candidates, close_in }
import ./distances { scaled_distance }
import ./room { Block, Range, Room, rounded_to_grid }

// All places here are offsets from the aim.
type Ray { x: i32, y: i32, step: i8 }

type HeededPoint { x: Int, y: Int, is_required: Bool }

// These are squares of distances: `reach` is the greatest that the disk covers, and only rays that
// are less than `within` from the aim are kept.
type Rules { reach: Int, within: Int, rows: Range, heeded: List<HeededPoint> = [] }

type Columns { aim: (i128, i128), rules: Rules, rays: List<Ray>, closest: Ray? }

// Returns the nearest whole center at which the disk covers the required points and no others, if
// that's nearer than the disk's own. That one and the aim have to be whole, and in the room.
pub fn nearer_whole_center(disk: Disk, aim: Position, points: [Point], room: Room?) -> Position? {
  (x, y) = rounded_to_grid(aim, 1)
  within = scaled_distance(disk.center, aim).to_int() else panic("a disk is near its aim")
  block = Block.around(x, y, within.isqrt(), room.map(inside => inside.whole_centers()))
  close_in(Columns((x, y), within, disk.diameter, block), points, disk.diameter)
}

// The aim has to be in the block of allowed centers, and `within` is the square of a distance.
fn Columns.new(aim: (i128, i128), within: Int, diameter: WholeDiameter, block: Block) -> Columns {
  var rays = List<Ray>()
  for x in Int(block.across.low - aim.0)..=Int(block.across.high - aim.0) {
    if x * x >= within { continue }
    for step in [i8(-1), 1] { rays.push(Ray { x: i32(x), y: 0, step }) }
  }

  rows = Range { low: block.up.low - aim.1, high: block.up.high - aim.1 }
  rules = Rules { reach: diameter * diameter / 4, within, rows }
  closest = copy rays.min_by(ray => ray.x.abs())
  Columns { aim, rules, rays, closest }
}

Columns is Candidates {
  fn nearest(self) -> Position? {
    ray = try @closest
    Position.at(@aim.0 + ray.x, @aim.1 + ray.y)
  }

  fn heed(edit self, point: Point) {
    heeded = HeededPoint {
      x: Int(point.x - @aim.0),
      y: Int(point.y - @aim.1),
      is_required: point.is_required,
    }

    @rules.heeded.push(heeded)
    @closest = none

    // There can be two million rays, so this does everything in one pass.
    var count = 0, least = @rules.within
    for i in 0..@rays.size {
      var ray = copy @rays[i]
      if not @rules.suits(ray.x, ray.y, heeded) { ray = @rules.moved_on(ray) else continue }
      @rays[count] = ray
      count += 1

      squared = length_squared(ray.x, ray.y)
      if squared < least { (@closest, least) = (ray, squared) }
    }

    @rays.truncate(count)
  }
}

// Returns none if the ray has no center left that suits every heeded point.
fn Rules.moved_on(self, ray: Ray) -> Ray? {
  var y = Int(ray.y)

  // A point moves a ray just once, into its circle or out of it.
  for _ in 0..=@heeded.size {
    point = @heeded.last_where(point => not @suits(ray.x, y, point))
      else return Ray { ..ray, y: i32(y) }
    slack = @reach - length_squared(ray.x - point.x, 0)
    if slack < 0 { return none }

    next = point.y + ray.step * if point.is_required { -slack.isqrt() } else { slack.isqrt() + 1 }
    if (next - y) * ray.step < 0 { return none }
    y = next
    if y < @rows.low or y > @rows.high or length_squared(ray.x, y) >= @within { return none }
  }

  none
}

fn Rules.suits(self, x: Int, y: Int, point: HeededPoint) -> Bool {
  (length_squared(x - point.x, y - point.y) <= @reach) == point.is_required
}

fn length_squared(x: Int, y: Int) -> Int { x * x + y * y }
