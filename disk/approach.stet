// Looks for the center nearest to an aim that keeps the subjects, and stays clear of some
// penalties.
//
// The nearest is seldom a fraction, and may not exist, since a penalty on the border is covered. So
// this starts with a branch and bound over a fine grid, in exact numbers. It splits the larger
// blocks first, and so has looked everywhere, if less closely, whenever its work runs out.
//
// That gives a simple fraction, but can miss a thin gap, and so closing.stet then looks for a
// nearer center. That misses nothing, but has nothing to show if it has to give up.

import big { Integer }
import ../limits { Limits }
import ../position { Position, quotient }
import ../window { Disk, Point }
import ./closing { close_in }
import ./columns { Columns }
import ./corners { Corners }
import ./distances { distance }
import ./room { Block, Range, Room }

// Except on whole numbers, the grid has at least this many steps to a diameter. No block is split
// that's this many times smaller than the first.
const fineness = 1 << 20

// Work is counted in tests of one point against one block. These keep centering within its second
// for 100,000 points, even if they're all close to the border.
const base_work = 1_000_000
const work_per_point = 200
const work_per_block = 16

// A subject or a penalty. All numbers from here on are in steps of the grid.
type Mark { x: i128, y: i128, is_subject: Bool }

// Some of the block's centers are ruled out by each of the `doubtful` marks, and none by the rest.
type Patch { block: Block, doubtful: List<Size> }

// These are squares of distances: `beyond` is the first that the disk doesn't reach, and `least` is
// the one from the aim that's still to beat.
type Search {
  marks: List<Mark>,
  beyond: i128,
  aim: (i128, i128),
  least: i128,
  work_left: Int,
  nearest: (i128, i128)? = none,
}

// Returns none unless it finds a center that's nearer than the disk's own, if only on the grid.
// That one and the aim have to obey the limits, and the subjects have to be marked as required.
pub fn nearer_center(
  disk: Disk,
  aim: Position,
  subjects: [Point],
  penalties: [Point],
  limits: Limits,
) -> Position? {
  scale = if limits.on_whole_numbers { 1 } else { steps_per_unit(disk.diameter) }
  (x, y) = on_grid(aim, scale)
  (start_x, start_y) = on_grid(disk.center, scale)
  (gap_x, gap_y) = ((start_x - x).abs(), (start_y - y).abs())
  room = limits.bounds.map(bounds => Room(bounds, disk.diameter).on_grid(scale))
  block = Block.around(x, y, gap_x + gap_y, room)

  marks = marked(subjects, scale, true) + marked(penalties, scale, false)
  work_left = base_work + work_per_point * marks.size
  across = i128(disk.diameter) * scale
  var search = Search {
    marks,
    beyond: (across / 2) * ((across + 1) / 2) + 1,
    aim: (x, y),
    least: gap_x * gap_x + gap_y * gap_y,
    work_left,
  }

  search.explore(block)
  found = search.nearest.map(((best_x, best_y)) => Position.at(best_x, best_y, scale))
  if limits.on_whole_numbers {
    // Unless its work ran out, the grid search has ruled out every nearer center.
    if search.work_left > 0 { return found }
    columns = Columns((x, y), Int(search.least), disk.diameter, block)
    return close_in(columns, subjects + penalties, disk.diameter) else found
  }

  so_far = Disk { ..disk, center: found else disk.center }
  nearer_corner(so_far, aim, subjects + penalties, limits) else found
}

// Returns none unless it finds a center that's nearer than the disk's own by about a millionth of
// its diameter.
fn nearer_corner(disk: Disk, aim: Position, points: [Point], limits: Limits) -> Position? {
  Disk { center, diameter } = disk
  room = limits.bounds.map(bounds => Room(bounds, diameter))
  tolerance = F64(diameter) / F64(fineness)
  size = Integer.from_int(diameter).magnitude.bit_length()

  // This grid has a center in any gap that's 10⁻⁸ / diameter⁵ wide. The thinnest that we know is
  // the crescent in samples.tests, which is about 1 / radius⁴.
  finest = Corners(aim, distance(center, aim) - tolerance, diameter, room, 5 * size + 30)
  nearest = try close_in(finest, points, diameter)

  // A coarser one often comes about as near, with a simpler fraction.
  for bits in [30 - size, 60 - size] {
    coarse = Corners(aim, distance(nearest, aim) + tolerance / 2.0, diameter, room, max(bits, 1))
    if close_in(coarse, points, diameter) is some(simpler) { return simpler }
  }

  nearest
}

// It's even, so that the edges of the room are on the grid.
fn steps_per_unit(diameter: Int) -> Int {
  var scale = 2
  for _ in 0..20 {
    if diameter < fineness / scale { scale *= 2 }
  }

  scale
}

fn on_grid(position: Position, scale: Int) -> (i128, i128) {
  (
    steps_in(position.x_numerator, position.denominator, scale),
    steps_in(position.y_numerator, position.denominator, scale),
  )
}

fn steps_in(numerator: Integer, denominator: Integer, scale: Int) -> i128 {
  quotient(numerator.mul_int(scale), denominator).to_i128() else panic("a center is near a point")
}

fn marked(points: [Point], scale: Int, is_subject: Bool) -> List<Mark> {
  points.map(point => Mark { x: i128(point.x) * scale, y: i128(point.y) * scale, is_subject })
}

fn Search.explore(edit self, whole: Block) {
  grain = max(whole.across.span(), whole.up.span()) / fineness / 2
  var patches = Deque<Patch>()
  patches.push_back(Patch { block: whole, doubtful: List.filled_by(@marks.size, i => i) })
  while @work_left > 0 {
    decreases @work_left

    Patch { block, doubtful } = patches.pop_front() else return
    @work_left -= work_per_block
    if max(block.across.span(), block.up.span()) <= grain { continue }
    (first, second) = block.split() else continue
    for piece in [first, second] {
      if @visit(piece, doubtful) is some(patch) { patches.push_back(patch) }
    }
  }
}

// Tries the block's center that's nearest to the aim, and returns a patch if another might serve.
fn Search.visit(edit self, block: Block, suspects: [Size]) -> Patch? {
  x = @aim.0.clamp(block.across.low, block.across.high)
  y = @aim.1.clamp(block.up.low, block.up.high)
  (gap_x, gap_y) = ((x - @aim.0).abs(), (y - @aim.1).abs())
  if not is_shorter(gap_x, gap_y, @least) { return none }

  @work_left -= suspects.size
  var doubtful = List<Size>(), is_clear = true
  for i in suspects {
    mark = @marks[i]
    (near_x, far_x) = gaps(mark.x, block.across)
    (near_y, far_y) = gaps(mark.y, block.up)
    by_all = is_shorter(far_x, far_y, @beyond)
    if by_all == is_shorter(near_x, near_y, @beyond) {
      if by_all != mark.is_subject { return none }
    } else {
      doubtful.push(i)
      is_clear =
        is_clear and is_shorter((x - mark.x).abs(), (y - mark.y).abs(), @beyond) == mark.is_subject
    }
  }

  if not is_clear { return Patch { block, doubtful } }
  @nearest = (x, y)
  @least = gap_x * gap_x + gap_y * gap_y
  none
}

// Returns how far a number is from the nearest and the farthest in a range.
fn gaps(number: i128, range: Range) -> (i128, i128) {
  (
    max(max(range.low - number, number - range.high), 0),
    max(number - range.low, range.high - number),
  )
}

// Whether the square of a distance is under the limit. A gap that's too large for an Int is more
// than any radius.
fn is_shorter(gap_x: i128, gap_y: i128, limit: i128) -> Bool {
  (x, y) = (Int.of(gap_x) else return false, Int.of(gap_y) else return false)
  i128(x) * x + i128(y) * y < limit
}
