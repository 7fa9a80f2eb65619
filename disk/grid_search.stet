// Looks for the center nearest to an aim on a grid, by branch and bound in exact numbers.
//
// Its work is limited. It splits the larger blocks first, and so has looked everywhere, if less
// closely, whenever that runs out.

import ../limits { Limits }
import ../position { Position }
import ../window { Disk, Length, Point }
import ./room { Block, Range, Room, rounded_to_grid }

// Except on whole numbers, the grid has at least 2^20 steps to a diameter, so a step is under the
// millionth that README.md promises. No block is split that's this many times smaller than the
// first.
const fineness_bits = 20
const fineness = 1 << fineness_bits

// Work is counted in tests of one point against one block. These keep centering within its second
// for 100,000 points, even if they're all close to the border.
const base_work = 1_000_000
const work_per_point = 200
const work_per_block = 16

// `center` is the nearest that was found, if that's nearer on the grid than the disk's own. The
// search is finished unless its work ran out.
pub data GridResult { center: Position?, is_finished: Bool }

// A subject or a penalty. All numbers from here on are in steps of the grid.
type GridPoint { x: i128, y: i128, is_subject: Bool }

// Some of the block's centers are ruled out by each of the `doubtful` points, and none by the rest.
type Patch { block: Block, doubtful: List<Size> }

// These are squares of distances: `beyond` is the first that the disk doesn't reach, and `least` is
// the one from the aim that's still to beat.
type GridSearch {
  points: List<GridPoint>,
  beyond: i128,
  aim: (i128, i128),
  least: i128,
  work_left: Int,
  nearest: (i128, i128)? = none,
}

pub fn search_grid(
  disk: Disk,
  aim: Position,
  subjects: [Point],
  penalties: [Point],
  limits: Limits,
) -> GridResult {
  scale = if limits.on_whole_numbers { 1 } else { steps_per_unit(disk.diameter) }
  (x, y) = rounded_to_grid(aim, scale)
  (start_x, start_y) = rounded_to_grid(disk.center, scale)
  (gap_x, gap_y) = ((start_x - x).abs(), (start_y - y).abs())
  room = limits.bounds.map(bounds => Room(bounds, disk.diameter).on_grid(scale))

  points = in_steps(subjects, scale, true) + in_steps(penalties, scale, false)
  work_left = base_work + work_per_point * points.size
  across = i128(disk.diameter) * scale
  var search = GridSearch {
    points,
    beyond: (across / 2) * ((across + 1) / 2) + 1,
    aim: (x, y),
    least: gap_x * gap_x + gap_y * gap_y,
    work_left,
  }

  search.explore(Block.around(x, y, gap_x + gap_y, room))
  GridResult {
    center: search.nearest.map(((best_x, best_y)) => Position.at(best_x, best_y, scale)),
    is_finished: search.work_left > 0,
  }
}

// Returns the least power of two that's fine enough. It's even, so that the edges of the room are
// on the grid.
fn steps_per_unit(diameter: Length) -> Int { 1 << max(fineness_bits + 1 - diameter.bit_width(), 1) }

fn in_steps(points: [Point], scale: Int, is_subject: Bool) -> List<GridPoint> {
  points.map(point => GridPoint { x: i128(point.x) * scale, y: i128(point.y) * scale, is_subject })
}

fn GridSearch.explore(edit self, whole: Block) {
  grain = max(whole.across.span(), whole.up.span()) / fineness / 2
  var patches = Deque<Patch>()
  patches.push_back(Patch { block: whole, doubtful: List.filled_by(@points.size, i => i) })
  while @work_left > 0 {
    decreases @work_left

    Patch { block, doubtful } = patches.pop_front() else return
    @work_left -= work_per_block
    if max(block.across.span(), block.up.span()) <= grain { continue }
    (first, second) = block.split() else continue
    for piece in [first, second] {
      if @visit(piece, doubtful) is some(patch) { patches.push_back(patch) }
    }
  }
}

// Tries the block's center that's nearest to the aim, and returns a patch if another might serve.
fn GridSearch.visit(edit self, block: Block, suspects: [Size]) -> Patch? {
  x = @aim.0.clamp(block.across.low, block.across.high)
  y = @aim.1.clamp(block.up.low, block.up.high)
  (gap_x, gap_y) = ((x - @aim.0).abs(), (y - @aim.1).abs())
  if not is_shorter(gap_x, gap_y, @least) { return none }

  @work_left -= suspects.size
  var doubtful = List<Size>(), is_clear = true
  for i in suspects {
    point = @points[i]
    (near_x, far_x) = gaps(point.x, block.across)
    (near_y, far_y) = gaps(point.y, block.up)
    by_all = is_shorter(far_x, far_y, @beyond)
    if by_all == is_shorter(near_x, near_y, @beyond) {
      if by_all != point.is_subject { return none }
    } else {
      doubtful.push(i)
      is_clear = is_clear
        and is_shorter((x - point.x).abs(), (y - point.y).abs(), @beyond) == point.is_subject
    }
  }

  if not is_clear { return Patch { block, doubtful } }
  @nearest = (x, y)
  @least = gap_x * gap_x + gap_y * gap_y
  none
}

// Returns how far a number is from the nearest and the farthest in a range.
fn gaps(number: i128, range: Range) -> (i128, i128) {
  (
    max(max(range.low - number, number - range.high), 0),
    max(number - range.low, range.high - number),
  )
}

// Whether the square of a distance is under the limit. A gap that's too large for an Int is more
// than any radius.
fn is_shorter(gap_x: i128, gap_y: i128, limit: i128) -> Bool {
  (x, y) = (Int.of(gap_x) else return false, Int.of(gap_y) else return false)
  i128(x) * x + i128(y) * y < limit
}
