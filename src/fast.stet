// Advances a skin with vector instructions, to exactly the state that Skin.run would.
//
// Three things make it fast:
// - A row is worked on 16 cells at a time, without branches. A mask holds the rim still, and the
//   blocks at each end of a row that have no skin are left out.
// - A sweep down the grid takes several steps at once, each a row behind the one before, so the
//   rows in use stay in the first-level cache.
// - All that's known about a row is stored together. Separate grids would be a multiple of 4 KB
//   apart, and a store to one would hold up loads from the others.
import ./grid { Cell, Coordinate, Mask, side }
import ./skin { Skin, least_speed }
import ./tuning { Step }

const lanes = 16
const blocks_per_row = side / lanes

// A sweep has this many rows of 2 KB in use, and two more. The number has to be even.
const steps_per_sweep = 12

// Each row has four parts. Even steps read the first pull and write the second, and odd steps do
// the reverse. The mask is the speed that a cell needs to move at all, which is infinite on the
// rim.
const velocity_part = 2 * side
const mask_part = 3 * side
const row_size = 4 * side

type Rows = List<F32> where it.size == side * row_size
type BlockNumber = Int where 0 <= it <= blocks_per_row

// The blocks of a row that hold all of its skin.
data Span { start: BlockNumber, end: BlockNumber }

// Whether each cell that isn't skin is masked, and is zero in the other three parts.
spec fn holds_rim(rows: Rows, mask: Mask) -> Bool {
  every at in 0..rows.size {
    mask.is_skin[at / row_size * side + at % side]
      or rows[at] == if at % row_size >= mask_part { F32.infinity() } else { F32(0) }
  }
}

// Takes one step for each item of `heard`, and stores the pickup's velocity after that step there.
pub fn run(edit skin: Skin, step: Step, pickup: Cell, edit heard: [F32]) {
  proved require skin.rim_is_still()
  claim skin.mask == old skin.mask and skin.rim_is_still()
  tested claim same as Skin.run

  var rows: Rows = pack(skin)
  spans = List.filled_by(side, y => span_of(skin.mask.is_skin[y * side..(y + 1) * side]))
  for first in 0..heard.size by steps_per_sweep {
    end = min(first + steps_per_sweep, heard.size)
    sweep(edit rows, proof_only(skin.mask), spans, step, pickup, edit heard[first..end])
  }

  unpack(rows, pull_part(heard.size), edit skin)
}

// Where a row's pull is after so many steps.
fn pull_part(steps: Size) -> Int { (steps & 1) * side }

// Where a cell is in the first part of its row.
fn place_of(cell: Cell) -> Int { grid.row_of(cell) * row_size + grid.column_of(cell) }

fn pack(skin: Skin) -> Rows {
  claim if skin.rim_is_still() { holds_rim(result, skin.mask) }

  List.filled_by(side * row_size, at => {
    cell = at / row_size * side + at % side
    if at % row_size < velocity_part {
      skin.pull[cell]
    } else if at % row_size < mask_part {
      skin.velocity[cell]
    } else if skin.mask.is_skin[cell] {
      least_speed
    } else {
      F32.infinity()
    }
  })
}

fn unpack(rows: Rows, pull: Int, edit skin: Skin) {
  require pull == 0 or pull == side
  claim skin.mask == old skin.mask
  claim if holds_rim(rows, skin.mask) { skin.rim_is_still() }

  skin.pull = List.filled_by(grid.cell_count, cell => rows[place_of(cell) + pull])
  skin.velocity = List.filled_by(grid.cell_count, cell => rows[place_of(cell) + velocity_part])
}

fn span_of(is_skin: [Bool]) -> Span {
  first = is_skin.find(true) else return Span { start: 0, end: 0 }
  last = is_skin.find_last_where(cell => cell) else panic("a row with a first cell has a last")
  Span { start: first / lanes, end: last / lanes + 1 }
}

// Takes one step for each item of `heard`. A row can take a step as soon as the row below has taken
// the one before, and by then its neighbors have finished with the pull that it overwrites.
simd fn sweep(
  edit rows: Rows,
  mask: ProofOnly<Mask>,
  spans: [Span],
  step: Step,
  pickup: Cell,
  edit heard: [F32],
) {
  require spans.size == side
  proved require holds_rim(rows, mask)
  claim holds_rim(rows, mask)

  pickup_at = place_of(pickup) + velocity_part
  for front in 0..side + heard.size {
    for time in max(0, front - (side - 1))..min(heard.size, front + 1) {
      y = front - time
      if 1 <= y < side - 1 { advance_row(edit rows, mask, y, spans[y], time, step) }
      if y == grid.row_of(pickup) { heard[time] = rows[pickup_at] }
    }
  }
}

inline fn advance_row(
  edit rows: Rows,
  mask: ProofOnly<Mask>,
  y: Int,
  span: Span,
  time: Size,
  step: Step,
) {
  require 1 <= y < side - 1
  proved require holds_rim(rows, mask)
  claim holds_rim(rows, mask)

  source = pull_part(time)
  for block in span.start..span.end {
    invariant holds_rim(rows, mask)

    start = y * row_size + block * lanes
    spec first = y * side + block * lanes
    var pulls = [F32(0); lanes], velocities = [F32(0); lanes]
    for lane in 0..lanes {
      invariant every done in 0..lane {
        mask.is_skin[first + done] or (pulls[done] == 0.0 and velocities[done] == 0.0)
      }

      // At the ends of a row, one neighbor is from another part. Those cells are always masked.
      at = start + source + lane
      neighbors = (rows[at - row_size] + rows[at + row_size]) + (rows[at - 1] + rows[at + 1])
      force = rows[at].mul_add(-4.0, neighbors)
      before = rows[start + velocity_part + lane]
      pushed = before.mul_add(step.retention, force)
      prove mask.is_skin[first + lane]
        or (rows[at] == 0.0 and before == 0.0 and rows[start + mask_part + lane] == F32.infinity())
      after = if pushed.abs() > rows[start + mask_part + lane] { pushed } else { F32(0) }
      pulls[lane] = after.mul_add(step.coupling, before.mul_add(-step.friction, rows[at]))
      velocities[lane] = after
    }

    for lane in 0..lanes {
      invariant holds_rim(rows, mask)

      rows[start + velocity_part + lane] = velocities[lane]
    }

    for lane in 0..lanes {
      invariant holds_rim(rows, mask)

      rows[start + side - source + lane] = pulls[lane]
    }
  }
}
