// Advances a skin with vector instructions, to exactly the state that Skin.run would.
//
// - A row is worked on in blocks of 16 cells, without branches. A mask holds the rim still, and
//   blocks that have no skin are left out.
// - The work goes down a column of blocks at a time, so that a block's pull stays in a register
//   while it serves as the neighbor of those above and below it.
// - A few rows take many steps before the next few do, as tiling.stet lays out. The four tiles of a
//   phase run on a thread each.
import masks
import parallel
import ./grid { Cell, Mask, side }
import ./skin { least_speed }
import ./tiling { Rows, Tile, Tiling, tile_count, tiles_per_phase }
import ./tuning { Step }

const lanes = 16
const columns = side / lanes

// Each row has three parts. Even steps read the first pull and write the second, and odd steps do
// the reverse. A block of padding comes first, which spreads a column over all of the cache's sets.
const velocity_part = 2 * side
const row_size = lanes + 3 * side

type Block = [F32; lanes]
type Column = Int where 0 <= it < columns
type InnerRow = Int where 1 <= it < side

// Blocks that have skin, one below another, from the row `top` up to `bottom`.
data Strip { column: Column, top: InnerRow, bottom: InnerRow }

// What a tile needs to know about its part of the skin.
data Chart {
  strips: List<Strip>,
  size: Size,               // That of its two shelves.
  row_starts: [u32; side],  // Where each row that it uses is, from the start of its shelves.
} where every y in 0..side { Int(row_starts[y]) + row_size <= size }

// A skin, laid out for vector instructions.
pub type Sheet {
  pub readonly mask: Mask,
  skin_lanes: List<u16>,  // For each block, column by column, a bit for each cell that's skin.
  tiling: Tiling,
  charts: List<Chart>,  // One for each tile.
  cells: List<F32>,
  steps_taken: Size = 0,
}

pub fn Sheet.at_rest(mask: Mask) -> Sheet {
  tested claim result.rim_is_still()

  skin_lanes = List.filled_by(columns * side, block => {
    first = grid.cell_at(block / side * lanes, block % side)
    masks.bitmask_x16(lane => mask.is_skin[first + lane])
  })

  tiling = Tiling.of(List.filled_by(side, y => blocks_in_row(skin_lanes, y)))
  Sheet {
    mask,
    skin_lanes,
    tiling,
    charts: List.filled_by(tile_count, tile => chart_of(tile, tiling, skin_lanes)),
    cells: List.filled((tile_count + 1) * shelf_size(tiling), F32(0)),
  }
}

// Whether the rim, and everything outside it, is level and at rest. Rows that are far from any
// skin aren't stored.
pub spec fn Sheet.rim_is_still(self) -> Bool {
  every cell in @tiling.rows.top * side..@tiling.rows.bottom * side {
    @mask.is_skin[cell] or every part in 0..3 { @cells[@place_of(cell) + part * side] == 0.0 }
  }
}

// Does what Skin.push does.
pub fn Sheet.push(edit self, cell: Cell, speed: F32, step: Step) {
  claim @mask == old @mask
  tested claim if (old self).rim_is_still() { @rim_is_still() }

  if not @mask.is_skin[cell] { return }
  place = @place_of(cell)
  @cells[place + velocity_part] += speed
  @cells[place + pull_part(@steps_taken)] += step.friction * speed
}

// Takes one step for each item of `heard`, and stores the pickup's velocity after that step there.
pub fn Sheet.run(edit self, step: Step, pickup: Cell, edit heard: [F32]) {
  claim @mask == old @mask
  tested claim if (old self).rim_is_still() { @rim_is_still() }

  (tiling, shelf) = (@tiling, shelf_size(@tiling))
  job = Job {
    tiling,
    step,
    pickup: if @mask.is_skin[pickup] { pickup } else { none },
    steps_taken: @steps_taken,
  }

  // Each thread has its own record of the pickup, which is zero where another had that row.
  count = heard.size
  var records = List.filled(tiles_per_phase * count, F32(0))
  (charts, skin_lanes) = (@charts[..], @skin_lanes[..])
  for phase in 0..count.ceil_div(tiling.depth) + 1 {
    edit shelves = @cells[phase % 2 * shelf..]
    parallel.each_index(tiles_per_phase, k => {
      tile = 2 * k + phase % 2
      job.advance_tile(
        tile,
        (phase - 1) * tiling.depth,
        charts[tile],
        skin_lanes,
        edit shelves.chunk(k, 2 * shelf),
        edit records.chunk(k, count),
      )
    })
  }

  heard.fill(0.0)
  for k in 0..tiles_per_phase {
    for time in 0..count { heard[time] += records[k * count + time] }
  }

  @steps_taken += heard.size
}

// Where a row's pull is after so many steps.
fn pull_part(steps: Int) -> Int { (steps & 1) * side }

fn shelf_size(tiling: Tiling) -> Int { tiling.slots_per_shelf() * row_size }
fn row_start(tiling: Tiling, y: Int) -> Int { tiling.slot_of(y) * row_size }

// Where a cell is in the first part of its row.
fn Sheet.place_of(self, cell: Cell) -> Int {
  row_start(@tiling, grid.row_of(cell)) + lanes + grid.column_of(cell)
}

fn blocks_in_row(skin_lanes: [u16], y: Int) -> Int {
  var count = 0
  for column in 0..columns { count += Int(skin_lanes[column * side + y] != 0) }
  count
}

fn chart_of(tile: Tile, tiling: Tiling, skin_lanes: [u16]) -> Chart {
  used = tiling.rows_used(tile)
  (top, bottom) = (max(used.top, tiling.rows.top), min(used.bottom, tiling.rows.bottom))
  var strips = List<Strip>(), row_starts = [u32(0); side]
  for y in top..bottom {
    row_starts[y] = u32(row_start(tiling, y) - tile * shelf_size(tiling))
  }

  for column in 0..columns {
    var start = top + 1
    for y in top + 1..bottom {
      if y < bottom - 1 and skin_lanes[column * side + y] != 0 { continue }
      if start < y { strips.push(Strip { column, top: start, bottom: y }) }
      start = y + 1
    }
  }

  Chart { strips, size: 2 * shelf_size(tiling), row_starts }
}

// What all the tiles of a run have in common. A pickup on the rim hears nothing.
data Job { tiling: Tiling, step: Step, pickup: Cell?, steps_taken: Size }

// Takes a tile's steps from the time `start`, leaving out any that come before or after the run.
simd fn Job.advance_tile(
  self,
  tile: Tile,
  start: Int,
  chart: Chart,
  skin_lanes: [u16],
  edit cells: [F32],
  edit heard: [F32],
) {
  require skin_lanes.size == columns * side, cells.size == chart.size

  for time in max(start, 0)..min(start + 2 * @tiling.depth, heard.size) {
    rows = @tiling.rows_in_step(tile, time - start)
    source = pull_part(@steps_taken + time)
    for strip in chart.strips {
      advance_strip(edit cells, chart, skin_lanes, strip, rows, source, @step)
    }

    if @pickup is some(cell) and rows.top <= grid.row_of(cell) < rows.bottom {
      at = Int(chart.row_starts[grid.row_of(cell)]) + lanes + grid.column_of(cell)
      heard[time] = cells[at + velocity_part]
    }
  }
}

// Takes one step in those of a strip's blocks that are in `rows`.
inline fn advance_strip(
  edit cells: [F32],
  chart: Chart,
  skin_lanes: [u16],
  strip: Strip,
  rows: Rows,
  source: Int,
  step: Step,
) {
  require skin_lanes.size == columns * side, cells.size == chart.size
  require source == 0 or source == side

  (top, bottom) = (max(strip.top, rows.top), min(strip.bottom, rows.bottom))
  if top >= bottom { return }

  left_edge = lanes + strip.column * lanes
  var row = Int(chart.row_starts[top])
  var above = load(cells, Int(chart.row_starts[top - 1]) + left_edge + source)
  var pull = load(cells, row + left_edge + source)
  for y in top..bottom {
    invariant 0 <= row <= cells.size - row_size

    // At the ends of a row, one neighbor is from another part. Those cells are always masked.
    (at, next_row) = (row + left_edge, Int(chart.row_starts[y + 1]))
    below = load(cells, next_row + left_edge + source)
    left = load(cells, at + source - 1)
    right = load(cells, at + source + 1)
    before = load(cells, at + velocity_part)
    is_skin = skin_lanes[strip.column * side + y]

    var next_pull = [F32(0); lanes], after = [F32(0); lanes]
    for k in 0..lanes {
      force = pull[k].mul_add(-4.0, (above[k] + below[k]) + (left[k] + right[k]))
      pushed = before[k].mul_add(step.retention, force)
      after[k] = if (is_skin >> k) & 1 != 0 and pushed.abs() > least_speed { pushed } else { 0.0 }
      next_pull[k] = after[k].mul_add(step.coupling, before[k].mul_add(-step.friction, pull[k]))
    }

    store(edit cells, at + velocity_part, after)
    store(edit cells, at + side - source, next_pull)
    (above, pull, row) = (pull, below, next_row)
  }
}

inline fn load(cells: [F32], at: Int) -> Block {
  require 0 <= at <= cells.size - lanes

  var block = [F32(0); lanes]
  for k in 0..lanes { block[k] = cells[at + k] }
  block
}

inline fn store(edit cells: [F32], at: Int, block: Block) {
  require 0 <= at <= cells.size - lanes

  for k in 0..lanes { cells[at + k] = block[k] }
}
