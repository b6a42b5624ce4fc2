// Cuts a run of steps into tiles: diamonds of rows and steps, which fit in the first-level cache.
//
//            0  /\ 2  /\ 4  /\ 6  /       Tiles 0, 2, 4 and 6 make up an even phase, and the
//       ↑      /  \  /  \  /  \  /        others an odd one. A tile starts on two rows, takes in
//     steps   / 1  \/ 3  \/ 5  \/  7      one more on each side at each step, and then narrows
//             \    /\    /\    /\         again. Tiles 0 and 7 also have all the rows beyond
//              \  /  \  /  \  /  \        them.
//            0  \/ 2  \/ 4  \/ 6  \
//                  rows →
//
// A wave moves one row in a step, so a tile needs nothing from the others in its phase. They don't
// even read the same rows.
//
// Tiles 0 and 1 run on one core, 2 and 3 on the next, and so on. So an even tile's upper half and
// an odd tile's lower half come from another core's cache, which is slow. A tile is therefore cut
// into slanting slices, and starts with the one that needs the fewest of those rows.
part proofs/tiling

import ./grid { side }

pub const tiles_per_phase = 4
pub const tile_count = 2 * tiles_per_phase

// In pairs of rows.
const first_slice_width = 3
const slice_width = 6

// The time that it takes to start and join the threads, and to get a block from another core. These
// were measured on a Xeon, in the time that a block takes to advance.
const time_between_phases = 800
const time_to_arrive = 5

// The search's bounds. Eight tiles of depth 15 already span the grid.
const max_depth = 20
const max_offset = 5

pub type Tile = Int where 0 <= it < tile_count

// A phase starts this many steps after the one before it, and lasts twice as long.
pub type Depth = Int where 1 <= it <= side

// The rows from `top` up to `bottom`.
pub data Rows { top: Int, bottom: Int }

// One of a tile's steps, in an even number of rows.
pub data Pass { step: Size, rows: Rows }

// Tile 0 starts on the row `first_middle` and those above it.
pub data Tiling { skin: Rows, first_middle: Int, depth: Depth }
  where 0 <= skin.top <= skin.bottom <= side, -2 * side <= first_middle <= 2 * side

// Returns the tiling that should be quickest. `blocks` has the number with skin in each row.
pub fn Tiling.of(blocks: [Int]) -> Tiling {
  skin = Rows {
    top: blocks.find_where(count => count > 0) else 0,
    bottom: (blocks.find_last_where(count => count > 0) else 0) + 1,
  }

  var median = 0, above = 0
  total = blocks.sum()
  while 2 * above < total {
    above += blocks[median]
    median += 1
  }

  var best = Tiling { skin, first_middle: skin.top, depth: 1 }
  var least = best.time_per_step(blocks)
  for depth in 2..=max_depth {
    centered = median - (tile_count - 1) * (depth + 1) / 2
    for first_middle in centered - max_offset..=centered + max_offset {
      tiling = Tiling { skin, first_middle, depth }
      time = tiling.time_per_step(blocks)
      if time < least { (best, least) = (tiling, time) }
    }
  }

  best
}

// An estimate, in the time that one block takes. A phase lasts as long as its slowest tile.
pub fn Tiling.time_per_step(self, blocks: [Int]) -> F64 {
  var slowest = [0, 0]
  for tile in 0..tile_count {
    slowest[tile % 2] = max(slowest[tile % 2], @time_of(tile, blocks))
  }

  F64(slowest[0] + slowest[1] + 2 * time_between_phases) / F64(2 * @depth)
}

fn Tiling.time_of(self, tile: Tile, blocks: [Int]) -> Int {
  Rows { top, bottom } = @rows_used(tile)
  var time = 0
  for y in max(top, @skin.top)..min(bottom, @skin.bottom) {
    is_above = y < @middle(tile)
    distance = if is_above { @middle(tile) - 1 - y } else { y - @middle(tile) }
    time += blocks[y]
      * if is_above != (tile % 2 == 0) {
        2 * (@depth - distance)
      } else if is_at_end(tile) {
        2 * @depth
      } else {
        2 * (@depth - distance) + time_to_arrive
      }
  }

  time
}

fn is_at_end(tile: Tile) -> Bool { tile == 0 or tile == tile_count - 1 }

// All of a tile's work, in order. A pass may have a row without skin at each end.
pub fn Tiling.passes(self, tile: Tile) -> List<Pass> {
  claim @is_whole_work(tile, result)

  var passes = List<Pass>(), start = 0
  while start < @depth {
    invariant start >= 0 and @is_in_order(tile, passes)

    end = start + if start == 0 { first_slice_width } else { slice_width }
    for step in 0..2 * @depth {
      invariant @is_in_order(tile, passes)
      invariant every y in @skin.top..@skin.bottom {
        @step_after(tile, passes, y) == @step_in_slice(tile, start, end, step, y)
      }

      rows = @rows_in_slice(tile, start, end, step)
      if rows.top < rows.bottom { passes.push(Pass { step, rows }) }
    }

    start = end
  }

  passes
}

// The rows that take a step in the slice from `start` to `end`, which count pairs of rows.
fn Tiling.rows_in_slice(self, tile: Tile, start: Int, end: Int, step: Int) -> Rows {
  proved require 0 <= start < end and start < @depth and 0 <= step < 2 * @depth
  claim if result.top < result.bottom { @has_room_for(tile, result) }
  claim every y in @skin.top..@skin.bottom {
    @step_in_slice(tile, start, end, step + 1, y)
      == @step_in_slice(tile, start, end, step, y) + Int(result.has(y))
  }

  claim every y in @skin.top..@skin.bottom {
    @is_ready(Pass { step, rows: result }, y, @step_in_slice(tile, start, end, step, y))
  }

  var rows = @rows_in_step(tile, step)
  (near, far) = (@slice_edge(tile, start, step), @slice_edge(tile, end, step))
  if tile % 2 == 0 {
    if start > 0 { rows.bottom = min(rows.bottom, near) }
    if end < @depth { rows.top = max(rows.top, far) }
  } else {
    if start > 0 { rows.top = max(rows.top, near) }
    if end < @depth { rows.bottom = min(rows.bottom, far) }
  }

  rows
}

// Where the slices with so many pairs of rows end in a step. The edge backs away from the other
// core's rows as fast as a wave, and by one more row where the tile starts to narrow, which keeps
// the pairs whole.
fn Tiling.slice_edge(self, tile: Tile, pairs: Int, step: Int) -> Int {
  reach = 2 * pairs - 1 - step - Int(step >= @depth)
  if tile % 2 == 0 { @middle(tile) - reach } else { @middle(tile) + reach }
}

fn Tiling.rows_in_step(self, tile: Tile, step: Int) -> Rows {
  reach = min(step + 1, 2 * @depth - step)
  (top, bottom) = (@middle(tile) - reach, @middle(tile) + reach)
  skin_top = @skin.top - (@skin.top - top).floor_mod(2)
  skin_bottom = @skin.bottom + (@skin.bottom - top).floor_mod(2)
  Rows {
    top: if tile == 0 { skin_top } else { max(top, skin_top) },
    bottom: if tile == tile_count - 1 { skin_bottom } else { min(bottom, skin_bottom) },
  }
}

// The rows that a tile may read or write.
pub fn Tiling.rows_used(self, tile: Tile) -> Rows {
  (top, bottom) = (@middle(tile) - @spacing(), @middle(tile) + @spacing())
  Rows {
    top: if tile == 0 { min(top, @skin.top - 2) } else { top },
    bottom: if tile == tile_count - 1 { max(bottom, @skin.bottom + 2) } else { bottom },
  }
}

// The rows that another core had last, in the order that a tile needs them.
pub fn Tiling.arriving_rows(self, tile: Tile) -> List<Int> {
  if is_at_end(tile) { return [] }

  List.filled_by(@spacing(), n => if tile % 2 == 0 {
    @middle(tile) - 1 - n
  } else {
    @middle(tile) + n
  })
}

fn Tiling.middle(self, tile: Int) -> Int { @first_middle + tile * @spacing() }

// The rows between the middles of two tiles.
fn Tiling.spacing(self) -> Int { @depth + 1 }

// Rows are stored in shelves of this many slots, so that tile n has all of its rows on shelves n
// and n + 1. The tiles of a phase then have equal parts of one list.
pub fn Tiling.slots_per_shelf(self) -> Int {
  (first, last) = (@rows_used(0), @rows_used(tile_count - 1))
  max(first.bottom - first.top, last.bottom - last.top).ceil_div(2)
}

// Where a row is stored. Tile 0's rows end with its second shelf, and may spill onto its first.
pub fn Tiling.slot_of(self, y: Int) -> Int {
  shelf = ((y - @first_middle).floor_div(@spacing()) + 1).clamp(1, tile_count - 1)
  below_middle = y - @middle(shelf - 1)
  if shelf == 1 {
    2 * @slots_per_shelf() - @spacing() + below_middle
  } else {
    shelf * @slots_per_shelf() + below_middle
  }
}
