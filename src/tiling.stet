// Cuts a run of steps into tiles: diamonds of rows and steps, which fit in the first-level cache.
//
//     steps ↑   0 \ 1 /\ 3 /\ 5 /\ 7     Tiles 0, 2, 4 and 6 make up an even phase, and the others
//               0 / 1 \/ 3 \/ 5 \/ 7     an odd one. A tile starts on two rows, takes in one more on
//               0 \ 2 /\ 4 /\ 6 /\ 7     each side at each step, and then narrows again. Tiles 0 and
//                     rows →             7 also have all the rows beyond them.
//
// A wave moves one row in a step, so a tile needs nothing from the others in its phase. They don't
// even read the same rows.
import ./grid { side }

pub const tiles_per_phase = 4
pub const tile_count = 2 * tiles_per_phase

pub type Tile = Int where 0 <= it < tile_count

// A phase starts this many steps after the one before it, and lasts twice as long.
pub type Depth = Int where 1 <= it <= side

// The rows from `top` up to `bottom`.
pub data Rows { top: Int, bottom: Int }

// `rows` are those of the skin, with one of rim above and below. Tile 0 starts on the row
// `first_middle` and those above it.
pub data Tiling { rows: Rows, first_middle: Int, depth: Depth }

// `work` has the amount of skin in each row.
pub fn Tiling.of(work: [Int]) -> Tiling {
  top = (work.find_where(amount => amount > 0) else 1) - 1
  bottom = (work.find_last_where(amount => amount > 0) else 0) + 2
  spacing = max((bottom - top) / tile_count, 2)
  Tiling { rows: Rows { top, bottom }, first_middle: top + spacing / 2, depth: spacing - 1 }
}

// The rows that a tile advances in one of its steps. Those outside `rows` have no skin.
pub fn Tiling.rows_in_step(self, tile: Tile, step: Int) -> Rows {
  @rows_within(tile, min(step + 1, 2 * @depth - step))
}

// The rows that a tile reads or writes.
pub fn Tiling.rows_used(self, tile: Tile) -> Rows { @rows_within(tile, @spacing()) }

fn Tiling.rows_within(self, tile: Tile, reach: Int) -> Rows {
  middle = @first_middle + tile * @spacing()
  Rows {
    top: if tile == 0 { min(@rows.top, middle - reach) } else { middle - reach },
    bottom: if tile == tile_count - 1 { max(@rows.bottom, middle + reach) } else { middle + reach },
  }
}

// The rows between the middles of two tiles.
fn Tiling.spacing(self) -> Int { @depth + 1 }

// Rows are stored in shelves of this many slots, so that tile n has all of its rows on shelves n
// and n + 1. The tiles of a phase then have equal parts of one list.
pub fn Tiling.slots_per_shelf(self) -> Int {
  (first, last) = (@rows_used(0), @rows_used(tile_count - 1))
  max(first.bottom - first.top, last.bottom - last.top).ceil_div(2)
}

// Where a row is stored. Tile 0's rows end with its second shelf, and may spill onto its first.
pub fn Tiling.slot_of(self, y: Int) -> Int {
  shelf = ((y - @first_middle).floor_div(@spacing()) + 1).clamp(1, tile_count - 1)
  below_middle = y - (@first_middle + (shelf - 1) * @spacing())
  if shelf == 1 {
    2 * @slots_per_shelf() - @spacing() + below_middle
  } else {
    shelf * @slots_per_shelf() + below_middle
  }
}
