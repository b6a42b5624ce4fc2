// Says where the vector code keeps each cell, and lists each tile's work as places in memory, so
// that none of that is worked out while the drum sounds.
part proofs/chart

import ./grid { Coordinate, side }
import ./tiling { Pass, Rows, Tile, Tiling, slot_is_on_own_shelves, slots_are_in_order }

// A row is cut into blocks of this many cells.
pub const lanes = 16
const columns = side / lanes

// Each row has three parts. Even steps read the first pull and write the second, and odd steps do
// the reverse. A block of padding comes first, which keeps nearby rows from being a multiple of
// 4 KB apart. A store to one would then hold up loads from the others.
pub const velocity_part = 2 * side
const row_size = lanes + 3 * side

// How far the last lane of a block's velocity is from its start.
const block_reach = velocity_part + lanes

// So many rows are asked for as a tile starts, and then a block for every few pairs that are done.
// Asking any faster only makes the core wait.
const rows_fetched_first = 4
const pairs_per_fetch = 5

// For each block, a bit for each cell that's skin.
pub type Blocks { skin_lanes: List<u16> } where skin_lanes.size == side * columns

pub fn Blocks.empty() -> Blocks {
  claim every x: Int {
    every y: Int { not result.has_skin(x, y) }
  }

  Blocks { skin_lanes: List.filled(side * columns, u16(0)) }
}

pub fn Blocks.add(edit self, x: Coordinate, y: Coordinate) {
  claim every column in 0..side {
    every row in 0..side {
      @has_skin(column, row) == ((old self).has_skin(column, row) or (column == x and row == y))
    }
  }

  @skin_lanes[y * columns + x / lanes] |= u16(1) << (x % lanes)
}

fn Blocks.at(self, column: Int, y: Int) -> u16 {
  if 0 <= y < side { @skin_lanes[y * columns + column] } else { 0 }
}

// Whether all of the skin is in these rows, and none is at either end of a row.
pub fn Blocks.lie_within(self, rows: Rows) -> Bool {
  claim if result { @lie_within_above(rows, side) }

  for y in 0..side {
    invariant @lie_within_above(rows, y)

    if @at(0, y) & 1 != 0 or @at(columns - 1, y) >> (lanes - 1) != 0 { return false }
    if not (rows.top <= y < rows.bottom) and any column in 0..columns { @at(column, y) != 0 } {
      return false
    }
  }

  true
}

// The first and last columns of cells that have any skin.
pub fn Blocks.columns_of_skin(self) -> (Int, Int)? {
  var merged = [u16(0); columns]
  for block, skin_lanes in @skin_lanes { merged[block % columns] |= skin_lanes }

  first = try merged.find_where(skin_lanes => skin_lanes != 0)
  last = try merged.find_last_where(skin_lanes => skin_lanes != 0)
  (first * lanes + merged[first].trailing_zeros(), last * lanes + merged[last].bit_width() - 1)
}

// The number of blocks that would have skin in each row, if it moved `shift` cells to the right.
pub fn Blocks.counts_after(self, shift: Int) -> List<Int> {
  within_block = shift.floor_mod(lanes)
  @skin_lanes.chunks(columns).map(row => {
    var count = 0, moved = u32(0)
    for skin_lanes in row {
      moved = (moved >> lanes) | (u32(skin_lanes) << within_block)
      count += Int(u16.wrap(moved) != 0)
    }

    count + Int(moved >> lanes != 0)
  })
}

pub fn shelf_size(tiling: Tiling) -> Int { tiling.slots_per_shelf() * row_size }

// Where a cell is in the first part of its row.
pub fn place_of(tiling: Tiling, x: Int, y: Int) -> Int { tiling.slot_of(y) * row_size + lanes + x }

// Where a block is, from the start of its tile's shelves.
type Place = u16 where it >= lanes

// Two blocks, one above the other, with their neighbors and their lanes of skin.
pub data Pair {
  above: Place,
  upper: Place,
  lower: Place,
  below: Place,
  upper_skin: u16,
  lower_skin: u16,
  x: ProofOnly<Int>,  // The column and row of the upper block's first cell.
  y: ProofOnly<Int>,
}

// A tiling's Pass, with the pairs that it advances and the arrivals to ask for first.
pub data Leg { step: u8, top: i16, bottom: i16, first: u16, end: u16, arrivals_due: u16 }

// A tile's work. `size` is that of its two shelves.
pub data Chart {
  size: Size,
  legs: List<Leg>,
  pairs: List<Pair>,
  arrivals: List<u16>,
  area: ProofOnly<Area>,
}
  where every at in 0..pairs.size { pairs[at].fits(size) },
    every at in 0..legs.size { legs[at].end <= pairs.size }

fn Pair.fits(self, size: Size) -> Bool {
  Int(@above) + block_reach <= size
    and Int(@upper) + block_reach <= size
    and Int(@lower) + block_reach <= size
    and Int(@below) + block_reach <= size
}

pub fn Chart.of(tile: Tile, tiling: Tiling, blocks: Blocks) -> Chart {
  claim identical(result.area, Area { tile, tiling, blocks }) and result.is_for(result.area)

  Rows { top, bottom } = tiling.rows_used(tile)
  origin = tile * shelf_size(tiling)
  starts = List.filled_by(bottom - top, row => place_of(tiling, 0, top + row) - origin)

  // The pairs that start on every other row come first, so that those of a pass are in one run.
  spec area = Area { tile, tiling, blocks }
  var pairs = List<Pair>(), pairs_before = List.filled(bottom - top, 0)
  for first in 1..3 {
    proof half_starts_at_its_first_row(area, pairs, pairs_before, first)
    for row in first..starts.size by 2 {
      invariant area.is_listed(pairs, rank(row, 0))
        and area.is_indexed(pairs, pairs_before, rank(row, 0))

      pairs_before[row] = pairs.size
      if row + 2 >= starts.size {
        proof last_row_ends_its_half(area, pairs, pairs_before, row)
        break
      }

      for column in 0..columns {
        invariant area.is_listed(pairs, rank(row, column * lanes))
          and area.is_indexed(pairs, pairs_before, rank(row, 0) + 1)

        (upper_skin, lower_skin) = (blocks.at(column, top + row), blocks.at(column, top + row + 1))
        if upper_skin == 0 and lower_skin == 0 { continue }

        x = column * lanes
        pairs.push(Pair {
          above: u16(starts[row - 1] + x),
          upper: u16(starts[row] + x),
          lower: u16(starts[row + 1] + x),
          below: u16(starts[row + 2] + x),
          upper_skin,
          lower_skin,
          x: proof_only(x),
          y: proof_only(top + row),
        })
      }
    }
  }

  var arrivals = List<u16>(), fetched_first = 0
  for index, y in tiling.arriving_rows(tile) {
    for column in 0..columns {
      if blocks.at(column, y) != 0 { arrivals.push(u16(starts[y - top] + column * lanes)) }
    }

    if index < rows_fetched_first { fetched_first = arrivals.size }
  }

  var legs = List<Leg>(), pairs_done = 0
  passes = tiling.passes(tile)
  for index, pass in passes {
    invariant legs.size == index
    invariant every at in 0..index {
      legs[at].pass() == passes[at]
        and area.is_covered(pairs, legs[at].first, legs[at].end, passes[at].rows)
    }

    (first, end) = (pairs_before[pass.rows.top - top], pairs_before[pass.rows.bottom - top])
    proof run_covers_its_rows(area, pairs, pairs_before, pass.rows)
    pairs_done += end - first
    legs.push(Leg {
      step: u8(pass.step),
      top: i16(pass.rows.top),
      bottom: i16(pass.rows.bottom),
      first: u16(first),
      end: u16(end),
      arrivals_due: u16(min(fetched_first + pairs_done / pairs_per_fetch, arrivals.size)),
    })
  }

  Chart { size: 2 * shelf_size(tiling), legs, pairs, arrivals, area: proof_only(area) }
}
