// Turns and slides a skin on the grid, to where the vector code has the least to do.
//
// That changes no sample. A step adds the neighbors above and below, adds those to the left and
// right, and adds the two sums, which gives the same bits if rows and columns trade places.
import ./chart { Blocks, lanes }
import ./grid { Cell, Mask, side }
import ./tiling { Tiling }

// Rows and columns trade places first, and then the skin moves `shift` cells to the right.
pub data Placement { is_transposed: Bool, shift: Int } where -side <= shift <= side

// A way to lay a skin out, with an estimate of the time that a step would take.
pub data Plan { placement: Placement, tiling: Tiling, time: F64 }

pub fn Plan.best_for(mask: Mask) -> Plan {
  (upright, transposed) = (plan_for(mask, false), plan_for(mask, true))
  if transposed.time < upright.time { transposed } else { upright }
}

// The column and row where a cell ends up. Only a cell of skin is sure to stay on the grid.
pub fn Placement.position_of(self, cell: Cell) -> (Int, Int) {
  (x, y) = (grid.column_of(cell), grid.row_of(cell))
  if @is_transposed { (y + @shift, x) } else { (x + @shift, y) }
}

// The cell that ends up at a column and row, if any does.
pub spec fn Placement.cell_at(self, x: Int, y: Int) -> Cell? {
  (column, row) = if @is_transposed { (y, x - @shift) } else { (x - @shift, y) }
  if 0 <= column < side and 0 <= row < side { grid.cell_at(column, row) } else { none }
}

pub spec fn Placement.has_skin(self, mask: Mask, x: Int, y: Int) -> Bool {
  @cell_at(x, y) is some(cell) and mask.is_skin[cell]
}

pub fn Placement.blocks_of(self, mask: Mask) -> Blocks {
  claim every x: Int {
    every y: Int { result.has_skin(x, y) == @has_skin(mask, x, y) }
  }

  var blocks = Blocks.empty()
  for cell, is_skin in mask.is_skin {
    invariant every x: Int {
      every y: Int {
        blocks.has_skin(x, y)
          == (@cell_at(x, y) is some(done) and done < cell and mask.is_skin[done])
      }
    }

    if not is_skin { continue }
    (x, y) = @position_of(cell)
    blocks.add(x, y)
  }

  blocks
}

// Takes the shift that covers the skin with the fewest blocks.
fn plan_for(mask: Mask, is_transposed: Bool) -> Plan {
  blocks = Placement { is_transposed, shift: 0 }.blocks_of(mask)
  (first, last) = blocks.columns_of_skin() else (1, side - 2)

  // The skin has to stay inside the border, and a shift by a whole block makes no difference.
  shifts = List.filled_by(min(side - 2 - (last - first), lanes), n => 1 - first + n)
  shift = shifts.min_by(shift => blocks.counts_after(shift).sum()) else panic("it fits as it is")
  counts = blocks.counts_after(shift)
  tiling = Tiling.of(counts)
  Plan { placement: Placement { is_transposed, shift }, tiling, time: tiling.time_per_step(counts) }
}

test "a skin that would straddle two columns of blocks is moved into one" {
  mask = Mask.of((x, y) => 40 <= x < 50 and 0 < y < side - 1)
  placement = Plan.best_for(mask).placement
  expect not placement.is_transposed and placement.blocks_of(mask).counts_after(0).sum() == 126
}

test "a wide skin is stood on end, which leaves less of it along the cuts between threads" {
  expect Plan.best_for(Mask.of((_, y) => y < 60)).placement.is_transposed
  expect not Plan.best_for(Mask.of((x, _) => x < 60)).placement.is_transposed
}

test "a skin stays inside the border" (corners: [grid.Coordinate; 4]) {
  [left, top, right, bottom] = corners
  mask = Mask.of((x, y) => (x == left and y == top) or (x == right and y == bottom))
  placement = Plan.best_for(mask).placement
  for cell, is_skin in mask.is_skin {
    (x, y) = placement.position_of(cell)
    expect not is_skin or (0 < x < side - 1 and 0 < y < side - 1)
  }
}
