// The square grid that a drum is simulated on, and the mask that says which of its cells are skin.

pub const side = 128
pub const cell_count = side * side

// A column or a row of the grid.
pub type Coordinate = Int where 0 <= it < side

// Cells are numbered row by row, from the top left.
pub type Cell = Int where 0 <= it < cell_count

pub fn cell_at(x: Coordinate, y: Coordinate) -> Cell { y * side + x }
pub fn column_of(cell: Cell) -> Coordinate { cell % side }
pub fn row_of(cell: Cell) -> Coordinate { cell / side }

// The length of a straight line between two cells' middles, in cells.
pub fn distance(from: Cell, to: Cell) -> F64 {
  (across, down) = (F64(column_of(to) - column_of(from)), F64(row_of(to) - row_of(from)))
  (across * across + down * down).sqrt()
}

pub fn is_on_border(cell: Cell) -> Bool {
  column_of(cell) == 0
    or column_of(cell) == side - 1
    or row_of(cell) == 0
    or row_of(cell) == side - 1
}

// The grid's border is never skin, so every cell of skin has four neighbors.
pub data Mask { is_skin: List<Bool> }
  where is_skin.size == cell_count,
    every cell in 0..cell_count { not (is_skin[cell] and is_on_border(cell)) }

// Makes skin of each cell inside the border whose column and row pass the test.
pub fn Mask.of(is_skin: fn(Coordinate, Coordinate) -> Bool) -> Mask {
  Mask {
    is_skin: List.filled_by(
      cell_count,
      cell => not is_on_border(cell) and is_skin(column_of(cell), row_of(cell)),
    ),
  }
}

expect Mask.of((_, _) => true).is_skin.count(is_skin => is_skin) == 126 * 126
expect Mask.of((x, y) => x == 3 and y == 2).is_skin.find(true) == cell_at(3, 2)
