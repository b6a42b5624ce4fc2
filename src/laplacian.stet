// The five-point Laplacian of a skin, with its sign dropped, as a matrix L that can be factored.
// Its eigenvalues are the curvatures of the skin's modes.
//
// Factoring L - shift tells how many of them are below the shift, since by Sylvester's law of
// inertia that many pivots are negative. To keep the factors small, the cells are eliminated by
// nested dissection: cut the skin in two, eliminate each half in the same way, and then the cut.
import math
import ./grid { Cell, Mask, side }

// A part of the skin that has no more cells than this isn't cut again.
const smallest_part = 12

// Dividing by a smaller pivot would magnify the rounding too much. This has to stay far below the
// resolution in modes.stet, or every shift in a narrow range could be refused.
const least_pivot = 1e-10

// A vector has one value for each of `cells`, and the other lists hold positions in that one.
pub type Laplacian {
  pub readonly cells: List<Cell>,
  neighbors: List<List<Size>>,
  cuts: List<Cut>,  // Each comes after the cuts of its halves.
}

type Cut {
  size: Size,
  members: List<Size>,        // Its own `size` cells, and then those around the part that it cuts.
  links: List<(Size, Size)>,  // Its own cells and their neighbors, as positions in `members`.
  halves: List<List<Size>>,   // The cells around each half, as positions in `members`.
}

pub fn Laplacian.of(mask: Mask) -> Laplacian {
  var cells = List<Cell>(), positions = Map<Int, Size>()
  for cell, is_skin in mask.is_skin {
    if not is_skin { continue }
    positions[cell] = cells.size
    cells.push(cell)
  }

  neighbors = cells.map(cell => {
    [cell - side, cell - 1, cell + 1, cell + side].filter_map(next => copy positions.get(next))
  })

  var laplacian = Laplacian { cells, neighbors, cuts: [] }
  _ = laplacian.dissect(positions.values())
  laplacian
}

// Adds the cuts that eliminate a part of the skin, and returns the cells around that part.
fn Laplacian.dissect(edit self, part: [Size]) -> List<Size> {
  (own, halves) = @halve(part)
  borders = halves.map(half => @dissect(half))
  around = Set.of(part.flat_map(cell => @neighbors[cell])).difference(Set.of(part)).keys()
  members = own + around

  var positions = Map<Size, Size>(), links = List<(Size, Size)>()
  for at, member in members { positions[member] = at }
  for at, cell in own {
    // A link to a cell of either half was made there.
    for next in @neighbors[cell] {
      if positions.get(next) is some(other) { links.push((at, other)) }
    }
  }

  @cuts.push(Cut {
    size: own.size,
    members,
    links,
    halves: borders.map(border => border.map(cell => positions[cell])),
  })

  around
}

// Returns the line of cells across the middle of a part's longer side, and what's on either side.
fn Laplacian.halve(self, part: [Size]) -> (List<Size>, List<List<Size>>) {
  if part.size <= smallest_part { return (part, []) }

  (left, right) = extent_of(part.map(at => grid.column_of(@cells[at])))
  (top, bottom) = extent_of(part.map(at => grid.row_of(@cells[at])))
  var before = List<Size>(), line = List<Size>(), after = List<Size>()
  for at in part {
    offset = if right - left > bottom - top {
      grid.column_of(@cells[at]) - (left + right) / 2
    } else {
      grid.row_of(@cells[at]) - (top + bottom) / 2
    }

    if offset < 0 { before.push(at) } else if offset > 0 { after.push(at) } else { line.push(at) }
  }

  (line, [before, after])
}

fn extent_of(coordinates: [grid.Coordinate]) -> (Int, Int) {
  (some(least), some(most)) = (coordinates.min(), coordinates.max()) else panic("a part has cells")
  (least, most)
}

pub fn Laplacian.times(self, vector: [F64]) -> List<F64> {
  List.filled_by(vector.size, at => 4.0 * vector[at] - @neighbors[at].sum(next => vector[next]))
}

// L - shift, factored. For each cell of each cut in turn, `rows` has its pivot, and then the
// multiple of its row that was taken from each later member's.
pub type Factors { pub readonly shift: F64, pub readonly modes_below: Size, rows: List<F64> }

// Returns none if a pivot is too small, which takes a shift that's all but equal to a curvature of
// the skin or of a part of it.
pub fn Laplacian.factor(self, shift: F64) -> Factors? {
  var factors = Factors { shift, modes_below: 0, rows: [] }

  // For each half whose cut is still to come, what it adds to the matrix of the cells around it.
  var remainders = List<List<F64>>()
  for cut in @cuts {
    width = cut.members.size
    var matrix = List.filled(row_start(width, width), 0.0)
    for at in 0..cut.size { matrix[row_start(at, width)] = 4.0 - shift }
    for (cell, next) in cut.links { matrix[entry_at(cell, next, width)] = -1.0 }
    for border in reverse cut.halves {
      remainder = remainders.pop() else panic("a cut comes after its halves")
      add_remainder(edit matrix, width, remainder, border)
    }

    factors.modes_below += try eliminate(edit matrix, width, cut.size)
    remainders.push(matrix.split_off(row_start(cut.size, width)))
    factors.rows.extend(matrix)
  }

  factors
}

// A cut's matrix is symmetric, so each row is only kept from the diagonal on.
fn row_start(row: Int, width: Int) -> Int { row * (2 * width - row + 1) / 2 }

fn entry_at(row: Int, column: Int, width: Int) -> Int {
  row_start(min(row, column), width) + (row - column).abs()
}

fn add_remainder(edit matrix: [F64], width: Size, remainder: [F64], border: [Size]) {
  var next = 0
  for at, row in border {
    for column in border[at..] {
      matrix[entry_at(row, column, width)] += remainder[next]
      next += 1
    }
  }
}

// Eliminates the first `count` rows, and returns how many of their pivots are negative.
simd fn eliminate(edit matrix: [F64], width: Size, count: Size) -> Size? {
  var negatives = 0
  for at in 0..count {
    start = row_start(at, width)
    pivot = matrix[start]
    if pivot.abs() < least_pivot { return none }
    if pivot < 0.0 { negatives += 1 }

    end = start + width - at
    subtract_row(edit matrix[start..end], edit matrix[end..])
  }

  negatives
}

inline fn subtract_row(edit row: [F64], edit later_rows: [F64]) {
  var start = 0
  for at in 1..row.size {
    multiple = row[at] / row[0]
    subtract(edit later_rows[start..][..row.size - at], multiple, row[at..])
    row[at] = multiple
    start += row.size - at
  }
}

// Divides a vector by L - shift.
pub simd fn Laplacian.solve(self, factors: Factors, edit vector: [F64]) {
  var start = 0
  for cut in @cuts {
    var values = cut.members.map(member => vector[member])
    for at in 0..cut.size {
      row = factors.rows[start..][..values.size - at]
      subtract(edit values[at + 1..], values[at], row[1..])
      values[at] /= row[0]
      start += row.size
    }

    for at, member in cut.members { vector[member] = values[at] }
  }

  for cut in reverse @cuts {
    var values = cut.members.map(member => vector[member])
    for at in reverse 0..cut.size {
      start -= values.size - at
      row = factors.rows[start..][..values.size - at]
      values[at] -= math.dot(row[1..], values[at + 1..])
      vector[cut.members[at]] = values[at]
    }
  }
}

pub inline fn subtract(edit vector: [F64], multiple: F64, other: [F64]) {
  require vector.size == other.size

  for at in 0..vector.size { vector[at] -= multiple * other[at] }
}
