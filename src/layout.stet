// Finds the skin inside an outline, and puts the mallet and the pickup on it.
import ./drawing { Outline }
import ./grid { Cell, Mask, cell_count, side }

type Percent = F64 where 0.0 <= it <= 100.0

// A place in the drawing, measured from its leftmost and topmost marks.
pub data Point { across: Percent, down: Percent }

pub Point is Shown {
  fn text(self) -> Text { "{@across},{@down}" }
}

pub Point is FromText {
  misfit = "has to be two percentages, across and down, such as 40,65"

  fn read(text: Str) -> Point? {
    (across, some(down)) = text.cut(',') else return none
    Point { across: try read_percent(across), down: try read_percent(down) }
  }
}

fn read_percent(text: Str) -> Percent? { Percent.of(try text.trim().to_float()) }

pub table Misplaced | message: LogLine {
  nothing_enclosed  | "the outline encloses nothing. Close any gap, and leave the inside blank"
  strike_on_rim     | "the strike point is on the rim"
  strike_outside    | "the strike point is outside the outline, or the outline has a gap"
  pickup_off_skin   | "the pickup isn't on the skin that's struck"
}

pub Misplaced is Shown {
  fn text(self) -> LogLine { @message }
}

pub data Layout { mask: Mask, strike: Cell, pickup: Cell }

// Whether an area has no cell of the outline, and only the outline is next to it.
spec fn is_walled_in(outline: Outline, area: [Bool]) -> Bool {
  area.size == cell_count and every cell in 0..cell_count {
    if area[cell] {
      not outline.is_line[cell]
        and not grid.is_on_border(cell)
        and (area[cell - 1] or outline.is_line[cell - 1])
        and (area[cell + 1] or outline.is_line[cell + 1])
        and (area[cell - side] or outline.is_line[cell - side])
        and (area[cell + side] or outline.is_line[cell + side])
    }
  }
}

// So a walk along rows and columns can't get from it to the grid's border without meeting a line.
pub proof fn no_way_out(outline: Outline, area: [Bool], walk: [Cell]) {
  require is_walled_in(outline, area), walk.size > 0, area[walk[0]]
  require every at in 1..walk.size { (walk[at] - walk[at - 1]).abs() is 1 | grid.side }
  require every cell in walk { not outline.is_line[cell] }
  claim every cell in walk { area[cell] and not grid.is_on_border(cell) }
}

// The skin is the enclosed area that's struck. With no strike point, it's the largest one.
pub fn lay_out(outline: Outline, strike: Point?, pickup: Point?) -> Layout {
  claim if succeeds { is_walled_in(outline, result.mask.is_skin) }
  claim if succeeds {
    result.mask.is_skin[result.strike] and result.mask.is_skin[result.pickup]
  }

  claim if succeeds and strike is some(point) { result.strike == point.cell_in(outline) }
  claim if succeeds and pickup is some(point) { result.pickup == point.cell_in(outline) }

  // The skin is all of one piece, since any walled area that has the strike has the rest too.
  claim every area: List<Bool> {
    if succeeds and is_walled_in(outline, area) and area[result.strike] {
      every cell in 0..cell_count { area[cell] or not result.mask.is_skin[cell] }
    }
  }

  // A strike inside the outline is never refused.
  claim every area: List<Bool> {
    if strike is some(point) and is_walled_in(outline, area) and area[point.cell_in(outline)] {
      succeeds or (pickup is not none and fails Misplaced.pickup_off_skin)
    }
  }

  strike_cell = if strike is some(point) { point.cell_in(outline) } else { default_strike(outline) }
  if outline.is_line[strike_cell] { fail Misplaced.strike_on_rim }

  var is_skin = List.filled(cell_count, false)
  if not is_enclosed(flood(outline, strike_cell, edit is_skin)) { fail Misplaced.strike_outside }

  // Every mode that a strike stirs can be heard at the strike itself.
  pickup_cell = pickup.map(point => point.cell_in(outline)) else strike_cell
  if not is_skin[pickup_cell] { fail Misplaced.pickup_off_skin }

  Layout { mask: Mask { is_skin }, strike: strike_cell, pickup: pickup_cell }
}

fn Point.cell_in(self, outline: Outline) -> Cell {
  grid.cell_at(percent_of(@across, outline.right), percent_of(@down, outline.bottom))
}

fn percent_of(percent: Percent, whole: Int) -> Int {
  (percent * F64(whole) / 100.0).round().to_int() else panic("a percentage is finite")
}

// A cell, in a quarter of the memory.
pub type StoredCell = u16 where it < cell_count

// Marks the cells that a wave could reach from `start` without crossing a line, and lists them.
pub fn flood(outline: Outline, start: Cell, edit is_reached: [Bool]) -> List<StoredCell> {
  require is_reached.size == cell_count
  claim is_reached[start]
  claim every cell in result { is_reached[cell] }
  claim every cell in 0..cell_count {
    if is_reached[cell] and not (old is_reached)[cell] { result.has(u16(cell)) }
  }

  claim every cell in result { cell == start or not outline.is_line[cell] }
  claim every cell in result { are_seen(neighbors_of(cell), outline, is_reached) }
  claim every walled: List<Bool> {
    if is_walled_in(outline, walled) and walled[start] {
      every cell in result { walled[cell] }
    }
  }

  var area: List<StoredCell> = [u16(start)], next = 0
  is_reached[start] = true
  while area.get(next) is some(cell) {
    invariant every done in area[..next] { are_seen(neighbors_of(done), outline, is_reached) }

    next += 1
    for neighbor in neighbors_of(cell) {
      if outline.is_line[neighbor] or is_reached[neighbor] { continue }
      is_reached[neighbor] = true
      area.push(u16(neighbor))
    }
  }

  area
}

spec fn are_seen(cells: [Cell], outline: Outline, is_reached: [Bool]) -> Bool {
  is_reached.size == cell_count
    and every cell in cells { is_reached[cell] or outline.is_line[cell] }
}

// A cell on the border stands in for each neighbor that it lacks.
pub fn neighbors_of(cell: Cell) -> [Cell; 4] {
  [
    if grid.column_of(cell) > 0 { cell - 1 } else { cell },
    if grid.column_of(cell) < side - 1 { cell + 1 } else { cell },
    if grid.row_of(cell) > 0 { cell - side } else { cell },
    if grid.row_of(cell) < side - 1 { cell + side } else { cell },
  ]
}

pub fn is_enclosed(area: [StoredCell]) -> Bool { not area.any(cell => grid.is_on_border(cell)) }

fn largest_area(outline: Outline) -> List<StoredCell> {
  var largest = List<StoredCell>(), is_seen = copy outline.is_line
  for cell in 0..cell_count {
    if is_seen[cell] { continue }
    area = flood(outline, cell, edit is_seen)
    if area.size > largest.size and is_enclosed(area) { largest = area }
  }

  largest
}

// Starts from the cell that's farthest from the rim, and goes part of the way back, at an odd
// angle. A strike at the very middle of a symmetrical drum would miss most of its overtones.
fn default_strike(outline: Outline) -> Cell {
  area = largest_area(outline)
  depths = depths_in(area)
  middle = area.max_by(cell => depths[cell]) else fail Misplaced.nothing_enclosed
  depth = Int(depths[middle])
  grid.cell_at(grid.column_of(middle) - depth * 2 / 5, grid.row_of(middle) + depth / 6)
}

// For each cell, the number of moves along rows and columns that it takes to leave an enclosed
// area.
fn depths_in(area: [StoredCell]) -> List<u8> {
  var depths = List.filled(cell_count, u8(0))
  for cell in area { depths[cell] = 1 }

  for cell in 0..cell_count {
    if depths[cell] > 0 {
      depths[cell] = min(depths[cell - 1], depths[cell - side]) + 1
    }
  }

  for cell in reverse 0..cell_count {
    if depths[cell] == 0 { continue }
    depths[cell] = min(depths[cell], min(depths[cell + 1], depths[cell + side]) + 1)
  }

  depths
}
