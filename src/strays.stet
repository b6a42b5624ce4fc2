// Looks for stray marks, which suggest that the skin or its size isn't the one that was meant.
import ./drawing { Outline }
import ./grid { Cell, side }
import ./layout { Layout, flood, is_enclosed, neighbors_of }

pub const warning = "some marks aren't part of this skin's rim, but they still count toward "
  + "--size. --show sketches the skin"

pub fn are_in(outline: Outline, layout: Layout) -> Bool {
  has_stray_group(outline, layout) or has_strays_on_both_sides(outline, layout)
}

// Whether some group of lines that touch, at a side or a corner, nowhere borders the skin.
fn has_stray_group(outline: Outline, layout: Layout) -> Bool {
  var is_stray = copy outline.is_line, to_visit = List<Cell>()
  for cell, is_line in outline.is_line {
    if is_line and neighbors_of(cell).any(neighbor => layout.mask.is_skin[neighbor]) {
      to_visit.push(cell)
    }
  }

  while to_visit.pop() is some(cell) {
    if not is_stray[cell] { continue }

    is_stray[cell] = false
    (column, row) = (grid.column_of(cell), grid.row_of(cell))
    for y in max(row - 1, 0)..=min(row + 1, side - 1) {
      for x in max(column - 1, 0)..=min(column + 1, side - 1) {
        if is_stray[grid.cell_at(x, y)] { to_visit.push(grid.cell_at(x, y)) }
      }
    }
  }

  is_stray.has(true)
}

// An outer rim with a gap may touch the hole that's heard, and so be in that one's group. But it
// still stands on both sides of the strike, along its row or its column, with the outside between.
fn has_strays_on_both_sides(outline: Outline, layout: Layout) -> Bool {
  row = List.filled_by(side, x => grid.cell_at(x, grid.row_of(layout.strike)))
  column = List.filled_by(side, y => grid.cell_at(grid.column_of(layout.strike), y))
  [row, column].any(path => {
    has_stray_along(path, outline, layout) and has_stray_along(path.reversed(), outline, layout)
  })
}

// Whether a path meets a line, and then the outside again, before it first gets to the skin.
fn has_stray_along(path: [Cell], outline: Outline, layout: Layout) -> Bool {
  var has_met_line = false, is_seen = copy outline.is_line
  for cell in path {
    if layout.mask.is_skin[cell] { break }
    if outline.is_line[cell] { has_met_line = true }
    if has_met_line and not is_seen[cell] and not is_enclosed(flood(outline, cell, edit is_seen)) {
      return true
    }
  }

  false
}
