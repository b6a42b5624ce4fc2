// Says what it takes for an outline to follow a drawing's marks without a gap.
part of drawing

// The whole number that's nearest to n * times / over.
spec fn nearest(n: Int, times: Int, over: Int) -> Int {
  if over == 0 { 0 } else { (2 * n * times + over).floor_div(2 * over) }
}

spec fn Frame.place_of(self, column: Int, row: Int) -> Int {
  opaque

  nearest((row - @top) * 2, side - 1, @span) * side + nearest(column - @left, side - 1, @span)
}

spec fn line_length(from: Int, to: Int) -> Int {
  max((to % side - from % side).abs(), (to / side - from / side).abs())
}

// The column and row that a line has reached after so many moves.
spec fn along(from: Int, to: Int, moves: Int) -> (Int, Int) {
  length = line_length(from, to)
  (
    from % side + nearest(to % side - from % side, moves, length),
    from / side + nearest(to / side - from / side, moves, length),
  )
}

// Each cell of a line touches the next, at least by a corner, so no wave can pass between them.
pub proof fn a_line_has_no_gap(from: Cell, to: Cell, moves: Int) {
  spec (here, next) = (along(from, to, moves), along(from, to, moves + 1))
  claim along(from, to, 0) == (grid.column_of(from), grid.row_of(from))
  claim along(from, to, line_length(from, to)) == (grid.column_of(to), grid.row_of(to))
  claim (next.0 - here.0).abs() <= 1 and (next.1 - here.1).abs() <= 1

  moves_one_at_most(to % side - from % side, moves, line_length(from, to))
  moves_one_at_most(to / side - from / side, moves, line_length(from, to))
}

proof fn moves_one_at_most(distance: Int, moves: Int, length: Int) {
  require distance.abs() <= length
  claim (nearest(distance, moves + 1, length) - nearest(distance, moves, length)).abs() <= 1
  claim nearest(distance, 0, length) == 0 and nearest(distance, length, length) == distance
}

spec fn Outline.has_line(self, from: Int, to: Int) -> Bool {
  every moves in 0..=line_length(from, to) { @has_cell_along(from, to, moves) }
}

spec fn Outline.has_cell_along(self, from: Int, to: Int, moves: Int) -> Bool {
  (x, y) = along(from, to, moves)
  @is_line.get(y * side + x) == true
}

// Whether a mark is on the outline, with a line to each later mark that touches it. Two that touch
// at a corner needn't have one if a third joins them.
spec fn Outline.has_joined(self, mark: Mark, marks: Set<Mark>, frame: Frame) -> Bool {
  (column, row) = mark
  here = frame.place_of(column, row)
  @is_line.get(here) == true
    and (not marks.has((column + 1, row)) or @has_line(here, frame.place_of(column + 1, row)))
    and (not marks.has((column, row + 1)) or @has_line(here, frame.place_of(column, row + 1)))
    and every beside in [column - 1, column + 1] {
      if marks.has((beside, row + 1))
          and not marks.has((beside, row))
          and not marks.has((column, row + 1)) {
        @has_line(here, frame.place_of(beside, row + 1))
      }
    }
}

spec fn Outline.has_all_of(self, other: Outline) -> Bool {
  every cell in 0..cell_count { @is_line[cell] or not other.is_line[cell] }
}
