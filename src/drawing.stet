// Reads a drawing, and traces its lines onto the grid.
//
// Each visible character is a mark, and a line runs from the middle of each mark to those that
// touch it. A character is taken to be twice as tall as it's wide, as it is in a terminal.
part proofs/drawing

import unicode
import ./grid { Cell, Coordinate, cell_count, side }

pub type Problem = empty | has_tab(line_number: Int) | has_control(line_number: Int)

pub Problem is Shown {
  fn text(self) -> LogLine {
    match self {
      :empty => "there's no outline in the drawing"
      :has_tab(line_number) => "line {line_number} has a tab, whose width is unknown. Use spaces"
      :has_control(line_number) =>
        "line {line_number} has a control character, such as a color code. Use plain text"
    }
  }
}

// The drawing's lines, scaled so that its longer side spans the grid. They reach from the top left
// cell to the column `right` and the row `bottom`.
pub data Outline { is_line: List<Bool>, right: Coordinate, bottom: Coordinate }
  where is_line.size == cell_count

// A mark's column and row in the text.
type Mark = (Int, Int)

const row_height = 2

pub fn trace_outline(text: Str) -> Outline {
  marks = marks_in(text)
  (first_column, top) = marks.first() else fail Problem.empty
  var left = first_column, right = first_column, bottom = top
  for (column, row) in marks {
    (left, right, bottom) = (min(left, column), max(right, column), max(bottom, row))
  }

  frame = Frame { left, top, span: max(right - left, (bottom - top) * row_height) }
  if frame.span == 0 { fail Problem.empty }

  outline_of(marks, frame, frame.cell_of((right, bottom)))
}

// `corner` is the outline's bottom right one.
fn outline_of(marks: [Mark], frame: Frame, corner: Cell) -> Outline {
  claim every mark in marks { result.has_joined(mark, Set.of(marks), frame) }

  var outline = Outline {
    is_line: List.filled(cell_count, false),
    right: grid.column_of(corner),
    bottom: grid.row_of(corner),
  }

  present = Set.of(marks)
  for mark in marks { outline.join(mark, present, frame) }

  outline
}

// Returns the marks in reading order. A wide character, such as an emoji, makes two.
fn marks_in(text: Str) -> List<Mark> {
  var marks = List<Mark>()
  for row, line in text.lines() {
    var column = 0
    for glyph in unicode.graphemes(line.trim_end()) {
      if glyph == "\t" { fail Problem.has_tab(row + 1) }
      if glyph.chars.any(is_control) { fail Problem.has_control(row + 1) }

      is_mark = glyph.chars.any(is_visible)
      for _ in 0..unicode.display_width(glyph) {
        if is_mark { marks.push((column, row)) }
        column += 1
      }
    }
  }

  marks
}

fn is_control(char: Char) -> Bool {
  unicode.category(char) is :control | :line_separator | :paragraph_separator
}

// Braille's empty cell and the Hangul fillers look like spaces, though Unicode doesn't call them
// so.
const blanks = ['\u{2800}', '\u{115f}', '\u{3164}', '\u{ffa0}']

fn is_visible(char: Char) -> Bool {
  unicode.char_width(char) > 0 and not char.is_space() and not blanks.has(char)
}

// Where the drawing starts in the text, and its longer side, in columns.
data Frame { left: Int, top: Int, span: Int }

fn Frame.cell_of(self, mark: Mark) -> Cell {
  claim result == @place_of(mark.0, mark.1)

  (column, row) = mark
  grid.cell_at(
    scale(column - @left, side - 1, @span),
    scale((row - @top) * row_height, side - 1, @span),
  )
}

// Returns n * times / over, to the nearest whole number.
fn scale(n: Int, times: Int, over: Int) -> Int { (2 * n * times + over).floor_div(2 * over) }

// Draws a mark, and its lines to the marks that come after it.
fn Outline.join(edit self, mark: Mark, marks: Set<Mark>, frame: Frame) {
  claim @has_joined(mark, marks, frame) and @has_all_of(old self)

  (column, row) = mark
  here = frame.cell_of(mark)
  @is_line[here] = true
  for next in [(column + 1, row), (column, row + 1)] {
    if marks.has(next) { @draw_line(here, frame.cell_of(next)) }
  }

  // No line cuts across a corner or a block of marks, since it would enclose a sliver of skin.
  for beside in [column - 1, column + 1] {
    if not marks.has((beside, row + 1)) { continue }

    diagonal = frame.cell_of((beside, row + 1))
    match (marks.has((beside, row)), marks.has((column, row + 1))) {
      (false, false) => @draw_line(here, diagonal)
      (true, true) => if beside > column { @fill_box(here, diagonal) }
      else => {}
    }
  }
}

fn Outline.draw_line(edit self, from: Cell, to: Cell) {
  claim if (old self).is_line[from] { @has_line(from, to) }
  claim @has_all_of(old self)

  (x, y) = (grid.column_of(from), grid.row_of(from))
  (across, down) = (grid.column_of(to) - x, grid.row_of(to) - y)
  length = max(across.abs(), down.abs())
  for done in 1..length + 1 {
    invariant @has_all_of(old self)
    invariant every moves in 1..done { @has_cell_along(from, to, moves) }

    @is_line[grid.cell_at(x + scale(across, done, length), y + scale(down, done, length))] = true
  }
}

fn Outline.fill_box(edit self, top_left: Cell, bottom_right: Cell) {
  claim @has_all_of(old self)

  for y in grid.row_of(top_left)..=grid.row_of(bottom_right) {
    for x in grid.column_of(top_left)..=grid.column_of(bottom_right) {
      @is_line[grid.cell_at(x, y)] = true
    }
  }
}
