import ./places { spread }

pub fn point(across: Percent, down: Percent) -> Point { Point { across, down } }

pub fn layout_of(text: Str, strike: Point? = none, pickup: Point? = none) -> Layout {
  lay_out(drawing.trace_outline(text), strike, pickup)
}

fn Layout.area(self) -> Int { @mask.is_skin.count(is_skin => is_skin) }

pub const square = "+---+\n|   |\n+---+"
const two_rooms = "+-+-----+\n| |     |\n+-+-----+"

pub const frame = """
  #########
  #       #
  # ##### #
  # #   # #
  # ##### #
  #       #
  #########
  """

expect Point.read("40,65.5") == point(40.0, 65.5)
expect Point.read(" 0, 100") == point(0.0, 100.0)
expect Point.read(each("", "40", "40,", "40,101", "-1,5", "1,2,3", "nan,5", "a,b")) is none

test "a square's skin is all that's inside its border" {
  layout = layout_of(square, point(25.0, 75.0), point(50.0, 10.0))
  expect layout.mask == Mask.of((_, _) => true)
  expect layout.strike == grid.cell_at(32, 95) and layout.pickup == grid.cell_at(64, 13)
}

test "by default, the strike is off center and the pickup is under it" {
  layout = layout_of(square)
  expect layout.strike == grid.cell_at(38, 73) and layout.pickup == layout.strike
}

test "the skin is the area that's struck, or else the largest" {
  expect layout_of(two_rooms).area() == 94 * 63
  expect layout_of(two_rooms, point(10.0, 50.0)).area() == 31 * 63
}

test "an outline inside another cuts a hole" {
  expect layout_of(frame).area() == 84 * 126 - 44 * 44
}

test "slanted lines hold the skin in" {
  diamond = layout_of("  ^\n / \\\n<   >\n \\ /\n  v")

  // The marks are on rows 0, 32, 64, 95 and 127, where they're 0, 32, 64, 32 and 0 cells apart.
  // That makes four bands, and each of the 126 rows inside loses one cell to the rim.
  expect diamond.area() == 32 * 16 + 32 * 48 + 31 * 48 + 32 * 16 - 126
}

expect layout_of("+- -+\n|   |\n+---+") fails Misplaced.nothing_enclosed
expect layout_of("+- -+\n|   |\n+---+", point(50.0, 50.0)) fails Misplaced.strike_outside
expect layout_of("####\n####\n####") fails Misplaced.nothing_enclosed
expect layout_of("--------") fails Misplaced.nothing_enclosed
expect layout_of(square, point(100.0, 50.0)) fails Misplaced.strike_on_rim
expect layout_of(square, none, point(0.0, 50.0)) fails Misplaced.pickup_off_skin
expect layout_of(two_rooms, none, point(10.0, 50.0)) fails Misplaced.pickup_off_skin

// The model works on the characters, where the code works on the grid.
fn has_enclosed_blank(marks: [[Bool; 6]; 5]) -> Bool {
  var is_outside = [[false; 6]; 5]
  for _ in 0..30 {
    for y in 0..5 {
      for x in 0..6 {
        is_outside[y][x] = not marks[y][x]
          and (y == 0
            or y == 4
            or x == 0
            or x == 5
            or is_outside[y - 1][x]
            or is_outside[y + 1][x]
            or is_outside[y][x - 1]
            or is_outside[y][x + 1])
      }
    }
  }

  any y in 0..5 {
    any x in 0..6 { not marks[y][x] and not is_outside[y][x] }
  }
}

test "a scribble has a skin just if it encloses a blank, and lines are all around it" (
  marks: [[Bool; 6]; 5],
) {
  text = marks.map(row => row.map(is_mark => if is_mark { "#" } else { " " }).join("")).join("\n")
  outline = drawing.trace_outline(text) catch _ { return }
  if not has_enclosed_blank(marks) {
    expect lay_out(outline, none, none) fails Misplaced.nothing_enclosed
    return
  }

  layout = lay_out(outline, none, none)
  expect layout.mask.is_skin[layout.strike]
  for cell, is_skin in layout.mask.is_skin {
    if not is_skin { continue }
    expect not outline.is_line[cell]
    expect [cell - 1, cell + 1, cell - side, cell + side].all(neighbor => {
      layout.mask.is_skin[neighbor] or outline.is_line[neighbor]
    })
  }
}

// A frame makes the drawing square, and so puts each character at a known place on the grid.
test "the skin covers the blanks of the room that's struck, and stops at the marks around it" (
  marks: [[Bool; 7]; 4],
  struck: u8,
) {
  (column, row) = (Int(struck) % 7, Int(struck) / 7 % 4)
  if marks[row][column] { return }

  rows = marks.map(line => "#{line.map(is_mark => if is_mark { "#" } else { " " }).join("")}###\n")
  wall = "###########\n"
  strike = point(10.0 * F64(column + 1), 20.0 * F64(row + 1))
  skin = layout_of(wall + rows.join("") + wall, strike).mask.is_skin
  room = spread((column, row), false, ((x, y)) => marks.get(y)?.get(x) == false)
  for y in -1..=4 {
    for x in -1..=7 {
      middle = grid.cell_at((127 * (x + 1) + 5) / 10, (254 * (y + 1) + 5) / 10)
      expect skin[middle] == room.has((x, y))
    }
  }

  // No skin is as far as the middle of the next character from a blank of the room.
  for cell, is_skin in skin {
    if not is_skin { continue }
    (across, down) = (F64(grid.column_of(cell)) / 12.7 - 1.0, F64(grid.row_of(cell)) / 25.4 - 1.0)
    expect room.any(((x, y)) => (across - F64(x)).abs() < 1.0 and (down - F64(y)).abs() < 1.0)
  }
}
