// Pictures a layout in text, so that the user can see what was made of their drawing.
import ./grid { Cell, side }
import ./layout { Layout }

// Each character stands for a block of cells.
const block_width = 2
const block_height = 4

// The skin is dotted, with an X at the strike, and an O at the pickup if that's elsewhere.
pub fn of(layout: Layout) -> Text {
  var lines = List<Text>()
  for top in 0..side by block_height {
    var line = ""
    for left in 0..side by block_width { line.push(symbol_for(block_at(left, top), layout)) }
    if not line.is_blank() { lines.push(line.trim_end()) }
  }

  lines.join("\n")
}

fn block_at(left: Int, top: Int) -> List<Cell> {
  List.filled_by(
    block_width * block_height,
    at => grid.cell_at(left + at % block_width, top + at / block_width),
  )
}

fn symbol_for(block: [Cell], layout: Layout) -> u8 {
  if block.has(layout.strike) { return 'X' }
  if block.has(layout.pickup) { return 'O' }
  if block.any(cell => layout.mask.is_skin[cell]) { '.' } else { ' ' }
}

test "a sketch shows the skin, the strike and the pickup" {
  mask = grid.Mask.of((x, y) => 4 <= x < 12 and y < 12 and (x < 8 or y >= 8))
  strike = grid.cell_at(5, 5)
  expect of(Layout { mask, strike, pickup: grid.cell_at(11, 8) }) == "  ..\n  X.\n  ...O"
  expect of(Layout { mask, strike, pickup: strike }) == "  ..\n  X.\n  ...."
}
