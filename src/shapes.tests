import ./drawing
import ./layout
import ./modes
import ./tuning

// The rim runs through the outermost characters that the formula covers, so the skin has all of the
// characters inside it, and about half of each one on it.
test "each shape is closed, and its skin has the area that its formula gives" {
  shape = each(Shape.all)
  var expected = 0.0
  for row in -half_height..=half_height {
    for column in -half_width..=half_width {
      if shape.covers(column, row) {
        expected += if shape.has_rim_at(column, row) { 0.5 } else { 1.0 }
      }
    }
  }

  text = shape.drawing()
  lines = text.lines()
  margin = lines.map(line => line.size - line.trim_start().size).min() else panic("it has lines")
  span = max(2 * (half_width - margin), 2 * (lines.size - 1))
  cells_per_character = 2.0 * (127.0 / F64(span)).powi(2)

  // On the grid too, half of each cell of the rim is inside the outline.
  outline = drawing.trace_outline(text)
  skin_cells = layout.lay_out(outline, none, none).mask.is_skin.count(is_skin => is_skin)
  found = F64(skin_cells) + F64(outline.is_line.count(is_line => is_line)) / 2.0
  expect (found / cells_per_character / expected).is_near(1.0, 0.02)
}

test "each shape fits in 80 columns" {
  expect each(Shape.all).drawing().lines().all(line => line.size <= 80)
}

test "each shape is known to be broad, without a search for its first mode" {
  mask = layout.lay_out(drawing.trace_outline(each(Shape.all).drawing()), none, none).mask
  expect modes.first_curvature_at_most(mask) <= tuning.broad_curvature
}
