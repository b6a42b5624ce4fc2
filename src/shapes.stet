// Makes up drawings to try, each from a formula that says which points are inside it.
import math { pi, tau }

pub type Shape = circle | square | triangle | star | kidney | heart | ring

// A drawing has this many characters on each side of its middle one.
const half_width = 36
const half_height = half_width / 2

pub fn Shape.drawing(self) -> Text {
  var drawing = ""
  for row in -half_height..=half_height {
    var line = ""
    for column in -half_width..=half_width {
      line.push(if @has_rim_at(column, row) { '#' } else { ' ' })
    }

    if not line.is_blank() { drawing.add("{line.trim_end()}\n") }
  }

  drawing
}

fn Shape.has_rim_at(self, column: Int, row: Int) -> Bool {
  neighbors = [(column - 1, row), (column + 1, row), (column, row - 1), (column, row + 1)]
  @covers(column, row) and not neighbors.all(((x, y)) => @covers(x, y))
}

fn Shape.covers(self, column: Int, row: Int) -> Bool {
  column.abs() <= half_width
    and row.abs() <= half_height
    and @contains(F64(column) / F64(half_width), F64(-row) / F64(half_height))
}

// Both coordinates go from -1 to 1, and y goes up.
fn Shape.contains(self, x: F64, y: F64) -> Bool {
  radius = x.hypot(y)
  match self {
    :circle => radius <= 1.01
    :square => true
    :triangle => y >= -0.73 and x.abs() * 3.0.sqrt() <= 1.02 - y
    :star => {
      // The point is turned and mirrored to lie beside the top arm, whose edge is a straight line.
      angle = ((x.atan2(y) + pi / 5.0).floor_mod(tau / 5.0) - pi / 5.0).abs()
      radius * (angle.cos() + 2.6 * angle.sin()) <= 1.04
    }
    :kidney => {
      // It's all that's near an arc, which bends around a point above the middle.
      angle = x.atan2(0.45 - y).clamp(-1.1, 1.1)
      (x - 0.6 * angle.sin()).hypot(y - 0.45 + 0.6 * angle.cos()) <= 0.47
    }
    :heart => (x / 1.01).hypot((y + 0.25 - 0.72 * x.abs().sqrt()) / 0.76) <= 1.0
    :ring => 0.35 <= radius <= 1.01
  }
}
