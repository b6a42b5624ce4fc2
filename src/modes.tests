import math { pi }

fn curvatures_of(mask: Mask, count: Int) -> List<F64> {
  var modes = Modes.of(mask), found = List<F64>()
  while found.size < count and modes.next() is some(mode) { found.push(mode.curvature) }
  found
}

// The plain model: Jacobi's rotations, on the whole matrix.
fn plain_curvatures(mask: Mask) -> List<F64> {
  cells = List.filled_by(grid.cell_count, cell => cell).filter(cell => mask.is_skin[cell])
  var matrix = cells.map(a => cells.map(b => {
    if a == b { 4.0 } else if (a - b).abs() is 1 | grid.side { -1.0 } else { 0.0 }
  }))

  var is_diagonal = false
  while not is_diagonal {
    is_diagonal = true
    for p in 0..cells.size {
      for q in 0..p {
        if matrix[p][q].abs() < 1e-12 { continue }
        is_diagonal = false
        angle = (2.0 * matrix[p][q] / (matrix[p][p] - matrix[q][q])).atan() / 2.0
        (c, s) = (angle.cos(), angle.sin())
        for edit row in matrix {
          (row[p], row[q]) = (c * row[p] + s * row[q], c * row[q] - s * row[p])
        }

        for at in 0..cells.size {
          (a, b) = (matrix[p][at], matrix[q][at])
          (matrix[p][at], matrix[q][at]) = (c * a + s * b, c * b - s * a)
        }
      }
    }
  }

  List.filled_by(cells.size, at => matrix[at][at]).sorted()
}

fn expect_all_modes(mask: Mask) {
  expected = plain_curvatures(mask)
  found = curvatures_of(mask, expected.size + 1)
  expect found.size == expected.size
  if expected.first() is some(first) {
    expect first_curvature_at_most(mask) >= first * (1.0 - resolution)
  }

  for at, curvature in found { expect (curvature / expected[at]).is_near(1.0, resolution) }
}

type Length = Int where 1 <= it <= 7

// A symmetrical skin has modes that share a frequency, with each other and with its parts.
test "a skin with holes has the plain model's modes" (
  width: Length,
  seed: u32,
  is_symmetrical: Bool,
) {
  var rng = random.new(seed)
  is_skin = List.filled_by(64, _ => rng.below(5) > 0)
  expect_all_modes(Mask.of((x, y) => {
    if x > width or y > width { return false }
    (a, b) = (min(x, width + 1 - x), min(y, width + 1 - y))
    is_skin[if is_symmetrical { 8 * min(a, b) + max(a, b) } else { 8 * x + y }]
  }))
}

test "a square has all of its modes, though as many as its side share one frequency" {
  width = each(1, 2, 5, 6)
  expect_all_modes(Mask.of((x, y) => x <= width and y <= width))
}

test "two rooms have both modes of each pair, however long the neck between them" {
  neck = each(3, 11, 15, 19, 31)
  expect_all_modes(
    Mask.of((x, y) => x <= neck + 6 and y <= 3 and (y == 2 or not (3 < x <= neck + 3)))
  )
}

test "a thin strip's crowded modes come in order" {
  for at, curvature in curvatures_of(Mask.of((_, y) => y == 1), 40) {
    expect curvature.is_near(4.0 - 2.0 * (pi * F64(at + 1) / 127.0).cos(), 1e-12)
  }
}

test "the check refuses what isn't a mode, or isn't in the range" {
  expect Range { low: 2.0, high: 3.5 }.has_mode(3.0, [0.6, 0.8], [1.8, 2.4])
  expect not Range { low: 2.0, high: 3.5 }.has_mode(3.0, [0.6, 0.8], [1.8, each(2.401, F64.nan())])
  expect not Range { low: 2.0, high: 2.999 }.has_mode(3.0, [0.6, 0.8], [1.8, 2.4])
  expect not Range { low: 3.001, high: 3.5 }.has_mode(3.0, [0.6, 0.8], [1.8, 2.4])
}
