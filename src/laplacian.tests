import math { pi }
import random

type Length = Int where 1 <= it <= 20
type Shift = F64 where 0.0 <= it <= 8.0

// Round numbers are often a part's curvature, and would be refused.
fn factor_near(laplacian: Laplacian, shift: Shift) -> Factors {
  laplacian.factor(shift + pi / 1000.0) else panic("a pivot is too small")
}

test "the factors count a rectangle's modes" (width: Length, height: Length, shift: Shift) {
  factors = factor_near(Laplacian.of(Mask.of((x, y) => x <= width and y <= height)), shift)
  var expected = 0
  for across in 1..=width {
    for down in 1..=height {
      (a, b) = (pi * F64(across) / F64(width + 1), pi * F64(down) / F64(height + 1))
      if 4.0 - 2.0 * a.cos() - 2.0 * b.cos() < factors.shift { expected += 1 }
    }
  }

  expect factors.modes_below == expected
}

test "multiplying undoes solving, on a skin with holes" (width: Length, shift: Shift, seed: u32) {
  var rng = random.new(seed)
  laplacian = Laplacian.of(Mask.of((x, y) => x <= width and y <= 15 and rng.below(5) > 0))
  factors = factor_near(laplacian, shift)
  given = laplacian.cells.map(_ => rng.float())
  var solution = copy given
  laplacian.solve(factors, edit solution)
  for at, product in laplacian.times(solution) {
    expect (product - factors.shift * solution[at]).is_near(given[at], 1e-6)
  }
}

test "a shift that's a mode's curvature is refused" {
  pair = Laplacian.of(Mask.of((x, y) => x <= 2 and y == 1))
  expect pair.factor(each(3.0, 5.0)) is none
}
