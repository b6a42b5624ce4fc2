import math { pi }
import ./tuning { Tuning }

// A square of skin whose rim is at 0 and at `width`.
fn square(width: Int) -> Skin { Skin.at_rest(Mask.of((x, y) => x < width and y < width)) }

fn listen(edit skin: Skin, step: Step, pickup: Cell, steps: Size) -> List<F32> {
  var heard = List.filled(steps, F32(0))
  skin.run(step, pickup, edit heard)
  heard
}

test "a push spreads to the four neighbors in two steps, but not to the rim" {
  step = Step { retention: 1.0, friction: 0.0, coupling: 0.25 }
  var skin = square(9)
  skin.push(grid.cell_at(1, 4), 1.0, step)
  expect listen(edit skin, step, grid.cell_at(2, 4), 2) == [0.0, 0.25]
  expect skin.velocity[grid.cell_at(1, 3)] == 0.25 and skin.velocity[grid.cell_at(1, 5)] == 0.25
  expect skin.velocity.count(velocity => velocity != 0.0) == 3
}

test "a push on the rim does nothing" {
  var skin = square(9)
  skin.push(grid.cell_at(9, 4), 1.0, Step { retention: 1.0, friction: 0.1, coupling: 0.2 })
  expect skin == square(9)
}

test "a square's lowest mode follows the wave equation's exact solution" {
  // The square is 40 cells of 1 cm, and its waves go at 100 m/s.
  step = Tuning { size: 1.27, tension: 2600.0, damping: 10.0 }.step()
  var skin = square(40)
  for y in 1..40 {
    for x in 1..40 {
      height = (pi * F64(x) / 40.0).sin() * (pi * F64(y) / 40.0).sin()
      skin.push(grid.cell_at(x, y), F32(height), step)
    }
  }

  radians_per_second = 100.0 * 2.0.sqrt() * pi / 0.4
  decay = 10.0 * (1.0 + 2.0 * (pi / 0.4).powi(2) / (6.0 * pi / 1.27).powi(2))
  for index, heard in listen(edit skin, step, grid.cell_at(20, 20), 600) {
    time = (F64(index) + 0.5) / 44_100.0
    phase = radians_per_second * time
    exact = (-decay * time).exp() * (phase.cos() - decay / radians_per_second * phase.sin())
    expect F64(heard).is_near(exact, 0.005)
  }
}
