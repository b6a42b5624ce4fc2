import math { pi }
import random
import ./tuning { Fading, Tuning }

// A square of skin whose rim is at 0 and at `width`.
fn square(width: Int) -> Skin { Skin.at_rest(Mask.of((x, y) => x < width and y < width)) }

fn listen(edit skin: Skin, step: Step, pickup: Cell, steps: Size) -> List<F32> {
  var heard = List.filled(steps, F32(0))
  skin.run(step, pickup, edit heard)
  heard
}

test "a push spreads to the four neighbors in two steps, but not to the rim" {
  step = Step { retention: 1.0, friction: 0.0, coupling: 0.25 }
  var skin = square(9)
  skin.push(grid.cell_at(1, 4), 1.0, step)
  expect listen(edit skin, step, grid.cell_at(2, 4), 2) == [0.0, 0.25]
  expect skin.velocity[grid.cell_at(1, 3)] == 0.25 and skin.velocity[grid.cell_at(1, 5)] == 0.25
  expect skin.velocity.count(velocity => velocity != 0.0) == 3
}

test "a push on the rim does nothing" {
  var skin = square(9)
  skin.push(grid.cell_at(9, 4), 1.0, Step { retention: 1.0, friction: 0.1, coupling: 0.2 })
  expect skin == square(9)
}

test "a square's lowest mode follows the wave equation's exact solution" {
  // The square is 40 cells of 1 cm, and its waves go at 100 m/s.
  step = Tuning { size: 1.27, density: 0.26, tension: 2600.0 }.step(:broad(10.0))
  var skin = square(40)
  for y in 1..40 {
    for x in 1..40 {
      height = (pi * F64(x) / 40.0).sin() * (pi * F64(y) / 40.0).sin()
      skin.push(grid.cell_at(x, y), F32(height), step)
    }
  }

  radians_per_second = 100.0 * 2.0.sqrt() * pi / 0.4
  decay = 10.0 * (1.0 + 2.0 * (pi / 0.4).powi(2) / (6.0 * pi / 1.27).powi(2))
  for index, heard in listen(edit skin, step, grid.cell_at(20, 20), 600) {
    time = (F64(index) + 0.5) / 44_100.0
    phase = radians_per_second * time
    exact = (-decay * time).exp() * (phase.cos() - decay / radians_per_second * phase.sin())
    expect F64(heard).is_near(exact, 0.005)
  }
}

// The energy of the difference scheme, for a skin of any shape: that of its motion, less half of
// what the losses take in a step, plus that of its stretch now and a step ago. It's worked out from
// the wave equation in tuning.stet, and in exact arithmetic no step can raise it.
fn energy(skin: Skin, step: Step) -> F64 {
  (loss, friction) = (1.0 - F64(step.retention), F64(step.friction))
  stiffness = F64(step.coupling) - friction
  speeds = skin.velocity.map(velocity => F64(velocity))
  heights =
    List.filled_by(cell_count, at => (F64(skin.pull[at]) - friction * speeds[at]) / stiffness)

  var total = 0.0
  for cell, is_skin in skin.mask.is_skin {
    if not is_skin { continue }
    total += speeds[cell]
      * ((1.0 - loss / 2.0) * speeds[cell] - friction / 2.0 * bulge(speeds, cell))
    total += stiffness * (heights[cell] - speeds[cell]) * bulge(heights, cell)
  }

  total
}

fn bulge(values: [F64], cell: Cell) -> F64 {
  4.0 * values[cell]
    - values[cell - 1]
    - values[cell + 1]
    - values[cell - side]
    - values[cell + side]
}

test "the top speed leaves a twentieth for rounding, at the most damping and the most load" {
  loss = 2.0 * 100.0 / F64(tuning.sample_rate)
  squares_per_energy = 1.0 / (1.0 - loss / 2.0 - tuning.most_curvature * tuning.max_load / 4.0)
  expect squares_per_energy.is_near(56.4, 0.05)
  expect most_squares_per_energy >= 1.05 * squares_per_energy
}

// A checkerboard is the first ripple to blow up, and a mallet hardly stirs it.
test "no step adds energy to a full-size skin, whatever its tuning, holes and motion" (
  tuning: Tuning,
  fading: Fading,
  seed: u32,
  has_holes: Bool,
  is_checkered: Bool,
) {
  step = tuning.step(fading)
  var rng = random.new(seed)
  var skin = Skin.at_rest(Mask.of((_, _) => not has_holes or rng.below(8) > 0))
  for cell in 0..cell_count {
    sign = F64((grid.column_of(cell) + grid.row_of(cell)) % 2 * 2 - 1)
    skin.push(cell, F32(if is_checkered { sign } else { rng.float() - 0.5 }), step)
  }

  var had = energy(skin, step)
  expect skin.top_speed(step).powi(2) >= 59.999 * had
  for _ in 0..4 {
    skin.advance(step)
    has = energy(skin, step)
    expect has <= had * 1.00001
    expect if fading.damping() == 0.0 { has >= had * 0.99999 } else { true }

    // So the velocities have a limit too.
    expect skin.velocity.sum(velocity => F64(velocity) * F64(velocity)) <= 60.0 * has
    had = has
  }
}
