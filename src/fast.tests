import random

import ./grid { Coordinate }
import ./tuning { Fading, Tuning }

// A skin that's moving everywhere, with rim scattered through a box that may be the whole grid.
fn restless_skin(seed: u32, corners: [Coordinate; 4], step: Step, speed: F32) -> Skin {
  var rng = random.new(seed)
  [left, top, right, bottom] = corners
  var skin = Skin.at_rest(Mask.of((x, y) => {
    min(left, right) <= x <= max(left, right)
      and min(top, bottom) <= y <= max(top, bottom)
      and rng.below(8) > 0
  }))

  for cell in 0..grid.cell_count { skin.push(cell, speed * F32(rng.float() - 0.5), step) }
  skin
}

fn sheet_of(skin: Skin) -> Sheet {
  var sheet = Sheet.at_rest(skin.mask)
  for cell in 0..grid.cell_count {
    if not skin.mask.is_skin[cell] { continue }
    place = sheet.place_of(cell)
    sheet.cells[place] = skin.pull[cell]
    sheet.cells[place + velocity_part] = skin.velocity[cell]
  }

  sheet
}

// Some cells that are far from any skin aren't stored.
fn Sheet.value_at(self, cell: Cell, part: Int) -> F32 {
  (x, y) = @placement.position_of(cell)
  is_stored = 0 <= x < side and @tiling.skin.top - 2 <= y < @tiling.skin.bottom + 2
  if is_stored { @cells[@place_of(cell) + part] } else { 0.0 }
}

fn Sheet.part(self, part: Int) -> List<F32> {
  List.filled_by(grid.cell_count, cell => @value_at(cell, part))
}

// Does the job of Skin.run by way of a Sheet.
fn run(edit skin: Skin, step: Step, pickup: Cell, edit heard: [F32]) {
  tested claim same as Skin.run

  var sheet = sheet_of(skin)
  sheet.run(step, pickup, edit heard)
  skin.pull = sheet.part(pull_part(sheet.steps_taken))
  skin.velocity = sheet.part(velocity_part)
}

fn bits_of(values: [F32]) -> List<u32> { values.map(value => value.bits()) }

fn expect_same_as_plain(start: Skin, step: Step, pickup: Cell, steps: Size) {
  var skin = copy start, heard = List.filled(steps, F32.nan())
  var plain_skin = copy start, plain_heard = List.filled(steps, F32.nan())
  run(edit skin, step, pickup, edit heard)
  plain_skin.run(step, pickup, edit plain_heard)

  expect bits_of(heard) == bits_of(plain_heard)
  expect bits_of(skin.pull) == bits_of(plain_skin.pull)
  expect bits_of(skin.velocity) == bits_of(plain_skin.velocity)
  expect every cell in 0..grid.cell_count {
    start.mask.is_skin[cell] or (skin.pull[cell] == 0.0 and skin.velocity[cell] == 0.0)
  }
}

const usual_step = Tuning { size: 0.5, density: 0.26, tension: 2000.0 }.step(:broad(3.0))
const whole_grid: [Coordinate; 4] = [0, 0, side - 1, side - 1]

type FewSteps = Int where 0 <= it <= 36

test "any skin matches the plain version bit for bit, and its rim stays still" (
  seed: u32,
  corners: [Coordinate; 4],
  tuning: Tuning,
  fading: Fading,
  steps: FewSteps,
) {
  pickup = grid.cell_at((corners[0] + corners[2]) / 2, (corners[1] + corners[3]) / 2)
  expect_same_as_plain(
    restless_skin(seed, corners, tuning.step(fading), 1.0),
    tuning.step(fading),
    pickup,
    steps,
  )
}

test "so does the whole grid, for odd and even numbers of steps, wherever the pickup is" {
  pickup = each(0, grid.cell_at(1, 1), grid.cell_at(126, 126), grid.cell_count - 1)
  steps = each(1, 12, 25, 64)
  expect_same_as_plain(restless_skin(1, whole_grid, usual_step, 1.0), usual_step, pickup, steps)
}

test "so does a skin that's on the point of stopping" {
  skin = restless_skin(2, whole_grid, usual_step, 4.0 * least_speed)
  expect_same_as_plain(skin, usual_step, grid.cell_at(60, 60), 20)
}

test "so does a skin that's at rest, whether or not it's bent enough to start moving" {
  var skin = Skin.at_rest(Mask.of((x, y) => x < 20 and y < 20))
  skin.pull[grid.cell_at(9, 9)] = each(0.0, least_speed / 8.0, least_speed, 1.0)
  expect_same_as_plain(skin, usual_step, grid.cell_at(9, 9), each(0, 1, 2, 5))
}

test "a skin that's at rest is silent until it's pushed" {
  (cell, mask) = (grid.cell_at(9, 9), Mask.of((x, y) => x < 20 and y < 20))
  var sheet = Sheet.at_rest(mask), heard = List.filled(10, F32.nan())
  sheet.run(usual_step, cell, edit heard)
  expect heard.all(velocity => velocity == 0.0)

  var skin = Skin.at_rest(mask), plain_heard = copy heard
  sheet.push(cell, 1.0, usual_step)
  sheet.run(usual_step, cell, edit heard)
  skin.push(cell, 1.0, usual_step)
  skin.run(usual_step, cell, edit plain_heard)
  expect bits_of(heard) == bits_of(plain_heard)
}

test "a push between steps does what the plain one does, on the skin or the rim, turned or not" {
  is_wide = each(false, true)
  mask = Mask.of((x, y) => (if is_wide { y } else { x }) < 60)
  cell = each(grid.cell_at(1, 1), grid.cell_at(59, 59), grid.cell_at(60, 60))
  var sheet = Sheet.at_rest(mask), skin = Skin.at_rest(mask), heard = [F32(0)]
  expect sheet.placement.is_transposed == is_wide

  for _ in 0..2 {
    sheet.push(cell, 1.0, usual_step)
    sheet.run(usual_step, cell, edit heard)
    skin.push(cell, 1.0, usual_step)
    skin.run(usual_step, cell, edit heard)
  }

  expect bits_of(sheet.part(pull_part(sheet.steps_taken))) == bits_of(skin.pull)
  expect bits_of(sheet.part(velocity_part)) == bits_of(skin.velocity)
}

test "the check of a plan refuses skin that's outside its rows, or at the end of one" {
  (x, y) = (each(0, 1, 15, 16, side - 2, side - 1), each(4, 5, 8, 9))
  var blocks = chart.Blocks.empty()
  blocks.add(x, y)
  expect blocks.lie_within(tiling.Rows { top: 5, bottom: 9 }) == (0 < x < side - 1 and 5 <= y < 9)
}

test "a plan has room for any skin, even if it's empty or in scattered pieces" (cells: List<Cell>) {
  mask = Mask.of((x, y) => cells.has(grid.cell_at(x, y)))
  expect Sheet.at_rest(mask).plain_skin() == Skin.at_rest(mask)
}
