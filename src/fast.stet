// Advances a skin with vector instructions, to exactly the state that Skin.run would.
//
// - A row is worked on in blocks of 16 cells, without branches. A mask holds the rim still, and
//   blocks that have no skin are left out. placement.stet moves the skin to need few of them.
// - A few rows take many steps before the next few do, as tiling.stet lays out. The four tiles of a
//   phase run on a thread each.
// - Each tile just follows its chart, which chart.stet draws up once.
//
// The proof goes from a pair of blocks, to a tile, to a phase, to a whole sheet, with a file in
// proofs/ for each. At every point, each cell is the plain skin's cell at some time.
part proofs/block, proofs/course, proofs/phase, proofs/sheet, proofs/tile

import parallel
import ./chart { Area, Chart, Leg, Pair, has_lane, lanes, row_start, shelf_size, velocity_part }
import ./grid { Cell, Mask, side }
import ./motion { Motion, least_speed }
import ./placement { Placement, Plan }
import ./skin { Skin }
import ./tiling { Pass, Tiling, tile_count, tiles_per_phase }
import ./tuning { Step }

type Block = [F32; lanes]

// A skin, laid out for vector instructions.
pub type Sheet {
  pub readonly mask: Mask,
  placement: Placement,
  tiling: Tiling,
  charts: List<Chart>,  // One for each tile.
  cells: List<F32>,
  steps_taken: Size = 0,
  pub readonly skin: ProofOnly<Skin>,  // The plain skin that has had the same pushes and steps.
}
  claim @skin.mask == @mask and @skin.rim_is_still()
  claim lies_inside(@mask, @placement, @tiling)
    and are_charts_of(@charts, @mask, @placement, @tiling)
  claim @has_the_plain_skin()

pub fn Sheet.at_rest(mask: Mask) -> Sheet {
  claim result.rim_is_still()
  claim identical(result.skin, Skin.still(mask))

  // Nothing is proved about the plan, so that it can be tuned freely.
  Plan { placement, tiling, .. } = Plan.best_for(mask)
  blocks = placement.blocks_of(mask)
  if not blocks.lie_within(tiling.skin) { panic("a plan has room for all of the skin") }

  Sheet {
    mask,
    placement,
    tiling,
    charts: List.filled_by(tile_count, tile => Chart.of(tile, tiling, blocks)),
    cells: List.filled((tile_count + 1) * shelf_size(tiling), F32(0)),
    skin: proof_only(Skin.still(mask)),
  }
}

// Whether the rim, and everything outside it, is level and at rest. Cells that are far from any
// skin aren't stored.
pub spec fn Sheet.rim_is_still(self) -> Bool {
  every cell in 0..grid.cell_count {
    (x, y) = @placement.position_of(cell)
    is_stored = 0 <= x < side and @tiling.stored_rows().has(y)
    @mask.is_skin[cell] or not is_stored or is_still_in(@cells, row_start(@tiling, y) + x)
  }
}

// Whether each stored cell has the plain skin's pull and velocity, bit for bit.
spec fn Sheet.has_the_plain_skin(self) -> Bool {
  every y in @tiling.stored_rows().top..@tiling.stored_rows().bottom {
    every x in 0..side { @has_the_plain_cell(x, y) }
  }
}

spec fn Sheet.has_the_plain_cell(self, x: Int, y: Int) -> Bool {
  place = row_start(@tiling, y) + x
  if @placement.cell_at(x, y) is some(cell) and @mask.is_skin[cell] {
    identical(motion_in(@cells, place, pull_part_after(@steps_taken)), @skin.motion_at(cell))
  } else {
    is_still_in(@cells, place)
  }
}

// Whether the skin is in the rows that the tiles advance, and clear of the ends of each.
spec fn lies_inside(mask: Mask, placement: Placement, tiling: Tiling) -> Bool {
  every x: Int {
    every y: Int {
      if placement.has_skin(mask, x, y) { 0 < x < side - 1 and tiling.skin.has(y) }
    }
  }
}

// Does what Skin.push does.
pub fn Sheet.push(edit self, cell: Cell, speed: F32, step: Step) {
  claim @mask == old @mask
  claim @rim_is_still()
  claim identical(@skin, (old @skin).pushed(cell, speed, step))

  if not @mask.is_skin[cell] { return }
  place = @place_of(cell)
  @cells[place + velocity_part] += speed
  @cells[place + pull_part(@steps_taken)] += step.friction * speed
  @skin = proof_only(@skin.pushed(cell, speed, step))

  spec (column, row) = @placement.position_of(cell)
  prove @placement.cell_at(column, row) == cell and @placement.has_skin(@mask, column, row)
  prove every y in @tiling.stored_rows().top..@tiling.stored_rows().bottom {
    every x in 0..side { @has_the_plain_cell(x, y) }
  } by {
    if y < row { chart.rows_are_in_order(@tiling, y, row) }
    if row < y { chart.rows_are_in_order(@tiling, row, y) }
  }
}

pub fn Sheet.plain_skin(self) -> Skin {
  claim identical(result, @skin)

  var plain = Skin.at_rest(@mask)
  for cell in 0..grid.cell_count {
    invariant plain.mask == @mask and every other in 0..grid.cell_count {
      identical(
        plain.motion_at(other),
        if other < cell { @skin.motion_at(other) } else { Motion.still() },
      )
    }

    if not @mask.is_skin[cell] { continue }

    proof finds_the_cell(self, cell)
    place = @place_of(cell)
    plain.pull[cell] = @cells[place + pull_part(@steps_taken)]
    plain.velocity[cell] = @cells[place + velocity_part]
  }

  plain
}

// Takes one step for each item of `heard`, and stores the pickup's velocity after that step there.
pub fn Sheet.run(edit self, step: Step, pickup: Cell, edit heard: [F32]) {
  claim @mask == old @mask
  claim @rim_is_still()
  claim identical(@skin, (old @skin).stepped(step, heard.size))
  claim (old @skin).sounds_like(heard, step, pickup)

  job = Job {
    step,
    steps_taken: @steps_taken,
    pickup: if @mask.is_skin[pickup] {
      (@placement.position_of(pickup).1, @place_of(pickup))
    } else {
      none
    },
    course: proof_only(@course(step)),
  }

  proof {
    finds_the_cell(self, pickup)
    sheet_starts_its_course(self, step)
  }

  job.run(@charts, @tiling, edit @cells, edit heard)
  @steps_taken += heard.size
  @skin = proof_only(@skin.stepped(step, heard.size))

  spec course = job.course
  prove every y in @tiling.stored_rows().top..@tiling.stored_rows().bottom {
    every x in 0..side { @has_the_plain_cell(x, y) }
  } by {
    if @placement.cell_at(x, y) is some(cell) { motion_of_cell(course, heard.size, x, y, cell) }
  }

  prove every time in 0..heard.size {
    identical(heard[time], course.start.stepped(step, time + 1).velocity[pickup])
  }
}

// Where a row's pull is after so many steps.
fn pull_part(steps: Int) -> Int { (steps & 1) * side }

fn Sheet.place_of(self, cell: Cell) -> Int {
  claim result
    == row_start(@tiling, @placement.position_of(cell).1) + @placement.position_of(cell).0

  (x, y) = @placement.position_of(cell)
  chart.place_of(@tiling, x, y)
}

// What all the tiles of a run have in common. The pickup has a row and a place, unless it's on the
// rim, where it hears nothing.
data Job { step: Step, steps_taken: Size, pickup: (Int, Int)?, course: ProofOnly<Course> }

// Takes a step for each item of `heard`.
fn Job.run(self, charts: [Chart], tiling: Tiling, edit cells: [F32], edit heard: [F32]) {
  proved require @is_set_for(charts, tiling) and @course.is_held_in(cells, 0)
  claim @course.is_held_in(cells, heard.size)
  claim every time in 0..heard.size {
    identical(heard[time], if @pickup is some(spot) { @course.heard_at(spot, time) } else { 0.0 })
  }

  // Each thread has its own record of the pickup, which is zero where another had that row.
  count = heard.size
  var records = List.filled(tiles_per_phase * count, F32(0))

  // The first phase takes up every row at time 0.
  proof first_phase_starts_the_run(@course, count)
  for phase in 0..count.ceil_div(tiling.depth) + 1 {
    // Each row is at the time where this phase takes it up.
    invariant @course.phase(phase, count).has_done(cells, 0)
    invariant @course.phase(phase, count).has_recorded(records, @pickup, 0)

    @advance_phase(charts, tiling, phase, count, edit cells, edit records)
    proof phases_follow_on(@course, phase, count)
  }

  // Every row has now taken all of the steps.
  proof last_phase_ends_the_run(@course, count)
  for time in 0..count {
    // The sums so far are the pickup's own velocities.
    invariant every done in 0..time {
      identical(heard[done], if @pickup is some(spot) { @course.heard_at(spot, done) } else { 0.0 })
    }

    var sum = F32(0)
    for k in 0..tiles_per_phase { sum += records[k * count + time] }

    // All but one of the four are zero.
    spec four = records_at(records, count, time)
    prove identical(sum, 0.0 + four.0 + four.1 + four.2 + four.3)  // It keeps the search short.
    proof if @pickup is some(spot) { records_add_up(@course, spot, time, four) }
    heard[time] = sum
  }
}

fn Job.advance_phase(
  self,
  charts: [Chart],
  tiling: Tiling,
  number: Size,
  count: Size,
  edit cells: [F32],
  edit records: [F32],
) {
  spec phase = @course.phase(number, count)
  proved require @is_set_for(charts, tiling)
  proved require phase.has_done(cells, 0) and phase.has_recorded(records, @pickup, 0)
  claim phase.has_done(cells, tiles_per_phase)
    and phase.has_recorded(records, @pickup, tiles_per_phase)

  shelf = shelf_size(tiling)
  spec skipped = cells[..min(number % 2 * shelf, cells.size)]
  edit shelves = cells[number % 2 * shelf..]
  prove identical(skipped + shelves, old cells)
  parallel.each_index(tiles_per_phase, k => {
    invariant phase.has_done(skipped + shelves, k) and phase.has_recorded(records, @pickup, k)

    tile = 2 * k + number % 2
    spec (shelves_before, records_before) = (shelves, records)
    @advance_tile(
      charts[tile],
      tile * shelf,
      (number - 1) * tiling.depth,
      edit shelves.chunk(k, 2 * shelf),
      edit records.chunk(k, count),
    )

    spec (area, passes) = (charts[tile].area, charts[tile].passes())
    proof {
      prove area.tile == tile
        and area.tiling == tiling
        and tile / 2 == k
        and tile % 2 == phase.parity
      work = phase.work_of(area)
      prove work.is_set_for(self, charts[tile], tile * shelf)
      prove area.origin() == skipped.size + k * (2 * shelf)
      (from, to) = (shelves_before.chunk(k, 2 * shelf), shelves.chunk(k, 2 * shelf))
      (had, has) = (records_before.chunk(k, count), records.chunk(k, count))
      tile_can_start(phase, area, skipped + shelves_before, from)
      prove work.has_done(to, passes) and work.keeps_other_rows(from, to)
      prove work.has_recorded(had, has, @pickup, passes)
      tile_moves_the_phase_on(
        phase,
        area,
        passes,
        skipped + shelves_before,
        skipped + shelves,
        from,
        to,
      )
      tile_adds_to_the_records(phase, area, passes, @pickup, records_before, records, had, has)
    }
  })
}

// Takes a tile's steps from the time `start`, leaving out any that come before or after the run.
// `cells` are its shelves, which begin at the place `origin`.
simd fn Job.advance_tile(
  self,
  chart: Chart,
  origin: Int,
  start: Int,
  edit cells: [F32],
  edit heard: [F32],
) {
  require cells.size == chart.size

  spec work = Work { course: @course, area: chart.area, start, count: (old heard).size }
  spec passes = chart.passes()
  spec is_ready = work.is_set_for(self, chart, origin) and work.has_done(old cells, [])
  claim if is_ready {
    work.has_done(cells, passes) and work.keeps_other_rows(old cells, cells)
  }

  claim if is_ready { work.has_recorded(old heard, heard, @pickup, passes) }

  var fetched = 0
  for index, leg in chart.legs {
    spec done = passes[..index]

    invariant if is_ready {
      work.has_done(cells, done) and work.keeps_other_rows(old cells, cells)
    }

    invariant if is_ready { work.has_recorded(old heard, heard, @pickup, done) }

    prove if is_ready {
      work.area.tiling.can_follow(work.area.tile, done, leg.pass())
    }

    time = start + leg.step
    if not (0 <= time < heard.size) { continue }

    for place in chart.arrivals[fetched..leg.arrivals_due] {
      for part in 0..3 { cells.prefetch(place + part * side) }
    }

    fetched = leg.arrivals_due
    source = pull_part(@steps_taken + time)
    spec stage = Stage { work, done, pairs: chart.pairs, leg }
    prove if is_ready { stage.is_due() and source == stage.source() }
    for at in leg.first..leg.end {
      invariant if is_ready {
        stage.has_got_to(cells, at) and work.keeps_other_rows(old cells, cells)
      }

      spec before = cells
      advance_pair(edit cells, chart.pairs[at], source, @step)
      proof if is_ready {
        pair_rows_are_apart(work.area, chart.pairs[at])
        pair_moves_the_pass_on(stage, before, cells, at)
      }
    }

    proof if is_ready { last_pair_ends_the_pass(stage, cells) }
    spec had = heard
    if @pickup is some((row, place)) and leg.top <= row < leg.bottom {
      heard[time] = cells[place - origin + velocity_part]
    }

    proof if is_ready {
      pass_is_recorded(work, self, cells, old heard, had, heard, done, leg.pass())
    }
  }
}

inline fn advance_pair(edit cells: [F32], pair: Pair, source: Int, step: Step) {
  claim if (source == 0 or source == side) and pair.lower > pair.upper + 3 * side {
    pair_has_advanced(old cells, cells, pair, source, step)
  }

  upper = load(cells, pair.upper + source)
  lower = load(cells, pair.lower + source)
  around_upper = add(load(cells, pair.above + source), lower)
  around_lower = add(upper, load(cells, pair.below + source))
  advance_block(edit cells, pair.upper, source, upper, around_upper, pair.upper_skin, step)
  advance_block(edit cells, pair.lower, source, lower, around_lower, pair.lower_skin, step)
}

// `vertical` is the sum of the pulls above and below.
inline fn advance_block(
  edit cells: [F32],
  at: Int,
  source: Int,
  pull: Block,
  vertical: Block,
  is_skin: u16,
  step: Step,
) {
  claim if source == 0 or source == side {
    every k in 0..lanes {
      is_next(
        motion_in(cells, at + k, side - source),
        Motion { pull: pull[k], velocity: value_in(old cells, at + k + velocity_part) },
        vertical[k] + beside(old cells, at + k + source),
        has_lane(is_skin, k),
        step,
      )
    }
  }

  claim every place in 0..cells.size {
    writes(at, source, place) or identical(cells[place], (old cells)[place])
  }

  // At the ends of a row, one neighbor is from another part. Those cells are always masked.
  horizontal = add(load(cells, at + source - 1), load(cells, at + source + 1))
  before = load(cells, at + velocity_part)

  var next_pull = [F32(0); lanes], after = [F32(0); lanes]
  for k in 0..lanes {
    force = pull[k].mul_add(-4.0, vertical[k] + horizontal[k])
    pushed = before[k].mul_add(step.retention, force)
    can_move = (is_skin >> k) & 1 != 0
    after[k] = if can_move and pushed.abs() > least_speed { pushed } else { 0.0 }
    moved = after[k].mul_add(step.coupling, before[k].mul_add(-step.friction, pull[k]))
    next_pull[k] = if can_move { moved } else { 0.0 }
  }

  store(edit cells, at + velocity_part, after)
  store(edit cells, at + side - source, next_pull)
}

inline fn add(a: Block, b: Block) -> Block {
  claim every k in 0..lanes { identical(result[k], a[k] + b[k]) }

  var sum = [F32(0); lanes]
  for k in 0..lanes { sum[k] = a[k] + b[k] }
  sum
}

inline fn load(cells: [F32], at: Int) -> Block {
  require 0 <= at <= cells.size - lanes
  claim every k in 0..lanes { identical(result[k], cells[at + k]) }

  var block = [F32(0); lanes]
  for k in 0..lanes { block[k] = cells[at + k] }
  block
}

inline fn store(edit cells: [F32], at: Int, block: Block) {
  require 0 <= at <= cells.size - lanes
  claim every place in 0..cells.size {
    identical(
      cells[place],
      if at <= place < at + lanes { block[place - at] } else { (old cells)[place] },
    )
  }

  for k in 0..lanes { cells[at + k] = block[k] }
}
