// Shows that the tiles of a phase, and the phases of a run, add up to the plain skin's steps.
part of fast

// Whether these are the charts of a skin's tiles.
spec fn are_charts_of(charts: [Chart], mask: Mask, placement: Placement, tiling: Tiling) -> Bool {
  charts.size == tile_count and every tile in 0..tile_count {
    area = charts[tile].area
    area.tile == tile and area.tiling == tiling and charts[tile].is_for(area) and every x: Int {
      every y: Int { area.blocks.has_skin(x, y) == placement.has_skin(mask, x, y) }
    }
  }
}

spec fn Job.is_set_for(self, charts: [Chart], tiling: Tiling) -> Bool {
  @course.is_laid_out()
    and tiling == @course.tiling
    and are_charts_of(charts, @course.start.mask, @course.placement, tiling)
    and identical(@step, @course.step)
    and @steps_taken == @course.steps_taken
    and if @pickup is some((row, place)) {
      @course.has_skin(place - row_start(tiling, row), row)
    } else {
      true
    }
}

// Whether a sheet's memory has every cell as it is at a time.
spec fn Course.is_held_in(self, cells: [F32], time: Int) -> Bool {
  every y in @tiling.stored_rows().top..@tiling.stored_rows().bottom {
    every x in 0..side { @holds(cells, row_start(@tiling, y) + x, time, x, y) }
  }
}

// A phase of a run of `count` steps, which begins at the time `start`.
spec data Phase { course: Course, parity: Int, start: Int, count: Int }

spec fn Phase.time_of(self, tiles_done: Int, y: Int) -> Int {
  max(0, min(@start + @course.tiling.step_in_phase(@parity.floor_mod(2), tiles_done, y), @count))
}

spec fn Phase.has_done(self, cells: [F32], tiles_done: Int) -> Bool {
  tiling = @course.tiling
  every y in tiling.stored_rows().top..tiling.stored_rows().bottom {
    every x in 0..side {
      @course.holds(cells, row_start(tiling, y) + x, @time_of(tiles_done, y), x, y)
    }
  }
}

// Whether one thread's record has each step that the pickup's row has taken, and the rest are zero.
spec fn Phase.has_recorded(self, records: [F32], pickup: (Int, Int)?, tiles_done: Int) -> Bool {
  every time in 0..@count {
    if pickup is some(spot) and time < @time_of(tiles_done, spot.0) {
      is_in_one(records_at(records, @count, time), @course.heard_at(spot, time))
    } else {
      identical(records_at(records, @count, time), (F32(0), F32(0), F32(0), F32(0)))
    }
  }
}

spec fn records_at(records: [F32], count: Int, time: Int) -> (F32, F32, F32, F32) {
  (
    value_in(records, time),
    value_in(records, count + time),
    value_in(records, 2 * count + time),
    value_in(records, 3 * count + time),
  )
}

spec fn is_in_one(four: (F32, F32, F32, F32), value: F32) -> Bool {
  zero = F32(0)
  identical(four, (value, zero, zero, zero))
    or identical(four, (zero, value, zero, zero))
    or identical(four, (zero, zero, value, zero))
    or identical(four, (zero, zero, zero, value))
}

spec fn Phase.work_of(self, area: Area) -> Work {
  Work { course: @course, area, start: @start, count: @count }
}

// Whether `part` is the items of `whole` from `start`.
spec fn is_part_of(part: [F32], whole: [F32], start: Int) -> Bool {
  0 <= start <= whole.size - part.size
    and every at in 0..part.size { identical(part[at], whole[start + at]) }
}

spec fn is_same_outside(before: [F32], after: [F32], start: Int, size: Int) -> Bool {
  after.size == before.size and every at in 0..after.size {
    start <= at < start + size or identical(after[at], before[at])
  }
}

proof fn shelves_have_the_row(area: Area, cells: [F32], shelves: [F32], x: Int, y: Int) {
  require is_part_of(shelves, cells, area.origin()), shelves.size == 2 * shelf_size(area.tiling)
  require area.rows().has(y), 0 <= x < side
  claim every part in [0, side] {
    identical(
      motion_in(shelves, area.place_of(x, y), part),
      motion_in(cells, row_start(area.tiling, y) + x, part),
    )
  }

  chart.row_is_on_own_shelves(area.tiling, area.tile, y)
}

proof fn tile_can_start(phase: Phase, area: Area, cells: [F32], shelves: [F32]) {
  require area.tiling == phase.course.tiling, area.tile % 2 == phase.parity
  require is_part_of(shelves, cells, area.origin()), shelves.size == 2 * shelf_size(area.tiling)
  require phase.has_done(cells, area.tile / 2)
  claim phase.work_of(area).has_done(shelves, [])

  work = phase.work_of(area)
  prove every y in area.rows().top..area.rows().bottom {
    every x in 0..side { work.holds(shelves, work.time_after([], y), x, y) }
  } by {
    prove area.tiling.stored_rows().has(y) by { cases area.tile }
    shelves_have_the_row(area, cells, shelves, x, y)
    prove work.time_after([], y) == phase.time_of(area.tile / 2, y)
  }
}

proof fn tile_moves_the_phase_on(
  phase: Phase,
  area: Area,
  passes: [Pass],
  before: [F32],
  after: [F32],
  shelves_before: [F32],
  shelves: [F32],
) {
  spec work = phase.work_of(area)

  require work.is_laid_out(),
    area.tile % 2 == phase.parity,
    area.tiling.is_whole_work(area.tile, passes)
  require is_part_of(shelves_before, before, area.origin()),
    is_part_of(shelves, after, area.origin())
  require shelves.size == 2 * shelf_size(area.tiling),
    is_same_outside(before, after, area.origin(), shelves.size)
  require phase.has_done(before, area.tile / 2)
  require work.has_done(shelves, passes), work.keeps_other_rows(shelves_before, shelves)

  claim phase.has_done(after, area.tile / 2 + 1)

  (course, rows) = (phase.course, area.rows())
  prove every place in 0..after.size {
    row_start(area.tiling, rows.top) <= place < row_start(area.tiling, rows.bottom - 1) + 3 * side
      or identical(after[place], before[place])
  } by {
    at = place - area.origin()
    if 0 <= at < shelves.size {
      prove identical(shelves[at], shelves_before[at])
        or area.place_of(0, rows.top) <= at < area.place_of(0, rows.bottom - 1) + 3 * side
    }
  }

  prove every y in area.tiling.stored_rows().top..area.tiling.stored_rows().bottom {
    every x in 0..side {
      course.holds(after, row_start(area.tiling, y) + x, phase.time_of(area.tile / 2 + 1, y), x, y)
    }
  } by {
    tiling.tile_moves_only_its_own_rows(area.tiling, area.tile, y)
    if rows.has(y) {
      shelves_have_the_row(area, after, shelves, x, y)
      prove work.holds(shelves, work.time_after(passes, y), x, y)
      prove if course.has_skin(x, y) {
        work.time_after(passes, y) == phase.time_of(area.tile / 2 + 1, y)
      }
    } else {
      if y < rows.top {
        chart.rows_are_in_order(area.tiling, y, rows.top)
      } else {
        chart.rows_are_in_order(area.tiling, rows.bottom - 1, y)
      }

      prove is_unchanged(before, after, row_start(area.tiling, y) + x)
    }
  }
}

proof fn tile_adds_to_the_records(
  phase: Phase,
  area: Area,
  passes: [Pass],
  pickup: (Int, Int)?,
  before: [F32],
  after: [F32],
  own_before: [F32],
  own: [F32],
) {
  spec work = phase.work_of(area)
  spec k = area.tile / 2

  require work.is_laid_out(),
    area.tile % 2 == phase.parity,
    area.tiling.is_whole_work(area.tile, passes)
  require if pickup is some((row, _)) { area.tiling.skin.has(row) }
  require is_part_of(own_before, before, k * phase.count), is_part_of(own, after, k * phase.count)
  require own.size == phase.count, is_same_outside(before, after, k * phase.count, own.size)
  require phase.has_recorded(before, pickup, k), work.has_recorded(own_before, own, pickup, passes)

  claim phase.has_recorded(after, pickup, k + 1)

  if pickup is some((row, _)) {
    tiling.tile_moves_only_its_own_rows(area.tiling, area.tile, row)
  }
}

spec fn Course.phase(self, number: Int, count: Int) -> Phase {
  Phase { course: self, parity: number % 2, start: (number - 1) * @tiling.depth, count }
}

proof fn phases_follow_on(course: Course, number: Int, count: Int) {
  require number >= 0, count >= 0

  spec (this, next) = (course.phase(number, count), course.phase(number + 1, count))
  claim every y in -1000..2000 { this.time_of(tiles_per_phase, y) == next.time_of(0, y) }
}

proof fn first_phase_starts_the_run(course: Course, count: Int) {
  claim every y in -1000..2000 { course.phase(0, count).time_of(0, y) == 0 }
}

proof fn last_phase_ends_the_run(course: Course, count: Int) {
  require count >= 0

  spec phases = count.ceil_div(course.tiling.depth) + 1
  claim every y in -1000..2000 { course.phase(phases, count).time_of(0, y) == count }
}

// Adding the zeros of the other threads changes no bit, since a step never leaves a velocity of -0.
proof fn records_add_up(course: Course, pickup: (Int, Int), time: Int, four: (F32, F32, F32, F32)) {
  require time >= 0, course.has_skin(pickup.1 - row_start(course.tiling, pickup.0), pickup.0)
  require is_in_one(four, course.heard_at(pickup, time))
  claim identical(0.0 + four.0 + four.1 + four.2 + four.3, course.heard_at(pickup, time))

  moves_with_its_neighbors(course, time, pickup.1 - row_start(course.tiling, pickup.0), pickup.0)
}
