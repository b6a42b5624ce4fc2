// Shows that a tile takes each of its cells through the states that the plain skin goes through.
part of fast

// One tile's share of a run of `count` steps, in the phase that begins at the time `start`.
spec data Work { course: Course, area: Area, start: Int, count: Int }

spec fn Work.is_laid_out(self) -> Bool {
  @course.is_laid_out()
    and @area.tiling == @course.tiling
    and @count >= 0
    and @course.steps_taken >= 0
    and every x: Int {
      every y: Int { @area.blocks.has_skin(x, y) == @course.has_skin(x, y) }
    }
}

// The time that a row has got to after some of the passes.
spec fn Work.time_after(self, done: [Pass], y: Int) -> Int {
  max(0, min(@start + @area.tiling.step_after(@area.tile, done, y), @count))
}

spec fn Work.holds(self, cells: [F32], time: Int, x: Int, y: Int) -> Bool {
  @course.holds(cells, @area.place_of(x, y), time, x, y)
}

spec fn Work.has_done(self, cells: [F32], done: [Pass]) -> Bool {
  every y in @area.rows().top..@area.rows().bottom {
    every x in 0..side { @holds(cells, @time_after(done, y), x, y) }
  }
}

// Whether only the tile's own rows have changed.
spec fn Work.keeps_other_rows(self, before: [F32], after: [F32]) -> Bool {
  (first, last) = (@area.place_of(0, @area.rows().top), @area.place_of(0, @area.rows().bottom - 1))
  after.size == before.size and every place in 0..after.size {
    first <= place < last + 3 * side or identical(after[place], before[place])
  }
}

// Whether a job and a chart are those of this work.
spec fn Work.is_set_for(self, job: Job, chart: Chart, origin: Int) -> Bool {
  @is_laid_out()
    and chart.is_for(@area)
    and origin == @area.origin()
    and identical(job.step, @course.step)
    and job.steps_taken == @course.steps_taken
    and if job.pickup is some((row, place)) {
      @course.has_skin(place - row_start(@course.tiling, row), row)
    } else {
      true
    }
}

// What's heard at a job's pickup after the step at a time.
spec fn Course.heard_at(self, pickup: (Int, Int), time: Int) -> F32 {
  (row, place) = pickup
  @motion(time + 1, place - row_start(@tiling, row), row).velocity
}

// Whether each step that the pickup's row took in these passes is in `after`, and nothing else is.
spec fn Work.has_recorded(
  self,
  before: [F32],
  after: [F32],
  pickup: (Int, Int)?,
  done: [Pass],
) -> Bool {
  after.size == before.size and every time in 0..after.size {
    if pickup is some(spot) and @time_after([], spot.0) <= time < @time_after(done, spot.0) {
      identical(after[time], @course.heard_at(spot, time))
    } else {
      identical(after[time], before[time])
    }
  }
}

proof fn pass_is_recorded(
  work: Work,
  job: Job,
  cells: [F32],
  first: [F32],
  before: [F32],
  after: [F32],
  done: [Pass],
  pass: Pass,
) {
  require work.is_laid_out(), work.area.tiling.can_follow(work.area.tile, done, pass)
  require work.has_done(cells, done + [pass]), work.has_recorded(first, before, job.pickup, done)
  require before.size == work.count, 0 <= work.start + pass.step < work.count
  require if job.pickup is some((row, place)) {
    work.course.has_skin(place - row_start(work.course.tiling, row), row)
  }

  require identical(
    after,
    if job.pickup is some((row, place)) and pass.rows.has(row) {
      before.with_item_at(
        work.start + pass.step,
        value_in(cells, place - work.area.origin() + velocity_part),
      )
    } else {
      before
    },
  )
  claim work.has_recorded(first, after, job.pickup, done + [pass])

  if job.pickup is some((row, place)) {
    x = place - row_start(work.course.tiling, row)
    if pass.rows.has(row) {
      prove work.holds(cells, work.time_after(done + [pass], row), x, row)
    }
  }
}

// The pass that a tile is on, after those that are `done`.
spec data Stage { work: Work, done: List<Pass>, pairs: List<Pair>, leg: Leg }

spec fn Stage.time(self) -> Int { @work.start + @leg.step }
spec fn Stage.source(self) -> Int { pull_part_after(@work.course.steps_taken + @time()) }

spec fn Stage.is_due(self) -> Bool {
  @work.is_laid_out()
    and @work.area.tiling.can_follow(@work.area.tile, @done, @leg.pass())
    and @work.area.is_covered(@pairs, @leg.first, @leg.end, @leg.pass().rows)
    and 0 <= @time() < @work.count
}

// Whether a cell is in one of the pass's pairs before the one at `end`.
spec fn Stage.has_passed(self, end: Int, x: Int, y: Int) -> Bool {
  any at in @leg.first..min(end, @pairs.size) { @pairs[at].has(x, y) }
}

spec fn Stage.time_of(self, end: Int, x: Int, y: Int) -> Int {
  @work.time_after(@done, y) + Int(@has_passed(end, x, y))
}

spec fn Stage.has_got_to(self, cells: [F32], end: Int) -> Bool {
  every y in @work.area.rows().top..@work.area.rows().bottom {
    every x in 0..side { @work.holds(cells, @time_of(end, x, y), x, y) }
  }
}

// Each cell of skin in a pass finds the right pull in each neighbor, however far the pass has got.
proof fn finds_the_pull(stage: Stage, cells: [F32], at: Int, x: Int, y: Int, near: (Int, Int)) {
  require stage.is_due(), at <= stage.leg.end, stage.has_got_to(cells, at)
  require stage.work.course.has_skin(x, y), stage.leg.pass().rows.has(y)
  require (near.0 - x).abs() + (near.1 - y).abs() <= 1

  spec place = stage.work.area.place_of(near.0, near.1)
  spec needed = stage.work.course.motion(stage.time(), near.0, near.1)
  claim identical(value_in(cells, place + stage.source()), needed.pull)

  Work { course, area, .. } = stage.work
  (column, row) = near
  prove area.tiling.skin.has(y) and 0 <= column < side and area.rows().has(row)
  has_the_pull(course, cells, place, stage.time_of(at, column, row), stage.time(), column, row)
}

proof fn cell_advances(stage: Stage, before: [F32], after: [F32], at: Int, x: Int, y: Int) {
  require stage.is_due(), stage.leg.first <= at < stage.leg.end, stage.has_got_to(before, at)
  require pair_has_advanced(before, after, stage.pairs[at], stage.source(), stage.work.course.step)
  require stage.pairs[at].has(x, y)
  claim stage.work.holds(after, stage.work.time_after(stage.done, y) + 1, x, y)

  Stage { work, done, pairs, leg } = stage
  prove work.area.is_right(pairs[at]) and leg.pass().rows.has(y) and 0 <= x < side
  lane_advances(work.area, before, after, pairs[at], stage.source(), work.course.step, x, y)
  prove not stage.has_passed(at, x, y)
  prove work.holds(before, work.time_after(done, y), x, y)
  if work.course.has_skin(x, y) {
    prove work.time_after(done, y) == stage.time()
    finds_the_pull(stage, before, at, x, y, (x, y - 1))
    finds_the_pull(stage, before, at, x, y, (x, y + 1))
    finds_the_pull(stage, before, at, x, y, (x - 1, y))
    finds_the_pull(stage, before, at, x, y, (x + 1, y))
    moves_with_its_neighbors(work.course, stage.time(), x, y)
  }
}

proof fn pair_moves_the_pass_on(stage: Stage, before: [F32], after: [F32], at: Int) {
  require stage.is_due(), stage.leg.first <= at < stage.leg.end, stage.has_got_to(before, at)
  require pair_has_advanced(before, after, stage.pairs[at], stage.source(), stage.work.course.step)
  claim stage.has_got_to(after, at + 1) and stage.work.keeps_other_rows(before, after)

  (work, area, pair) = (stage.work, stage.work.area, stage.pairs[at])
  prove area.is_right(pair)
  prove work.keeps_other_rows(before, after) by {
    unfold area.is_right(pair)
    rows_are_apart(area, area.rows().top, pair.y)
    rows_are_apart(area, pair.y, pair.y + 1)
    rows_are_apart(area, pair.y + 1, area.rows().bottom - 1)
  }

  prove every y in area.rows().top..area.rows().bottom {
    every x in 0..side { work.holds(after, stage.time_of(at + 1, x, y), x, y) }
  } by {
    if pair.has(x, y) {
      cell_advances(stage, before, after, at, x, y)
      prove stage.has_passed(at + 1, x, y)
    } else {
      other_cell_stays(area, before, after, pair, stage.source(), work.course.step, x, y)
      prove stage.has_passed(at + 1, x, y) == stage.has_passed(at, x, y)
    }
  }
}

proof fn last_pair_ends_the_pass(stage: Stage, cells: [F32]) {
  require stage.is_due(), stage.has_got_to(cells, stage.leg.end)
  claim stage.work.has_done(cells, stage.done + [stage.leg.pass()])
}
