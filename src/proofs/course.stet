// Says how a sheet's memory stands for the plain skin, at any time in a run.
part of fast

// A run of steps, with the plain skin that it starts from, and the way that a sheet stores it.
spec data Course { start: Skin, step: Step, placement: Placement, tiling: Tiling, steps_taken: Int }

spec fn Sheet.course(self, step: Step) -> Course {
  Course { start: @skin, step, placement: @placement, tiling: @tiling, steps_taken: @steps_taken }
}

spec fn Course.has_skin(self, x: Int, y: Int) -> Bool { @placement.has_skin(@start.mask, x, y) }

spec fn Course.is_laid_out(self) -> Bool {
  @start.rim_is_still() and lies_inside(@start.mask, @placement, @tiling)
}

// What the plain skin does at a column and row of the sheet.
spec fn Course.motion(self, time: Int, x: Int, y: Int) -> Motion {
  opaque

  claim if @start.rim_is_still() and not @has_skin(x, y) { identical(result, Motion.still()) }

  cell = @placement.cell_at(x, y) else return Motion.still()
  @start.stepped(@step, time).motion_at(cell)
}

proof fn motion_of_cell(course: Course, time: Int, x: Int, y: Int, cell: Cell) {
  require course.placement.cell_at(x, y) == cell
  claim identical(
    course.motion(time, x, y),
    course.start.stepped(course.step, time).motion_at(cell),
  )
}

proof fn sum_has_no_order(a: F32, b: F32) { claim identical(a + b, b + a) }

// This is where it matters that a skin can be turned without changing a bit.
proof fn moves_with_its_neighbors(course: Course, time: Int, x: Int, y: Int) {
  require time >= 0, course.has_skin(x, y)

  spec vertical = course.motion(time, x, y - 1).pull + course.motion(time, x, y + 1).pull
  spec horizontal = course.motion(time, x - 1, y).pull + course.motion(time, x + 1, y).pull
  claim identical(
    course.motion(time + 1, x, y),
    course.motion(time, x, y).next(vertical + horizontal, course.step),
  )

  now = course.start.stepped(course.step, time)
  (across, down) = if course.placement.is_transposed { (side, 1) } else { (1, side) }
  if course.placement.cell_at(x, y) is some(cell) {
    prove not grid.is_on_border(cell)

    // A cell has the same four neighbors on the sheet.
    motion_of_cell(course, time, x - 1, y, cell - across)  // Left.
    motion_of_cell(course, time, x + 1, y, cell + across)  // Right.
    motion_of_cell(course, time, x, y - 1, cell - down)    // Above.
    motion_of_cell(course, time, x, y + 1, cell + down)    // Below.

    // If it's turned, the two sums trade places.
    (column, row) =
      (now.pull[cell - side] + now.pull[cell + side], now.pull[cell - 1] + now.pull[cell + 1])
    sum_has_no_order(column, row)
  }
}

// Whether a place has a cell as it is at a time. After a step, it has its last pull too.
spec fn Course.holds(self, cells: [F32], place: Int, time: Int, x: Int, y: Int) -> Bool {
  if not @has_skin(x, y) { return is_still_in(cells, place) }

  part = pull_part_after(@steps_taken + time)
  identical(motion_in(cells, place, part), @motion(time, x, y))
    and (time <= 0 or identical(value_in(cells, place + side - part), @motion(time - 1, x, y).pull))
}

spec fn is_still_in(cells: [F32], place: Int) -> Bool {
  identical(motion_in(cells, place, 0), Motion.still())
    and identical(motion_in(cells, place, side), Motion.still())
}

spec fn pull_part_after(steps: Int) -> Int {
  if steps % 2 == 0 { 0 } else { side }
}

// A cell has the pull that a step needs if it's at that step, or just past it.
proof fn has_the_pull(
  course: Course,
  cells: [F32],
  place: Int,
  reached: Int,
  time: Int,
  x: Int,
  y: Int,
) {
  require course.start.rim_is_still(),
    course.holds(cells, place, reached, x, y),
    course.steps_taken >= 0
  require time >= 0, not course.has_skin(x, y) or time <= reached <= time + 1
  claim identical(
    value_in(cells, place + pull_part_after(course.steps_taken + time)),
    course.motion(time, x, y).pull,
  )
}
