// Lemmas about a whole sheet, between runs.
part of fast

proof fn finds_the_cell(sheet: Sheet, cell: Cell) {
  spec (x, y) = (sheet.placement.position_of(cell).0, sheet.placement.position_of(cell).1)
  claim sheet.placement.cell_at(x, y) == cell
  claim if sheet.mask.is_skin[cell] {
    0 < x < side - 1 and sheet.tiling.skin.has(y) and sheet.has_the_plain_cell(x, y)
  }
}

proof fn sheet_starts_its_course(sheet: Sheet, step: Step) {
  claim sheet.course(step).is_held_in(sheet.cells, 0)
}

// Whether the pulls that the last step read are those of a skin.
spec fn Sheet.has_the_pulls_of(self, earlier: Skin) -> Bool {
  every cell in 0..grid.cell_count { @has_the_pull_of(earlier, cell) }
}

spec fn Sheet.has_the_pull_of(self, earlier: Skin, cell: Cell) -> Bool {
  (x, y) = @placement.position_of(cell)
  place = row_start(@tiling, y) + x + side - pull_part_after(@steps_taken)
  not @mask.is_skin[cell] or identical(value_in(@cells, place), earlier.pull[cell])
}

spec fn Sheet.has_equal_pulls_above(self, bottom: Int) -> Bool {
  every y in @tiling.skin.top..bottom {
    every x in 0..side {
      place = row_start(@tiling, y) + x
      identical(value_in(@cells, place), value_in(@cells, place + side))
    }
  }
}

proof fn step_changed_nothing(sheet: Sheet, start: Skin, step: Step) {
  require identical(sheet.skin, start.stepped(step, 1)), start.rim_is_still()
  require sheet.has_the_pulls_of(start), sheet.has_equal_pulls_above(sheet.tiling.skin.bottom)
  require every cell in 0..grid.cell_count {
    identical(sheet.skin.velocity[cell], start.velocity[cell])
  }

  claim identical(start.next(step), start)

  prove every cell in 0..grid.cell_count { identical(sheet.skin.pull[cell], start.pull[cell]) } by {
    finds_the_cell(sheet, cell)
  }
}
