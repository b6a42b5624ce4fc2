// Lemmas about a whole sheet, between runs.
part of fast

proof fn finds_the_cell(sheet: Sheet, cell: Cell) {
  spec (x, y) = (sheet.placement.position_of(cell).0, sheet.placement.position_of(cell).1)
  claim sheet.placement.cell_at(x, y) == cell
  claim if sheet.mask.is_skin[cell] {
    0 < x < side - 1 and sheet.tiling.skin.has(y) and sheet.has_the_plain_cell(x, y)
  }
}

proof fn sheet_starts_its_course(sheet: Sheet, step: Step) {
  claim sheet.course(step).is_held_in(sheet.cells, 0)
}
