// Says what it takes for a tile's passes to be right, and how far each row has got between them.
// Steps are counted from the start of the tile's phase.
part of tiling

pub spec fn Rows.has(self, y: Int) -> Bool { @top <= y < @bottom }

// The step that a row has got to when a tile starts: its distance from the tile's middle. Rows that
// the tile doesn't advance count as being at `depth`.
pub spec fn Tiling.first_step(self, tile: Tile, y: Int) -> Int {
  middle = @middle_of(tile)
  if y < middle {
    if tile == 0 { 0 } else { min(middle - 1 - y, @depth) }
  } else {
    if tile == tile_count - 1 { 0 } else { min(y - middle, @depth) }
  }
}

pub spec fn Tiling.middle_of(self, tile: Int) -> Int { @first_middle + tile * (@depth + 1) }

pub spec fn Tiling.step_after(self, tile: Tile, passes: [Pass], y: Int) -> Int {
  @first_step(tile, y) + passes.count(pass => pass.rows.has(y))
}

// Whether a tile has these rows and one more on each side, and they come in pairs.
pub spec fn Tiling.has_room_for(self, tile: Tile, rows: Rows) -> Bool {
  used = @rows_used(tile)
  used.top < rows.top < rows.bottom < used.bottom and (rows.bottom - rows.top) % 2 == 0
}

// Whether a pass can go ahead while a row has got to `step`. Its own rows have to be at its step.
// Their neighbors may be one step ahead, since a row keeps its last two pulls.
pub spec fn Tiling.is_ready(self, pass: Pass, y: Int, step: Int) -> Bool {
  if pass.rows.has(y) { return step == pass.step }

  is_neighbor =
    (pass.rows.has(y - 1) and @skin.has(y - 1)) or (pass.rows.has(y + 1) and @skin.has(y + 1))
  not is_neighbor or pass.step <= step <= pass.step + 1
}

pub spec fn Tiling.can_follow(self, tile: Tile, done: [Pass], pass: Pass) -> Bool {
  @has_room_for(tile, pass.rows)
    and every y in @skin.top..@skin.bottom { @is_ready(pass, y, @step_after(tile, done, y)) }
}

pub spec fn Tiling.is_in_order(self, tile: Tile, passes: [Pass]) -> Bool {
  every at in 0..passes.size { @can_follow(tile, passes[..at], passes[at]) }
}

// Whether the passes leave each row as far from the end of the phase as it was from the start.
pub spec fn Tiling.is_whole_work(self, tile: Tile, passes: [Pass]) -> Bool {
  @is_in_order(tile, passes) and every y in @skin.top..@skin.bottom {
    @step_after(tile, passes, y) == 2 * @depth - @first_step(tile, y)
  }
}

// The step that a row has got to after the slices with so many pairs of rows.
spec fn Tiling.step_after_slices(self, tile: Tile, pairs: Int, y: Int) -> Int {
  (first, last) = (@first_step(tile, y), 2 * @depth - @first_step(tile, y))
  if pairs <= 0 { return first }
  if pairs >= @depth { return last }

  reach = 2 * pairs + if tile % 2 == 0 { y - @middle_of(tile) } else { @middle_of(tile) - 1 - y }
  max(first, min(reach - Int(reach > @depth), last))
}

spec fn Tiling.step_in_slice(self, tile: Tile, start: Int, end: Int, step: Int, y: Int) -> Int {
  max(@step_after_slices(tile, start, y), min(step, @step_after_slices(tile, end, y)))
}

// The rows that any tile uses.
pub spec fn Tiling.stored_rows(self) -> Rows {
  Rows { top: @rows_used(0).top, bottom: @rows_used(tile_count - 1).bottom }
}

pub proof fn slots_are_in_order(tiling: Tiling, upper: Int, lower: Int) {
  require -1000 <= upper < lower <= 2000
  claim tiling.slot_of(upper) < tiling.slot_of(lower)
}

pub proof fn slot_is_on_own_shelves(tiling: Tiling, tile: Tile, y: Int) {
  require tiling.rows_used(tile).has(y)
  claim tile * tiling.slots_per_shelf()
      <= tiling.slot_of(y)
      < (tile + 2) * tiling.slots_per_shelf() by {
    cases tile
  }
}

// The step that a row has got to in an even or an odd phase, once so many of its tiles have run.
pub spec fn Tiling.step_in_phase(self, parity: Int, tiles_done: Int, y: Int) -> Int {
  opaque

  require parity is 0 | 1

  if y < @middle_of(parity + 1) { return @step_of(parity, tiles_done > 0, y) }
  if y < @middle_of(parity + 3) { return @step_of(parity + 2, tiles_done > 1, y) }
  if y < @middle_of(parity + 5) { return @step_of(parity + 4, tiles_done > 2, y) }
  @step_of(parity + 6, tiles_done > 3, y)
}

spec fn Tiling.step_of(self, tile: Tile, is_done: Bool, y: Int) -> Int {
  if is_done { 2 * @depth - @first_step(tile, y) } else { @first_step(tile, y) }
}

pub proof fn tile_moves_only_its_own_rows(tiling: Tiling, tile: Tile, y: Int) {
  require tiling.stored_rows().has(y)

  spec before = tiling.step_in_phase(tile % 2, tile / 2, y)
  spec after = tiling.step_in_phase(tile % 2, tile / 2 + 1, y)
  spec first = tiling.first_step(tile, y)
  claim if tiling.rows_used(tile).has(y) {
    before == first and after == 2 * tiling.depth - first
  } else {
    after == before and first == tiling.depth
  }
}

pub proof fn phases_interlock(tiling: Tiling, parity: Int, y: Int) {
  require parity is 0 | 1
  claim 0 <= tiling.step_in_phase(parity, 0, y) <= tiling.depth
  claim tiling.step_in_phase(parity, tiles_per_phase, y)
    == tiling.depth + tiling.step_in_phase(1 - parity, 0, y)
}
