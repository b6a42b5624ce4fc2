// Says what the vector code does to memory, a block at a time.
part of fast

spec fn value_in(cells: [F32], place: Int) -> F32 { cells.get(place) else 0.0 }

// A cell's velocity, and the pull in one of its two parts.
spec fn motion_in(cells: [F32], place: Int, part: Int) -> Motion {
  Motion { pull: value_in(cells, place + part), velocity: value_in(cells, place + velocity_part) }
}

// Whether a cell has taken a step if it's skin, and is still if it isn't.
spec fn is_next(after: Motion, before: Motion, neighbors: F32, is_skin: Bool, step: Step) -> Bool {
  identical(after, if is_skin { before.next(neighbors, step) } else { Motion.still() })
}

// The sum of the pulls on each side of a place.
spec fn beside(cells: [F32], place: Int) -> F32 {
  value_in(cells, place - 1) + value_in(cells, place + 1)
}

// Whether a step of the block that starts at `block` writes to a place.
spec fn writes(block: Int, source: Int, place: Int) -> Bool {
  0 <= place - (block + velocity_part) < lanes or 0 <= place - (block + side - source) < lanes
}

// Whether each lane of a block has taken a step, with the blocks above and below as neighbors.
spec fn has_advanced(
  before: [F32],
  after: [F32],
  above: Int,
  block: Int,
  below: Int,
  skin_lanes: u16,
  source: Int,
  step: Step,
) -> Bool {
  every lane in 0..lanes {
    vertical = value_in(before, above + lane + source) + value_in(before, below + lane + source)
    is_next(
      motion_in(after, block + lane, side - source),
      motion_in(before, block + lane, source),
      vertical + beside(before, block + lane + source),
      has_lane(skin_lanes, lane),
      step,
    )
  }
}

spec fn pair_has_advanced(
  before: [F32],
  after: [F32],
  pair: Pair,
  source: Int,
  step: Step,
) -> Bool {
  after.size == before.size
    and has_advanced(
      before, after, pair.above, pair.upper, pair.lower, pair.upper_skin, source, step,
    )
    and has_advanced(
      before, after, pair.upper, pair.lower, pair.below, pair.lower_skin, source, step,
    )
    and every place in 0..after.size {
      writes(pair.upper, source, place)
        or writes(pair.lower, source, place)
        or identical(after[place], before[place])
    }
}

proof fn rows_are_apart(area: Area, y: Int, other: Int) {
  require area.rows().has(y), area.rows().has(other)
  claim if y < other { area.place_of(0, other) > area.place_of(0, y) + 3 * side }
  claim if other < y { area.place_of(0, y) > area.place_of(0, other) + 3 * side }

  if y < other { chart.rows_are_in_order(area.tiling, y, other) }
  if other < y { chart.rows_are_in_order(area.tiling, other, y) }
}

proof fn pair_rows_are_apart(area: Area, pair: Pair) {
  require area.is_right(pair)
  claim pair.lower > pair.upper + 3 * side

  rows_are_apart(area, pair.y, pair.y + 1)
}

// Restates a pair's step for one of its cells, by column and row.
proof fn lane_advances(
  area: Area,
  before: [F32],
  after: [F32],
  pair: Pair,
  source: Int,
  step: Step,
  x: Int,
  y: Int,
) {
  require area.is_right(pair), pair.has(x, y), source == 0 or source == side
  require pair_has_advanced(before, after, pair, source, step)

  spec place = area.place_of(x, y)
  spec vertical = value_in(before, area.place_of(x, y - 1) + source)
    + value_in(before, area.place_of(x, y + 1) + source)
  claim is_next(
    motion_in(after, place, side - source),
    motion_in(before, place, source),
    vertical + beside(before, place + source),
    area.blocks.has_skin(x, y),
    step,
  )
  claim identical(value_in(after, place + source), value_in(before, place + source))

  unfold area.is_right(pair)
  rows_are_apart(area, pair.y, pair.y + 1)
}

proof fn other_cell_stays(
  area: Area,
  before: [F32],
  after: [F32],
  pair: Pair,
  source: Int,
  step: Step,
  x: Int,
  y: Int,
) {
  require area.is_right(pair), not pair.has(x, y), source == 0 or source == side
  require pair_has_advanced(before, after, pair, source, step), area.rows().has(y), 0 <= x < side
  claim is_unchanged(before, after, area.place_of(x, y))

  rows_are_apart(area, pair.y, y)
  rows_are_apart(area, pair.y + 1, y)
}

spec fn is_unchanged(before: [F32], after: [F32], place: Int) -> Bool {
  identical(motion_in(after, place, 0), motion_in(before, place, 0))
    and identical(motion_in(after, place, side), motion_in(before, place, side))
}
