// Says what it takes for a chart to be right.
part of chart

pub spec fn has_lane(skin_lanes: u16, lane: Int) -> Bool {
  0 <= lane < lanes and (skin_lanes >> lane) & 1 != 0
}

pub spec fn Blocks.has_skin(self, x: Int, y: Int) -> Bool {
  0 <= x < side and 0 <= y < side and has_lane(@skin_lanes[y * columns + x / lanes], x % lanes)
}

pub spec fn Blocks.lie_within_above(self, rows: Rows, bottom: Int) -> Bool {
  every y in 0..bottom {
    every x in 0..side {
      if @has_skin(x, y) { 0 < x < side - 1 and rows.has(y) }
    }
  }
}

// Where a row starts. No tiling has a row beyond these limits.
pub spec fn row_start(tiling: Tiling, y: Int) -> Int {
  opaque
  if -1000 <= y <= 2000 { place_of(tiling, 0, y) } else { 0 }
}

pub proof fn rows_are_in_order(tiling: Tiling, upper: Int, lower: Int) {
  require -1000 <= upper < lower <= 2000
  claim row_start(tiling, lower) > row_start(tiling, upper) + 3 * side
}

pub proof fn row_is_on_own_shelves(tiling: Tiling, tile: Tile, y: Int) {
  require tiling.rows_used(tile).has(y)
  claim tile * shelf_size(tiling)
    <= row_start(tiling, y)
    <= (tile + 2) * shelf_size(tiling) - 3 * side

  slot_is_on_own_shelves(tiling, tile, y)
}

// What a chart is drawn up for.
pub spec data Area { tile: Tile, tiling: Tiling, blocks: Blocks }

pub spec fn Area.rows(self) -> Rows { @tiling.rows_used(@tile) }
pub spec fn Area.origin(self) -> Int { @tile * shelf_size(@tiling) }
pub spec fn Area.place_of(self, x: Int, y: Int) -> Int { row_start(@tiling, y) + x - @origin() }

pub spec fn Pair.has(self, x: Int, y: Int) -> Bool { @x <= x < @x + lanes and @y <= y <= @y + 1 }

// Whether a pair has the right places and lanes for where it is.
pub spec fn Area.is_right(self, pair: Pair) -> Bool {
  opaque

  claim if result {
    0 <= pair.x < side and pair.x % lanes == 0 and @rows().top < pair.y < @rows().bottom - 2
  }

  Pair { x, y, .. } = pair
  0 <= x < side
    and x % lanes == 0
    and @rows().top < y < @rows().bottom - 2
    and pair.above == @place_of(x, y - 1)
    and pair.upper == @place_of(x, y)
    and pair.lower == @place_of(x, y + 1)
    and pair.below == @place_of(x, y + 2)
    and every lane in 0..lanes {
      has_lane(pair.upper_skin, lane) == @blocks.has_skin(x + lane, y)
        and has_lane(pair.lower_skin, lane) == @blocks.has_skin(x + lane, y + 1)
    }
}

// Whether the pairs from `first` up to `end` have each cell of skin in these rows, once.
pub spec fn Area.is_covered(self, pairs: [Pair], first: Int, end: Int, rows: Rows) -> Bool {
  0 <= first
    and end <= pairs.size
    and (every at in first..end {
      @is_right(pairs[at]) and rows.has(pairs[at].y) and rows.has(pairs[at].y + 1)
    })
    and (every at in first..end {
      every earlier in first..at { pairs[earlier].is_apart_from(pairs[at]) }
    })
    and every y in rows.top..rows.bottom {
      every x in 0..side {
        if @blocks.has_skin(x, y) {
          any at in first..end { pairs[at].has(x, y) }
        }
      }
    }
}

pub spec fn Pair.is_apart_from(self, other: Pair) -> Bool {
  (@x - other.x).abs() >= lanes or (@y - other.y).abs() >= 2
}

pub spec fn Leg.pass(self) -> Pass {
  Pass { step: @step, rows: Rows { top: @top, bottom: @bottom } }
}

pub spec fn Chart.passes(self) -> [Pass] { @legs.map(leg => leg.pass()) }

pub spec fn Chart.is_for(self, area: Area) -> Bool {
  area.tiling.is_whole_work(area.tile, @passes()) and every at in 0..@legs.size {
    area.is_covered(@pairs, @legs[at].first, @legs[at].end, @legs[at].pass().rows)
  }
}

// The order that pairs are listed in. `row` counts from the tile's top, and odd ones come first.
spec fn rank(row: Int, x: Int) -> Int { rank_base(2 - row % 2) + row * side + x }
spec fn rank_base(first: Int) -> Int { first * 1_000_000 }
spec fn Area.rank_of(self, pair: Pair) -> Int { rank(pair.y - @rows().top, pair.x) }

// Whether `pairs` has, in order, all that's needed of those whose rank is below `end`.
spec fn Area.is_listed(self, pairs: [Pair], end: Int) -> Bool {
  Rows { top, bottom } = @rows()
  (every at in 0..pairs.size { @is_right(pairs[at]) and @rank_of(pairs[at]) < end })
    and (every at in 0..pairs.size {
      every earlier in 0..at { @rank_of(pairs[earlier]) < @rank_of(pairs[at]) }
    })
    and every y in top + 1..bottom - 2 {
      every x in 0..side {
        if rank(y - top, x) < end and (@blocks.has_skin(x, y) or @blocks.has_skin(x, y + 1)) {
          any at in 0..pairs.size { pairs[at].y == y and pairs[at].has(x, y) }
        }
      }
    }
}

// Whether `pairs_before` is right for each row whose rank is below `end`.
spec fn Area.is_indexed(self, pairs: [Pair], pairs_before: [Int], end: Int) -> Bool {
  pairs_before.size == @rows().bottom - @rows().top and every row in 1..pairs_before.size {
    if rank(row, 0) < end {
      0 <= pairs_before[row] <= pairs.size and every at in 0..pairs.size {
        (at < pairs_before[row]) == (@rank_of(pairs[at]) < rank(row, 0))
      }
    }
  }
}

proof fn half_starts_at_its_first_row(area: Area, pairs: [Pair], pairs_before: [Int], first: Int) {
  require first is 1 | 2
  require area.is_listed(pairs, rank_base(first)),
    area.is_indexed(pairs, pairs_before, rank_base(first))
  claim area.is_listed(pairs, rank(first, 0)), area.is_indexed(pairs, pairs_before, rank(first, 0))
}

proof fn last_row_ends_its_half(area: Area, pairs: [Pair], pairs_before: [Int], row: Int) {
  require pairs_before.size - 2 <= row < pairs_before.size
  require area.is_listed(pairs, rank(row, 0)),
    area.is_indexed(pairs, pairs_before, rank(row, 0) + 1)

  spec end = rank_base(3 - row % 2)
  claim area.is_listed(pairs, end), area.is_indexed(pairs, pairs_before, end)
}

proof fn run_covers_its_rows(area: Area, pairs: [Pair], pairs_before: [Int], rows: Rows) {
  require area.is_listed(pairs, rank_base(3)), area.is_indexed(pairs, pairs_before, rank_base(3))
  require area.tiling.has_room_for(area.tile, rows)

  spec top = area.rows().top
  claim area.is_covered(pairs, pairs_before[rows.top - top], pairs_before[rows.bottom - top], rows)
}
