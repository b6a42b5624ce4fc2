type Row = Int where 0 <= it < side
type SmallDepth = Int where 1 <= it <= 20

fn any_tiling(ends: [Row; 2], first_middle: i8, depth: SmallDepth) -> Tiling {
  skin = Rows { top: min(ends[0], ends[1]), bottom: max(ends[0], ends[1]) + 1 }
  Tiling { skin, first_middle, depth }
}

test "each row takes each step once, while its neighbors still have the pull that it needs" (
  ends: [Row; 2],
  first_middle: i8,
  depth: SmallDepth,
) {
  tiling = any_tiling(ends, first_middle, depth)
  Rows { top, bottom } = tiling.skin
  var taken = List.filled(side, 0)
  for phase in 0..4 {
    for tile in phase % 2..tile_count by 2 {
      used = tiling.rows_used(tile)
      for pass in tiling.passes(tile) {
        Pass { step, rows } = pass
        expect used.top < rows.top and rows.bottom < used.bottom
        expect (rows.bottom - rows.top) % 2 == 0

        time = (phase - 1) * depth + step
        if time < 0 { continue }
        for y in max(rows.top, top)..min(rows.bottom, bottom) {
          expect taken[y] == time
          expect y == top or time <= taken[y - 1] <= time + 1
          expect y == bottom - 1 or time <= taken[y + 1] <= time + 1
          taken[y] += 1
        }
      }
    }
  }

  expect every y in top..bottom { taken[y] >= 3 * depth }
}

test "each row has a slot of its own, on the shelves of the tiles that use it" (
  ends: [Row; 2],
  first_middle: i8,
  depth: SmallDepth,
) {
  tiling = any_tiling(ends, first_middle, depth)
  for tile in 0..tile_count {
    used = tiling.rows_used(tile)
    for y in used.top..used.bottom {
      expect tile <= tiling.slot_of(y).floor_div(tiling.slots_per_shelf()) <= tile + 1
      expect tiling.slot_of(y) < tiling.slot_of(y + 1)
    }
  }
}

test "a full grid keeps all four threads about equally busy" {
  blocks = List.filled_by(side, y => if 0 < y < side - 1 { 8 } else { 0 })
  tiling = Tiling.of(blocks)
  times = List.filled_by(tile_count, tile => tiling.time_of(tile, blocks))
  expect tiling.depth >= 12
  expect times.all(time => 10 * time <= 12 * times.sum() / tile_count)
}

test "tiles crowd together where the skin is widest" {
  even = List.filled(side, 4)
  bulging = List.filled_by(side, y => if 40 <= y < 88 { 8 } else { 1 })
  expect Tiling.of(bulging).depth < Tiling.of(even).depth
}
