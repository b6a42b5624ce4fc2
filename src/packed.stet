// Packs a batch of a sound's levels into a few bits each.
part proofs/packed

import ./wav

// Levels, as the first one, the slope that leads from it, and each bend in that slope. A drum's hum
// is smooth, so its bends are small. Less `least_bend`, they fit in `width` bits.
pub type Packed {
  count: Size,
  level: Int,
  slope: Int,
  least_bend: Int,
  width: Width,
  pub readonly bits: List<u8>,
  pub readonly levels: ProofOnly<List<Int>>,
}
  claim @count == @levels.size
  claim @count < 1 or @level == @levels[0]
  claim @count < 2 or @slope == @levels[1] - @levels[0]
  claim every at in 0..@count - 2 {
    @least_bend + field_at(@bits, at * @width, @width) == bend_at(@levels, at)
  }

// Two bends differ by at most eight times the highest level.
type Width = Int where 0 <= it <= 18

pub fn Packed.of(samples: [F32], peak: F32) -> Packed {
  claim result.levels == wav.levels_of(samples, peak)

  levels = samples.map(sample => i32(wav.level_of(sample, peak)))
  bends =
    List.filled_by(max(levels.size - 2, 0), at => levels[at + 2] - 2 * levels[at + 1] + levels[at])

  (least_bend, most_bend) = (bends.min() else 0, bends.max() else 0)
  width: Width = u32(most_bend - least_bend).bit_width()

  // Each bend is written along with the bits before it in its first byte.
  var bits = List.filled(levels.size * width / 8 + 4, u8(0)), pending = u32(0)
  for index, bend in bends {
    invariant pending == field_at(bits, index * width / 8 * 8, index * width % 8)
    invariant every done in 0..index {
      field_at(bits, done * width, width) == bends[done] - least_bend
    }

    (at, used) = (index * width / 8, index * width % 8)
    spec (before, had) = (bits, pending)
    prove 0 <= bend - least_bend <= most_bend - least_bend < 1 << width
    pending |= u32(bend - least_bend) << used
    bits.store_le32(at, pending)
    pending >>= (used + width) / 8 * 8

    proof writes_a_field(before, bits, index * width, width, had, u32(bend - least_bend))
    prove every done in 0..index {
      field_at(bits, done * width, width) == field_at(before, done * width, width)
    } by {
      prove done * width + width <= index * width
      keeps_an_earlier_field(before, bits, index * width, done * width, width)
    }
  }

  level = levels.first() else 0
  slope = (levels.get(1) else level) - level
  Packed {
    count: levels.size,
    level,
    slope,
    least_bend,
    width,
    bits,
    levels: proof_only(wav.levels_of(samples, peak)),
  }
}

pub fn Packed.file_bytes(self) -> List<u8> {
  claim result == wav.bytes_of(@levels)

  var bytes = List.filled(@count * wav.bytes_per_sample, u8(0)), level = @level, slope = @slope
  for index in 0..@count {
    invariant bytes.size == 2 * @count
      and every at in 0..2 * index { bytes[at] == wav.bytes_of(@levels)[at] }
    invariant index >= @count or level == @levels[index]
    invariant index + 1 >= @count or slope == @levels[index + 1] - @levels[index]

    bytes.store_le16(index * wav.bytes_per_sample, u16.wrap(level))
    (at, used) = (index * @width / 8, index * @width % 8)
    level += slope
    slope += @least_bend + Int((@bits.load_le32(at) >> used) & ((u32(1) << @width) - 1))
  }

  bytes
}
