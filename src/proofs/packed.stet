// Shows that a field of bits reads back as it was written.
part of packed

spec fn bend_at(levels: [Int], at: Int) -> Int {
  require 0 <= at < levels.size - 2

  levels[at + 2] - 2 * levels[at + 1] + levels[at]
}

// The number in `width` bits, from the bit at `start`.
spec fn field_at(bits: [u8], start: Int, width: Int) -> Int {
  if start < 0 or not (0 <= width <= 18) { return 0 }
  field_of(
    word_of(
      byte_at(bits, start / 8),
      byte_at(bits, start / 8 + 1),
      byte_at(bits, start / 8 + 2),
      byte_at(bits, start / 8 + 3),
    ),
    start % 8,
    width,
  )
}

spec fn byte_at(bits: [u8], at: Int) -> u8 { bits.get(at) else 0 }

spec fn word_of(a: u8, b: u8, c: u8, d: u8) -> u32 {
  u32(a) + 256 * u32(b) + 65_536 * u32(c) + 16_777_216 * u32(d)
}

spec fn field_of(word: u32, skipped: Int, width: Int) -> u32 {
  require 0 <= skipped < 8, 0 <= width <= 18

  (word >> skipped) & u32((1 << width) - 1)
}

// Whether the bits before the one at `end` are the same.
spec fn agree_before(before: [u8], after: [u8], end: Int) -> Bool {
  (every at in 0..end / 8 { byte_at(after, at) == byte_at(before, at) })
    and field_at(after, end / 8 * 8, end % 8) == field_at(before, end / 8 * 8, end % 8)
}

proof fn writes_a_field(
  before: [u8],
  after: [u8],
  start: Int,
  width: Width,
  pending: u32,
  value: u32,
) {
  spec (at, used) = (start / 8, start % 8)
  spec end = start + width

  require start >= 0,
    at + 4 <= after.size,
    value < 1 << width,
    pending == field_at(before, at * 8, used)

  spec word = pending | (value <<% used)

  require after.load_le32(at) == word,
    every other in 0..at { byte_at(after, other) == byte_at(before, other) }

  claim field_at(after, start, width) == value and agree_before(before, after, start)
  claim word >> ((used + width) / 8 * 8) == field_at(after, end / 8 * 8, end % 8)

  (a, b, c, d) =
    (byte_at(after, at), byte_at(after, at + 1), byte_at(after, at + 2), byte_at(after, at + 3))
  word_has_both(pending, value, used, width)
  rest_is_in_a_byte(a, b, c, d, used + width)
  next = end / 8
  low_field_is_in_a_byte(
    byte_at(after, next),
    byte_at(after, next + 1),
    byte_at(after, next + 2),
    byte_at(after, next + 3),
    end % 8,
  )
}

proof fn word_has_both(pending: u32, value: u32, used: Int, width: Width) {
  require 0 <= used < 8, pending < 1 << used, value < 1 << width

  spec word = pending | (value <<% used)
  claim field_of(word, used, width) == value,
    field_of(word, 0, used) == pending,
    word >> (used + width) == 0 by bits
}

proof fn rest_is_in_a_byte(a: u8, b: u8, c: u8, d: u8, end: Int) {
  require 0 <= end <= 25, word_of(a, b, c, d) >> end == 0

  spec byte = if end < 8 { a } else if end < 16 { b } else if end < 24 { c } else { d }
  claim word_of(a, b, c, d) >> (end / 8 * 8) == field_of(u32(byte), 0, end % 8)
}

proof fn low_field_is_in_a_byte(a: u8, b: u8, c: u8, d: u8, width: Int) {
  require 0 <= width < 8
  claim field_of(word_of(a, b, c, d), 0, width) == field_of(u32(a), 0, width) by bits
}

proof fn keeps_an_earlier_field(before: [u8], after: [u8], end: Int, start: Int, width: Width) {
  require start >= 0, start + width <= end, agree_before(before, after, end)
  claim field_at(after, start, width) == field_at(before, start, width)

  (at, last) = (start / 8, end / 8)
  low_field_is_in_a_byte(
    byte_at(before, last),
    byte_at(before, last + 1),
    byte_at(before, last + 2),
    byte_at(before, last + 3),
    end % 8,
  )
  low_field_is_in_a_byte(
    byte_at(after, last),
    byte_at(after, last + 1),
    byte_at(after, last + 2),
    byte_at(after, last + 3),
    end % 8,
  )
  if last < at + 4 {
    same_low_bits(
      (
        byte_at(before, at),
        byte_at(before, at + 1),
        byte_at(before, at + 2),
        byte_at(before, at + 3),
      ),
      (byte_at(after, at), byte_at(after, at + 1), byte_at(after, at + 2), byte_at(after, at + 3)),
      last - at,
      end % 8,
      start % 8,
      width,
    )
  }
}

proof fn same_low_bits(
  x: (u8, u8, u8, u8),
  y: (u8, u8, u8, u8),
  whole: Int,
  more: Int,
  skipped: Int,
  width: Width,
) {
  require 0 <= whole < 4, 0 <= more < 8, 0 <= skipped < 8, skipped + width <= 8 * whole + more
  require whole < 1 or x.0 == y.0, whole < 2 or x.1 == y.1, whole < 3 or x.2 == y.2
  require whole != 0 or field_of(u32(x.0), 0, more) == field_of(u32(y.0), 0, more)
  require whole != 1 or field_of(u32(x.1), 0, more) == field_of(u32(y.1), 0, more)
  require whole != 2 or field_of(u32(x.2), 0, more) == field_of(u32(y.2), 0, more)
  require whole != 3 or field_of(u32(x.3), 0, more) == field_of(u32(y.3), 0, more)
  claim field_of(word_of(x.0, x.1, x.2, x.3), skipped, width)
    == field_of(word_of(y.0, y.1, y.2, y.3), skipped, width) by bits
}
