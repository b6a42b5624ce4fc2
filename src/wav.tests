import codec

fn levels_in(file: [u8]) -> List<Int> {
  List.filled_by((file.size - 44) / 2, at => Int(i16.wrap(file.load_le16(44 + 2 * at))))
}

// Python's wave module wrote these bytes for the same three samples.
expect codec.hex(encode([0.0, 0.5, -0.25]))
  == "524946462a00000057415645666d7420100000000100010044ac00008858010002001000"
    + "646174610600000000001472f6c6"

expect levels_in(encode([])) == []
expect levels_in(encode([0.0, 0.0])) == [0, 0]
expect levels_in(encode([1e-20, -2e-20])) == [14_602, -29_204]

test "a sample that's just under the faintest is written as zero, and one that's just over isn't" {
  peak = F32(each(1e-12, 1.0, 300.0))
  faintest = faintest_beside(peak)
  expect [0.999, -0.999, 1.001].map(times => level_of(F32(times * faintest), peak)) == [0, 0, 1]
}

type Sample = F32 where it.is_finite()

test "the loudest sample is 1 dB below full scale, and the rest keep their order" (
  samples: List<Sample>,
) {
  levels = levels_in(encode(samples.map(sample => F32(sample))))
  expected_peak = if samples.any(sample => sample != 0.0) { 29_204 } else { 0 }
  expect (levels.map(level => level.abs()).max() else 0) == expected_peak
  expect every a in 0..samples.size {
    every b in 0..samples.size { samples[a] > samples[b] or levels[a] <= levels[b] }
  }
}
