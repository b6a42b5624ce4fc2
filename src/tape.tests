type Sample = F32 where it.is_finite()

// Checks the file against the plain encoder's, and returns how often the sound had to be played.
fn expect_same_as_plain(batches: [List<F32>], quiet_enough: Size) -> Int {
  var tape = Tape.blank()
  for batch in batches { tape.add(batch, quiet_enough) }
  is_spoiled = tape.is_spoiled()
  if is_spoiled {
    tape = tape.rewound()
    for batch in batches { tape.add(batch, quiet_enough) }
  }

  expect tape.file() == wav.encode(batches.flatten())
  if is_spoiled { 2 } else { 1 }
}

test "any sound gives the plain encoder's file" (batches: List<List<Sample>>, quiet_enough: u8) {
  _ = expect_same_as_plain(batches.map(batch => batch.map(sample => F32(sample))), quiet_enough % 8)
}

test "so does one whose bends have any width" (noise: List<i16>, halvings: u8) {
  scale = F32(0.5).powi(15 + halvings % 17)
  expect expect_same_as_plain([[1.0], [0.0], noise.map(n => F32(n) * scale)], 1) == 1
}

expect expect_same_as_plain([], 1) == 1
expect expect_same_as_plain([[1.0, -1.0, 1.0, -1.0, 0.3, 1.0, -1.0, 1.0, 0.0, -1.0]], 1) == 1

test "a sound is played again only if it outdoes its peak after it had faded" {
  expect expect_same_as_plain([[1.0], [0.1, 0.2], [-1.0]], 2) == 1
  expect expect_same_as_plain([[1.0], [0.1, 0.2], [-1.1], [3.0], [0.1]], 2) == 2
  expect expect_same_as_plain([[1.0], [0.1], [0.6], [0.1], [3.0]], 2) == 1
}

test "the silence before a wave reaches the pickup isn't taken for fading" {
  expect expect_same_as_plain([[0.0, 0.0], [0.0], [0.5]], 1) == 1
}

test "a sound that has faded takes a few bits for each sample" {
  hum = List.filled_by(1000, at => 0.001 * (F32(at) / 40.0).sin())
  expect Packed.of(hum, 1.0).bits.size < 300
  expect Packed.of(List.filled(1000, F32(0)), 1.0).bits.size == 4
}
