// Lemmas about a sound that comes in batches.
part of tape

spec fn joined(batches: [List<F32>]) -> [F32] {
  last = batches.last() else return []
  joined(batches[..batches.size - 1]) + last
}

spec fn levels_in(batches: [Packed]) -> [Int] {
  last = batches.last() else return []
  levels_in(batches[..batches.size - 1]) + last.levels
}

// The levels in the first so many batches.
spec fn Tape.levels_before(self, end: Int) -> [Int] {
  require end >= 0

  match @state {
    :holding(batches, _) => levels_of(joined(batches[..min(end, batches.size)]), @peak)
    :packed(batches) => levels_in(batches[..min(end, batches.size)])
    :spoiled => []
  }
}

spec fn Tape.levels_at(self, at: Int) -> [Int] {
  require at >= 0

  match @state {
    :holding(batches, _) if at < batches.size => levels_of(batches[at], @peak)
    :packed(batches) if at < batches.size => batches[at].levels
    else => []
  }
}

spec fn Tape.file_after(self, pieces: Int) -> [u8] {
  opaque

  if pieces <= 0 { return [] }
  wav.header_of(@sample_count) + wav.bytes_of(@levels_before(pieces - 1))
}

proof fn next_piece_adds_its_levels(tape: Tape, at: Int) {
  require at >= 0
  claim tape.file_after(at + 2) == tape.file_after(at + 1) + wav.bytes_of(tape.levels_at(at))

  prove tape.levels_before(at + 1) == tape.levels_before(at) + tape.levels_at(at)
}

spec fn is_peak(value: F32) -> Bool { identical(value, F32(0)) or value > 0.0 or value.is_nan() }

proof fn loudest_is_a_peak(least: F32, samples: [F32]) {
  require is_peak(least)
  claim is_peak(loudest(least, samples))
    and identical(max(least, loudest(least, samples)), loudest(least, samples))

  if samples.size > 0 { loudest_is_a_peak(least, samples[..samples.size - 1]) }
}

proof fn loudest_of_two(least: F32, first: [F32], second: [F32]) {
  require is_peak(least)
  claim identical(loudest(least, first + second), max(loudest(least, first), loudest(0.0, second)))
  decreases second.size

  if second.last() is some(last) {
    rest = second[..second.size - 1]
    loudest_of_two(least, first, rest)
  }
}
