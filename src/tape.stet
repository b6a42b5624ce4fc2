// Keeps a sound in little memory until it's written.
//
// A sample's level in the file depends on the loudest sample of all. But a drum is loudest soon
// after it's struck, so once it has clearly faded, the tape takes the peak so far to be final, and
// from then on keeps only packed levels. If a louder sample does come, the tape is spoiled, and the
// sound has to be played onto it again.
part proofs/tape

import ./packed { Packed }
import ./wav { levels_of, loudest }

// A sound has clearly faded when it has stayed below half of its peak for this many samples.
const quiet_samples = 8192

pub type Tape {
  peak: F32 = 0.0,
  pub readonly sample_count: Size = 0,
  state: State = :holding([], 0),
  pub readonly samples: ProofOnly<List<F32>> = proof_only([]),
  pub readonly first_peak: ProofOnly<F32> = proof_only(0.0),  // What `peak` started as.
}
  claim @sample_count == @samples.size
  claim is_peak(@first_peak) and identical(@peak, loudest(@first_peak, @samples))
  claim match @state {
    :holding(batches, _) => identical(joined(batches), @samples)
    :packed(batches) => levels_in(batches) == levels_of(@samples, @peak)
    :spoiled => not identical(@peak, @first_peak)
  }

type State =
  | holding(batches: List<List<F32>>, quiet_for: Size)
  | packed(List<Packed>)
  | spoiled  // The levels were scaled to the wrong peak, so they've been dropped.

pub fn Tape.blank() -> Tape {
  claim result.samples.size == 0 and identical(result.first_peak, F32(0))

  Tape {}
}

pub fn Tape.is_spoiled(self) -> Bool { @state is :spoiled }

// Returns an empty tape that knows this one's peak, so that the same sound can't spoil it.
pub fn Tape.rewound(self) -> Tape {
  claim result.samples.size == 0 and identical(result.first_peak, loudest(@first_peak, @samples))

  Tape { peak: @peak, state: :packed([]), first_peak: proof_only(@peak) }
}

// Whether the tape can be written, and scales its sound to that sound's own peak.
pub spec fn Tape.is_finished(self) -> Bool {
  not @is_spoiled() and identical(@peak, loudest(0.0, @samples))
}

pub proof fn second_take_is_finished(tape: Tape) {
  require identical(tape.first_peak, loudest(0.0, tape.samples))
  claim tape.is_finished()

  loudest_of_two(tape.first_peak, [], tape.samples)
}

pub fn Tape.add(edit self, batch: [F32], quiet_enough: Size = quiet_samples) {
  claim identical(@samples, old @samples + batch) and identical(@first_peak, old @first_peak)

  batch_peak = wav.peak_of(batch)
  peak = max(@peak, batch_peak)
  proof {
    loudest_of_two(@first_peak, @samples, batch)
    loudest_is_a_peak(@first_peak, @samples)
  }

  if peak.bits() != @peak.bits() and @state is :packed(_) { @state = :spoiled }
  @peak = peak
  @sample_count += batch.size
  @samples = proof_only(@samples + batch)

  match edit @state {
    :holding(batches, quiet_for) => {
      batches.push(copy batch)
      quiet_for = if batch_peak < peak / 2.0 { quiet_for + batch.size } else { 0 }
      if quiet_for >= quiet_enough { @state = :packed(pack(batches, peak)) }
    }
    :packed(batches) => batches.push(Packed.of(batch, peak))
    :spoiled => {}
  }
}

fn pack(batches: [List<F32>], peak: F32) -> List<Packed> {
  claim levels_in(result) == levels_of(joined(batches), peak)

  all = batches.map(batch => Packed.of(batch, peak))
  prove every count in 0..=all.size {
    levels_in(all[..count]) == levels_of(joined(batches[..count]), peak)
  }

  all
}

// Passes on the bytes of wav.encode, a piece at a time. `Tape.file` has the claim.
pub fn Tape.write<E>(self, add: fn([u8]) fails E) {
  for index in 0..@piece_count() { add(@piece(index)) }
}

// There's the header, and then a piece for each batch.
fn Tape.piece_count(self) -> Int {
  claim result > 0
    and @file_after(result)
      == wav.header_of(@sample_count) + wav.bytes_of(levels_of(@samples, @peak))

  match @state {
    :holding(batches, _) => 1 + batches.size
    :packed(batches) => 1 + batches.size
    :spoiled => panic("a drum sounds the same each time that it's played")
  }
}

fn Tape.piece(self, index: Size) -> List<u8> {
  claim @file_after(index) + result == @file_after(index + 1)

  if index == 0 { return wav.header_for(@sample_count) }
  proof next_piece_adds_its_levels(self, index - 1)
  match @state {
    :holding(batches, _) => Packed.of(batches[index - 1], @peak).file_bytes()
    :packed(batches) => batches[index - 1].file_bytes()
    :spoiled => []
  }
}

// All that `write` passes on.
pub fn Tape.file(self) -> List<u8> {
  claim result.size == 44 + 2 * @sample_count
  claim if @is_finished() { result == wav.file_of(@samples) }

  var file = List<u8>()
  spec var pieces = 0
  @write(bytes => {
    invariant file == @file_after(pieces)

    file.extend(bytes)
    spec pieces += 1
  })

  file
}
