// Keeps a sound in little memory until it's written.
//
// A sample's level in the file depends on the loudest sample of all. But a drum is loudest soon
// after it's struck, so once it has clearly faded, the tape takes the peak so far to be final, and
// from then on keeps only packed levels. If a louder sample does come, the sound is played again.
import ./packed { Packed }
import ./wav

// A sound has clearly faded when it has stayed below half of its peak for this many samples.
const quiet_samples = 8192

pub type Tape { peak: F32 = 0.0, sample_count: Size = 0, state: State = :holding([], 0) }

type State =
  | holding(batches: List<List<F32>>, quiet_for: Size)
  | packed(List<Packed>)
  | spoiled  // The levels were scaled to the wrong peak, so they've been dropped.

// Records the samples that `play` passes on. It may be called twice, and has to pass the same ones.
pub fn Tape.of(play: fn(fn([F32])), quiet_enough: Size = quiet_samples) -> Tape {
  var tape = Tape {}
  play(batch => tape.add(batch, quiet_enough))
  if tape.state is :spoiled {
    tape = Tape { peak: tape.peak, state: :packed([]) }
    play(batch => tape.add(batch, quiet_enough))
  }

  tape
}

// Passes on the bytes of wav.encode, a piece at a time.
pub fn Tape.write<E>(self, add: fn([u8]) fails E) {
  add(wav.header_for(@sample_count))
  match @state {
    :holding(batches, _) => for batch in batches { add(Packed.of(batch, @peak).file_bytes()) }
    :packed(batches) => for batch in batches { add(batch.file_bytes()) }
    :spoiled => panic("a drum sounds the same each time that it's played")
  }
}

fn Tape.add(edit self, batch: [F32], quiet_enough: Size) {
  loudest = wav.peak_of(batch)
  if loudest > @peak and @state is :packed(_) { @state = :spoiled }
  @peak = max(@peak, loudest)
  @sample_count += batch.size

  peak = @peak
  match edit @state {
    :holding(batches, quiet_for) => {
      batches.push(copy batch)
      quiet_for = if loudest < peak / 2.0 { quiet_for + batch.size } else { 0 }
      if quiet_for >= quiet_enough { @state = :packed(batches.map(held => Packed.of(held, peak))) }
    }
    :packed(batches) => batches.push(Packed.of(batch, peak))
    :spoiled => {}
  }
}
