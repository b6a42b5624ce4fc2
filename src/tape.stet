// Keeps a sound in little memory until it's written.
//
// A sample's level in the file depends on the loudest sample of all. But a drum is loudest soon
// after it's struck, so once it has clearly faded, the tape takes the peak so far to be final, and
// from then on keeps only packed levels. If a louder sample does come, the sound is played again.
import ./wav

// A sound has clearly faded when it has stayed below half of its peak for this many samples.
const quiet_samples = 8192

pub type Tape { peak: F32 = 0.0, sample_count: Size = 0, state: State = :holding([], 0) }

type State =
  | holding(batches: List<List<F32>>, quiet_for: Size)
  | packed(List<Packed>)
  | spoiled  // The levels were scaled to the wrong peak, so they've been dropped.

// Records the samples that `play` passes on. It may be called twice, and has to pass the same ones.
pub fn Tape.of(play: fn(fn([F32])), quiet_enough: Size = quiet_samples) -> Tape {
  var tape = Tape {}
  play(batch => tape.add(batch, quiet_enough))
  if tape.state is :spoiled {
    tape = Tape { peak: tape.peak, state: :packed([]) }
    play(batch => tape.add(batch, quiet_enough))
  }

  tape
}

// Passes on the bytes of wav.encode, a piece at a time.
pub fn Tape.write<E>(self, add: fn([u8]) fails E) {
  add(wav.header_for(@sample_count))
  match @state {
    :holding(batches, _) => for batch in batches { add(Packed.of(batch, @peak).file_bytes()) }
    :packed(batches) => for batch in batches { add(batch.file_bytes()) }
    :spoiled => panic("a drum sounds the same each time that it's played")
  }
}

fn Tape.add(edit self, batch: [F32], quiet_enough: Size) {
  loudest = wav.peak_of(batch)
  if loudest > @peak and @state is :packed(_) { @state = :spoiled }
  @peak = max(@peak, loudest)
  @sample_count += batch.size

  peak = @peak
  match edit @state {
    :holding(batches, quiet_for) => {
      batches.push(copy batch)
      quiet_for = if loudest < peak / 2.0 { quiet_for + batch.size } else { 0 }
      if quiet_for >= quiet_enough { @state = :packed(batches.map(held => Packed.of(held, peak))) }
    }
    :packed(batches) => batches.push(Packed.of(batch, peak))
    :spoiled => {}
  }
}

// Levels, as the change from each to the next. Less `least_change`, those fit in `width` bits.
data Packed { count: Size, first: Int, least_change: Int, width: Width, bits: List<u8> }

// A change is at most the distance between two levels, in either direction.
type Width = Int where 0 <= it <= 17

fn Packed.of(samples: [F32], peak: F32) -> Packed {
  levels = samples.map(sample => i32(wav.level_of(sample, peak)))
  changes = List.filled_by(max(levels.size - 1, 0), at => levels[at + 1] - levels[at])
  (least, most) = (changes.min() else 0, changes.max() else 0)
  width: Width = u32(most - least).bit_width()

  // Each change is written along with the bits before it in its first byte.
  var bits = List.filled(changes.size * width / 8 + 4, u8(0)), pending = u32(0)
  for index, change in changes {
    (at, used) = (index * width / 8, index * width % 8)
    pending |= u32(change - least) << used
    bits.store_le32(at, pending)
    pending >>= (used + width) / 8 * 8
  }

  Packed { count: levels.size, first: levels.first() else 0, least_change: least, width, bits }
}

fn Packed.file_bytes(self) -> List<u8> {
  var bytes = List.filled(@count * wav.bytes_per_sample, u8(0)), level = @first
  for index in 0..@count {
    bytes.store_le16(index * wav.bytes_per_sample, u16.wrap(level))
    (at, used) = (index * @width / 8, index * @width % 8)
    level += @least_change + Int((@bits.load_le32(at) >> used) & ((u32(1) << @width) - 1))
  }

  bytes
}
