// Lists the lowest tones in an undamped drum's sound.
import ./drum { Drum }
import ./modes { Modes }
import ./tuning { pitch_limit }

pub type Count = Int where 1 <= it <= 40, "has to be from 1 to 40"

pub data Tone { hertz: F64, amplitude: F64 }

pub fn of(drum: Drum, count: Count) -> List<Tone> {
  joined(separate_tones(drum, count)).first_items(count).filter(tone => tone.hertz < pitch_limit)
}

fn ring_as_one(lower: F64, higher: F64) -> Bool { higher - lower < 1e-6 * lower }

// The first modes' own tones, in order, and those of any others that ring as one with the last.
fn separate_tones(drum: Drum, count: Count) -> List<Tone> {
  var modes = Modes.of(drum.layout.mask), tones = List<Tone>()
  while modes.next() is some(mode) {
    hertz = drum.tuning.hertz_of(mode.curvature)
    if tones.size >= count and not ring_as_one(tones[tones.size - 1].hertz, hertz) { break }
    tones.push(Tone { hertz, amplitude: drum.amplitude_of(mode) })

    // This usually saves finding a mode only to drop it.
    if tones.size >= count and not ring_as_one(hertz, drum.tuning.hertz_of(modes.floor())) { break }
  }

  tones.sorted_by(tone => tone.hertz)
}

// Gives each tone the joint amplitude of the run that it rings with.
fn joined(take tones: List<Tone>) -> List<Tone> {
  var start = 0
  for end in 1..=tones.size {
    if end < tones.size and ring_as_one(tones[end - 1].hertz, tones[end].hertz) { continue }

    joint = tones[start..end].sum(tone => tone.amplitude).abs()
    for at in start..end { tones[at].amplitude = joint }
    start = end
  }

  tones
}
