// Lists the lowest tones in an undamped drum's sound.
import ./drum { Drum }
import ./mallet
import ./modes { Mode, Modes }
import ./note
import ./tuning { pitch_limit }

// In decibels, against the loudest tone that's listed.
const least_level = -60.0

pub type Count = Int where 1 <= it <= 40, "has to be from 1 to 40"

pub data Tone { hertz: F64, amplitude: F64 }

pub fn of(drum: Drum, count: Count) -> List<Tone> {
  require drum.fading is :undamped
  claim result.size <= count and every tone in result { tone.hertz < pitch_limit }

  joined(separate_tones(drum, count)).first_items(count).filter(tone => tone.hertz < pitch_limit)
}

fn ring_as_one(lower: F64, higher: F64) -> Bool { higher - lower < 1e-6 * lower }

// The first modes' own tones, in order, and those of any others that ring as one with the last.
fn separate_tones(drum: Drum, count: Count) -> List<Tone> {
  var modes = Modes.of(drum.layout.mask), tones = List<Tone>()
  while modes.next() is some(mode) {
    hertz = drum.tuning.hertz_of(mode.curvature)
    if tones.size >= count and not ring_as_one(tones[tones.size - 1].hertz, hertz) { break }
    tones.push(Tone { hertz, amplitude: amplitude_of(drum, mode) })

    // This usually saves finding a mode only to drop it.
    if tones.size >= count and not ring_as_one(hertz, drum.tuning.hertz_of(modes.floor())) { break }
  }

  tones.sorted_by(tone => tone.hertz)
}

// A mode's amplitude in an undamped drum's samples, once the mallet has left. It has a sign, so
// that the amplitudes of modes with one frequency can be added.
fn amplitude_of(drum: Drum, mode: Mode) -> F64 {
  turn = drum.tuning.turn_of(mode.curvature)

  // The force dies away just as it swelled, so the sines about its middle cancel.
  contact_steps = F64(drum.contact_steps())
  var impulse = 0.0
  for time in 0..drum.contact_steps() {
    from_middle = F64(time) + 0.5 - contact_steps / 2.0
    impulse += mallet.force_at(F64(time), contact_steps) * (turn * from_middle).cos()
  }

  // A push sets the velocity half a step before its crest, and a sample is the mean of its steps.
  crest = impulse / (turn / 2.0).cos()
  steps = F64(drum.steps_per_sample())
  sampled = crest * (steps * turn / 2.0).sin() / (steps * (turn / 2.0).sin())
  sampled * drum.patch().sum(((cell, share)) => share * mode.shape[cell])
    * mode.shape[drum.layout.pickup]
}

// Gives each tone the joint amplitude of the run that it rings with.
fn joined(take tones: List<Tone>) -> List<Tone> {
  var start = 0
  for end in 1..=tones.size {
    if end < tones.size and ring_as_one(tones[end - 1].hertz, tones[end].hertz) { continue }

    joint = tones[start..end].sum(tone => tone.amplitude).abs()
    for at in start..end { tones[at].amplitude = joint }
    start = end
  }

  tones
}

// A heading, and a line for each tone.
pub fn table_of(tones: [Tone]) -> Text {
  var text = "tone\tHz\tratio\tnote\tcents\tdB\n"
  loudest = tones.map(tone => tone.amplitude).max() else return text
  for index, tone in tones {
    (name, cents) = note.nearest_to(tone.hertz)
    fields = [
      "{index + 1}",
      tone.hertz.to_fixed(2),
      (tone.hertz / tones[0].hertz).to_fixed(3),
      name,
      signed(whole(cents)),
      level_of(tone.amplitude, loudest),
    ]

    text.add(fields.join("\t") + "\n")
  }

  text
}

fn level_of(amplitude: F64, loudest: F64) -> Text {
  if amplitude == 0.0 { return "-" }

  level = 20.0 * (amplitude / loudest).log10()
  if level < least_level { "-" } else { "{whole(level)}" }
}

fn whole(number: F64) -> Int {
  number.round().to_int() else panic("cents and levels are small")
}

fn signed(number: Int) -> Text {
  if number < 0 { "{number}" } else { "+{number}" }
}
