import math { tau }
import random
import ./grid { Cell, Mask }
import ./layout { Layout }
import ./mallet { Mallet }
import ./recorder
import ./tuning { Density, Meters, Tension, Tuning, sample_rate }
import ./wav

fn slack_drum(mask: Mask, strike: Cell, pickup: Cell) -> Drum {
  tuning = Tuning { size: 2.0, density: 0.26, tension: 100.0 }
  Drum(Layout { mask, strike, pickup }, tuning, 0.0, :hard)
}

// A mode that's missing, made up, out of tune or too loud would leave a difference.
test "all of a skin's tones add up to its sound" (
  size: Meters,
  density: Density,
  tension: Tension,
  mallet: Mallet,
  seed: u32,
) {
  var rng = random.new(seed)
  mask = Mask.of((x, y) => x <= 6 and y <= 4 and (y == 2 or rng.below(4) > 0))
  (strike, pickup) = (grid.cell_at(1 + rng.below(6), 2), grid.cell_at(1 + rng.below(6), 2))
  tuning = Tuning { size, density, tension }
  drum = Drum(Layout { mask, strike, pickup }, tuning, 0.0, mallet)
  tones = separate_tones(drum, 40)

  // Each mode's velocity has a crest when the mallet is halfway through its push.
  contact = mallet.contact.micros() * sample_rate / 1_000_000
  steps = F64(drum.steps_per_sample())

  // A recording is silent unless it lasts until the wave has come, which is from under 6 cells
  // away.
  crossing = 6.0 * size / 127.0 / (tension / density).sqrt() * F64(sample_rate)
  recording =
    recorder.record(drum, contact + 100 + crossing.to_int_clamped(0, sample_rate), :vector)
  samples = recording[..contact + 100]

  // The samples' rounding goes by their size, and by the mallet's force, which is 1.
  margin = 1e-4 * F64(wav.peak_of(samples)) + 2e-5
  for at in contact..samples.size {
    time = (F64(at) + 0.5 + 0.5 / steps - F64(contact) / 2.0) / F64(sample_rate)
    sum = tones.sum(tone => tone.amplitude * (tau * tone.hertz * time).cos())
    expect sum.is_near(F64(samples[at]), margin)
  }
}

test "tones under a millionth apart share their joint amplitude, through a chain too" {
  tones = [
    (1000.0, 1.0),
    (1000.0009, -3.0),
    (1000.0018, 0.5),
    (1000.0029, -7.0),
    (2000.0, 2.0),
  ].map(((hertz, amplitude)) => Tone { hertz, amplitude })
  expect joined(tones).map(tone => tone.amplitude) == [1.5, 1.5, 1.5, 7.0, 2.0]
}

test "the count doesn't change a level, though it cuts between tones that ring as one" {
  // Four rooms of 3 × 3 cells, far apart along a narrow passage.
  mask = Mask.of((x, y) => x < 115 and y <= 3 and (y == 2 or x % 24 >= 21))
  drum = slack_drum(mask, grid.cell_at(46, 2), grid.cell_at(46, 2))
  five = of(drum, 5)
  expect five.count(tone => tone.amplitude == five[0].amplitude) == 4

  count = each(1, 3, 4)
  tones = of(drum, count)
  expect tones == five[..count]
}

test "a tiny skin has only as many tones as cells, and none that's too high for the sound" {
  cell = grid.cell_at(1, 1)
  layout = Layout { mask: Mask.of((x, y) => x <= 3 and y == 1), strike: cell, pickup: cell }
  (size, count) = each((2.0, 3), (0.15, 1), (0.1, 0))
  drum = Drum(layout, Tuning { size, density: 0.26, tension: 2000.0 }, 0.0, :hard)
  expect of(drum, 8).size == count
}

test "a table rounds each field only as it's printed, and has no negative zero" {
  tones = [(13.749, -0.4), (27.504, 0.0), (452.8, -59.9), (453.0, -60.1)].map(
    ((hertz, level)) => Tone { hertz, amplitude: 3.0 * 10.0.pow(level / 20.0) }
  )
  expect table_of(tones).lines() == [
    "tone\tHz\tratio\tnote\tcents\tdB",
    "1\t13.75\t1.000\tA-1\t+0\t0",
    "2\t27.50\t2.000\tA0\t+0\t0",
    "3\t452.80\t32.933\tA4\t+50\t-60",
    "4\t453.00\t32.948\tA#4\t-50\t-",
  ]
}

expect table_of([Tone { hertz: 440.0, amplitude: 0.0 }]).ends_with("\tA4\t+0\t-\n")
