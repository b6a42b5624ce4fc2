import ./drum { peak, small_drum, usual }
import ./grid { Mask }
import ./layout { Layout }
import ./mallet { Mallet }
import ./tuning { Damping, Tuning, sample_rate }

test "both engines record the same samples, at one step per sample and at two" {
  drum = small_drum(Tuning { ..usual, tension: each(2000.0, 5000.0) }, 3.0, :hard)
  expect record(drum, 100, :vector) == record(drum, 100, :plain)
}

test "a shorter recording is the start of a longer one" {
  drum = small_drum(usual, 3.0, :hard)
  count = each(0, 10, samples_per_batch + 1)
  expect record(drum, count, :vector) == record(drum, samples_per_batch + 20, :vector)[..count]
}

test "a tape has the same sound as a list of samples" {
  drum = small_drum(Tuning { ..usual, tension: 5000.0 }, 30.0, :hard)
  file = record_on_tape(drum, samples_per_batch + 20, :vector).file()
  expect file == wav.encode(record(drum, samples_per_batch + 20, :vector))
}

type HeavyDamping = F64 where 60.0 <= it <= 100.0

// A neck leads from a room of 6 × 6 cells to a smaller one.
test "a drum that has died away stops, and has the file that it would have had anyway" (
  tuning: Tuning,
  damping: HeavyDamping,
  mallet: Mallet,
  is_far: Bool,
) {
  mask = Mask.of((x, y) => y <= 6 and (x <= 6 or (x <= 10 and y == 3) or 10 < x <= 14))
  strike = grid.cell_at(3, 4)
  layout = Layout { mask, strike, pickup: if is_far { grid.cell_at(12, 3) } else { strike } }
  drum = Drum(layout, tuning, damping, mallet)
  var stage = Stage.first(drum, :vector, wav.max_samples), samples = List<F32>()
  while stage is not :died_away {
    expect samples.size < sample_rate
    samples.append(stage.next_batch(drum, samples.size, wav.max_samples))
  }

  samples.append(stage.next_batch(drum, samples.size, wav.max_samples))
  var simulation = Engine.vector.at_rest(mask)
  expect wav.encode(samples) == wav.encode(drum.compute_samples(edit simulation, 0, samples.size))
}

type Spot = Int where 1 <= it <= 30

test "a recording is silent if it ends a cell before the wave could come, and not a cell after" (
  tuning: Tuning,
  damping: Damping,
  mallet: Mallet,
  strike: (Spot, Spot),
  pickup: (Spot, Spot),
) {
  layout = Layout {
    mask: Mask.of((x, y) => x <= 30 and y <= 30),
    strike: grid.cell_at(strike.0, strike.1),
    pickup: grid.cell_at(pickup.0, pickup.1),
  }

  drum = Drum(layout, tuning, damping, mallet)
  cell_width = tuning.size / 127.0
  meters = F64(pickup.0 - strike.0).hypot(F64(pickup.1 - strike.1)) * cell_width - mallet.radius
  samples_per_meter = 44_100.0 / (tuning.tension / tuning.density).sqrt()
  early = ((meters - cell_width) * samples_per_meter).floor().to_int_clamped(0, 44_100)
  late = ((meters + cell_width) * samples_per_meter).ceil().to_int_clamped(1, 44_100)
  expect record(drum, early, each(Engine.all)) == List.filled(early, F32(0))
  expect record_on_tape(drum, early, :vector).file() == wav.encode(List.filled(early, F32(0)))
  expect peak(record(drum, late, :vector)) > 0.0
}
