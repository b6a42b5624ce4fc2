import math
import random
import ./grid { Mask }
import ./modes { Mode, Modes }

// A small square of skin, which is quick to simulate.
fn small_drum(tuning: Tuning, mallet: Mallet) -> Drum {
  mask = Mask.of((x, y) => x < 15 and y < 15)
  strike = grid.cell_at(5, 6)
  Drum(Layout { mask, strike, pickup: strike }, tuning, mallet)
}

fn peak(samples: [F32]) -> F32 {
  expect samples.all(sample => sample.is_finite())
  samples.map(sample => sample.abs()).max() else panic("there are no samples")
}

// The mean square of the changes from sample to sample, over that of the samples. Overtones raise
// it.
fn brightness(samples: [F32]) -> F32 {
  changes = List.filled_by(samples.size - 1, at => samples[at + 1] - samples[at])
  math.dot(changes, changes) / math.dot(samples, samples)
}

const usual = Tuning { size: 0.5, density: 0.26, tension: 2000.0, damping: 3.0 }

test "both engines record the same samples, at one step per sample and at two" {
  drum = small_drum(Tuning { ..usual, tension: each(2000.0, 5000.0) }, :hard)
  expect drum.record(100, :vector) == drum.record(100, :plain)
}

test "a shorter recording is the start of a longer one" {
  drum = small_drum(usual, :hard)
  count = each(0, 10, samples_per_batch + 1)
  expect drum.record(count, :vector) == drum.record(samples_per_batch + 20, :vector)[..count]
}

test "a tape has the same sound as a list of samples" {
  drum = small_drum(Tuning { ..usual, tension: 5000.0, damping: 30.0 }, :hard)
  file = drum.record_on_tape(samples_per_batch + 20, :vector).file()
  expect file == wav.encode(drum.record(samples_per_batch + 20, :vector))
}

test "a softer mallet sounds duller" {
  [hard, medium, soft] = Mallet.all.map(mallet => {
    brightness(
      small_drum(Tuning { ..usual, size: 1.0, tension: 500.0 }, mallet).record(1000, :vector)[200..]
    )
  }) else panic("there are three mallets")

  expect hard > medium > soft
}

test "no tuning makes a drum grow louder" (tuning: Tuning) {
  samples = small_drum(tuning, :hard).record(1500, :vector)
  expect peak(samples) > 0.0
  expect peak(samples[750..]) <= 1.5 * peak(samples[..750])
}

test "a damped drum fades at least as fast as its damping says, and then falls silent" {
  samples = small_drum(Tuning { ..usual, damping: 100.0 }, :hard).record(22_050, :vector)
  expect peak(samples[882..]) < peak(samples) * F32(-100.0 * 0.02).exp()
  expect peak(samples[20_000..]) == 0.0
}

test "an undamped drum keeps ringing" {
  samples = small_drum(Tuning { ..usual, damping: 0.0 }, :hard).record(9000, :vector)
  expect (peak(samples[8000..]) / peak(samples[100..1100])).is_near(1.0, 0.1)
}

// Sets a skin swinging in one mode, and returns how many times a second that falls by 1/e.
fn fading_of(drum: Drum, mode: Mode) -> F64 {
  step = drum.tuning.step()
  var simulation = Engine.vector.at_rest(drum.layout.mask)
  for cell, height in mode.shape { simulation.push(cell, F32(height), step) }

  // In a fading sine, x(t)² - x(t - lag) x(t + lag) goes as the energy does. It's clearest if the
  // lag is about a quarter of a swing.
  turn = (F64(step.coupling - step.friction) * mode.curvature).sqrt()
  lag = (1.5 / turn).to_int_clamped(1, 1000)
  var x = List<F64>()
  for steps in [1, lag, lag, 2000 - 2 * lag, lag, lag] {
    var heard = List.filled(steps, F32(0))
    simulation.run(step, drum.layout.pickup, edit heard)

    // Rounding stirs the other modes, so any one cell would be too noisy to show the least damping.
    x.push(math.dot(mode.shape, simulation.plain_skin().velocity.map(velocity => F64(velocity))))
  }

  (early, late) = (x[1] * x[1] - x[0] * x[2], x[4] * x[4] - x[3] * x[5])
  (early / late).ln() / 2.0 / 2000.0 * F64(sample_rate * drum.tuning.steps_per_sample())
}

// A square is broad from 51 cells up.
type Width = Int where 1 <= it <= 64

test "any skin's first tone fades at 0.9 to 1.5 times the rate asked" (
  tuning: Tuning,
  width: Width,
  height: Width,
  holes: u32?,
) {
  if tuning.damping == 0.0 { return }

  var rng = random.new(holes else 0)
  mask =
    Mask.of((x, y) => x <= width and y <= height and (holes is none or y == 1 or rng.below(40) > 0))
  corner = grid.cell_at(1, 1)
  drum = Drum(Layout { mask, strike: corner, pickup: corner }, tuning, :hard)
  var all_modes = Modes.of(mask)
  first = all_modes.next() else panic("the top row is skin")
  expect 0.9 <= fading_of(drum, first) / tuning.damping <= 1.5
}

type HeavyDamping = F64 where 60.0 <= it <= 100.0

// A neck leads from a room of 6 × 6 cells to a smaller one.
test "a drum that has died away stops, and has the file that it would have had anyway" (
  settings: Tuning,
  damping: HeavyDamping,
  mallet: Mallet,
  is_far: Bool,
) {
  mask = Mask.of((x, y) => y <= 6 and (x <= 6 or (x <= 10 and y == 3) or 10 < x <= 14))
  strike = grid.cell_at(3, 4)
  layout = Layout { mask, strike, pickup: if is_far { grid.cell_at(12, 3) } else { strike } }
  drum = Drum(layout, Tuning { ..settings, damping }, mallet)
  var performance = drum.begin(:vector, wav.max_samples), samples = List<F32>()
  while performance.simulation is not none {
    expect samples.size < sample_rate
    samples.append(drum.next_batch(edit performance, samples.size, wav.max_samples))
  }

  samples.append(drum.next_batch(edit performance, samples.size, wav.max_samples))
  var simulation = Engine.vector.at_rest(mask)
  expect wav.encode(samples) == wav.encode(drum.play_samples(edit simulation, 0, samples.size))
}

type Spot = Int where 1 <= it <= 30

test "a recording is silent if it ends a cell before the wave could come, and not a cell after" (
  tuning: Tuning,
  mallet: Mallet,
  strike: (Spot, Spot),
  pickup: (Spot, Spot),
) {
  layout = Layout {
    mask: Mask.of((x, y) => x <= 30 and y <= 30),
    strike: grid.cell_at(strike.0, strike.1),
    pickup: grid.cell_at(pickup.0, pickup.1),
  }

  drum = Drum(layout, tuning, mallet)
  cell_width = tuning.size / 127.0
  meters = F64(pickup.0 - strike.0).hypot(F64(pickup.1 - strike.1)) * cell_width - mallet.radius
  samples_per_meter = 44_100.0 / (tuning.tension / tuning.density).sqrt()
  early = ((meters - cell_width) * samples_per_meter).floor().to_int_clamped(0, 44_100)
  late = ((meters + cell_width) * samples_per_meter).ceil().to_int_clamped(1, 44_100)
  expect drum.record(early, each(Engine.all)) == List.filled(early, F32(0))
  expect drum.record_on_tape(early, :vector).file() == wav.encode(List.filled(early, F32(0)))
  expect peak(drum.record(late, :vector)) > 0.0
}

test "a first tone fades as asked where a step loses so little that rounding could matter" {
  mask = Mask.of((x, y) => x <= 39 and y <= 25)
  corner = grid.cell_at(1, 1)
  (tension, damping) = (each(8000.0, 20_000.0), each(0.1, 0.124, 0.129))
  tuning = Tuning { size: 0.1, density: 0.05, tension, damping }
  drum = Drum(Layout { mask, strike: corner, pickup: corner }, tuning, :hard)
  var all_modes = Modes.of(mask)
  first = all_modes.next() else panic("it has cells")
  expect 0.9 <= fading_of(drum, first) / damping <= 1.5
}

test "a narrow skin's overtones still die sooner than its first tone" {
  drum = small_drum(Tuning { ..usual, damping: each(0.1, 3.0, 100.0) }, :hard)
  var all_modes = Modes.of(drum.layout.mask)
  (some(first), some(second)) = (all_modes.next(), all_modes.next()) else panic("it has many cells")
  expect fading_of(drum, second) > 1.2 * fading_of(drum, first)
}
