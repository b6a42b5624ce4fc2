import math
import random
import ./engine { Engine }
import ./grid { Mask }
import ./modes { Mode, Modes }
import ./recorder { record }
import ./tuning { sample_rate }

pub const usual = Tuning { size: 0.5, density: 0.26, tension: 2000.0 }

// This is narrow, and quick to simulate.
fn small_square() -> Mask { Mask.of((x, y) => x < 15 and y < 15) }

pub fn small_drum(tuning: Tuning, damping: Damping, mallet: Mallet) -> Drum {
  strike = grid.cell_at(5, 6)
  Drum(Layout { mask: small_square(), strike, pickup: strike }, tuning, damping, mallet)
}

pub fn peak(samples: [F32]) -> F32 {
  expect samples.all(sample => sample.is_finite())
  samples.map(sample => sample.abs()).max() else panic("there are no samples")
}

// The mean square of the changes from sample to sample, over that of the samples. Overtones raise
// it.
fn brightness(samples: [F32]) -> F32 {
  changes = List.filled_by(samples.size - 1, at => samples[at + 1] - samples[at])
  math.dot(changes, changes) / math.dot(samples, samples)
}

test "a softer mallet sounds duller" {
  [hard, medium, soft] = Mallet.all.map(mallet => {
    drum = small_drum(Tuning { ..usual, size: 1.0, tension: 500.0 }, 3.0, mallet)
    brightness(record(drum, 1000, :vector)[200..])
  }) else panic("there are three mallets")

  expect hard > medium > soft
}

test "no tuning makes a drum grow louder" (tuning: Tuning, damping: Damping) {
  samples = record(small_drum(tuning, damping, :hard), 1500, :vector)
  expect peak(samples) > 0.0
  expect peak(samples[750..]) <= 1.5 * peak(samples[..750])
}

test "at the most damping, a small drum falls by 1/e² within 20 ms, and then to silence" {
  samples = record(small_drum(usual, 100.0, :hard), 22_050, :vector)
  expect peak(samples[882..]) < peak(samples) * F32(-100.0 * 0.02).exp()
  expect peak(samples[20_000..]) == 0.0
}

test "an undamped drum keeps ringing" {
  samples = record(small_drum(usual, 0.0, :hard), 9000, :vector)
  expect (peak(samples[8000..]) / peak(samples[100..1100])).is_near(1.0, 0.1)
}

// How many times a second each of a skin's first modes falls by 1/e.
fn fading_rates(mask: Mask, tuning: Tuning, damping: Damping, count: Size = 1) -> List<F64> {
  corner = grid.cell_at(1, 1)
  drum = Drum(Layout { mask, strike: corner, pickup: corner }, tuning, damping, :hard)
  var all_modes = Modes.of(mask)
  List.filled_by(count, _ => fading_rate(drum, all_modes.next() else panic("it has enough cells")))
}

// Sets a skin swinging in one mode, and returns how many times a second that falls by 1/e.
fn fading_rate(drum: Drum, mode: Mode) -> F64 {
  step = drum.step()
  var simulation = Engine.vector.at_rest(drum.layout.mask)
  for cell, height in mode.shape { simulation.push(cell, F32(height), step) }

  // In a fading sine, x(t)² - x(t - lag) x(t + lag) goes as the energy does. It's clearest if the
  // lag is about a quarter of a swing.
  turn = (F64(step.coupling - step.friction) * mode.curvature).sqrt()
  lag = (1.5 / turn).to_int_clamped(1, 1000)
  var x = List<F64>()
  for steps in [1, lag, lag, 2000 - 2 * lag, lag, lag] {
    var heard = List.filled(steps, F32(0))
    simulation.run(step, drum.layout.pickup, edit heard)

    // Rounding stirs the other modes, so any one cell would be too noisy to show the least damping.
    x.push(math.dot(mode.shape, simulation.plain_skin().velocity.map(velocity => F64(velocity))))
  }

  (early, late) = (x[1] * x[1] - x[0] * x[2], x[4] * x[4] - x[3] * x[5])
  (early / late).ln() / 2.0 / 2000.0 * F64(sample_rate * drum.steps_per_sample())
}

// A square is broad from 51 cells up.
type Width = Int where 1 <= it <= 64

test "any skin's first tone fades at 0.9 to 1.5 times the rate asked" (
  tuning: Tuning,
  damping: Damping,
  width: Width,
  height: Width,
  holes: u32?,
) {
  if damping == 0.0 { return }

  var rng = random.new(holes else 0)
  mask =
    Mask.of((x, y) => x <= width and y <= height and (holes is none or y == 1 or rng.below(40) > 0))
  expect 0.9 <= fading_rates(mask, tuning, damping)[0] / damping <= 1.5
}

test "a first tone fades as asked where a step loses so little that rounding could matter" {
  mask = Mask.of((x, y) => x <= 39 and y <= 25)
  (tension, damping) = (each(8000.0, 20_000.0), each(0.1, 0.124, 0.129))
  tuning = Tuning { size: 0.1, density: 0.05, tension }
  expect 0.9 <= fading_rates(mask, tuning, damping)[0] / damping <= 1.5
}

test "a narrow skin's overtones still die sooner than its first tone" {
  rates = fading_rates(small_square(), usual, each(0.1, 3.0, 100.0), count: 2)
  expect rates[1] > 1.2 * rates[0]
}
