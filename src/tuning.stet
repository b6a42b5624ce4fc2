// Turns a drum's size, density, tension and damping into the coefficients of one stable time step.
//
// The skin's height u follows the wave equation, with two kinds of loss:
//
//     u'' = c² ∇²u - 2σ u' + (2σ / κ²) ∇²u'
//
// c is the speed of a wave, and σ is the damping. The last term makes ripples that are shorter than
// 2π / κ die sooner than long ones, as they do on a real drum. A mode whose curvature is k fades at
// the rate σ (1 + k / κ²).
import math { tau }
import ./grid

pub const sample_rate = 44_100

// A sound can only hold the pitches under this, in hertz.
pub const pitch_limit = F64(sample_rate) / 2.0

// κ on a broad skin, in radians per cell. A ripple that fits across the drawing three times dies
// twice as fast as σ says.
const ripple_wavenumber = 3.0 * tau / F64(grid.side - 1)

// κ² is at least this many times the curvature of a skin's first mode. So the first tone fades at
// no more than σ (1 + 1/3), which is a third faster than σ says.
const first_mode_margin = 3.0

// A skin is broad if `ripple_wavenumber` leaves it that margin, as it does each built-in shape. On
// a narrow skin, κ grows to keep the margin.
pub const broad_curvature = ripple_wavenumber * ripple_wavenumber / first_mode_margin

// The most stiffness + 2 * friction that a step may have. The simulation blows up near 0.5.
pub const max_load = 0.49

// The smallest, lightest and tightest drum needs 27.
pub const max_steps_per_sample = 27

// The longer side of the drawing, in meters.
pub type Meters = F64 where 0.1 <= it <= 2.0, "has to be from 0.1 to 2 meters"

pub type Density = F64
  where 0.05 <= it <= 5.0, "has to be from 0.05 to 5 kilograms per square meter"

pub type Tension = F64
  where 100.0 <= it <= 20_000.0, "has to be from 100 to 20000 newtons per meter"

// σ, per second. Less than 0.1 could be rounded away in a step, and the drum would never fade.
pub type Damping = F64 where it == 0.0 or 0.1 <= it <= 100.0, "has to be 0, or from 0.1 to 100"

pub type StepsPerSample = Int where 1 <= it <= max_steps_per_sample

pub type Curvature = F64 where least_curvature <= it <= most_curvature

// The settings that give a skin its pitch.
pub data Tuning { size: Meters, density: Density, tension: Tension }

// A damping, fitted to the skin that it's for.
pub type Fading =
  | undamped
  | broad(Damping)  // The skin's first mode has no more than `broad_curvature`.
  | narrow(Damping, first_curvature: Curvature)  // It may have more, so it has been found.

pub fn Fading.damping(self) -> Damping {
  match self {
    :undamped => 0.0
    :broad(damping) | :narrow(damping, _) => damping
  }
}

// The range that the curvature of the skin's first mode is known to be in.
spec fn Fading.least_first_curvature(self) -> F64 {
  if self is :narrow(_, curvature) { curvature } else { least_curvature }
}

spec fn Fading.most_first_curvature(self) -> F64 {
  match self {
    :undamped => most_curvature
    :broad(_) => broad_curvature
    :narrow(_, curvature) => curvature
  }
}

// The coefficients of one time step, with lengths in cells and times in steps.
pub data Step {
  retention: F32,  // The share of its velocity that a cell keeps.
  friction: F32,   // How strongly a cell is dragged toward its neighbors' velocity.
  coupling: F32,   // The friction plus the stiffness, which is c².
} where friction.is_finite(), coupling.is_finite()

// The ripples that fit on any skin have curvatures (eigenvalues of the five-point Laplacian, with
// the sign dropped) between these: 8 sin²(π / 254) for the whole grid, and 8 for a checkerboard.
pub const least_curvature = 0.001
pub const most_curvature = 8.0

// A step multiplies each ripple's pull and velocity by a 2 × 2 matrix, as motion.stet proves. This
// is its determinant, which is the share of the ripple's energy that's left afterward.
pub spec fn energy_kept(step: Step, curvature: F64) -> F64 {
  F64(step.retention) - F64(step.friction) * curvature
}

pub spec fn matrix_trace(step: Step, curvature: F64) -> F64 {
  1.0 + F64(step.retention) - F64(step.coupling) * curvature
}

// Von Neumann's condition: by Jury's test, neither eigenvalue of that matrix lets a ripple grow.
spec fn is_stable(step: Step, curvature: F64) -> Bool {
  trace = matrix_trace(step, curvature)
  -1.0 < energy_kept(step, curvature) <= 1.0 and trace.abs() < 1.0 + energy_kept(step, curvature)
}

pub proof fn no_ripple_grows(tuning: Tuning, fading: Fading, curvature: F64) {
  require least_curvature <= curvature <= most_curvature
  claim is_stable(tuning.step(fading), curvature) by { cases fading }
}

pub proof fn every_damped_ripple_shrinks(tuning: Tuning, fading: Fading, curvature: F64) {
  require least_curvature <= curvature <= most_curvature, fading.damping() > 0.0
  claim energy_kept(tuning.step(fading), curvature) < 1.0
}

// Energy should fall at the rate 2σ or faster, and rounding the coefficients leaves 90% of that.
pub proof fn damping_survives_rounding(tuning: Tuning, fading: Fading, curvature: F64) {
  require fading.least_first_curvature() <= curvature <= most_curvature
  claim (1.0 - energy_kept(tuning.step(fading), curvature))
      * F64(sample_rate * tuning.steps_per_sample(fading))
    >= 0.9 * 2.0 * fading.damping()

  if fading.damping() > 0.0 {
    steps = tuning.steps_per_sample(fading)
    loss = fading.loss() / F64(steps)
    a_loss_survives_rounding(loss)

    // The friction makes up the rest, even for the longest ripple. There k / κ² is least, at
    // least_curvature / ripple_wavenumber², which is just over 0.0453.
    prove F64(tuning.step(fading).friction) * curvature >= 0.0453 * loss

    // Together they take 0.855 + 0.0453 of the loss, which is just over nine tenths.
    prove 1.0 - energy_kept(tuning.step(fading), curvature) >= 0.9002 * loss
    prove loss * F64(sample_rate * steps) >= 1.9999 * fading.damping()
  }
}

// Nor may the first tone fade much faster than that. The rest of the way to 1.5 is for the
// difference between a step's loss and its logarithm.
pub proof fn first_tone_lasts(tuning: Tuning, fading: Fading, curvature: F64) {
  require least_curvature <= curvature <= fading.most_first_curvature()
  claim (1.0 - energy_kept(tuning.step(fading), curvature))
      * F64(sample_rate * tuning.steps_per_sample(fading))
    <= 1.49 * 2.0 * fading.damping()

  if fading.damping() > 0.0 {
    steps = tuning.steps_per_sample(fading)
    loss = fading.loss() / F64(steps)
    a_loss_survives_rounding(loss)

    // The friction adds at most 1 / first_mode_margin to the loss, which may have rounded to 1.15.
    prove F64(tuning.step(fading).friction) * curvature <= 0.334 * loss
    prove 1.0 - energy_kept(tuning.step(fading), curvature) <= 1.485 * loss
    prove loss * F64(sample_rate * steps) <= 2.0001 * fading.damping()
  }
}

// F32s just under 1 are 6e-8 apart. The least loss rounds to three such gaps, so the worst case is
// three and a half that round to three or four.
proof fn a_loss_survives_rounding(loss: F64) {
  require 1.67e-7 <= loss <= 0.005
  claim 1.0 - F64(F32(1.0 - loss)) >= 0.855 * loss
  claim 1.0 - F64(F32(1.0 - loss)) <= 1.15 * loss

  // Each of these limits is just under a point where the loss rounds to one more gap.
  prove if loss <= 2.08e-7 { F32(1.0 - loss) >= F32(1.0 - 2.08e-7) }
  prove if loss <= 4.47e-7 { F32(1.0 - loss) >= F32(1.0 - 4.47e-7) }
}

// These three are for a step that lasts a whole sample.
fn Tuning.stiffness(self) -> F64 {
  cells_per_meter = F64(grid.side - 1) / @size
  @tension * cells_per_meter * cells_per_meter / (@density * F64(sample_rate * sample_rate))
}

fn Fading.loss(self) -> F64 { 2.0 * @damping() / F64(sample_rate) }

// This is 2σ / κ².
fn Fading.friction(self) -> F64 {
  broad_square = ripple_wavenumber * ripple_wavenumber
  match self {
    :undamped => 0.0
    :broad(_) => @loss() / broad_square
    :narrow(_, curvature) => @loss() / max(broad_square, first_mode_margin * curvature)
  }
}

fn Tuning.load(self, fading: Fading, steps: StepsPerSample) -> F64 {
  @stiffness() / F64(steps * steps) + 2.0 * fading.friction() / F64(steps)
}

// Returns the fewest steps that a sample can be cut into with the simulation still stable.
pub fn Tuning.steps_per_sample(self, fading: Fading) -> StepsPerSample {
  claim @load(fading, result) <= max_load

  for steps in 1..max_steps_per_sample {
    if @load(fading, steps) <= max_load { return steps }
  }

  max_steps_per_sample
}

pub fn Tuning.step(self, fading: Fading) -> Step {
  claim never panics
  claim 0.99 <= result.retention <= 1.0
  claim 0.0 <= result.friction <= 0.25 and 0.0 <= result.coupling <= 0.5

  steps = @steps_per_sample(fading)
  friction = fading.friction() / F64(steps)
  stiffness = @stiffness() / F64(steps * steps)
  prove 0.0 <= friction <= 1.0 and 0.0 <= stiffness <= 100.0
  Step {
    retention: F32(1.0 - fading.loss() / F64(steps)),
    friction: F32(friction),
    coupling: F32(friction + stiffness),
  }
}

// The angle that a mode turns through in one step, if the skin is undamped. Its matrix then has a
// determinant of 1, and a trace of twice this angle's cosine.
pub fn Tuning.turn_of(self, curvature: F64) -> F64 {
  2.0 * ((F64(@step(:undamped).coupling) * curvature).sqrt() / 2.0).asin()
}

pub fn Tuning.hertz_of(self, curvature: F64) -> F64 {
  @turn_of(curvature) / tau * F64(sample_rate * @steps_per_sample(:undamped))
}
