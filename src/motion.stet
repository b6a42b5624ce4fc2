// Says what a step does to one cell. Both engines are proved to do just this, bit for bit.
// The lemmas at the end tie this arithmetic to the conditions for stability in tuning.stet.
import ./tuning { Fading, Step, Tuning, energy_kept, least_curvature, matrix_trace, most_curvature }

// A cell that's slower than this stops, some 300 dB below the strike. Otherwise a fading drum would
// end up in subnormal floats, which are many times slower to compute with.
pub const least_speed: F32 = 1e-20

pub spec data Motion { pull: F32, velocity: F32 }

pub spec fn Motion.still() -> Motion { Motion { pull: 0.0, velocity: 0.0 } }

// `neighbors` is the sum of the pulls of the four cells around this one.
pub spec fn Motion.next(self, neighbors: F32, step: Step) -> Motion {
  pushed = @velocity.mul_add(step.retention, @pull.mul_add(-4.0, neighbors))
  velocity = if pushed.abs() > least_speed { pushed } else { F32(0) }
  pull = velocity.mul_add(step.coupling, @velocity.mul_add(-step.friction, @pull))
  Motion { pull, velocity }
}

pub spec fn Motion.pushed(self, speed: F32, step: Step) -> Motion {
  Motion { pull: @pull + step.friction * speed, velocity: @velocity + speed }
}

// What a step makes of a ripple's pull or its velocity, as a share of each.
pub spec data Shares { of_pull: F64, of_velocity: F64 }

// Whether a value is those shares of a motion, apart from rounding and the stop at `least_speed`.
spec fn Shares.give(self, value: F32, motion: Motion) -> Bool {
  exact = @of_pull * F64(motion.pull) + @of_velocity * F64(motion.velocity)
  (F64(value) - exact).abs() <= 3e-6
}

// The two rows of a ripple's matrix.
spec fn pull_shares(step: Step, curvature: F64) -> Shares {
  Shares {
    of_pull: 1.0 - F64(step.coupling) * curvature,
    of_velocity: F64(step.coupling) * F64(step.retention) - F64(step.friction),
  }
}

spec fn velocity_shares(step: Step, curvature: F64) -> Shares {
  Shares { of_pull: -curvature, of_velocity: F64(step.retention) }
}

// In a ripple, the neighbors' pulls add up to (4 - curvature) times a cell's own, less the rounding
// of that sum. This is only about a ripple whose size is at most 1.
pub proof fn a_step_applies_the_matrix(
  tuning: Tuning,
  fading: Fading,
  curvature: F64,
  motion: Motion,
  neighbors: F32,
) {
  require least_curvature <= curvature <= most_curvature
  require motion.pull.abs() <= 1.0, motion.velocity.abs() <= 1.0, neighbors.abs() <= 4.0
  require (F64(neighbors) - (4.0 - curvature) * F64(motion.pull)).abs() <= 5e-7

  spec step = tuning.step(fading)
  spec next = motion.next(neighbors, step)
  claim velocity_shares(step, curvature).give(next.velocity, motion)
  claim pull_shares(step, curvature).give(next.pull, motion)

  pull_follows_the_matrix(step, curvature, motion, neighbors)
}

// This needs only the coefficients' ranges, and not how a tuning leads to them.
proof fn pull_follows_the_matrix(step: Step, curvature: F64, motion: Motion, neighbors: F32) {
  require 0.99 <= step.retention <= 1.0, 0.0 <= step.friction <= 0.25, 0.0 <= step.coupling <= 0.5
  require least_curvature <= curvature <= most_curvature
  require motion.pull.abs() <= 1.0, motion.velocity.abs() <= 1.0, neighbors.abs() <= 4.0
  require (F64(neighbors) - (4.0 - curvature) * F64(motion.pull)).abs() <= 5e-7
  claim pull_shares(step, curvature).give(motion.next(neighbors, step).pull, motion)
}

// The margin is only for the rounding in these claims.
pub proof fn the_matrix_is_the_stable_one(tuning: Tuning, fading: Fading, curvature: F64) {
  require least_curvature <= curvature <= most_curvature

  spec step = tuning.step(fading)
  spec top = pull_shares(step, curvature)
  spec bottom = velocity_shares(step, curvature)
  spec determinant = top.of_pull * bottom.of_velocity - top.of_velocity * bottom.of_pull
  claim (determinant - energy_kept(step, curvature)).abs() <= 1e-14
  claim (top.of_pull + bottom.of_velocity - matrix_trace(step, curvature)).abs() <= 1e-14
}
