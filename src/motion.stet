// Says what a step does to one cell. Both engines are proved to do just this, bit for bit.
import ./tuning { Step }

// A cell that's slower than this stops, some 300 dB below the strike. Otherwise a fading drum would
// end up in subnormal floats, which are many times slower to compute with.
pub const least_speed: F32 = 1e-20

pub spec data Motion { pull: F32, velocity: F32 }

pub spec fn Motion.still() -> Motion { Motion { pull: 0.0, velocity: 0.0 } }

// `neighbors` is the sum of the pulls of the four cells around this one.
pub spec fn Motion.next(self, neighbors: F32, step: Step) -> Motion {
  pushed = @velocity.mul_add(step.retention, @pull.mul_add(-4.0, neighbors))
  velocity = if pushed.abs() > least_speed { pushed } else { F32(0) }
  pull = velocity.mul_add(step.coupling, @velocity.mul_add(-step.friction, @pull))
  Motion { pull, velocity }
}

pub spec fn Motion.pushed(self, speed: F32, step: Step) -> Motion {
  Motion { pull: @pull + step.friction * speed, velocity: @velocity + speed }
}
