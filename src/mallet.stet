// A mallet presses on a round patch, with a force that swells and dies away.
import math { pi }
import ./grid { Cell }
import ./tuning { Meters, StepsPerSample, sample_rate }

// A softer one is wider and stays longer, and so stirs fewer overtones. The radius is in meters.
pub table Mallet | radius: F64 | contact: Duration {
  hard           | 0.008       | 600us
  medium         | 0.015       | 1500us
  soft           | 0.03        | 4ms
}

// How long the mallet touches the skin. That's always a whole number of samples.
pub fn Mallet.contact_steps(self, steps_per_sample: StepsPerSample) -> Int {
  @contact.micros() * sample_rate / 1_000_000 * steps_per_sample
}

// The cells under the mallet, each with its share of the force at the center.
pub fn Mallet.patch(self, strike: Cell, size: Meters) -> List<(Cell, F64)> {
  radius = @radius / size * F64(grid.side - 1)
  var patch = List<(Cell, F64)>()
  for cell in 0..grid.cell_count {
    distance = grid.distance(strike, cell)
    if distance < radius { patch.push((cell, bump(distance / radius))) }
  }

  patch
}

// The mallet's force in the middle of a step.
pub fn force_at(time: F64, contact_steps: F64) -> F64 {
  bump(2.0 * (time + 0.5) / contact_steps - 1.0)
}

// A smooth hill, which is 1 at 0 and falls to 0 at -1 and 1.
fn bump(x: F64) -> F64 { 0.5 + 0.5 * (pi * x).cos() }
