// Strikes a drum with a mallet, and works out its sound, which is the skin's velocity at the
// pickup.
part proofs/drum

import ./engine { Simulation, pressed }
import ./grid { Cell, Mask }
import ./layout { Layout }
import ./mallet { Mallet, force_at }
import ./modes
import ./skin { Skin }
import ./tuning { Damping, Fading, Step, StepsPerSample, Tuning, broad_curvature }

pub type Drum {
  pub readonly layout: Layout,
  pub readonly tuning: Tuning,
  pub readonly fading: Fading,
  pub readonly mallet: Mallet,
}

pub fn Drum.new(layout: Layout, tuning: Tuning, damping: Damping, mallet: Mallet) -> Drum {
  claim result.fading.damping() == damping

  Drum { layout, tuning, fading: fit_damping(damping, layout.mask), mallet }
}

// Finding a broad skin's first mode would take as long as its whole sound, so this skips it.
fn fit_damping(damping: Damping, mask: Mask) -> Fading {
  if damping == 0.0 { return :undamped }
  if modes.first_curvature_at_most(mask) <= broad_curvature { return :broad(damping) }
  :narrow(damping, modes.first_curvature(mask))
}

pub fn Drum.step(self) -> Step { @tuning.step(@fading) }

pub fn Drum.steps_per_sample(self) -> StepsPerSample { @tuning.steps_per_sample(@fading) }

pub fn Drum.contact_steps(self) -> Int { @mallet.contact_steps(@steps_per_sample()) }

pub fn Drum.patch(self) -> List<(Cell, F64)> { @mallet.patch(@layout.strike, @tuning.size) }

// Returns the `count` samples that follow the first `done`. Each is the mean of its steps.
pub fn Drum.compute_samples(
  self,
  edit simulation: Simulation,
  done: Size,
  count: Size,
) -> List<F32> {
  claim result.size == count
  claim if (old simulation).rim_is_still() { simulation.rim_is_still() }
  claim if @is_simulated_up_to(old simulation, done) {
    @is_simulated_up_to(simulation, done + result.size)
      and every at in 0..result.size { identical(result[at], @score().sample(done + at)) }
  }

  spec (score, is_in_step) = (@score(), @is_simulated_up_to(simulation, done))
  steps_per_sample = @steps_per_sample()
  var heard = List.filled(count * steps_per_sample, F32(0))
  @take_steps(edit simulation, done * steps_per_sample, edit heard)

  samples = List.filled_by(count, sample => {
    heard[sample * steps_per_sample..][..steps_per_sample].sum() / F32(steps_per_sample)
  })

  prove if is_in_step {
    every at in 0..count { identical(samples[at], score.sample(done + at)) }
  } by {
    prove every at in 0..count { identical(samples[at], score.sample(done + at)) } by {
      sample_is_in_batch(score, simulation.skin(), heard, done, count, at)
    }
  }

  samples
}

// Takes a step for each item of `heard`. While the mallet touches the skin, it pushes before each.
fn Drum.take_steps(self, edit simulation: Simulation, steps_taken: Size, edit heard: [F32]) {
  spec score = @score()
  spec is_in_step = identical((old simulation).skin(), score.skin_after(steps_taken))
  claim if (old simulation).rim_is_still() { simulation.rim_is_still() }
  claim if is_in_step { score.has_run(simulation.skin(), heard, steps_taken) }

  step = @step()
  contact_steps = @contact_steps()
  pushes = (contact_steps - steps_taken).clamp(0, heard.size)
  patch = if pushes > 0 { @patch() } else { [] }
  for time in 0..pushes {
    invariant if is_in_step { score.has_run(simulation.skin(), heard[..time], steps_taken) }

    force = force_at(F64(steps_taken + time), F64(contact_steps))
    simulation.press(patch, force, step)
    simulation.run(step, @layout.pickup, edit heard[time..time + 1])
    proof mallet_presses(score, steps_taken + time)
  }

  proof if pushes < heard.size {
    rings_freely(score, steps_taken + pushes, heard.size - pushes)
  }

  simulation.run(step, @layout.pickup, edit heard[pushes..])
}
