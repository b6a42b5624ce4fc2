// Says what a drum sounds like, one step at a time, with no engines.
part of drum

// All that a sound depends on.
pub spec data Score {
  layout: Layout,
  step: Step,
  steps_per_sample: StepsPerSample,
  contact_steps: Int,
  patch: List<(Cell, F64)>,
  is_damped: Bool,
}

pub spec fn Drum.score(self) -> Score {
  Score {
    layout: @layout,
    step: @step(),
    steps_per_sample: @steps_per_sample(),
    contact_steps: @contact_steps(),
    patch: @patch(),
    is_damped: @fading.damping() > 0.0,
  }
}

pub spec fn Score.skin_after(self, steps: Int) -> Skin {
  opaque

  if steps <= 0 { return Skin.still(@layout.mask) }

  before = @skin_after(steps - 1)
  if not (steps <= @contact_steps <= Int.max_value()) { return before.next(@step) }
  pressed(before, @patch, force_at(F64(steps - 1), F64(@contact_steps)), @step).next(@step)
}

spec fn Score.heard(self, time: Int) -> F32 { @skin_after(time + 1).velocity[@layout.pickup] }

spec fn Score.heard_in_sample(self, at: Int) -> [F32] {
  range_list(0, @steps_per_sample).map(time => @heard(at * @steps_per_sample + time))
}

pub spec fn Score.sample(self, at: Int) -> F32 {
  @heard_in_sample(at).sum() / F32(@steps_per_sample)
}

// Whether a skin and what was heard are right for a run that began after so many steps.
spec fn Score.has_run(self, skin: Skin, heard: [F32], steps_taken: Int) -> Bool {
  identical(skin, @skin_after(steps_taken + heard.size))
    and every time in 0..heard.size { identical(heard[time], @heard(steps_taken + time)) }
}

// Whether a simulation is as this drum is after so many samples.
pub spec fn Drum.is_simulated_up_to(self, simulation: Simulation, sample_count: Int) -> Bool {
  score = @score()
  simulation.rim_is_still()
    and identical(simulation.skin(), score.skin_after(sample_count * score.steps_per_sample))
}

proof fn rings_freely(score: Score, start: Int, most: Int) {
  require start >= 0, start >= score.contact_steps
  claim every count in 0..=most {
    identical(score.skin_after(start).stepped(score.step, count), score.skin_after(start + count))
  }
}

proof fn mallet_presses(score: Score, time: Int) {
  require 0 <= time < score.contact_steps <= Int.max_value()

  spec force = force_at(F64(time), F64(score.contact_steps))
  claim identical(
    score.skin_after(time + 1),
    pressed(score.skin_after(time), score.patch, force, score.step).stepped(score.step, 1),
  )
}

proof fn sample_is_in_batch(
  score: Score,
  skin: Skin,
  heard: [F32],
  done: Int,
  count: Int,
  at: Int,
) {
  spec steps = score.steps_per_sample

  require 1 <= steps <= tuning.max_steps_per_sample,
    0 <= at < count,
    heard.size == count * steps,
    score.has_run(skin, heard, done * steps)

  claim identical(heard[at * steps..][..steps].sum() / F32(steps), score.sample(done + at))
}
