// Says what a drum sounds like, one step at a time, with no engines.
part of drum

// A recording of a drum's sound.
pub spec fn Drum.sound(self, sample_count: Size) -> [F32] {
  range_list(0, sample_count).map(at => @recorded(at, sample_count))
}

spec fn Drum.recorded(self, at: Int, sample_count: Size) -> F32 {
  opaque

  if @is_silent_after(at / samples_per_batch, sample_count) { 0.0 } else { @score().sample(at) }
}

spec fn Drum.is_silent_after(self, batches: Int, sample_count: Size) -> Bool {
  @ends_before_the_wave(sample_count) or @score().has_died_after(batches)
}

// All that a sound depends on.
spec data Score {
  layout: Layout,
  step: Step,
  steps_per_sample: StepsPerSample,
  contact_steps: Int,
  patch: List<(Cell, F64)>,
  is_damped: Bool,
}

spec fn Drum.score(self) -> Score {
  Score {
    layout: @layout,
    step: @tuning.step(),
    steps_per_sample: @tuning.steps_per_sample(),
    contact_steps: @contact_steps(),
    patch: @patch(),
    is_damped: @tuning.damping > 0.0,
  }
}

spec fn Score.skin_after(self, steps: Int) -> Skin {
  opaque

  if steps <= 0 { return Skin.still(@layout.mask) }

  before = @skin_after(steps - 1)
  if not (steps <= @contact_steps <= Int.max_value()) { return before.next(@step) }
  pressed(before, @patch, force_at(F64(steps - 1), F64(@contact_steps)), @step).next(@step)
}

spec fn Score.heard(self, time: Int) -> F32 { @skin_after(time + 1).velocity[@layout.pickup] }

spec fn Score.heard_in_sample(self, at: Int) -> [F32] {
  range_list(0, @steps_per_sample).map(time => @heard(at * @steps_per_sample + time))
}

spec fn Score.sample(self, at: Int) -> F32 { @heard_in_sample(at).sum() / F32(@steps_per_sample) }

spec fn Score.batch(self, index: Int) -> [F32] {
  range_list(0, samples_per_batch).map(at => @sample(index * samples_per_batch + at))
}

spec fn Score.peak_after(self, batches: Int) -> F32 {
  if batches <= 0 { return 0.0 }
  max(@peak_after(batches - 1), wav.loudest(0.0, @batch(batches - 1)))
}

spec fn Score.has_died_after(self, batches: Int) -> Bool {
  if batches <= 0 { return false }

  faintest = max(wav.faintest_beside(@peak_after(batches)), least_top_speed)
  @has_died_after(batches - 1)
    or (@is_damped
      and F64(wav.loudest(0.0, @batch(batches - 1))) < faintest
      and @skin_after(batches * samples_per_batch * @steps_per_sample).top_speed(@step) < faintest)
}

// Whether a skin and what was heard are right for a run that began after so many steps.
spec fn Score.has_run(self, skin: Skin, heard: [F32], steps_taken: Int) -> Bool {
  identical(skin, @skin_after(steps_taken + heard.size))
    and every time in 0..heard.size { identical(heard[time], @heard(steps_taken + time)) }
}

spec fn Drum.has_played(self, simulation: Simulation, sample_count: Int) -> Bool {
  score = @score()
  simulation.rim_is_still()
    and identical(simulation.skin(), score.skin_after(sample_count * score.steps_per_sample))
}

spec fn Drum.has_performed(self, performance: Performance, done: Int, sample_count: Size) -> Bool {
  batches = done / samples_per_batch
  done % samples_per_batch == 0 and match performance.simulation {
    some(simulation) => not @is_silent_after(batches, sample_count)
      and @has_played(simulation, done)
      and identical(performance.peak, @score().peak_after(batches))
    none => @is_silent_after(batches, sample_count)
  }
}

proof fn rings_freely(score: Score, start: Int, most: Int) {
  require start >= 0, start >= score.contact_steps
  claim every count in 0..=most {
    identical(score.skin_after(start).stepped(score.step, count), score.skin_after(start + count))
  }
}

proof fn mallet_presses(score: Score, time: Int) {
  require 0 <= time < score.contact_steps <= Int.max_value()

  spec force = force_at(F64(time), F64(score.contact_steps))
  claim identical(
    score.skin_after(time + 1),
    pressed(score.skin_after(time), score.patch, force, score.step).stepped(score.step, 1),
  )
}

proof fn sample_is_in_batch(
  score: Score,
  skin: Skin,
  heard: [F32],
  done: Int,
  count: Int,
  at: Int,
) {
  spec steps = score.steps_per_sample

  require 1 <= steps <= 27,
    0 <= at < count,
    heard.size == count * steps,
    score.has_run(skin, heard, done * steps)

  claim identical(heard[at * steps..][..steps].sum() / F32(steps), score.sample(done + at))
}
