// Says what a recording holds: the score's samples, or zeros in the batches that can't be heard.
part of recorder

pub spec fn sound_of(drum: Drum, sample_count: Size) -> [F32] {
  range_list(0, sample_count).map(at => recorded(drum, at, sample_count))
}

spec fn recorded(drum: Drum, at: Int, sample_count: Size) -> F32 {
  opaque

  is_silent = silence.ends_before_the_wave(drum, sample_count)
    or has_died_after(drum.score(), at / samples_per_batch)
  if is_silent { 0.0 } else { drum.score().sample(at) }
}

spec fn batch_of(score: Score, index: Int) -> [F32] {
  range_list(0, samples_per_batch).map(at => score.sample(index * samples_per_batch + at))
}

spec fn peak_after(score: Score, batches: Int) -> F32 {
  if batches <= 0 { return 0.0 }
  max(peak_after(score, batches - 1), wav.loudest(0.0, batch_of(score, batches - 1)))
}

spec fn has_died_after(score: Score, batches: Int) -> Bool {
  if batches <= 0 { return false }

  faintest = max(wav.faintest_beside(peak_after(score, batches)), silence.least_top_speed)
  skin = score.skin_after(batches * samples_per_batch * score.steps_per_sample)
  has_died_after(score, batches - 1)
    or (score.is_damped
      and F64(wav.loudest(0.0, batch_of(score, batches - 1))) < faintest
      and skin.top_speed(score.step) < faintest)
}

// Whether this is the right stage for the batch that starts at the sample `start`.
spec fn Stage.is_ready_for(self, drum: Drum, start: Int, sample_count: Size) -> Bool {
  batches = start / samples_per_batch
  start % samples_per_batch == 0 and match self {
    :too_short => silence.ends_before_the_wave(drum, sample_count)
    :died_away => has_died_after(drum.score(), batches)
    :ringing(simulation, peaks) => not silence.ends_before_the_wave(drum, sample_count)
      and not has_died_after(drum.score(), batches)
      and drum.is_simulated_up_to(simulation, start)
      and identical(peaks.overall, peak_after(drum.score(), batches))
  }
}
