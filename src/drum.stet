// Strikes a drum with a mallet, and records the skin's velocity at the pickup.
part proofs/drum

import ./engine { Engine, Simulation, pressed }
import ./grid { Cell }
import ./layout { Layout }
import ./mallet { Mallet, force_at }
import ./modes
import ./skin { Skin }
import ./tape { Tape }
import ./tuning { Step, StepsPerSample, Tuning, sample_rate }
import ./wav

pub type Drum {
  pub readonly layout: Layout,
  pub readonly tuning: Tuning,
  pub readonly mallet: Mallet,
}

// Fits the tuning's damping to the skin.
pub fn Drum.new(layout: Layout, tuning: Tuning, mallet: Mallet) -> Drum {
  narrow_curvature = if tuning.damping > 0.0 { modes.narrow_curvature(layout.mask) } else { none }
  Drum { layout, tuning: Tuning { ..tuning, narrow_curvature }, mallet }
}

// The mallet has left by the end of the first batch.
const samples_per_batch = 4096

// A skin that can't move faster than this has died away, even if the pickup never heard it. It may
// not come to rest, since stopping a cell at `least_speed` can keep its neighbors trembling.
const least_top_speed = 1e-13

// A drum as it's being recorded, with its loudest sample so far. Once there's nothing more to hear,
// it has no simulation.
type Performance { simulation: Simulation?, peak: F32 = 0.0 }

pub fn Drum.record(self, sample_count: Size, engine: Engine) -> List<F32> {
  claim result.size == sample_count
  claim identical(result, @sound(sample_count))

  var performance = @begin(engine, sample_count), samples = List<F32>()
  while samples.size < sample_count {
    invariant samples.size == sample_count
      or (samples.size < sample_count and @has_performed(performance, samples.size, sample_count))
    invariant every at in 0..samples.size { identical(samples[at], @recorded(at, sample_count)) }

    samples.append(@next_batch(edit performance, samples.size, sample_count))
  }

  samples
}

pub proof fn engines_give_the_same_samples(drum: Drum, sample_count: Size) {
  claim if drum.record(sample_count, :vector) returns fast
      and drum.record(sample_count, :plain) returns plain {
    identical(fast, plain)
  }
}

// Records the same samples in much less memory.
pub fn Drum.record_on_tape(self, sample_count: Size, engine: Engine) -> Tape {
  claim result.sample_count == sample_count
  claim result.is_finished() and identical(result.samples, @sound(sample_count))

  first = @play_onto(Tape.blank(), sample_count, engine)
  if not first.is_spoiled() { return first }

  second = @play_onto(first.rewound(), sample_count, engine)
  proof tape.second_take_is_finished(second)
  second
}

fn Drum.play_onto(self, take blank: Tape, sample_count: Size, engine: Engine) -> Tape {
  proved require blank.samples.size == 0
  claim identical(result.samples, @sound(sample_count))
    and identical(result.first_peak, blank.first_peak)

  var performance = @begin(engine, sample_count), recording = blank
  while recording.sample_count < sample_count {
    invariant recording.sample_count == sample_count
      or (recording.sample_count < sample_count
        and @has_performed(performance, recording.sample_count, sample_count))
    invariant every at in 0..recording.sample_count {
      identical(recording.samples[at], @recorded(at, sample_count))
    }

    recording.add(@next_batch(edit performance, recording.sample_count, sample_count))
  }

  recording
}

// The two ways that main writes a sound.
pub proof fn tape_has_the_plain_file(drum: Drum, sample_count: Size) {
  claim if drum.record_on_tape(sample_count, :vector) returns recording
      and recording.file() returns file
      and drum.record(sample_count, :plain) returns samples
      and sample_count <= wav.max_samples
      and wav.encode(samples) returns plain_file {
    file == plain_file
  }
}

fn Drum.begin(self, engine: Engine, sample_count: Size) -> Performance {
  claim @has_performed(result, 0, sample_count)

  if @ends_before_the_wave(sample_count) { return Performance { simulation: none } }
  Performance { simulation: engine.at_rest(@layout.mask) }
}

// Whether a recording is over before a wave could go straight from the mallet's edge to the pickup.
// On a grid, a faint trace runs ahead of the wave, and alone in a file it would be at full scale.
fn Drum.ends_before_the_wave(self, sample_count: Size) -> Bool {
  apart = grid.distance(@layout.strike, @layout.pickup) * @tuning.size / F64(grid.side - 1)
  speed = (@tuning.tension / @tuning.density).sqrt()
  speed * F64(sample_count) / F64(sample_rate) < apart - @mallet.radius
}

fn Drum.next_batch(
  self,
  edit performance: Performance,
  done: Size,
  sample_count: Size,
) -> List<F32> {
  require done < sample_count
  claim result.size == min(samples_per_batch, sample_count - done)
  claim if @has_performed(old performance, done, sample_count) {
    every at in 0..result.size { identical(result[at], @recorded(done + at, sample_count)) }
  }

  claim if @has_performed(old performance, done, sample_count)
      and result.size == samples_per_batch {
    @has_performed(performance, done + samples_per_batch, sample_count)
  }

  count = min(samples_per_batch, sample_count - done)
  edit simulation = performance.simulation else return List.filled(count, F32(0))
  samples = @play_samples(edit simulation, done, count)

  // A damped drum has died away once no sample to come could show in the file. It's only worth
  // looking at the whole skin after a batch that doesn't show.
  batch_peak = wav.peak_of(samples)
  performance.peak = max(performance.peak, batch_peak)
  faintest = max(wav.faintest_beside(performance.peak), least_top_speed)
  if @tuning.damping > 0.0
      and F64(batch_peak) < faintest
      and simulation.plain_skin().top_speed(@tuning.step()) < faintest {
    performance.simulation = none
  }

  samples
}

fn Drum.play_samples(self, edit simulation: Simulation, done: Size, count: Size) -> List<F32> {
  claim result.size == count
  claim if (old simulation).rim_is_still() { simulation.rim_is_still() }
  claim if @has_played(old simulation, done) {
    @has_played(simulation, done + result.size)
      and every at in 0..result.size { identical(result[at], @score().sample(done + at)) }
  }

  spec (score, is_in_step) = (@score(), @has_played(simulation, done))
  steps_per_sample = @tuning.steps_per_sample()
  var heard = List.filled(count * steps_per_sample, F32(0))
  @play(edit simulation, done * steps_per_sample, edit heard)

  samples = List.filled_by(count, sample => {
    heard[sample * steps_per_sample..][..steps_per_sample].sum() / F32(steps_per_sample)
  })

  prove if is_in_step {
    every at in 0..count { identical(samples[at], score.sample(done + at)) }
  } by {
    prove every at in 0..count { identical(samples[at], score.sample(done + at)) } by {
      sample_is_in_batch(score, simulation.skin(), heard, done, count, at)
    }
  }

  samples
}

// Takes a step for each item of `heard`. While the mallet touches the skin, it pushes before each.
fn Drum.play(self, edit simulation: Simulation, steps_taken: Size, edit heard: [F32]) {
  spec score = @score()
  spec is_in_step = identical((old simulation).skin(), score.skin_after(steps_taken))
  claim if (old simulation).rim_is_still() { simulation.rim_is_still() }
  claim if is_in_step { score.has_run(simulation.skin(), heard, steps_taken) }

  step = @tuning.step()
  contact_steps = @contact_steps()
  pushes = (contact_steps - steps_taken).clamp(0, heard.size)
  patch = if pushes > 0 { @patch() } else { [] }
  for time in 0..pushes {
    invariant if is_in_step { score.has_run(simulation.skin(), heard[..time], steps_taken) }

    force = force_at(F64(steps_taken + time), F64(contact_steps))
    simulation.press(patch, force, step)
    simulation.run(step, @layout.pickup, edit heard[time..time + 1])
    proof mallet_presses(score, steps_taken + time)
  }

  proof if pushes < heard.size {
    rings_freely(score, steps_taken + pushes, heard.size - pushes)
  }

  simulation.run(step, @layout.pickup, edit heard[pushes..])
}

pub fn Drum.contact_steps(self) -> Int { @mallet.contact_steps(@tuning.steps_per_sample()) }

pub fn Drum.patch(self) -> List<(Cell, F64)> { @mallet.patch(@layout.strike, @tuning.size) }
