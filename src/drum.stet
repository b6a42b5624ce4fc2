// Strikes a drum with a mallet, and records the skin's velocity at the pickup.
part proofs/drum

import ./fast { Sheet }
import ./grid { Cell, Mask }
import ./layout { Layout }
import ./mallet { Mallet, force_at }
import ./modes
import ./skin { Skin }
import ./tape { Tape }
import ./tuning { Step, StepsPerSample, Tuning, sample_rate }
import ./wav

// The two give the same samples.
pub type Engine = vector | plain

pub type Drum {
  pub readonly layout: Layout,
  pub readonly tuning: Tuning,
  pub readonly mallet: Mallet,
}

// Fits the tuning's damping to the skin.
pub fn Drum.new(layout: Layout, tuning: Tuning, mallet: Mallet) -> Drum {
  narrow_curvature = if tuning.damping > 0.0 { modes.narrow_curvature(layout.mask) } else { none }
  Drum { layout, tuning: Tuning { ..tuning, narrow_curvature }, mallet }
}

// The mallet has left by the end of the first batch.
const samples_per_batch = 4096

// A skin that can't move faster than this has died away, even if the pickup never heard it. It may
// not come to rest, since stopping a cell at `least_speed` can keep its neighbors trembling.
const least_top_speed = 1e-13

// A drum as it's being recorded, with its loudest sample so far. Once there's nothing more to hear,
// it has no head.
type Performance { head: Head?, peak: F32 = 0.0 }

pub fn Drum.record(self, sample_count: Size, engine: Engine) -> List<F32> {
  claim result.size == sample_count
  claim identical(result, @sound(sample_count))

  var performance = @begin(engine, sample_count), samples = List<F32>()
  while samples.size < sample_count {
    invariant samples.size == sample_count
      or (samples.size < sample_count and @has_performed(performance, samples.size, sample_count))
    invariant every at in 0..samples.size { identical(samples[at], @recorded(at, sample_count)) }

    samples.append(@next_batch(edit performance, samples.size, sample_count))
  }

  samples
}

pub proof fn engines_give_the_same_samples(drum: Drum, sample_count: Size) {
  claim if drum.record(sample_count, :vector) returns fast
      and drum.record(sample_count, :plain) returns plain {
    identical(fast, plain)
  }
}

// Records the same samples in much less memory.
pub fn Drum.record_on_tape(self, sample_count: Size, engine: Engine) -> Tape {
  claim result.sample_count == sample_count
  claim result.is_finished() and identical(result.samples, @sound(sample_count))

  first = @play_onto(Tape.blank(), sample_count, engine)
  if not first.is_spoiled() { return first }

  second = @play_onto(first.rewound(), sample_count, engine)
  proof tape.second_take_is_finished(second)
  second
}

fn Drum.play_onto(self, take blank: Tape, sample_count: Size, engine: Engine) -> Tape {
  proved require blank.samples.size == 0
  claim identical(result.samples, @sound(sample_count))
    and identical(result.first_peak, blank.first_peak)

  var performance = @begin(engine, sample_count), recording = blank
  while recording.sample_count < sample_count {
    invariant recording.sample_count == sample_count
      or (recording.sample_count < sample_count
        and @has_performed(performance, recording.sample_count, sample_count))
    invariant every at in 0..recording.sample_count {
      identical(recording.samples[at], @recorded(at, sample_count))
    }

    recording.add(@next_batch(edit performance, recording.sample_count, sample_count))
  }

  recording
}

// The two ways that main writes a sound.
pub proof fn tape_has_the_plain_file(drum: Drum, sample_count: Size) {
  claim if drum.record_on_tape(sample_count, :vector) returns recording
      and recording.file() returns file
      and drum.record(sample_count, :plain) returns samples
      and sample_count <= wav.max_samples
      and wav.encode(samples) returns plain_file {
    file == plain_file
  }
}

fn Drum.begin(self, engine: Engine, sample_count: Size) -> Performance {
  claim @has_performed(result, 0, sample_count)

  if @ends_before_the_wave(sample_count) { return Performance { head: none } }
  Performance { head: engine.head_at_rest(@layout.mask) }
}

// Whether a recording is over before a wave could go straight from the mallet's edge to the pickup.
// On a grid, a faint trace runs ahead of the wave, and alone in a file it would be at full scale.
fn Drum.ends_before_the_wave(self, sample_count: Size) -> Bool {
  apart = grid.distance(@layout.strike, @layout.pickup) * @tuning.size / F64(grid.side - 1)
  speed = (@tuning.tension / @tuning.density).sqrt()
  speed * F64(sample_count) / F64(sample_rate) < apart - @mallet.radius
}

fn Drum.next_batch(
  self,
  edit performance: Performance,
  done: Size,
  sample_count: Size,
) -> List<F32> {
  require done < sample_count
  claim result.size == min(samples_per_batch, sample_count - done)
  claim if @has_performed(old performance, done, sample_count) {
    every at in 0..result.size { identical(result[at], @recorded(done + at, sample_count)) }
  }

  claim if @has_performed(old performance, done, sample_count)
      and result.size == samples_per_batch {
    @has_performed(performance, done + samples_per_batch, sample_count)
  }

  count = min(samples_per_batch, sample_count - done)
  edit head = performance.head else return List.filled(count, F32(0))
  samples = @play_samples(edit head, done, count)

  // A damped drum has died away once no sample to come could show in the file. It's only worth
  // looking at the whole skin after a batch that doesn't show.
  batch_peak = wav.peak_of(samples)
  performance.peak = max(performance.peak, batch_peak)
  faintest = max(wav.faintest_beside(performance.peak), least_top_speed)
  if @tuning.damping > 0.0
      and F64(batch_peak) < faintest
      and head.plain_skin().top_speed(@tuning.step()) < faintest {
    performance.head = none
  }

  samples
}

fn Drum.play_samples(self, edit head: Head, done: Size, count: Size) -> List<F32> {
  claim result.size == count
  claim if (old head).rim_is_still() { head.rim_is_still() }
  claim if @has_played(old head, done) {
    @has_played(head, done + result.size)
      and every at in 0..result.size { identical(result[at], @score().sample(done + at)) }
  }

  spec (score, is_in_step) = (@score(), @has_played(head, done))
  steps_per_sample = @tuning.steps_per_sample()
  var heard = List.filled(count * steps_per_sample, F32(0))
  @play(edit head, done * steps_per_sample, edit heard)

  samples = List.filled_by(count, sample => {
    heard[sample * steps_per_sample..][..steps_per_sample].sum() / F32(steps_per_sample)
  })

  prove if is_in_step {
    every at in 0..count { identical(samples[at], score.sample(done + at)) }
  } by {
    prove every at in 0..count { identical(samples[at], score.sample(done + at)) } by {
      sample_is_in_batch(score, head.skin(), heard, done, count, at)
    }
  }

  samples
}

// Takes a step for each item of `heard`. While the mallet touches the skin, it pushes before each.
fn Drum.play(self, edit head: Head, steps_taken: Size, edit heard: [F32]) {
  spec score = @score()
  spec is_in_step = identical((old head).skin(), score.skin_after(steps_taken))
  claim if (old head).rim_is_still() { head.rim_is_still() }
  claim if is_in_step { score.has_run(head.skin(), heard, steps_taken) }

  step = @tuning.step()
  contact_steps = @contact_steps()
  pushes = (contact_steps - steps_taken).clamp(0, heard.size)
  patch = if pushes > 0 { @patch() } else { [] }
  for time in 0..pushes {
    invariant if is_in_step { score.has_run(head.skin(), heard[..time], steps_taken) }

    force = force_at(F64(steps_taken + time), F64(contact_steps))
    head.press(patch, force, step)
    head.run(step, @layout.pickup, edit heard[time..time + 1])
    proof mallet_presses(score, steps_taken + time)
  }

  proof if pushes < heard.size {
    rings_freely(score, steps_taken + pushes, heard.size - pushes)
  }

  head.run(step, @layout.pickup, edit heard[pushes..])
}

pub fn Drum.contact_steps(self) -> Int { @mallet.contact_steps(@tuning.steps_per_sample()) }

pub fn Drum.patch(self) -> List<(Cell, F64)> { @mallet.patch(@layout.strike, @tuning.size) }

// The skin, in the form that an engine works on.
type Head = vector(Sheet) | plain(Skin)

fn Engine.head_at_rest(self, mask: Mask) -> Head {
  claim result.rim_is_still()
  claim identical(result.skin(), Skin.still(mask))

  match self {
    :vector => :vector(Sheet.at_rest(mask))
    :plain => :plain(Skin.at_rest(mask))
  }
}

spec fn Head.skin(self) -> Skin {
  match self {
    :vector(sheet) => sheet.skin
    :plain(skin) => skin
  }
}

fn Head.plain_skin(self) -> Skin {
  claim identical(result, @skin())

  match self {
    :vector(sheet) => sheet.plain_skin()
    :plain(skin) => skin
  }
}

spec fn Head.rim_is_still(self) -> Bool {
  match self {
    :vector(sheet) => sheet.rim_is_still()
    :plain(skin) => skin.rim_is_still()
  }
}

// Pushes each cell of a patch with its share of a force.
fn Head.press(edit self, patch: [(Cell, F64)], force: F64, step: Step) {
  claim if (old self).rim_is_still() { @rim_is_still() }
  claim identical(@skin(), pressed((old self).skin(), patch, force, step))

  for (cell, share) in patch { @push(cell, F32(force * share), step) }
}

fn Head.push(edit self, cell: Cell, speed: F32, step: Step) {
  claim if (old self).rim_is_still() { @rim_is_still() }
  claim identical(@skin(), (old self).skin().pushed(cell, speed, step))

  match edit self {
    :vector(sheet) => sheet.push(cell, speed, step)
    :plain(skin) => skin.push(cell, speed, step)
  }
}

fn Head.run(edit self, step: Step, pickup: Cell, edit heard: [F32]) {
  claim if (old self).rim_is_still() { @rim_is_still() }
  claim identical(@skin(), (old self).skin().stepped(step, heard.size))
  claim (old self).skin().sounds_like(heard, step, pickup)

  match edit self {
    :vector(sheet) => sheet.run(step, pickup, edit heard)
    :plain(skin) => skin.run(step, pickup, edit heard)
  }
}
