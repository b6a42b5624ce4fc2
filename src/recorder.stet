// Records a drum a batch at a time, as a list of samples or on a tape.
part proofs/recorder

import ./drum { Drum, Score }
import ./engine { Engine, Simulation }
import ./silence { Peaks }
import ./tape { Tape }
import ./wav

// The mallet has left by the end of the first batch.
const samples_per_batch = 4096

pub fn record(drum: Drum, sample_count: Size, engine: Engine) -> List<F32> {
  claim result.size == sample_count
  claim identical(result, sound_of(drum, sample_count))

  var stage = Stage.first(drum, engine, sample_count), samples = List<F32>()
  while samples.size < sample_count {
    invariant samples.size == sample_count
      or (samples.size < sample_count and stage.is_ready_for(drum, samples.size, sample_count))
    invariant every at in 0..samples.size {
      identical(samples[at], recorded(drum, at, sample_count))
    }

    samples.append(stage.next_batch(drum, samples.size, sample_count))
  }

  samples
}

pub proof fn engines_give_the_same_samples(drum: Drum, sample_count: Size) {
  claim if record(drum, sample_count, :vector) returns fast
      and record(drum, sample_count, :plain) returns plain {
    identical(fast, plain)
  }
}

// Records the same samples in much less memory.
pub fn record_on_tape(drum: Drum, sample_count: Size, engine: Engine) -> Tape {
  claim result.sample_count == sample_count
  claim result.is_finished() and identical(result.samples, sound_of(drum, sample_count))

  first = fill_tape(Tape.blank(), drum, sample_count, engine)
  if not first.is_spoiled() { return first }

  second = fill_tape(first.rewound(), drum, sample_count, engine)
  proof tape.second_take_is_finished(second)
  second
}

fn fill_tape(take blank: Tape, drum: Drum, sample_count: Size, engine: Engine) -> Tape {
  proved require blank.samples.size == 0
  claim identical(result.samples, sound_of(drum, sample_count))
    and identical(result.first_peak, blank.first_peak)

  var stage = Stage.first(drum, engine, sample_count), recording = blank
  while recording.sample_count < sample_count {
    invariant recording.sample_count == sample_count
      or (recording.sample_count < sample_count
        and stage.is_ready_for(drum, recording.sample_count, sample_count))
    invariant every at in 0..recording.sample_count {
      identical(recording.samples[at], recorded(drum, at, sample_count))
    }

    recording.add(stage.next_batch(drum, recording.sample_count, sample_count))
  }

  recording
}

// The two ways that main writes a sound.
pub proof fn tape_has_the_plain_file(drum: Drum, sample_count: Size) {
  claim if record_on_tape(drum, sample_count, :vector) returns recording
      and recording.file() returns file
      and record(drum, sample_count, :plain) returns samples
      and sample_count <= wav.max_samples
      and wav.encode(samples) returns plain_file {
    file == plain_file
  }
}

// Where a recording stands between two batches. Only a ringing drum is simulated.
type Stage =
  | too_short  // It ends before the wave could reach the pickup.
  | ringing(Simulation, Peaks)
  | died_away

fn Stage.first(drum: Drum, engine: Engine, sample_count: Size) -> Stage {
  claim result.is_ready_for(drum, 0, sample_count)

  if silence.ends_before_the_wave(drum, sample_count) { return :too_short }
  :ringing(engine.at_rest(drum.layout.mask), Peaks {})
}

// Returns the samples that follow the first `done`.
fn Stage.next_batch(edit self, drum: Drum, done: Size, sample_count: Size) -> List<F32> {
  require done < sample_count
  claim result.size == min(samples_per_batch, sample_count - done)
  claim if (old self).is_ready_for(drum, done, sample_count) {
    every at in 0..result.size {
      identical(result[at], recorded(drum, done + at, sample_count))
    }
  }

  claim if (old self).is_ready_for(drum, done, sample_count) and result.size == samples_per_batch {
    @is_ready_for(drum, done + samples_per_batch, sample_count)
  }

  count = min(samples_per_batch, sample_count - done)
  match edit self {
    :too_short | :died_away => List.filled(count, F32(0))
    :ringing(simulation, peaks) => {
      batch = drum.compute_samples(edit simulation, done, count)
      peaks.add(batch)
      if silence.has_died_away(drum, simulation, peaks) { self = :died_away }
      batch
    }
  }
}
