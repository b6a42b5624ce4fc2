// Says when a drum can't be heard, so that a recording can have zeros without simulating it.
import ./drum { Drum }
import ./engine { Simulation }
import ./grid
import ./tuning { sample_rate }
import ./wav

// A skin that can't move faster than this has died away, even if the pickup never heard it. It may
// not come to rest, since stopping a cell at `least_speed` can keep its neighbors trembling.
pub const least_top_speed = 1e-13

// Whether a recording is over before a wave could go straight from the mallet's edge to the pickup.
// On a grid, a faint trace runs ahead of the wave, and alone in a file it would be at full scale.
pub fn ends_before_the_wave(drum: Drum, sample_count: Size) -> Bool {
  cells = grid.distance(drum.layout.strike, drum.layout.pickup)
  meters = cells * drum.tuning.size / F64(grid.side - 1)
  speed = (drum.tuning.tension / drum.tuning.density).sqrt()
  speed * F64(sample_count) / F64(sample_rate) < meters - drum.mallet.radius
}

// The loudest sample of a sound so far, and the loudest of its latest batch.
pub data Peaks { overall: F32 = 0.0, latest: F32 = 0.0 }

pub fn Peaks.add(edit self, batch: [F32]) {
  @latest = wav.peak_of(batch)
  @overall = max(@overall, @latest)
}

// A damped drum has died away once no sample to come could show in the file. It's only worth
// looking at the whole skin after a batch that doesn't show. The mallet has to have left.
pub fn has_died_away(drum: Drum, simulation: Simulation, peaks: Peaks) -> Bool {
  faintest = max(wav.faintest_beside(peaks.overall), least_top_speed)
  drum.fading.damping() > 0.0
    and F64(peaks.latest) < faintest
    and simulation.plain_skin().top_speed(drum.step()) < faintest
}
