// Strikes a drum with a mallet, and records the skin's velocity at the pickup.
import math { pi }
import ./fast { Sheet }
import ./grid { Cell, Mask }
import ./layout { Layout }
import ./skin { Skin }
import ./tape { Tape }
import ./tuning { Step, Tuning, sample_rate }

// A mallet presses on a round patch, with a force that swells and dies away. A softer one is wider
// and stays longer, and so stirs fewer overtones. The radius is in meters.
pub table Mallet | radius: F64 | contact: Duration {
  hard           | 0.008       | 600us
  medium         | 0.015       | 1500us
  soft           | 0.03        | 4ms
}

// The two give the same samples.
pub type Engine = vector | plain

pub data Drum { layout: Layout, tuning: Tuning, mallet: Mallet }

// About this many steps are taken together.
const steps_per_batch = 4096

pub fn Drum.record(self, sample_count: Size, engine: Engine) -> List<F32> {
  claim result.size == sample_count

  var head = engine.head_at_rest(@layout.mask), samples = List<F32>()
  while samples.size < sample_count {
    samples.append(@next_batch(edit head, samples.size, sample_count))
  }

  samples
}

// Records the same samples in much less memory.
pub fn Drum.record_on_tape(self, sample_count: Size, engine: Engine) -> Tape {
  Tape.of(add => {
    var head = engine.head_at_rest(@layout.mask), done: Size = 0
    while done < sample_count {
      batch = @next_batch(edit head, done, sample_count)
      add(batch)
      done += batch.size
    }
  })
}

fn Drum.next_batch(self, edit head: Head, done: Size, sample_count: Size) -> List<F32> {
  require done < sample_count
  claim 0 < result.size <= sample_count - done
  claim if (old head).plain_rim_is_still() { head.plain_rim_is_still() }

  steps_per_sample = @tuning.steps_per_sample()
  count = min(steps_per_batch / steps_per_sample, sample_count - done)
  var heard = List.filled(count * steps_per_sample, F32(0))
  @play(edit head, done * steps_per_sample, edit heard)

  List.filled_by(count, sample => {
    heard[sample * steps_per_sample..][..steps_per_sample].sum() / F32(steps_per_sample)
  })
}

// Takes a step for each item of `heard`. While the mallet touches the skin, it pushes before each.
fn Drum.play(self, edit head: Head, steps_taken: Size, edit heard: [F32]) {
  claim if (old head).plain_rim_is_still() { head.plain_rim_is_still() }

  step = @tuning.step()
  contact_steps = @mallet.contact.micros() * sample_rate / 1_000_000 * @tuning.steps_per_sample()
  pushes = (contact_steps - steps_taken).clamp(0, heard.size)
  patch = if pushes > 0 { @patch() } else { [] }
  for time in 0..pushes {
    force = bump(2.0 * (F64(steps_taken + time) + 0.5) / F64(contact_steps) - 1.0)
    for (cell, share) in patch { head.push(cell, F32(force * share), step) }
    head.run(step, @layout.pickup, edit heard[time..time + 1])
  }

  head.run(step, @layout.pickup, edit heard[pushes..])
}

// The cells under the mallet, each with its share of the force at the center.
fn Drum.patch(self) -> List<(Cell, F64)> {
  radius = @mallet.radius / @tuning.size * F64(grid.side - 1)
  var patch = List<(Cell, F64)>()
  for cell in 0..grid.cell_count {
    across = F64(grid.column_of(cell) - grid.column_of(@layout.strike))
    down = F64(grid.row_of(cell) - grid.row_of(@layout.strike))
    distance = (across * across + down * down).sqrt()
    if distance < radius { patch.push((cell, bump(distance / radius))) }
  }

  patch
}

// A smooth hill, which is 1 at 0 and falls to 0 at -1 and 1.
fn bump(x: F64) -> F64 { 0.5 + 0.5 * (pi * x).cos() }

// The skin, in the form that an engine works on.
type Head = vector(Sheet) | plain(Skin)

fn Engine.head_at_rest(self, mask: Mask) -> Head {
  claim result.plain_rim_is_still()

  match self {
    :vector => :vector(Sheet.at_rest(mask))
    :plain => :plain(Skin.at_rest(mask))
  }
}

// A Sheet's rim is covered by its own claims.
spec fn Head.plain_rim_is_still(self) -> Bool {
  match self {
    :vector(_) => true
    :plain(skin) => skin.rim_is_still()
  }
}

fn Head.push(edit self, cell: Cell, speed: F32, step: Step) {
  claim if (old self).plain_rim_is_still() { @plain_rim_is_still() }

  match edit self {
    :vector(sheet) => sheet.push(cell, speed, step)
    :plain(skin) => skin.push(cell, speed, step)
  }
}

fn Head.run(edit self, step: Step, pickup: Cell, edit heard: [F32]) {
  claim if (old self).plain_rim_is_still() { @plain_rim_is_still() }

  match edit self {
    :vector(sheet) => sheet.run(step, pickup, edit heard)
    :plain(skin) => skin.run(step, pickup, edit heard)
  }
}
