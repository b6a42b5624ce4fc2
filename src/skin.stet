// The state of a drum's skin, and the plain cell-by-cell way to advance it. The arithmetic here is
// the definition that fast.stet has to match, bit for bit.
import ./grid { Cell, Mask, cell_count, side }
import ./tuning { Step }

// A cell that's slower than this stops, some 300 dB below the strike. Otherwise a fading drum would
// end up in subnormal floats, which are many times slower to compute with.
pub const least_speed: F32 = 1e-20

pub type Field = List<F32> where it.size == cell_count

// A cell's `pull` is stiffness * height + friction * velocity. Storing that in place of the height
// lets one Laplacian give both the tension's force and the friction's.
pub data Skin { mask: Mask, pull: Field, velocity: Field }

pub fn Skin.at_rest(mask: Mask) -> Skin {
  claim result.rim_is_still()

  Skin { mask, pull: List.filled(cell_count, F32(0)), velocity: List.filled(cell_count, F32(0)) }
}

// Whether the rim, and everything outside it, is level and at rest.
pub spec fn Skin.rim_is_still(self) -> Bool {
  every cell in 0..cell_count {
    @mask.is_skin[cell] or (@pull[cell] == 0.0 and @velocity[cell] == 0.0)
  }
}

// Adds to a cell's velocity without moving it. The rim takes a push without giving way.
pub fn Skin.push(edit self, cell: Cell, speed: F32, step: Step) {
  claim @mask == old @mask
  claim if (old self).rim_is_still() { @rim_is_still() }

  if not @mask.is_skin[cell] { return }
  @velocity[cell] += speed
  @pull[cell] += step.friction * speed
}

// Takes one step for each item of `heard`, and stores the pickup's velocity after that step there.
pub fn Skin.run(edit self, step: Step, pickup: Cell, edit heard: [F32]) {
  claim @mask == old @mask
  claim if (old self).rim_is_still() { @rim_is_still() }

  for edit velocity in heard {
    @advance(step)
    velocity = @velocity[pickup]
  }
}

fn Skin.advance(edit self, step: Step) {
  claim @mask == old @mask
  claim if (old self).rim_is_still() { @rim_is_still() }

  forces = List.filled_by(cell_count, cell => @force_on(cell))
  for cell in 0..cell_count {
    if not @mask.is_skin[cell] { continue }

    before = @velocity[cell]
    pushed = before.mul_add(step.retention, forces[cell])
    after = if pushed.abs() > least_speed { pushed } else { F32(0) }

    // The height grows by `after`, and the velocity by `after - before`.
    @pull[cell] = after.mul_add(step.coupling, before.mul_add(-step.friction, @pull[cell]))
    @velocity[cell] = after
  }
}

// The five-point Laplacian of the pull.
fn Skin.force_on(self, cell: Cell) -> F32 {
  if not @mask.is_skin[cell] { return 0.0 }

  neighbors = (@pull[cell - side] + @pull[cell + side]) + (@pull[cell - 1] + @pull[cell + 1])
  @pull[cell].mul_add(-4.0, neighbors)
}
