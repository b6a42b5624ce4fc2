// The state of a drum's skin, and the plain cell-by-cell way to advance it. The arithmetic here is
// the definition that fast.stet has to match, bit for bit.
import ./grid { Cell, Mask, cell_count, side }
import ./motion { Motion, least_speed }
import ./tuning { Step }

pub type Field = List<F32> where it.size == cell_count

// A cell's `pull` is stiffness * height + friction * velocity. Storing that in place of the height
// lets one Laplacian give both the tension's force and the friction's.
pub data Skin { mask: Mask, pull: Field, velocity: Field }

pub fn Skin.at_rest(mask: Mask) -> Skin {
  claim result.rim_is_still()
  claim identical(result, Skin.still(mask))

  Skin { mask, pull: List.filled(cell_count, F32(0)), velocity: List.filled(cell_count, F32(0)) }
}

// Whether the rim, and everything outside it, is level and at rest.
pub spec fn Skin.rim_is_still(self) -> Bool {
  every cell in 0..cell_count {
    @mask.is_skin[cell] or identical(@motion_at(cell), Motion.still())
  }
}

// Adds to a cell's velocity without moving it. The rim takes a push without giving way.
pub fn Skin.push(edit self, cell: Cell, speed: F32, step: Step) {
  claim @mask == old @mask
  claim if (old self).rim_is_still() { @rim_is_still() }
  claim identical(self, (old self).pushed(cell, speed, step))

  if not @mask.is_skin[cell] { return }
  @velocity[cell] += speed
  @pull[cell] += step.friction * speed
}

// Takes one step for each item of `heard`, and stores the pickup's velocity after that step there.
pub fn Skin.run(edit self, step: Step, pickup: Cell, edit heard: [F32]) {
  claim @mask == old @mask
  claim if (old self).rim_is_still() { @rim_is_still() }
  claim identical(self, (old self).stepped(step, heard.size))
  claim (old self).sounds_like(heard, step, pickup)

  for edit velocity in heard {
    @advance(step)
    velocity = @velocity[pickup]
  }
}

fn Skin.advance(edit self, step: Step) {
  claim @mask == old @mask
  claim if (old self).rim_is_still() { @rim_is_still() }
  claim identical(self, (old self).next(step))

  forces = List.filled_by(cell_count, cell => @force_on(cell))
  for cell in 0..cell_count {
    invariant every other in 0..cell_count {
      identical(
        @motion_at(other),
        if other < cell { (old self).next_at(other, step) } else { (old self).motion_at(other) },
      )
    }

    if not @mask.is_skin[cell] { continue }

    before = @velocity[cell]
    pushed = before.mul_add(step.retention, forces[cell])
    after = if pushed.abs() > least_speed { pushed } else { F32(0) }

    // The height grows by `after`, and the velocity by `after - before`.
    @pull[cell] = after.mul_add(step.coupling, before.mul_add(-step.friction, @pull[cell]))
    @velocity[cell] = after
  }
}

// The five-point Laplacian of the pull.
fn Skin.force_on(self, cell: Cell) -> F32 {
  if not @mask.is_skin[cell] { return 0.0 }

  neighbors = (@pull[cell - side] + @pull[cell + side]) + (@pull[cell - 1] + @pull[cell + 1])
  @pull[cell].mul_add(-4.0, neighbors)
}

// The squares of a skin's velocities never add up to more than this many times its energy.
//
// Call that sum S. `top_speed` adds up S and the energy of the stretch. What no step can raise is
// that total less S * (loss / 2 + k * load / 4), where k is the velocities' curvature. Since k is
// at most 8, that leaves at least S * (1 - loss / 2 - 2 * load). At the most damping and the most
// load, that's S * (1 - 0.0023 - 0.98), or S / 56.4. The rest of the way to 60 is for rounding.
const most_squares_per_energy = 60.0

// No cell will ever be faster than this, if the skin is left alone.
pub fn Skin.top_speed(self, step: Step) -> F64 {
  friction = F64(step.friction)
  stiffness = F64(step.coupling) - friction

  // The stiffness times each cell's height half a step ago.
  stretches = List.filled_by(cell_count, cell => {
    F64(@pull[cell]) - (friction + stiffness / 2.0) * F64(@velocity[cell])
  })

  var energy = 0.0
  for cell in side..cell_count {
    (across, down) =
      (stretches[cell] - stretches[cell - 1], stretches[cell] - stretches[cell - side])
    speed = F64(@velocity[cell])
    energy += speed * speed + (across * across + down * down) / stiffness
  }

  (most_squares_per_energy * energy).sqrt()
}

// The rest of this file says what becomes of a whole skin, for both engines' claims to use.

pub spec fn Skin.motion_at(self, cell: Cell) -> Motion {
  Motion { pull: @pull[cell], velocity: @velocity[cell] }
}

pub spec fn Skin.still(mask: Mask) -> Skin {
  zeros = range_list(0, cell_count).map(_ => F32(0))
  Skin { mask, pull: zeros, velocity: zeros }
}

pub spec fn Skin.pushed(self, cell: Cell, speed: F32, step: Step) -> Skin {
  if not @mask.is_skin[cell] { return self }

  Motion { pull, velocity } = @motion_at(cell).pushed(speed, step)
  Skin {
    mask: @mask,
    pull: @pull.with_item_at(cell, pull),
    velocity: @velocity.with_item_at(cell, velocity),
  }
}

pub spec fn Skin.next_at(self, cell: Cell, step: Step) -> Motion {
  if not @mask.is_skin[cell] { return @motion_at(cell) }

  neighbors = (@pull[cell - side] + @pull[cell + side]) + (@pull[cell - 1] + @pull[cell + 1])
  @motion_at(cell).next(neighbors, step)
}

pub spec fn Skin.next(self, step: Step) -> Skin {
  opaque

  claim result.mask == @mask
  claim every cell in 0..cell_count { identical(result.motion_at(cell), @next_at(cell, step)) }

  Skin {
    mask: @mask,
    pull: range_list(0, cell_count).map(cell => @next_at(cell, step).pull),
    velocity: range_list(0, cell_count).map(cell => @next_at(cell, step).velocity),
  }
}

pub spec fn Skin.stepped(self, step: Step, count: Int) -> Skin {
  claim result.mask == @mask
  claim if @rim_is_still() { result.rim_is_still() }

  if count <= 0 { self } else { @stepped(step, count - 1).next(step) }
}

// Whether `heard` has the pickup's velocity after each of the next steps.
pub spec fn Skin.sounds_like(self, heard: [F32], step: Step, pickup: Cell) -> Bool {
  every time in 0..heard.size {
    identical(heard[time], @stepped(step, time + 1).velocity[pickup])
  }
}
