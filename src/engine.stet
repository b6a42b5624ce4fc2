// Chooses between the two ways to advance a skin, so that no other module has to tell them apart.
import ./fast { Sheet }
import ./grid { Cell, Mask }
import ./skin { Skin }
import ./tuning { Step }

// The two give the same samples.
pub type Engine = vector | plain

// A moving skin, in the form that its engine works on.
pub type Simulation = vector(Sheet) | plain(Skin)

pub fn Engine.at_rest(self, mask: Mask) -> Simulation {
  claim result.rim_is_still()
  claim identical(result.skin(), Skin.still(mask))

  match self {
    :vector => :vector(Sheet.at_rest(mask))
    :plain => :plain(Skin.at_rest(mask))
  }
}

pub spec fn Simulation.skin(self) -> Skin {
  match self {
    :vector(sheet) => sheet.skin
    :plain(skin) => skin
  }
}

pub fn Simulation.plain_skin(self) -> Skin {
  claim identical(result, @skin())

  match self {
    :vector(sheet) => sheet.plain_skin()
    :plain(skin) => skin
  }
}

pub spec fn Simulation.rim_is_still(self) -> Bool {
  match self {
    :vector(sheet) => sheet.rim_is_still()
    :plain(skin) => skin.rim_is_still()
  }
}

pub spec fn pressed(skin: Skin, patch: [(Cell, F64)], force: F64, step: Step) -> Skin {
  (cell, share) = patch.last() else return skin
  pressed(skin, patch[..patch.size - 1], force, step).pushed(cell, F32(force * share), step)
}

// Pushes each cell of a patch with its share of a force.
pub fn Simulation.press(edit self, patch: [(Cell, F64)], force: F64, step: Step) {
  claim if (old self).rim_is_still() { @rim_is_still() }
  claim identical(@skin(), pressed((old self).skin(), patch, force, step))

  for (cell, share) in patch { @push(cell, F32(force * share), step) }
}

pub fn Simulation.push(edit self, cell: Cell, speed: F32, step: Step) {
  claim if (old self).rim_is_still() { @rim_is_still() }
  claim identical(@skin(), (old self).skin().pushed(cell, speed, step))

  match edit self {
    :vector(sheet) => sheet.push(cell, speed, step)
    :plain(skin) => skin.push(cell, speed, step)
  }
}

// Takes one step for each item of `heard`, and stores the pickup's velocity after that step there.
pub fn Simulation.run(edit self, step: Step, pickup: Cell, edit heard: [F32]) {
  claim if (old self).rim_is_still() { @rim_is_still() }
  claim identical(@skin(), (old self).skin().stepped(step, heard.size))
  claim (old self).skin().sounds_like(heard, step, pickup)

  match edit self {
    :vector(sheet) => sheet.run(step, pickup, edit heard)
    :plain(skin) => skin.run(step, pickup, edit heard)
  }
}
