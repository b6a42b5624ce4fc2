// Chooses the tension that brings a drum's first tone nearest to a note.
import ./grid { Mask }
import ./modes
import ./note { Note }
import ./tuning { Density, Meters, Tension, Tuning }

// The range of tensions, in tenths of a newton per meter.
const least_tenths = 1000
const most_tenths = 200_000

type Tenths = Int where least_tenths <= it <= most_tenths

// The first tone goes from `lowest` to `highest`, in hertz.
pub data OutOfRange { lowest: F64, highest: F64, is_too_low: Bool, size: Meters }

pub OutOfRange is Shown {
  fn text(self) -> Text {
    range = "{@lowest.to_fixed(2)} to {@highest.to_fixed(2)} Hz"
    (change, toward) = if @is_too_low { ("larger", F64.infinity()) } else { ("smaller", 0.0) }
    has_room = Meters.of(@size.nextafter(toward)) is not none
    caveat = if has_room { "" } else { ", but {@size} is the limit" }
    "--note is outside the first tone's range of {range}. A {change} --size would help{caveat}"
  }
}

pub fn tension_for(note: Note, mask: Mask, size: Meters, density: Density) -> Tension {
  nearest_tension(note.hertz, modes.first_curvature(mask), size, density)
}

// This tries every tension, since the pitch doesn't always rise with it. It drops a little wherever
// a sample takes one more step.
fn nearest_tension(hertz: F64, curvature: F64, size: Meters, density: Density) -> Tension {
  claim if succeeds {
    any tenths in least_tenths..=most_tenths { result == tension_of(tenths) }
  }

  // No other tension is nearer.
  claim if succeeds {
    every other in least_tenths..=most_tenths {
      not is_nearer(
        pitch_at(other, curvature, size, density),
        pitch_with(result, curvature, size, density),
        hertz,
      )
    }
  }

  // A note is only refused if no tension gets down to it, or none gets up to it.
  claim every below in least_tenths..=most_tenths {
    every above in least_tenths..=most_tenths {
      if pitch_at(below, curvature, size, density)
          <= hertz
          <= pitch_at(above, curvature, size, density) {
        succeeds
      }
    }
  }

  var lowest = pitch_at(least_tenths, curvature, size, density), highest = lowest
  var best = least_tenths, best_pitch = lowest
  for tenths in least_tenths..most_tenths + 1 {
    invariant identical(best_pitch, pitch_at(best, curvature, size, density))
    invariant every tried in least_tenths..tenths {
      not is_nearer(pitch_at(tried, curvature, size, density), best_pitch, hertz)
        and not (pitch_at(tried, curvature, size, density) < lowest)
        and not (pitch_at(tried, curvature, size, density) > highest)
    }

    pitch = pitch_at(tenths, curvature, size, density)
    if pitch < lowest { lowest = pitch }
    if pitch > highest { highest = pitch }
    if (pitch - hertz).abs() < (best_pitch - hertz).abs() { (best, best_pitch) = (tenths, pitch) }
  }

  if hertz < lowest or hertz > highest {
    fail OutOfRange { lowest, highest, is_too_low: hertz < lowest, size }
  }

  tension_of(best)
}

fn tension_of(tenths: Tenths) -> Tension { F64(tenths) / 10.0 }

fn pitch_at(tenths: Tenths, curvature: F64, size: Meters, density: Density) -> F64 {
  Tuning { size, density, tension: tension_of(tenths) }.hertz_of(curvature)
}

spec fn pitch_with(tension: Tension, curvature: F64, size: Meters, density: Density) -> F64 {
  Tuning { size, density, tension }.hertz_of(curvature)
}

spec fn is_nearer(pitch: F64, other: F64, hertz: F64) -> Bool {
  (pitch - hertz).abs() < (other - hertz).abs()
}
