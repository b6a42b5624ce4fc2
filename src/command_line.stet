// The command line. The comment beside each case and field is its line of --help.
import cli
import ./layout { Point }
import ./mallet { Mallet }
import ./note { Note }
import ./shapes { Shape }
import ./tones
import ./tuning { Damping, Density, Meters, Tension }

pub const usual_tension = 2000.0

// A polyester drumhead, about 0.19 mm thick.
const usual_density = 0.26

// Turns a drawn outline into the sound of a drum with that shape.
pub type Command =
  | play(drawing: cli.FileOrDash, Play)  // strike the drum in a drawing, and write its sound
  | tones(drawing: cli.FileOrDash, Tones)  // list the lowest tones of the drum in a drawing
  | shape(name: Shape)  // print a circle, square, triangle, star, kidney, heart or ring

pub data Play {
  out: cli.FileOrDash,  // the WAV file to write
  places: Places,
  pitch: Pitch,
  damping: Damping = 3.0,  // the sound falls by 1/e this many times a second: 0, or 0.1 to 100
  build: Build,
  seconds: Seconds = 2.0,  // how long to record
  preview: Preview,
  plain: Bool,  // use the slow cell-by-cell code, which gives the same sound
}

pub data Tones {
  places: Places,
  pitch: Pitch,
  build: Build,
  count: tones.Count = 8,  // how many tones to list
  preview: Preview,
}

// Both commands have the four groups of options below. They're apart so that --help can list each
// command's own options among them.

pub data Places {
  strike: Point?,  // where to strike, in percent across and down the drawing
  pickup: Point?,  // where to listen, if not at the strike point
}

pub data Pitch {
  tension: Tension?,  // in newtons per meter, from 100 to 20000 (2000 by default)
  note: Note?,  // choose the tension that gives this first tone, such as A2, F#3 or 110 (in Hz)
}

pub data Build {
  size: Meters = 0.5,  // the longer side of the whole drawing in meters, from 0.1 to 2
  density: Density = usual_density,  // the skin's kilograms per square meter, from 0.05 to 5
  mallet: Mallet = :medium,  // a softer one stirs fewer overtones
}

pub data Preview {
  show: Bool,  // sketch the skin, the strike (X) and the pickup (O) on standard error
}

// A WAV file holds about 13 and a half hours.
type Seconds = F64 where 0.001 <= it <= 48_000.0, "has to be from 0.001 to 48000"

Command is cli.Cli
Play is cli.Cli { out as "-o --out FILE" }
Tones is cli.Cli
Places is cli.Cli { strike as "--strike X,Y", pickup as "--pickup X,Y" }
Pitch is cli.Cli { note as "--note NOTE" }
Build is cli.Cli { mallet as "--mallet" }
Preview is cli.Cli

// Fails with a cli.Error if the command line is wrong.
pub fn read() -> Command {
  claim if succeeds and result.pitch() is some(pitch) {
    pitch.tension is none or pitch.note is none
  }

  command = cli.read<Command>("drum")

  // As a `where` on Pitch, this would be reported ahead of a wrong value in a later option.
  if command.pitch() is some(pitch) and pitch.tension is not none and pitch.note is not none {
    fail cli.invalid("drum", "give --note or --tension, but not both")
  }

  command
}

fn Command.pitch(self) -> Pitch? {
  match self {
    :play(_, play) => play.pitch
    :tones(_, listing) => listing.pitch
    :shape(_) => none
  }
}
