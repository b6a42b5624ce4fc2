// The drum command. Only this module reads or writes anything.
import cli
import io
import sockets
import system
import ./drawing
import ./drum { Drum }
import ./layout { Layout, Point }
import ./mallet { Mallet }
import ./note { Note }
import ./recorder
import ./shapes { Shape }
import ./sketch
import ./tones
import ./tuner
import ./tuning { Damping, Density, Meters, Tension, Tuning, sample_rate }
import ./wav

const usual_tension = 2000.0
const usual_size = 0.5

// A polyester drumhead, about 0.19 mm thick.
const usual_density = 0.26

const stray_marks_warning = "drum: some marks aren't part of this skin's rim, but they still count "
  + "toward --size. --show sketches the skin"

// Turns a drawn outline into the sound of a drum with that shape.
type Command =
  | play(drawing: cli.FileOrDash, Play)  // strike the drum in a drawing, and write its sound
  | tones(drawing: cli.FileOrDash, Tones)  // list the lowest tones of the drum in a drawing
  | shape(name: Shape)  // print a circle, square, triangle, star, kidney, heart or ring

data Play {
  out: cli.FileOrDash,  // the WAV file to write
  strike: Point?,  // where to strike, in percent across and down the drawing
  pickup: Point?,  // where to listen, if not at the strike point
  tension: Tension?,  // in newtons per meter, from 100 to 20000 (2000 by default)
  note: Note?,  // choose the tension that gives this first tone, such as A2, F#3 or 110 (in Hz)
  damping: Damping = 3.0,  // the sound falls by 1/e this many times a second: 0, or 0.1 to 100
  size: Meters = usual_size,  // the longer side of the whole drawing in meters, from 0.1 to 2
  density: Density = usual_density,  // the skin's kilograms per square meter, from 0.05 to 5
  mallet: Mallet = :medium,  // a softer one stirs fewer overtones
  seconds: Seconds = 2.0,  // how long to record
  show: Bool,  // sketch the skin, the strike (X) and the pickup (O) on standard error
  plain: Bool,  // use the slow cell-by-cell code, which gives the same sound
} where tension is none or note is none, "give --note or --tension, but not both"

data Tones {
  strike: Point?,  // where to strike, in percent across and down the drawing
  pickup: Point?,  // where to listen, if not at the strike point
  tension: Tension?,  // in newtons per meter, from 100 to 20000 (2000 by default)
  note: Note?,  // choose the tension that gives this first tone, such as A2, F#3 or 110 (in Hz)
  size: Meters = usual_size,  // the longer side of the whole drawing in meters, from 0.1 to 2
  density: Density = usual_density,  // the skin's kilograms per square meter, from 0.05 to 5
  mallet: Mallet = :medium,  // a softer one stirs fewer overtones
  count: tones.Count = 8,  // how many tones to list
  show: Bool,  // sketch the skin, the strike (X) and the pickup (O) on standard error
} where tension is none or note is none, "give --note or --tension, but not both"

// A WAV file holds about 13 and a half hours.
type Seconds = F64 where 0.001 <= it <= 48_000.0, "has to be from 0.001 to 48000"

Command is cli.Cli

Play is cli.Cli {
  out as "-o --out FILE",
  strike as "--strike X,Y",
  pickup as "--pickup X,Y",
  note as "--note NOTE",
  mallet as "--mallet"
}

Tones is cli.Cli {
  strike as "--strike X,Y", pickup as "--pickup X,Y", note as "--note NOTE", mallet as "--mallet"
}

table Exit    | code: u8 {
  bad_drawing | 1
  bad_request | 2
  output_lost | 3
}

type Failure { exit: Exit, message: Text }

// The sound is all that's ever saved, and only where `protect_output` has just allowed it.
claim never uses files except [files.read, save_sound]

claim before save_sound(_, _, _, out) {
  if out is some(path) { last protect_output(_, asked) returned _ and asked == path }
}

fn main() -> u8 {
  command = cli.read<Command>("drum") catch e { return cli.report(e) }
  run(command) catch failure {
    return io.report(failure.exit.code, "drum: {system.unquoted_line(failure.message)}")
  }

  0
}

fn run(command: Command) {
  match command {
    :play(input, options) => play(input.path(), options)
    :tones(input, options) => list_tones(input.path(), options)
    :shape(shape) => Console.print(shape.drawing().trim_end())
  }
}

fn play(input: Path?, options: Play) {
  // A note that's refused writes nothing.
  claim before save_sound(_, _, _, _) { choose_tension returned _ }

  source = read_source(input) catch e { fail Failure { exit: :bad_request, message: "{e}" } }
  out = options.out.path()
  if out is some(path) {
    protect_output(source.origin, path) catch io.Error(e) { fail cannot_write(e) }
  }

  placed = source.lay_out(options.strike, options.pickup, options.show)
  tension = choose_tension(options.tension, options.note, placed, options.size, options.density)
  if options.note is not none { io.print_error(tension_line(tension)) }

  drum = Drum(
    placed,
    Tuning { size: options.size, density: options.density, tension, damping: options.damping },
    options.mallet,
  )

  sample_count = (options.seconds * F64(sample_rate)).round().to_int() else panic("it's in range")
  save_sound(drum, sample_count, options.plain, out) catch io.Error(e) { fail cannot_write(e) }
}

fn list_tones(input: Path?, options: Tones) {
  claim never uses files except [files.read]

  source = read_source(input) catch e { fail Failure { exit: :bad_request, message: "{e}" } }
  placed = source.lay_out(options.strike, options.pickup, options.show)
  tension = choose_tension(options.tension, options.note, placed, options.size, options.density)
  drum = Drum(
    placed,
    Tuning { size: options.size, density: options.density, tension, damping: 0.0 },
    options.mallet,
  )

  listing = tones.table_of(tones.of(drum, options.count))
  io.with_stdout(add => add("{tension_line(tension)}\n{listing}")) catch e {
    fail Failure { exit: :output_lost, message: "couldn't print the tones: {e}" }
  }
}

fn choose_tension(
  given: Tension?,
  wanted: Note?,
  placed: Layout,
  size: Meters,
  density: Density,
) -> Tension {
  target = wanted else return given else usual_tension
  tuner.tension_for(target, placed.mask, size, density) catch e {
    fail Failure { exit: :bad_request, message: "{e}" }
  }
}

fn tension_line(tension: Tension) -> Text { "tension {tension.to_fixed(1)} N/m" }

fn cannot_write(cause: io.Error) -> Failure {
  Failure { exit: :output_lost, message: "couldn't write the sound: {cause}" }
}

// The sound is finished before the file is begun, so that until then Ctrl-C can just end the run.
fn save_sound(drum: Drum, sample_count: Size, is_plain: Bool, out: Path?) {
  if is_plain {
    file = wav.encode(recorder.record(drum, sample_count, :plain))
    write(out, add => add(file))
  } else {
    tape = recorder.record_on_tape(drum, sample_count, :vector)
    write(out, add => tape.write(add))
  }
}

// A signal cancels a save, which removes its unfinished file, and only then ends the run.
fn write(out: Path?, fill: fn(fn([u8]) fails io.Error) fails io.Error) {
  path = out else return io.save_or_print(none, fill)
  if is_stream(path) { return io.save_or_print(path, fill) }

  (_, received) = sockets.until_signal([:int, :term, :hup], 5s, () => {
    io.save_or_print(path, add => {
      fill(add)
      refuse_unless_replaceable(path)  // A long run leaves time for someone to make a file there.
    })
  })

  if received is some(signal) { Signals.exit_with_signal(signal) }
}

// A pipe or a terminal has nothing to clean up, and a write to one may block past a cancel.
fn is_stream(path: Path) -> Bool { io.stat(path) is some(target) and target.kind is not :file }

// A drawing as it was read. Its origin is the file that it's kept in, which a pipe doesn't tell.
data Source { bytes: List<u8>, origin: io.Stat? }

fn read_source(input: Path?) -> Source {
  // This uses up standard input, so it has to be read through the file.
  opened: io.File? = if input is some(path) { io.open(path) } else { io.open_stdin() }
  file = opened else return Source { bytes: io.read_stdin(), origin: none }
  stat = file.stat()
  Source { bytes: file.read_all(), origin: if stat.kind is :file { stat } else { none } }
}

// Fails if the output is the drawing, or any other file that mustn't be replaced.
fn protect_output(origin: io.Stat?, output: Path) {
  if origin is some(input) and io.stat(output) is some(target) and target.is_same_file(input) {
    fail Failure {
      exit: :bad_request,
      message: "--out would overwrite the drawing, which isn't a WAV file",
    }
  }

  refuse_unless_replaceable(output)
}

// An ordinary file may only be replaced if it's empty or a sound.
fn refuse_unless_replaceable(output: Path) {
  target = io.stat(output) else return
  if target.kind is :file and target.size > 0 and not holds_a_sound(output) {
    fail Failure {
      exit: :bad_request,
      message: "--out isn't a WAV file. Remove it, or choose another name",
    }
  }
}

fn holds_a_sound(path: Path) -> Bool {
  io.open(path).read_exact(0, wav.header_size) is some(start) and wav.is_header(start)
}

fn Source.lay_out(self, strike: Point?, pickup: Point?, shows_sketch: Bool) -> Layout {
  text = @bytes.utf8()
    else fail Failure { exit: :bad_drawing, message: "the drawing isn't UTF-8 text" }
  outline = drawing.trace_outline(text) catch e {
    fail Failure { exit: :bad_drawing, message: "{e}" }
  }

  placed = layout.lay_out(outline, strike, pickup) catch e {
    fail Failure { exit: :bad_drawing, message: "{e}" }
  }

  if placed.has_stray_lines(outline) { io.print_error(stray_marks_warning) }
  if shows_sketch { io.print_error(sketch.of(placed)) }

  placed
}
