// The drum command. Only this module reads or writes anything.
part output

import cli
import io
import sockets
import system
import ./command_line { Build, Command, Pitch, Places, Play, Preview, Tones, usual_tension }
import ./drawing
import ./drum { Drum }
import ./layout { Layout }
import ./recorder
import ./sketch
import ./strays
import ./tones
import ./tuner
import ./tuning { Damping, Tension, Tuning, sample_rate }
import ./wav

table Exit    | code: u8 {
  bad_drawing | 1
  bad_request | 2
  output_lost | 3
}

type Failure { exit: Exit, message: Text }

// The sound is all that's ever saved, and only where `protect_output` has just allowed it.
claim never uses files except [files.read, save_sound]

claim before save_sound(_, _, _, out) {
  if out is some(path) { last protect_output(asked, _) returned _ and asked == path }
}

fn main() -> u8 {
  command = command_line.read() catch e { return cli.report(e) }
  run(command) catch failure {
    return io.report(failure.exit.code, "drum: {system.unquoted_line(failure.message)}")
  }

  0
}

fn run(command: Command) {
  match command {
    :play(input, options) => play(input.path(), options)
    :tones(input, options) => list_tones(input.path(), options)
    :shape(shape) => Console.print(shape.drawing().trim_end())
  }
}

fn play(input: Path?, options: Play) {
  // A note that's refused writes nothing.
  claim before save_sound(_, _, _, _) { choose_tension returned _ }

  source = read_source(input)
  out = options.out.path()
  if out is some(path) {
    protect_output(path, source.stat_for_message) catch io.Error(e) { fail cannot_write(e) }
  }

  Play { places, pitch, build, preview, damping, .. } = options
  drum = build_drum(source.bytes, places, pitch, build, preview, damping)
  if pitch.note is not none { io.print_error(tension_line(drum.tuning.tension)) }

  sample_count = (options.seconds * F64(sample_rate)).round().to_int() else panic("it's in range")
  save_sound(drum, sample_count, options.plain, out) catch io.Error(e) { fail cannot_write(e) }
}

fn list_tones(input: Path?, options: Tones) {
  claim never uses files except [files.read]

  source = read_source(input)
  Tones { places, pitch, build, preview, .. } = options
  drum = build_drum(source.bytes, places, pitch, build, preview, damping: 0.0)
  listing = tones.table_of(tones.of(drum, options.count))
  io.with_stdout(add => add("{tension_line(drum.tuning.tension)}\n{listing}")) catch e {
    fail Failure { exit: :output_lost, message: "couldn't print the tones: {e}" }
  }
}

// A drawing as it was read. If it came from an ordinary file, a refusal of --out can say that it's
// the drawing. That isn't what keeps the drawing safe: see `protect_output`.
data Source { bytes: List<u8>, stat_for_message: io.Stat? }

fn read_source(input: Path?) -> Source {
  {
    // This uses up standard input, so it has to be read through the file.
    opened: io.File? = if input is some(path) { io.open(path) } else { io.open_stdin() }
    file = opened else return Source { bytes: io.read_stdin(), stat_for_message: none }
    stat = file.stat()
    Source {
      bytes: file.read_all(),
      stat_for_message: if stat.kind is :file { stat } else { none },
    }
  } catch e {
    fail Failure { exit: :bad_request, message: "{e}" }
  }
}

// Prints any warning about the drawing, and the sketch if that was asked for.
fn build_drum(
  bytes: [u8],
  places: Places,
  pitch: Pitch,
  build: Build,
  preview: Preview,
  damping: Damping,
) -> Drum {
  text = bytes.utf8()
    else fail Failure { exit: :bad_drawing, message: "the drawing isn't UTF-8 text" }
  outline = drawing.trace_outline(text) catch e {
    fail Failure { exit: :bad_drawing, message: "{e}" }
  }

  placed = layout.lay_out(outline, places.strike, places.pickup) catch e {
    fail Failure { exit: :bad_drawing, message: "{e}" }
  }

  if strays.are_in(outline, placed) { io.print_error("drum: {strays.warning}") }
  if preview.show { io.print_error(sketch.of(placed)) }

  tension = choose_tension(pitch, build, placed)
  Build { size, density, mallet } = build
  Drum(placed, Tuning { size, density, tension }, damping, mallet)
}

fn choose_tension(pitch: Pitch, build: Build, placed: Layout) -> Tension {
  note = pitch.note else return pitch.tension else usual_tension
  tuner.tension_for(note, placed.mask, build.size, build.density) catch e {
    fail Failure { exit: :bad_request, message: "{e}" }
  }
}

fn tension_line(tension: Tension) -> Text { "tension {tension.to_fixed(1)} N/m" }
