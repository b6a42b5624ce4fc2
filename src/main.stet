// The drum command. Only this module reads or writes anything.
import cli
import io
import sockets
import system
import ./command_line { Build, Command, Pitch, Places, Play, Preview, Tones, usual_tension }
import ./drawing
import ./drum { Drum }
import ./layout { Layout }
import ./recorder
import ./sketch
import ./tones
import ./tuner
import ./tuning { Damping, Tension, Tuning, sample_rate }
import ./wav

const stray_marks_warning = "drum: some marks aren't part of this skin's rim, but they still count "
  + "toward --size. --show sketches the skin"

table Exit    | code: u8 {
  bad_drawing | 1
  bad_request | 2
  output_lost | 3
}

type Failure { exit: Exit, message: Text }

// The sound is all that's ever saved, and only where `protect_output` has just allowed it.
claim never uses files except [files.read, save_sound]

claim before save_sound(_, _, _, out) {
  if out is some(path) { last protect_output(_, asked) returned _ and asked == path }
}

fn main() -> u8 {
  command = command_line.read() catch e { return cli.report(e) }
  run(command) catch failure {
    return io.report(failure.exit.code, "drum: {system.unquoted_line(failure.message)}")
  }

  0
}

fn run(command: Command) {
  match command {
    :play(input, options) => play(input.path(), options)
    :tones(input, options) => list_tones(input.path(), options)
    :shape(shape) => Console.print(shape.drawing().trim_end())
  }
}

fn play(input: Path?, options: Play) {
  // A note that's refused writes nothing.
  claim before save_sound(_, _, _, _) { choose_tension returned _ }

  source = read_source(input)
  out = options.out.path()
  if out is some(path) {
    protect_output(source.origin, path) catch io.Error(e) { fail cannot_write(e) }
  }

  Play { places, pitch, build, preview, damping, .. } = options
  drum = build_drum(source.bytes, places, pitch, build, preview, damping)
  if pitch.note is not none { io.print_error(tension_line(drum.tuning.tension)) }

  sample_count = (options.seconds * F64(sample_rate)).round().to_int() else panic("it's in range")
  save_sound(drum, sample_count, options.plain, out) catch io.Error(e) { fail cannot_write(e) }
}

fn list_tones(input: Path?, options: Tones) {
  claim never uses files except [files.read]

  source = read_source(input)
  Tones { places, pitch, build, preview, .. } = options
  drum = build_drum(source.bytes, places, pitch, build, preview, damping: 0.0)
  listing = tones.table_of(tones.of(drum, options.count))
  io.with_stdout(add => add("{tension_line(drum.tuning.tension)}\n{listing}")) catch e {
    fail Failure { exit: :output_lost, message: "couldn't print the tones: {e}" }
  }
}

fn build_drum(
  bytes: [u8],
  places: Places,
  pitch: Pitch,
  build: Build,
  preview: Preview,
  damping: Damping,
) -> Drum {
  text = bytes.utf8()
    else fail Failure { exit: :bad_drawing, message: "the drawing isn't UTF-8 text" }
  outline = drawing.trace_outline(text) catch e {
    fail Failure { exit: :bad_drawing, message: "{e}" }
  }

  placed = layout.lay_out(outline, places.strike, places.pickup) catch e {
    fail Failure { exit: :bad_drawing, message: "{e}" }
  }

  if placed.has_stray_lines(outline) { io.print_error(stray_marks_warning) }
  if preview.show { io.print_error(sketch.of(placed)) }

  tension = choose_tension(pitch, build, placed)
  Drum(placed, Tuning { size: build.size, density: build.density, tension, damping }, build.mallet)
}

fn choose_tension(pitch: Pitch, build: Build, placed: Layout) -> Tension {
  note = pitch.note else return pitch.tension else usual_tension
  tuner.tension_for(note, placed.mask, build.size, build.density) catch e {
    fail Failure { exit: :bad_request, message: "{e}" }
  }
}

fn tension_line(tension: Tension) -> Text { "tension {tension.to_fixed(1)} N/m" }

fn cannot_write(cause: io.Error) -> Failure {
  Failure { exit: :output_lost, message: "couldn't write the sound: {cause}" }
}

// The sound is finished before the file is begun, so that until then Ctrl-C can just end the run.
fn save_sound(drum: Drum, sample_count: Size, is_plain: Bool, out: Path?) {
  if is_plain {
    file = wav.encode(recorder.record(drum, sample_count, :plain))
    write(out, add => add(file))
  } else {
    tape = recorder.record_on_tape(drum, sample_count, :vector)
    write(out, add => tape.write(add))
  }
}

// A signal cancels a save, which removes its unfinished file, and only then ends the run.
fn write(out: Path?, fill: fn(fn([u8]) fails io.Error) fails io.Error) {
  path = out else return io.save_or_print(none, fill)
  if is_stream(path) { return io.save_or_print(path, fill) }

  (_, received) = sockets.until_signal([:int, :term, :hup], 5s, () => {
    io.save_or_print(path, add => {
      fill(add)
      refuse_unless_replaceable(path)  // A long run leaves time for someone to make a file there.
    })
  })

  if received is some(signal) { Signals.exit_with_signal(signal) }
}

// A pipe or a terminal has nothing to clean up, and a write to one may block past a cancel.
fn is_stream(path: Path) -> Bool { io.stat(path) is some(target) and target.kind is not :file }

// A drawing as it was read. Its origin is the file that it's kept in, which a pipe doesn't tell.
data Source { bytes: List<u8>, origin: io.Stat? }

fn read_source(input: Path?) -> Source {
  {
    // This uses up standard input, so it has to be read through the file.
    opened: io.File? = if input is some(path) { io.open(path) } else { io.open_stdin() }
    file = opened else return Source { bytes: io.read_stdin(), origin: none }
    stat = file.stat()
    Source { bytes: file.read_all(), origin: if stat.kind is :file { stat } else { none } }
  } catch e {
    fail Failure { exit: :bad_request, message: "{e}" }
  }
}

// Fails if the output is the drawing, or any other file that mustn't be replaced.
fn protect_output(origin: io.Stat?, output: Path) {
  if origin is some(input) and io.stat(output) is some(target) and target.is_same_file(input) {
    fail Failure {
      exit: :bad_request,
      message: "--out would overwrite the drawing, which isn't a WAV file",
    }
  }

  refuse_unless_replaceable(output)
}

// An ordinary file may only be replaced if it's empty or a sound.
fn refuse_unless_replaceable(output: Path) {
  target = io.stat(output) else return
  if target.kind is :file and target.size > 0 and not holds_a_sound(output) {
    fail Failure {
      exit: :bad_request,
      message: "--out isn't a WAV file. Remove it, or choose another name",
    }
  }
}

fn holds_a_sound(path: Path) -> Bool {
  io.open(path).read_exact(0, wav.header_size) is some(start) and wav.is_header(start)
}
