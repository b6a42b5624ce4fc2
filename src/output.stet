// Decides what --out may replace, and writes the sound there.
part of main

// Fails if `path` is an ordinary file that's neither empty nor a sound. A drawing is neither, so
// this keeps it safe however it was read, even through a pipe.
fn protect_output(path: Path, stat_for_message: io.Stat?) {
  target = io.stat(path) else return
  if stat_for_message is some(input) and target.is_same_file(input) {
    fail Failure {
      exit: :bad_request,
      message: "--out would overwrite the drawing, which isn't a WAV file",
    }
  }

  if target.kind is not :file or target.size == 0 { return }
  if io.open(path).read_exact(0, wav.header_size) is some(start) and wav.is_header(start) { return }

  fail Failure {
    exit: :bad_request,
    message: "--out isn't a WAV file. Remove it, or choose another name",
  }
}

// The sound is finished before the file is begun, so that until then Ctrl-C can just end the run.
fn save_sound(drum: Drum, sample_count: Size, is_plain: Bool, out: Path?) {
  if is_plain {
    file = wav.encode(recorder.record(drum, sample_count, :plain))
    write(out, add => add(file))
  } else {
    tape = recorder.record_on_tape(drum, sample_count, :vector)
    write(out, add => tape.write(add))
  }
}

// A signal cancels a save, which removes its unfinished file, and only then ends the run.
fn write(out: Path?, fill: fn(fn([u8]) fails io.Error) fails io.Error) {
  path = out else return io.save_or_print(none, fill)
  if is_stream(path) { return io.save_or_print(path, fill) }

  (_, received) = sockets.until_signal([:int, :term, :hup], 5s, () => {
    io.save_or_print(path, add => {
      fill(add)
      protect_output(path, none)  // A long run leaves time for someone to make a file there.
    })
  })

  if received is some(signal) { Signals.exit_with_signal(signal) }
}

// A pipe or a terminal has nothing to clean up, and a write to one may block past a cancel.
fn is_stream(path: Path) -> Bool { io.stat(path) is some(target) and target.kind is not :file }

fn cannot_write(cause: io.Error) -> Failure {
  Failure { exit: :output_lost, message: "couldn't write the sound: {cause}" }
}
