#!/usr/bin/env python3
# Tries each way that a shell can hand the built program a drawing, and take its sound. A simulated
# machine has no redirections or real pipes.
import fcntl
import os
import subprocess
import time
from pathlib import Path

from helpers import PROGRAM

DRAWING = b"\n+---+\n|   |\n+---+\n"

# Each of these plays the file `drawing`. The output goes in place of {}.
WAYS_IN = [
    "play drawing {}",
    "play - {} < drawing",
    "play - {} <> drawing",
    "play /dev/stdin {} < drawing",
    "(read -r margin; play - {}) < drawing",
    "cat drawing | play - {}",
    "cat drawing | play /dev/stdin {}",
    "tr + o < drawing | play - {}",
    "play <(cat drawing) {}",
]

# Each of these writes the file `sound`.
WAYS_OUT = ["-o sound", "-o link-to-sound", "-o - > sound", "-o /dev/stdout > sound"]

drawing, sound = Path("drawing"), Path("sound")
failures = []


def exit_code_of(command):
    drawing.write_bytes(DRAWING)
    script = f'play() {{ "$PROGRAM" play --seconds 0.01 "$@"; }}; {command}'
    return subprocess.run(["bash", "-c", script], stderr=subprocess.DEVNULL).returncode


assert exit_code_of("play drawing -o sound --tension 500") == 0
older_sound = sound.read_bytes()
assert exit_code_of("play drawing -o sound") == 0
right_sound = sound.read_bytes()
Path("link-to-sound").symlink_to(sound)

# The sound is the same however the drawing comes and the sound goes, and replaces an older one.
for command in (way_in.format(way_out) for way_in in WAYS_IN for way_out in WAYS_OUT):
    for state, contents in {"missing": None, "empty": b"", "older": older_sound}.items():
        sound.unlink(missing_ok=True)
        if contents is not None:
            sound.write_bytes(contents)
        if exit_code_of(command) != 0 or sound.read_bytes() != right_sound:
            failures.append(f"didn't write the sound ({state} before): {command}")

# However the drawing comes, it isn't overwritten under any of its names.
Path("link").symlink_to(drawing)
for way_in in WAYS_IN:
    for name in ["drawing", '"$PWD/drawing"', "link", "hard-link"]:
        os.link(drawing, "hard-link")
        command = way_in.format(f"-o {name}")
        if exit_code_of(command) != 2 or drawing.read_bytes() != DRAWING:
            failures.append(f"didn't protect the drawing: {command}")
        os.remove("hard-link")

# Nor is any other text, and a device still takes the sound.
other = Path("other")
Path("link-to-other").symlink_to(other)
for way_in in WAYS_IN:
    for name, code in [("other", 2), ("link-to-other", 2), ("/dev/null", 0)]:
        other.write_bytes(DRAWING)
        command = way_in.format(f"-o {name}")
        if exit_code_of(command) != code or other.read_bytes() != DRAWING:
            failures.append(f"didn't leave the other file, and exit with {code}: {command}")

# That goes for a file that's made during the run too. A full pipe holds the run at its sketch.
for engine in [[], ["--plain"]]:
    other.unlink()
    reader, writer = os.pipe()
    os.write(writer, bytes(fcntl.fcntl(writer, fcntl.F_GETPIPE_SZ)))
    command = [PROGRAM, *"play drawing -o other --seconds 0.01 --show".split()]
    with subprocess.Popen(command + engine, stderr=writer) as run, open(reader, "rb") as errors:
        os.close(writer)
        time.sleep(0.5)
        other.write_bytes(DRAWING)
        errors.read()
    if run.returncode != 2 or other.read_bytes() != DRAWING or list(Path().glob(".*")):
        failures.append(f"didn't protect a file that was made during the run: {engine}")

# The exit code says which of the two files is at fault, whatever is wrong with it.
Path("loop").symlink_to("loop")
for name in ["no/folder", "drawing/below", ".", "loop", "loop/below", "n" * 300]:
    for command, code in [(f"play {name} -o sound", 2), (f"play drawing -o {name}", 3)]:
        if exit_code_of(command) != code:
            failures.append(f"didn't exit with {code}: {command}")

assert not failures, "\n" + "\n".join(failures)
