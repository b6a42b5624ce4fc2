#!/usr/bin/env python3
# Stops the built program while it's saving a long sound.
import os
import signal
import subprocess
import time
from pathlib import Path

from helpers import PROGRAM, RATE, output_of

SECONDS = 1000
DRAWING = "+---+\n|   |\n+---+\n"

Path("drawing").write_text(DRAWING)
folder = Path("sounds")
folder.mkdir()
out = folder / "out.wav"
old_sound = output_of("play", DRAWING, "-o - --seconds 0.01")


def signal_a_save(number, disposition):
    """Returns the exit code of a run that starts with that disposition for the signal."""
    out.write_bytes(old_sound)
    command = [PROGRAM, "play", "drawing", "-o", out]
    command += ["--damping", "100", "--seconds", str(SECONDS)]
    with subprocess.Popen(command, preexec_fn=lambda: signal.signal(number, disposition)) as run:
        while run.poll() is None and os.listdir(folder) == [out.name]:
            time.sleep(0.001)
        run.send_signal(number)

    assert os.listdir(folder) == [out.name], (number, os.listdir(folder))
    return run.returncode


def is_finished():
    return out.stat().st_size == 44 + 2 * RATE * SECONDS


# On a busy machine, a signal may come too late to stop the save.
for number in [signal.SIGINT, signal.SIGTERM, signal.SIGHUP]:
    code = signal_a_save(number, signal.SIG_DFL)
    assert is_finished() or (code == -number and out.read_bytes() == old_sound), (number, code)

# Under nohup, a hangup stops nothing.
assert signal_a_save(signal.SIGHUP, signal.SIG_IGN) == 0 and is_finished()

# A reader that leaves early ends the run quietly, as it would a C program.
for name in ["-", "/dev/stdout"]:
    script = f'set -o pipefail; "$PROGRAM" play drawing -o {name} --seconds 20 | head -c 4'
    result = subprocess.run(["bash", "-c", script], capture_output=True)
    assert (result.returncode, result.stdout, result.stderr) == (141, b"RIFF", b""), result
