#!/usr/bin/env python3
# Stops the built program while it's saving a long sound.
import os
import signal
import subprocess
import time
from pathlib import Path

Path("drawing").write_text("+---+\n|   |\n+---+\n")
folder = Path("sounds")
folder.mkdir()
out = folder / "out.wav"

out.write_bytes(b"old")
options = ["-o", out, "--damping", "100", "--seconds", "2000"]
with subprocess.Popen([os.environ["PROGRAM"], "play", "drawing", *options]) as run:
    while run.poll() is None and os.listdir(folder) == [out.name]:
        time.sleep(0.001)
    run.send_signal(signal.SIGINT)

assert os.listdir(folder) == [out.name], os.listdir(folder)
