# What the scripts share: running the built program, and measuring its sound. With no #! line, this
# isn't run as a script itself.
import array
import cmath
import io
import math
import os
import subprocess
import wave

PROGRAM = os.environ["PROGRAM"]
RATE = 44100

# The loudest sample of any sound that isn't silent.
PEAK_LEVEL = 29204

SHAPE_NAMES = ["circle", "square", "triangle", "star", "kidney", "heart", "ring"]

# Two narrow skins: a strip of 10 to 1, and a square that's a tenth as wide as its drawing.
STRIP = "#" * 41 + "\n#" + " " * 39 + "#\n" + "#" * 41
TAILED_SQUARE = "#" * 41 + "\n#   #\n#####"


def shape(name):
    return subprocess.check_output([PROGRAM, "shape", name], text=True)


def run(command, drawing, options, cores=None):
    """Pipes a drawing to `play` or `tones`."""
    arguments = [PROGRAM, command, "-", *options.split()]
    env = os.environ | {"STET_CORES": str(cores)} if cores else None
    return subprocess.run(arguments, input=drawing.encode(), env=env, capture_output=True)


def output_of(command, drawing, options, cores=None):
    result = run(command, drawing, options, cores)
    assert result.returncode == 0, result
    return result.stdout


def play(drawing, options="", cores=None):
    """Returns the samples, as Python's own WAV reader finds them."""
    file = output_of("play", drawing, f"-o - {options}", cores)
    with wave.open(io.BytesIO(file)) as sound:
        count = sound.getnframes()
        assert sound.getparams()[:3] == (1, 2, RATE) and len(file) == 44 + 2 * count, options
        return array.array("h", sound.readframes(count))


def peak(samples):
    return max(map(abs, samples))


def loudness(samples):
    return math.sqrt(sum(s * s for s in samples) / len(samples))


def tapered(samples, power=2):
    """Fades both ends. With a higher power, less of a tone leaks into distant pitches."""
    return [s * math.sin(math.pi * at / len(samples)) ** power for at, s in enumerate(samples)]


def strength(samples, hertz):
    """How much of a pitch there is in some samples, which should be tapered."""
    turn, total = cmath.exp(1j * math.tau * hertz / RATE), 0
    for sample in samples:
        total = total * turn + sample
    return abs(total)
