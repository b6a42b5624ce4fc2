#!/usr/bin/env python3
# Listens to the built program at full size. Only here do real vector instructions and threads run.
import cmath
import itertools
import math
import os
import struct
import subprocess
import wave
import zlib

PROGRAM = os.environ["PROGRAM"]
RATE = 44100


def play(shape, *options, cores=None):
    drawing = subprocess.run([PROGRAM, "shape", shape], check=True, stdout=subprocess.PIPE).stdout
    return play_drawing(drawing, *options, cores=cores)


def play_drawing(drawing, *options, cores=None):
    env = os.environ | {"STET_CORES": str(cores)} if cores else None
    command = [PROGRAM, "play", "-", "-o", "out.wav", *options]
    subprocess.run(command, input=drawing, env=env, check=True)
    with wave.open("out.wav") as sound:
        assert sound.getparams()[:3] == (1, 2, RATE)
        count = sound.getnframes()
        return struct.unpack(f"<{count}h", sound.readframes(count))


def peak(samples):
    return max(map(abs, samples))


def loudness(samples):
    return math.sqrt(sum(s * s for s in samples) / len(samples))


def loudest_pitch_near(samples, pitch):
    """Returns the strongest frequency within 4% of the pitch, to 0.1%."""
    tapered = [s * math.sin(math.pi * at / len(samples)) ** 2 for at, s in enumerate(samples)]

    def strength(hertz):
        turn = -2j * math.pi * hertz / RATE
        return abs(sum(s * cmath.exp(turn * at) for at, s in enumerate(tapered)))

    return max((pitch * (1 + step / 1000) for step in range(-40, 41)), key=strength)


def expect_pitches(samples, pitches, tolerance):
    for pitch in pitches:
        heard = loudest_pitch_near(samples, pitch)
        assert abs(heard / pitch - 1) <= tolerance, f"expected {pitch} Hz, but heard {heard} Hz"


def wave_speed(tension):
    return math.sqrt(tension / 0.26)


# The spec's size: 88,200 steps. The default damping takes off at least 39 dB in 1.5 s.
star = play("star")
assert len(star) == 2 * RATE and peak(star) == 29204
assert star == play("star", "--plain")
assert 0 < peak(star[3 * RATE // 2 :]) < peak(star) * math.exp(-3 * 1.5)

# Every shape gives the plain code's samples, however many threads share it.
for shape in ["circle", "square", "triangle", "star", "kidney", "heart", "ring"]:
    options = ["--seconds", "0.1", "--pickup", "70,50" if shape != "triangle" else "60,70"]
    plain = play(shape, *options, "--plain")
    for cores in [1, 2, 3, 4, 8]:
        assert play(shape, *options, cores=cores) == plain, (shape, cores)

# These checksums are of the files that were written before there was a --density.
for shape, options, checksum in [
    ("star", "", 0xD4869E17),
    ("kidney", "--size 0.1 --tension 20000 --damping 0.1 --mallet hard", 0x8C0550FC),
    ("ring", "--note A2 --damping 100 --mallet soft", 0x4BBDF72B),
]:
    for density in [[], ["--density", "0.26"]]:
        play(shape, *options.split(), *density, "--seconds", "0.1")
        with open("out.wav", "rb") as sound:
            assert zlib.crc32(sound.read()) == checksum, (shape, density)

# And these are of files that were written before a drum that had died away was stopped.
for shape, options, checksum in [
    ("circle", "--size 0.15 --seconds 10", 0xC8692EF0),
    ("star", "--damping 100 --seconds 1 --mallet soft", 0xBD79D56C),
    ("square", "--size 2 --density 5 --tension 100 --damping 100 --seconds 5", 0x3E6E03A8),
]:
    play(shape, *options.split())
    with open("out.wav", "rb") as sound:
        assert zlib.crc32(sound.read()) == checksum, (shape, options)

# A square's pitches are known exactly. This one takes two steps for each sample.
square = play("square", "--size", "0.3", "--tension", "3000", "--seconds", "0.25")
modes = [(1, 1), (1, 2), (2, 2)]
expect_pitches(square, [wave_speed(3000) * math.hypot(*mode) / (2 * 0.3) for mode in modes], 0.002)

# A circle's come from the zeros of Bessel functions. Drawn in characters, it's a little small.
circle = play("circle", "--seconds", "0.25")
zeros = [2.4048, 3.8317, 5.1356]
expect_pitches(circle, [wave_speed(2000) * zero / (math.pi * 0.5) for zero in zeros], 0.02)

# At each corner of the settings, the two engines agree.
for size, density in itertools.product(["0.1", "2"], ["0.05", "0.26", "5"]):
    for tension in ["100", "20000"]:
        for damping in ["0", "100"]:
            options = ["--size", size, "--tension", tension, "--damping", damping]
            options += ["--density", density, "--seconds", "0.01", "--mallet", "hard"]
            assert play("kidney", *options) == play("kidney", *options, "--plain"), options

# With no damping, and as tight as one step per sample allows, a drum neither grows nor fades.
ringing = play("square", "--damping", "0", "--tension", "3840", "--mallet", "hard")
early, late = (sum(s * s for s in part) for part in (ringing[4410:44100], ringing[48510:]))
assert 0.8 < late / early < 1.25, late / early

# The most damping ends in silence.
assert peak(play("square", "--damping", "100", "--seconds", "0.25")[8820:]) == 0

# The largest, heaviest and slackest skin is then too damped to swing, but it creeps to silence too.
creeping = ["--size", "2", "--density", "5", "--tension", "100", "--damping", "100"]
crept = play("square", *creeping, "--seconds", "4")
assert peak(crept[8820:]) > 0 and peak(crept[3 * RATE :]) == 0

# The wave takes half a second to reach this pickup, and until then there's nothing to hear.
distant = "--size 2 --tension 100 --density 5 --strike 10,10 --pickup 90,90".split()
for seconds, loudest in [("0.25", 0), ("0.4", 0), ("1", 29204)]:
    for engine in [[], ["--plain"]]:
        heard = play("square", *distant, "--seconds", seconds, *engine)
        assert len(heard) == RATE * float(seconds) and peak(heard) == loudest, (seconds, engine)

# Both engines stop stepping this drum when it has died away.
muffled = ["--damping", "100", "--mallet", "soft", "--seconds", "0.7"]
assert play("star", *muffled) == play("star", *muffled, "--plain")

# Two rooms pass a tone back and forth through a narrow neck. In the far one it swells, fades for
# long enough that the tape packs it, and then comes back louder. The long wall sets the scale.
rooms = b"""\
######################
#       ######       #
#                    #
#       ######       #
""" + b"#" * 128
beating = ["--strike", "2.4,50", "--pickup", "14.2,50", "--size", "2", "--tension", "400"]
beating += ["--damping", "0", "--mallet", "soft", "--seconds", "1.6"]
beats = play_drawing(rooms, *beating)
assert 2 * peak(beats[36864:45056]) < peak(beats[:36864]) < peak(beats) == 29204
assert beats == play_drawing(rooms, *beating, "--plain")

# For each number of steps to a sample, the tightest full-size skin that takes no more is the
# nearest to blowing up. Undamped, it stays as loud as it was, and damped, it gets quieter.
for density, steps in [(0.26, n) for n in range(1, 12)] + [(0.05, n) for n in range(12, 27)]:
    for damping in [0, 30]:
        friction = 2 * damping / RATE / (6 * math.pi / 127) ** 2
        stiffness = 0.4899 * steps**2 - 2 * friction * steps
        size = 0.5 if steps < 3 else 0.1
        tension = stiffness * density * (RATE * size / 127) ** 2
        options = ["--size", str(size), "--tension", str(tension), "--damping", str(damping)]
        options += ["--density", str(density)]
        tight = play("square", *options, "--mallet", "hard", "--seconds", "0.2", cores=1)
        growth = loudness(tight[4851:]) / loudness(tight[441:4410])
        assert growth < 0.1 if damping else 0.8 < growth < 1.25, (options, growth)
