#!/usr/bin/env python3
# Listens to the built program at full size, with real vector instructions and threads. Its sounds
# have to be the plain code's, keep their bytes, be in tune and stay stable.
import itertools
import math
import zlib
from pathlib import Path

from helpers import PEAK_LEVEL, RATE, SHAPE_NAMES
from helpers import loudness, output_of, peak, play, shape, strength, tapered

SQUARE, STAR = shape("square"), shape("star")


def loudest_pitch_near(samples, pitch):
    """Returns the strongest frequency within 4% of the pitch, to 0.1%."""
    ringing = tapered(samples)
    pitches = (pitch * (1 + step / 1000) for step in range(-40, 41))
    return max(pitches, key=lambda hertz: strength(ringing, hertz))


def expect_pitches(samples, pitches, tolerance):
    for pitch in pitches:
        heard = loudest_pitch_near(samples, pitch)
        assert abs(heard / pitch - 1) <= tolerance, f"expected {pitch} Hz, but heard {heard} Hz"


def wave_speed(tension):
    return math.sqrt(tension / 0.26)


def expect_same_as_plain(drawing, options):
    samples = play(drawing, options)
    assert samples == play(drawing, f"{options} --plain"), options
    return samples


def expect_checksum(name, options, checksum):
    output_of("play", shape(name), f"-o out.wav {options}")
    file = Path("out.wav").read_bytes()
    assert zlib.crc32(file) == checksum, (name, options)
    assert file == output_of("play", shape(name), f"-o - {options}"), (name, options)


# The spec's size: 88,200 steps.
star = expect_same_as_plain(STAR, "")
assert len(star) == 2 * RATE and peak(star) == PEAK_LEVEL

# Every shape gives the plain code's samples, however many threads share it.
for name in SHAPE_NAMES:
    pickup = "60,70" if name == "triangle" else "70,50"
    options = f"--seconds 0.1 --pickup {pickup}"
    plain = play(shape(name), f"{options} --plain")
    for cores in [1, 2, 3, 4, 8]:
        assert play(shape(name), options, cores) == plain, (name, cores)

# These files keep their bytes, whether or not the default density is given.
for name, options, checksum in [
    ("star", "", 0xD4869E17),
    ("kidney", "--size 0.1 --tension 20000 --damping 0.1 --mallet hard", 0x8C0550FC),
    ("ring", "--note A2 --damping 100 --mallet soft", 0x4BBDF72B),
]:
    for density in ["", "--density 0.26"]:
        expect_checksum(name, f"{options} {density} --seconds 0.1", checksum)

# These drums are stopped once they've died away. The checksums are of files that had every step.
for name, options, checksum in [
    ("circle", "--size 0.15 --seconds 10", 0xC8692EF0),
    ("star", "--damping 100 --seconds 1 --mallet soft", 0xBD79D56C),
    ("square", "--size 2 --density 5 --tension 100 --damping 100 --seconds 5", 0x3E6E03A8),
]:
    expect_checksum(name, options, checksum)

# A square's pitches are known exactly. This one takes two steps for each sample.
square = play(SQUARE, "--size 0.3 --tension 3000 --seconds 0.25")
modes = [(1, 1), (1, 2), (2, 2)]
expect_pitches(square, [wave_speed(3000) * math.hypot(*mode) / (2 * 0.3) for mode in modes], 0.002)

# A circle's come from the zeros of Bessel functions. Drawn in characters, it's a little small.
circle = play(shape("circle"), "--seconds 0.25")
zeros = [2.4048, 3.8317, 5.1356]
expect_pitches(circle, [wave_speed(2000) * zero / (math.pi * 0.5) for zero in zeros], 0.02)

# At each corner of the settings, the two engines agree.
corners = itertools.product([0.1, 2], [0.05, 0.26, 5], [100, 20000], [0, 100])
for size, density, tension, damping in corners:
    options = f"--size {size} --density {density} --tension {tension} --damping {damping}"
    expect_same_as_plain(shape("kidney"), f"{options} --seconds 0.01 --mallet hard")

# Both engines stop stepping this drum when it has died away.
expect_same_as_plain(STAR, "--damping 100 --mallet soft --seconds 0.7")

# Two rooms pass a tone back and forth through a narrow neck. In the far one it swells, fades for
# long enough that the tape packs it, and then comes back louder. The long wall sets the scale.
rooms = """\
######################
#       ######       #
#                    #
#       ######       #
""" + "#" * 128
beating = "--strike 2.4,50 --pickup 14.2,50 --size 2 --tension 400 --damping 0 --mallet soft"
beats = expect_same_as_plain(rooms, f"{beating} --seconds 1.6")
assert 2 * peak(beats[36864:45056]) < peak(beats[:36864]) < peak(beats) == PEAK_LEVEL

# For each number of steps to a sample, the tightest full-size skin that takes no more is the
# nearest to blowing up. Undamped, it stays as loud as it was, and damped, it gets quieter.
for density, steps in [(0.26, n) for n in range(1, 12)] + [(0.05, n) for n in range(12, 27)]:
    for damping in [0, 30]:
        friction = 2 * damping / RATE / (6 * math.pi / 127) ** 2
        stiffness = 0.4899 * steps**2 - 2 * friction * steps
        size = 0.5 if steps < 3 else 0.1
        tension = stiffness * density * (RATE * size / 127) ** 2
        options = f"--size {size} --density {density} --tension {tension} --damping {damping}"
        tight = play(SQUARE, f"{options} --mallet hard --seconds 0.2", cores=1)
        growth = loudness(tight[4851:]) / loudness(tight[441:4410])
        assert growth < 0.1 if damping else 0.8 < growth < 1.25, (options, growth)
