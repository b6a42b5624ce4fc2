#!/usr/bin/env python3
# Listens to how the built program's drums die away.
import math
import random
import resource

from helpers import RATE, STRIP, TAILED_SQUARE, play, shape, strength, tapered


def fading_of(drawing, options, hertz):
    """How many times a second a tone falls by 1/e. The undamped drum shows what's only beating."""
    damped, free = (play(drawing, f"{options} --seconds 1 --damping {n}") for n in [3, 0])
    early, late = (
        strength(tapered(damped[part]), hertz) / strength(tapered(free[part]), hertz)
        for part in [slice(RATE // 4, RATE // 2), slice(3 * RATE // 4, RATE)]
    )
    return 2 * math.log(early / late) if late else math.inf


def band(inner, outer):
    rows = [[math.hypot(x / 2, y) for x in range(-100, 101)] for y in range(-50, 51)]
    is_rim = lambda radius: min(abs(radius - inner), abs(radius - outer)) < 0.6
    return "\n".join("".join("#" if is_rim(radius) else " " for radius in row) for row in rows)


# A narrow skin's first tone fades at about the rate that's asked, as a broad one's does.
for drawing, options in [
    (STRIP, "--size 2 --density 1"),
    (TAILED_SQUARE, "--size 2"),
    (band(40, 50), "--size 2 --density 1 --strike 5,50"),
    (band(40, 50), "--size 2 --strike 50,50"),
]:
    rate = fading_of(drawing, f"{options} --note A2", 110)
    assert 0.9 * 3 <= rate <= 1.5 * 3, (options, rate)


def timed_play(drawing, options):
    """Returns the samples, and the processor's time for them. One core has no waiting in that."""
    before = resource.getrusage(resource.RUSAGE_CHILDREN).ru_utime
    samples = play(drawing, options, cores=1)
    return samples, resource.getrusage(resource.RUSAGE_CHILDREN).ru_utime - before


def expect_free_silence(drawing, options, seconds):
    """The drum has died away after so many seconds, so a minute more should only take writing."""
    short, short_time = timed_play(drawing, f"{options} --seconds {seconds}")
    long, long_time = timed_play(drawing, f"{options} --seconds {seconds + 60}")
    assert long[: len(short)] == short and not any(long[len(short) :]), options
    assert long_time < 2 * short_time + 0.5, (options, short_time, long_time)


expect_free_silence(shape("circle"), "--size 0.15", 5)
expect_free_silence(shape("star"), "--damping 1", 15)
expect_free_silence(shape("star"), "--density 0.05", 5)
expect_free_silence(shape("star"), "--tension 15000", 5)

# So it is for any skin and tuning, even if the pickup is at the end of a neck and hears little.
NECKED = "#" * 128 + "\n#" + " " * 20 + "#" * 40 + "\n#" + " " * 60 + "#\n#" + " " * 20 + "#" * 40
NECKED += "\n" + "#" * 22
rng = random.Random(1)


def between(low, high):
    return low * (high / low) ** rng.random()


for drawing, places in 6 * [
    (shape("star"), ""),
    (STRIP, "--strike 10,50 --pickup 90,50"),
    (TAILED_SQUARE, ""),
    (NECKED, "--strike 8,50 --pickup 46,50 --mallet soft"),
]:
    damping = between(20, 100)
    options = f"{places} --size {between(0.1, 1)} --tension {between(1000, 20000)}"
    options += f" --density {between(0.05, 1)} --damping {damping}"
    expect_free_silence(drawing, options, 0.2 + 40 / damping)

# A skin that's too damped to swing creeps for a while.
expect_free_silence(STRIP, "--size 2 --density 5 --tension 100 --damping 100", 2)
