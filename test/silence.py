#!/usr/bin/env python3
# Checks that the built program is silent until the wave has come, and that the silence after a drum
# has died away takes next to no time.
import random
import resource

from helpers import PEAK_LEVEL, RATE, STRIP, TAILED_SQUARE, peak, play, shape


def timed_play(drawing, options):
    """Returns the samples, and the processor's time for them. One core has no waiting in that."""
    before = resource.getrusage(resource.RUSAGE_CHILDREN).ru_utime
    samples = play(drawing, options, cores=1)
    return samples, resource.getrusage(resource.RUSAGE_CHILDREN).ru_utime - before


def expect_free_silence(drawing, options, seconds):
    """The drum has died away after so many seconds, so a minute more should only take writing."""
    short, short_time = timed_play(drawing, f"{options} --seconds {seconds}")
    long, long_time = timed_play(drawing, f"{options} --seconds {seconds + 60}")
    assert long[: len(short)] == short and not any(long[len(short) :]), options
    assert long_time < 2 * short_time + 0.5, (options, short_time, long_time)


# The wave takes half a second to reach this pickup, and until then there's nothing to hear.
distant = "--size 2 --tension 100 --density 5 --strike 10,10 --pickup 90,90"
for seconds, loudest in [(0.25, 0), (0.4, 0), (1, PEAK_LEVEL)]:
    for engine in ["", "--plain"]:
        heard = play(shape("square"), f"{distant} --seconds {seconds} {engine}")
        assert len(heard) == RATE * seconds and peak(heard) == loudest, (seconds, engine)

# These drums may never come to an exact rest, but they're stopped all the same.
expect_free_silence(shape("circle"), "--size 0.15", 5)
expect_free_silence(shape("star"), "--damping 1", 15)
expect_free_silence(shape("star"), "--density 0.05", 5)
expect_free_silence(shape("star"), "--tension 15000", 5)

# So it is for any skin and tuning, even if the pickup is at the end of a neck and hears little.
NECKED = "#" * 128 + "\n#" + " " * 20 + "#" * 40 + "\n#" + " " * 60 + "#\n#" + " " * 20 + "#" * 40
NECKED += "\n" + "#" * 22
rng = random.Random(1)


def between(low, high):
    return low * (high / low) ** rng.random()


for drawing, places in 6 * [
    (shape("star"), ""),
    (STRIP, "--strike 10,50 --pickup 90,50"),
    (TAILED_SQUARE, ""),
    (NECKED, "--strike 8,50 --pickup 46,50 --mallet soft"),
]:
    damping = between(20, 100)
    options = f"{places} --size {between(0.1, 1)} --tension {between(1000, 20000)}"
    options += f" --density {between(0.05, 1)} --damping {damping}"
    expect_free_silence(drawing, options, 0.2 + 40 / damping)

# A skin that's too damped to swing creeps for a while.
expect_free_silence(STRIP, "--size 2 --density 5 --tension 100 --damping 100", 2)
