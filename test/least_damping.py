#!/usr/bin/env python3
# Listens to the built program at the least damping, which takes long recordings.
import math

from helpers import RATE, loudness, play, shape

# The least damping is the likeliest to be rounded away, most of all at 22 steps for each sample.
# Every tone should fall by at least 1/e in ten seconds, and the lowest not much faster.
for size, density, tension, seconds in [
    ("0.5", "0.26", "2000", 10),
    ("0.1", "0.26", "20000", 3),
    ("0.1", "0.05", "14000", 3),
    ("0.5", "5", "2000", 10),
]:
    options = f"--size {size} --density {density} --tension {tension} --seconds {seconds}"
    slow = play(shape("square"), f"{options} --damping 0.1 --mallet soft", cores=1)
    rate = math.log(loudness(slow[-2 * RATE : -RATE]) / loudness(slow[-RATE:]))
    assert 0.09 < rate < 0.2, (options, rate)
