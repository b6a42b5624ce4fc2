#!/usr/bin/env python3
# Listens to the built program to hear how fast its drums fade, from no damping to the most.
import math

from helpers import RATE, STRIP, TAILED_SQUARE, loudness, peak, play, shape, strength, tapered

SQUARE = shape("square")


def fading_of(drawing, options, hertz):
    """How many times a second a tone falls by 1/e. The undamped drum shows what's only beating."""
    damped, free = (play(drawing, f"{options} --seconds 1 --damping {n}") for n in [3, 0])
    early, late = (
        strength(tapered(damped[part]), hertz) / strength(tapered(free[part]), hertz)
        for part in [slice(RATE // 4, RATE // 2), slice(3 * RATE // 4, RATE)]
    )
    return 2 * math.log(early / late) if late else math.inf


def band(inner, outer):
    rows = [[math.hypot(x / 2, y) for x in range(-100, 101)] for y in range(-50, 51)]
    is_rim = lambda radius: min(abs(radius - inner), abs(radius - outer)) < 0.6
    return "\n".join("".join("#" if is_rim(radius) else " " for radius in row) for row in rows)


# With no damping, and as tight as one step per sample allows, a drum neither grows nor fades.
ringing = play(SQUARE, "--damping 0 --tension 3840 --mallet hard")
early, late = (sum(s * s for s in part) for part in (ringing[4410:44100], ringing[48510:]))
assert 0.8 < late / early < 1.25, late / early

# The least damping is the likeliest to be rounded away, most of all at 22 steps for each sample.
# Every tone should fall by at least 1/e in ten seconds, and the lowest not much faster.
for size, density, tension, seconds in [
    ("0.5", "0.26", "2000", 10),
    ("0.1", "0.26", "20000", 3),
    ("0.1", "0.05", "14000", 3),
    ("0.5", "5", "2000", 10),
]:
    options = f"--size {size} --density {density} --tension {tension} --seconds {seconds}"
    slow = play(SQUARE, f"{options} --damping 0.1 --mallet soft", cores=1)
    rate = math.log(loudness(slow[-2 * RATE : -RATE]) / loudness(slow[-RATE:]))
    assert 0.09 < rate < 0.2, (options, rate)

# The default damping takes off at least 39 dB in 1.5 s.
star = play(shape("star"))
assert 0 < peak(star[3 * RATE // 2 :]) < peak(star) * math.exp(-3 * 1.5)

# A narrow skin's first tone fades at about the rate that's asked, as a broad one's does.
for drawing, options in [
    (STRIP, "--size 2 --density 1"),
    (TAILED_SQUARE, "--size 2"),
    (band(40, 50), "--size 2 --density 1 --strike 5,50"),
    (band(40, 50), "--size 2 --strike 50,50"),
]:
    rate = fading_of(drawing, f"{options} --note A2", 110)
    assert 0.9 * 3 <= rate <= 1.5 * 3, (options, rate)

# The most damping ends in silence.
assert peak(play(SQUARE, "--damping 100 --seconds 0.25")[8820:]) == 0

# The largest, heaviest and slackest skin is then too damped to swing, but it creeps to silence too.
crept = play(SQUARE, "--size 2 --density 5 --tension 100 --damping 100 --seconds 4")
assert peak(crept[8820:]) > 0 and peak(crept[3 * RATE :]) == 0
