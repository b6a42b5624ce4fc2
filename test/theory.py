#!/usr/bin/env python3
# Compares a rectangle's sound with the exact solution of the wave equation, which is a sum over its
# modes. The claims take the mallet, the scale and the coefficients from the code, so this is what
# checks those.
import cmath
import math

from helpers import RATE, play

# A mallet's radius in meters, and the number of samples that it touches the skin for.
MALLETS = {"hard": (0.008, 26), "medium": (0.015, 66), "soft": (0.03, 176)}

# Its marks span 127 columns and 32 rows, so these two places fall exactly on cells.
DRAWING = "#" * 128 + "\n" + ("#" + " " * 126 + "#\n") * 31 + "#" * 128
STRIKE, PICKUP = (40 / 127, 38 / 64), (90 / 127, 20 / 64)


def bump(x):
    return math.cos(math.pi * x / 2) ** 2


def integral(f):
    """From 0 to 1."""
    return sum(f((at + 0.5) / 64) for at in range(64)) / 64


def bessel(x):
    return integral(lambda turn: math.cos(x * math.sin(math.pi * turn)))


def shape_at(place, m, n):
    return math.sin(m * math.pi * place[0]) * math.sin(n * math.pi * place[1])


def exact_sound(size, density, tension, damping, mallet, times):
    """The pickup's velocity once the mallet has left, in no particular unit."""
    radius, contact = MALLETS[mallet]
    modes = []
    for m in range(1, 31):
        for n in range(1, 16):
            wavenumber = math.pi / size * math.hypot(m, n * 127 / 64)
            decay = damping * (1 + (wavenumber * size / (6 * math.pi)) ** 2)
            pole = complex(-decay, math.sqrt(tension / density * wavenumber**2 - decay**2))
            patch = integral(lambda r: r * bump(r) * bessel(wavenumber * radius * r))
            push = integral(lambda t: bump(2 * t - 1) * cmath.exp(-pole * t * contact / RATE))
            reach = shape_at(STRIKE, m, n) * shape_at(PICKUP, m, n)
            modes.append((reach * patch * push * pole / pole.imag, pole))

    return [sum((weight * cmath.exp(pole * t)).imag for weight, pole in modes) for t in times]


def normalized(samples):
    length = math.hypot(*samples)
    return [sample / length for sample in samples]


# The last number is the steps to a sample. The mallet's width matters most on a slack skin.
for size, density, tension, damping, mallet, steps in [
    (0.5, 0.26, 2000, 3, "medium", 1),
    (0.5, 0.26, 2000, 100, "medium", 2),
    (1.0, 0.26, 15000, 30, "hard", 2),
    (0.5, 0.26, 10000, 0, "soft", 2),
    (0.2, 0.26, 12000, 60, "hard", 5),
    (0.2, 0.26, 100, 30, "soft", 1),
    (0.15, 0.26, 100, 30, "medium", 1),
    (0.1, 0.26, 100, 100, "hard", 2),
    (0.5, 0.05, 20000, 3, "hard", 6),
    (0.2, 0.05, 20000, 30, "hard", 14),
    (0.2, 5, 2000, 30, "soft", 1),
]:
    options = f"--size {size} --density {density} --tension {tension} --damping {damping}"
    options += f" --mallet {mallet} --seconds 0.02"
    for option, (across, down) in [("--strike", STRIKE), ("--pickup", PICKUP)]:
        options += f" {option} {100 * across},{100 * down}"

    heard = play(DRAWING, options)
    assert len(heard) == 882, options

    # A sample is the mean of its steps, so it's heard at the mean of their times.
    _, first = MALLETS[mallet]
    times = [(at + (steps + 1) / (2 * steps)) / RATE for at in range(first, len(heard))]
    exact = exact_sound(size, density, tension, damping, mallet, times)

    # The margin is for short ripples, which travel a little slowly on a grid.
    error = math.dist(normalized(heard[first:]), normalized(exact))
    assert error < 0.04, (options, error)
