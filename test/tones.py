#!/usr/bin/env python3
# Lists the tones of full-size skins, and tunes them.
import math
from pathlib import Path

from helpers import RATE, SHAPE_NAMES, STRIP, output_of, play, run, shape, strength, tapered

CENT = 2 ** (1 / 1200)
SQUARE = "#####\n#   #\n#####\n"

BLOB = r"""
   ________
 _/        \___
/              \
\___     ______/
    \___/
"""

ELL = """
#######
#     #
#     #######
#           #
#           #
#############
"""

FRAME = """
#################
#               #
#    #####      #
#    #   #      #
#    #####      #
#               #
#               #
#################
"""

PINNED = "#########\n#       #\n#  x    #\n#       #\n#########\n"

# This is in box lines, with CR LF after each row.
TWO_ROOMS = "┌───┬───────┐\r\n│   │       │\r\n│   │       │\r\n└───┴───────┘\r\n"


def expect_table(drawing, options, tension, rows):
    lines = ["tone Hz ratio note cents dB", *rows.strip().splitlines()]
    table = "".join("\t".join(line.split()) + "\n" for line in lines)
    printed = output_of("tones", drawing, options).decode()
    assert printed == f"tension {tension} N/m\n{table}", printed


def tones_of(drawing, options):
    """Returns each tone's pitch, and its level or None."""
    rows = [line.split("\t") for line in output_of("tones", drawing, options).decode().splitlines()]
    return [(float(row[1]), None if row[5] == "-" else int(row[5])) for row in rows[2:]]


# --- The shape and the strike ---

# A square's overtones come in pairs, and each of a pair shows their joint level.
expect_table(SQUARE, "--strike 30,40", "2000.0", """
    1  124.03  1.000  B2   +8   -5
    2  196.11  1.581  G3   +1   0
    3  196.11  1.581  G3   +1   0
    4  248.06  2.000  B3   +8   -11
    5  277.31  2.236  C#4  +1   -11
    6  277.31  2.236  C#4  +1   -11
    7  316.19  2.549  D#4  +28  -10
    8  316.19  2.549  D#4  +28  -10
""")

# A strike in the middle doesn't stir a tone that has a node there.
tight = "--strike 50,50 --size 0.1 --tension 12000 --mallet hard --count 5"
expect_table(SQUARE, tight, "12000.0", """
    1  1519.11  1.000  F#6  +45  0
    2  2401.86  1.581  D7   +38  -
    3  2401.86  1.581  D7   +38  -
    4  3038.20  2.000  F#7  +45  -
    5  3396.53  2.236  G#7  +38  -57
""")

# A shape with a corner cut out has no pairs.
expect_table(ELL, "--strike 30,60 --count 2", "2000.0", """
    1  174.70  1.000  F3  +1   0
    2  225.63  1.292  A3  +44  -14
""")

# A narrow skin's tones crowd together.
expect_table(STRIP, "--strike 30,40 --size 0.6 --mallet hard --count 3", "2000.0", """
    1  716.33  1.000  F5   +44  -3
    2  727.45  1.016  F#5  -30  0
    3  745.60  1.041  F#5  +13  -19
""")

# The smaller of two rooms is heard if it's struck.
expect_table(TWO_ROOMS, "--strike 12,40 --count 3", "2000.0", """
    1  317.18  1.000  D#4  +33  0
    2  437.52  1.379  A4   -10  -11
    3  557.91  1.759  C#5  +11  -5
""")

# The most tones of the largest skin, whose modes on a grid are known exactly.
sines = [math.sin(math.pi * waves / 254) for waves in range(1, 127)]
cells_per_step = math.sqrt(2000 / 0.26) * 127 / 0.5 / RATE
turns = sorted(2 * math.asin(cells_per_step * math.hypot(a, b)) for a in sines for b in sines)
for (hertz, _), turn in zip(tones_of(SQUARE, "--count 40"), turns[:40], strict=True):
    assert abs(hertz - turn * RATE / math.tau) < 0.0051, hertz

# --- The density ---

# A skin that's four times as heavy is an octave lower.
expect_table(SQUARE, "--strike 30,40 --density 1.04 --count 4", "2000.0", """
    1  62.02   1.000  B1  +8  -5
    2  98.05   1.581  G2  +1  0
    3  98.05   1.581  G2  +1  0
    4  124.02  2.000  B2  +8  -11
""")

# One that's twice as heavy and twice as tight is the same as the first table's.
expect_table(SQUARE, "--strike 30,40 --density 0.52 --tension 4000 --count 4", "4000.0", """
    1  124.03  1.000  B2  +8  -5
    2  196.11  1.581  G3  +1  0
    3  196.11  1.581  G3  +1  0
    4  248.06  2.000  B3  +8  -11
""")

# The lightest skin changes the pitches, and not their ratios.
film = "--strike 30,60 --size 0.4 --density 0.05 --tension 1200 --mallet hard --count 5"
expect_table(ELL, film, "1200.0", """
    1  385.73  1.000  G4   -28  0
    2  498.19  1.292  B4   +15  -14
    3  588.56  1.526  D5   +4   -11
    4  684.80  1.775  F5   -34  -28
    5  758.50  1.966  F#5  +43  -8
""")

# --- Tuning to a note ---

# A note can be a flat, which is listed as a sharp. The pickup is away from the strike.
expect_table(BLOB, "--strike 40,45 --pickup 70,50 --note Bb3 --size 0.36 --count 6", "1111.6", """
    1  233.09  1.000  A#3  +0   -1
    2  330.71  1.419  E4   +6   -5
    3  393.16  1.687  G4   +5   -29
    4  403.99  1.733  G#4  -48  0
    5  465.63  1.998  A#4  -2   -26
    6  507.97  2.179  B4   +49  -26
""")

# On a heavier skin, the same shape is tuned as closely.
hide = "--strike 40,45 --pickup 70,50 --size 0.36 --density 0.6 --note D3 --count 5"
expect_table(BLOB, hide, "1018.0", """
    1  146.83  1.000  D3   +0   -1
    2  208.32  1.419  G#3  +6   -6
    3  247.66  1.687  B3   +5   -29
    4  254.48  1.733  C4   -48  0
    5  293.29  1.997  D4   -2   -25
""")

# A note can be in hertz. This skin has a hole.
expect_table(FRAME, "--strike 75,60 --note 200 --count 5 --mallet soft", "1851.2", """
    1  200.00  1.000  G3   +35  0
    2  236.57  1.183  A#3  +26  -37
    3  255.89  1.279  C4   -38  -19
    4  287.35  1.437  D4   -38  -25
    5  308.57  1.543  D#4  -14  -17
""")

# A lone mark pins the skin, which then needs less tension.
expect_table(PINNED, "--strike 70,30 --note A2 --count 3", "1296.1", """
    1  110.00  1.000  A2   +0   0
    2  157.87  1.435  D#3  +25  0
    3  162.24  1.475  E3   -27  -2
""")

# `play` prints the tension that it chose, and that tension writes the same bytes.
for drawing, options, note, tension in [
    (SQUARE, "--damping 40", "F#2", "1112.3"),
    (SQUARE, "--density 0.1 --seconds 0.5", "A4", "9680.1"),
    (STRIP, "--size 2 --density 1", "A2", "2017.2"),
]:
    tuned = run("play", drawing, f"-o tuned.wav {options} --note {note}")
    assert (tuned.returncode, tuned.stdout) == (0, b""), tuned
    assert tuned.stderr.decode() == f"tension {tension} N/m\n", tuned
    same = output_of("play", drawing, f"-o - {options} --tension {tension}")
    assert Path("tuned.wav").read_bytes() == same, options

# A note that's out of reach is refused, with the range that the skin has at its density.
for options, hertz in [
    ("--note A4", "27.73 to 392.23"),
    ("--note A2 --density 5", "6.32 to 89.44"),
]:
    refused = run("play", SQUARE, f"-o - {options}")
    assert (refused.returncode, refused.stdout) == (2, b""), refused
    assert f"{hertz} Hz. A smaller --size" in refused.stderr.decode(), refused

# --- The list against the sound ---


def expect_tones_in_sound(drawing, options):
    tones = tones_of(drawing, f"{options} --count 20")
    samples = play(drawing, f"{options} --damping 0 --seconds 1")
    assert len(samples) == RATE, options
    ringing = tapered(samples[200:], power=4)

    # One second can't tell apart tones that are a few hertz from each other.
    clear = [
        (hertz, level)
        for hertz, level in tones[:-1]
        if level is not None and not any(0 < abs(other - hertz) < 8 for other, _ in tones)
    ]
    assert len(clear) >= 4, (drawing, tones)

    gains = []
    for hertz, level in clear:
        flat, exact, sharp = (strength(ringing, hertz * CENT**cents) for cents in (-1, 0, 1))
        assert flat < exact > sharp, (drawing, hertz)
        gains.append(20 * math.log10(exact) - level)

    # Each level was rounded by up to half a decibel.
    assert max(gains) - min(gains) < 1.05, (drawing, gains)


# Each built-in shape rings at the pitches and the levels that are listed.
for name in SHAPE_NAMES:
    pickup = "60,70" if name == "triangle" else "70,50"
    expect_tones_in_sound(shape(name), f"--size 0.2 --note C5 --mallet hard --pickup {pickup}")

# The lightest skin at 27 steps to a sample, and the heaviest.
expect_tones_in_sound(ELL, "--size 0.1 --density 0.05 --tension 20000 --mallet hard")
expect_tones_in_sound(ELL, "--size 0.2 --density 5 --note C4 --mallet hard")


# Sixteen like rooms, joined by passages one cell wide, have sixteen tones that ring as one.
# In a drawing of 255 × 128, each row is one row of cells.
def is_room(x, y):
    across, down = (x - 1) % 26 - 21, (y - 1) % 26 - 21
    return 0 < x < 126 and 0 < y < 126 and (min(across, down) >= 0 or 2 in (across, down))


rooms = "\n".join(
    "".join(" " if is_room((column + 1) // 2, row) else "#" for column in range(255))
    for row in range(128)
)
options = "--strike 18,18.9 --size 1 --tension 200 --mallet hard"
tones = tones_of(rooms, f"{options} --count 40")
assert len(tones) == 40 and len(set(tones[:16])) == 1 and tones[16][0] > 1.4 * tones[0][0], tones
expect_tones_in_sound(rooms, options)
