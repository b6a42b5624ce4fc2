#!/usr/bin/env python3
# Lists the tones of full-size skins, and tunes them.
import os
import subprocess

SQUARE = "#####\n#   #\n#####\n"


def run(command, drawing, options):
    arguments = [os.environ["PROGRAM"], command, "-", *options.split()]
    return subprocess.run(arguments, input=drawing.encode(), capture_output=True)


def output_of(command, drawing, options):
    result = run(command, drawing, options)
    assert result.returncode == 0, result
    return result.stdout


def expect_table(drawing, options, tension, rows):
    lines = ["tone Hz ratio note cents dB", *rows.strip().splitlines()]
    table = "".join("\t".join(line.split()) + "\n" for line in lines)
    printed = output_of("tones", drawing, options).decode()
    assert printed == f"tension {tension} N/m\n{table}", printed


expect_table(SQUARE, "--strike 30,40", "2000.0", """
    1  124.03  1.000  B2   +8   -5
    2  196.11  1.581  G3   +1   0
    3  196.11  1.581  G3   +1   0
    4  248.06  2.000  B3   +8   -11
    5  277.31  2.236  C#4  +1   -11
    6  277.31  2.236  C#4  +1   -11
    7  316.19  2.549  D#4  +28  -10
    8  316.19  2.549  D#4  +28  -10
""")

tight = "--strike 50,50 --size 0.1 --tension 12000 --mallet hard --count 5"
expect_table(SQUARE, tight, "12000.0", """
    1  1519.11  1.000  F#6  +45  0
    2  2401.86  1.581  D7   +38  -
    3  2401.86  1.581  D7   +38  -
    4  3038.20  2.000  F#7  +45  -
    5  3396.53  2.236  G#7  +38  -57
""")

BLOB = r"""
   ________
 _/        \___
/              \
\___     ______/
    \___/
"""
expect_table(BLOB, "--strike 40,45 --pickup 70,50 --note Bb3 --size 0.36 --count 6", "1111.6", """
    1  233.09  1.000  A#3  +0   -1
    2  330.71  1.419  E4   +6   -5
    3  393.16  1.687  G4   +5   -29
    4  403.99  1.733  G#4  -48  0
    5  465.63  1.998  A#4  -2   -26
    6  507.97  2.179  B4   +49  -26
""")

FRAME = """
#################
#               #
#    #####      #
#    #   #      #
#    #####      #
#               #
#               #
#################
"""
expect_table(FRAME, "--strike 75,60 --note 200 --count 5 --mallet soft", "1851.2", """
    1  200.00  1.000  G3   +35  0
    2  236.57  1.183  A#3  +26  -37
    3  255.89  1.279  C4   -38  -19
    4  287.35  1.437  D4   -38  -25
    5  308.57  1.543  D#4  -14  -17
""")

tuned = run("play", SQUARE, "-o tuned.wav --note F#2 --damping 40")
assert (tuned.returncode, tuned.stdout, tuned.stderr) == (0, b"", b"tension 1112.3 N/m\n"), tuned
with open("tuned.wav", "rb") as sound:
    assert sound.read() == output_of("play", SQUARE, "-o - --tension 1112.3 --damping 40")

refused = run("play", SQUARE, "-o - --note A4")
assert (refused.returncode, refused.stdout) == (2, b""), refused
assert b"27.73 to 392.23 Hz. A smaller --size" in refused.stderr, refused
