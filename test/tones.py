#!/usr/bin/env python3
# Lists the tones of full-size skins.
import os
import subprocess

SQUARE = "#####\n#   #\n#####\n"


def run(command, drawing, options):
    arguments = [os.environ["PROGRAM"], command, "-", *options.split()]
    return subprocess.run(arguments, input=drawing.encode(), capture_output=True)


def output_of(command, drawing, options):
    result = run(command, drawing, options)
    assert result.returncode == 0, result
    return result.stdout


def expect_table(drawing, options, tension, rows):
    lines = ["tone Hz ratio note cents dB", *rows.strip().splitlines()]
    table = "".join("\t".join(line.split()) + "\n" for line in lines)
    printed = output_of("tones", drawing, options).decode()
    assert printed == f"tension {tension} N/m\n{table}", printed


expect_table(SQUARE, "--strike 30,40", "2000.0", """
    1  124.03  1.000  B2   +8   -5
    2  196.11  1.581  G3   +1   0
    3  196.11  1.581  G3   +1   0
    4  248.06  2.000  B3   +8   -11
    5  277.31  2.236  C#4  +1   -11
    6  277.31  2.236  C#4  +1   -11
    7  316.19  2.549  D#4  +28  -10
    8  316.19  2.549  D#4  +28  -10
""")

expect_table(SQUARE, "--strike 50,50 --size 0.1 --tension 12000 --mallet hard --count 5", "12000.0", """
    1  1519.11  1.000  F#6  +45  0
    2  2401.86  1.581  D7   +38  -
    3  2401.86  1.581  D7   +38  -
    4  3038.20  2.000  F#7  +45  -
    5  3396.53  2.236  G#7  +38  -57
""")
