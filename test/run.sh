#!/bin/sh
# Tests the output and exit codes of the built program, $PROGRAM. It runs in an empty folder.
set -eu

# Runs a command, saves what it prints in the files out and err, and checks its exit code.
expect_exit() {
  expected_code=$1
  shift
  code=0
  "$@" > out 2> err || code=$?
  if [ "$code" != "$expected_code" ]; then
    echo "$*: expected exit code $expected_code, but got $code: $(cat err)"
    exit 1
  fi
}

expect_text() {
  grep -qF -- "$2" "$1" || { echo "expected '$2' in $1, but got: $(cat "$1")"; exit 1; }
}

printf '+---+\n|   |\n+---+\n' > square
cp square original

expect_exit 0 "$PROGRAM" play square -o square.wav --seconds 0.1
[ "$(wc -c < square.wav)" -eq $((44 + 2 * 4410)) ]

# A pipe gets the same bytes as a file.
cat square | "$PROGRAM" play - -o - --seconds 0.1 | cmp - square.wav

# Standard input may be redirected from the drawing.
expect_exit 0 "$PROGRAM" play - -o redirected.wav --seconds 0.1 < square
cmp redirected.wav square.wav

ln -s square link
expect_exit 2 "$PROGRAM" play square -o link
expect_text err 'would overwrite the drawing'
expect_exit 2 "$PROGRAM" play - -o square < square
expect_text err 'would overwrite the drawing'
cat square | expect_exit 2 "$PROGRAM" play - -o square
cmp square original

expect_exit 2 "$PROGRAM" play missing -o missing.wav
expect_text err 'no such file or folder'

# An output that can't even be looked at is a sound that can't be written.
ln -s loop loop
expect_exit 3 "$PROGRAM" play square -o loop
expect_text err "couldn't write the sound"

expect_exit 3 sh -c '"$PROGRAM" tones square --count 1 > /dev/full'
expect_text err "couldn't print the tones"

expect_exit 0 "$PROGRAM" --help
expect_text out usage
