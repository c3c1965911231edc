#!/bin/sh
# Tests the output and exit codes of the built program, $PROGRAM. It runs in an empty folder.
set -eu

# Runs a command, saves what it prints in the files out and err, and checks its exit code.
expect_exit() {
  expected_code=$1
  shift
  code=0
  "$@" > out 2> err || code=$?
  if [ "$code" != "$expected_code" ]; then
    echo "$*: expected exit code $expected_code, but got $code: $(cat err)"
    exit 1
  fi
}

expect_text() {
  grep -qF -- "$2" "$1" || { echo "expected '$2' in $1, but got: $(cat "$1")"; exit 1; }
}

expect_exit 0 "$PROGRAM" run --energy 1 wall:2eV:0.3nm
expect_text out 'transmitted   16.921%'
expect_text out 'Finished'

# This well is six wavelengths wide, so a small error in each would add up.
expect_exit 0 "$PROGRAM" compare well:7.8eV:2.6nm --energy 0.37 --spread 20
expect_text out '0.62042  +0.0'

expect_exit 2 "$PROGRAM" run --energy 1 --grid 0.1 wall:2eV:0.3nm
expect_text err 'too short for a grid'

expect_exit 0 "$PROGRAM" --help
expect_text out usage

# A grid that's far off beside a sharp resonance is still good away from it, or for a wide spread.
sharp='wall:4.5eV:0.25nm well:5eV:0.4nm wall:4.5eV:0.25nm'
expect_exit 0 "$PROGRAM" run --snapshots 0 --energy 0.3 --grid 0.026 $sharp
expect_text out 'transmitted    0.166%'
expect_exit 0 "$PROGRAM" run --snapshots 0 --energy 0.1116 --spread 20 --grid 0.026 $sharp
expect_text out 'transmitted   20.355%'

# It's good for these three rows too, but would put 28.830% at their peak, for an exact 24.013%.
expect_exit 0 "$PROGRAM" sweep --from 0.0778 --to 0.252 --points 3 --spread 10 --grid 0.026 $sharp
expect_text out 'Resonance near 0.115 eV: 25.146%'
