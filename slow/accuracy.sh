#!/bin/sh
# Whole runs on the sides of sharp resonances: PROGRAM=tmp/tunnel slow/accuracy.sh
set -eu

# Runs a command, which has to finish within three points of the exact transmission that's given.
expect_near() {
  exact=$1
  shift
  output=$("$PROGRAM" run --snapshots 0 "$@")
  echo "$output" | awk -v exact="$exact" '
    $1 == "transmitted" { off = $2 - exact }
    $1 == "Finished" { is_near = off * off <= 9 }
    END { exit !is_near }' || { echo "$*: expected $exact%, but got: $output"; exit 1; }
}

expect_near 53.389 --energy 0.0489 wall:3.7eV:0.27nm well:7.3eV:0.54nm wall:3.7eV:0.27nm
expect_near 46.938 --spread 1 --energy 0.0884 wall:3.2eV:0.38nm well:2.1eV:0.23nm wall:3.2eV:0.38nm

# The grid that a refusal suggests.
sharp='--spread 1 --energy 0.1083 wall:4.5eV:0.25nm well:5eV:0.4nm wall:4.5eV:0.25nm'
suggested=$("$PROGRAM" run --grid 0.1 $sharp 2>&1 | sed 's/.*Use --grid \([^ ]*\) .*/\1/')
expect_near 39.491 --grid "$suggested" $sharp
