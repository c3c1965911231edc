#!/bin/sh
# Whole runs on the sides of sharp resonances: PROGRAM=tmp/tunnel slow/accuracy.sh
set -eu

# Runs a command, which has to finish with a transmission from one percentage to another.
expect_between() {
  low=$1
  high=$2
  shift 2
  output=$("$PROGRAM" run "$@")
  echo "$output" | awk "
    \$1 == \"transmitted\" { measured = \$2 + 0 }
    \$1 == \"Finished\" { is_between = $low <= measured && measured <= $high }
    END { exit !is_between }" || { echo "$*: expected $low to $high, but got: $output"; exit 1; }
}

# The same, within three points of the exact transmission that's given.
expect_near() {
  exact=$1
  shift
  expect_between "$exact - 3" "$exact + 3" --snapshots 0 "$@"
}

expect_near 53.389 --energy 0.0489 wall:3.7eV:0.27nm well:7.3eV:0.54nm wall:3.7eV:0.27nm
expect_near 46.938 --spread 1 --energy 0.0884 wall:3.2eV:0.38nm well:2.1eV:0.23nm wall:3.2eV:0.38nm

# Snapshots make the line longer. The exact transmission is 63.8%.
expect_between 61 65.999 --energy 0.122 --spread 2 \
  wall:3.3eV:0.28nm well:7.2eV:0.99nm wall:3.3eV:0.28nm

# The grid that a refusal suggests.
sharp='--spread 1 --energy 0.1083 wall:4.5eV:0.25nm well:5eV:0.4nm wall:4.5eV:0.25nm'
suggested=$("$PROGRAM" run --grid 0.1 $sharp 2>&1 | sed 's/.*Use --grid \([^ ]*\) .*/\1/')
expect_near 39.491 --grid "$suggested" $sharp
