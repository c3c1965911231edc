#!/bin/sh
# A student's hunt for resonances, which is the load that the program is tuned on. This checks that
# every printed digit is still what the plain scheme gives: PROGRAM=tmp/tunnel slow/hunt.sh
set -eu

expect_checksum() {
  expected=$1
  shift
  test "$("$PROGRAM" "$@" | cksum)" = "$expected" || { echo "$*: the output changed"; exit 1; }
}

expect_checksum '3157874257 2619' \
  sweep --from 0.1 --to 2 --points 41 wall:2eV:0.6nm gap:1nm wall:2eV:0.6nm
expect_checksum '1132240567 7736' \
  sweep --from 0.5 --to 3 --points 121 --spread 1 wall:2eV:0.3nm gap:1nm wall:2eV:0.3nm
expect_checksum '10659263 3861' \
  run --energy 0.1 --snapshots 5 wall:5eV:0.2nm
