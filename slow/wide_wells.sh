#!/bin/sh
# Slow packets in deep wells, where a grid's errors matter most: PROGRAM=tmp/tunnel slow/wide_wells.sh
set -eu

"$PROGRAM" compare well:6.8eV:5.3nm --energy 0.23 | grep -Eq '0\.67605 +[-+]0\.[0-2].%'

# This is on the side of a sharp resonance. Transfer matrices give 63.8%, and README.md allows three
# points.
"$PROGRAM" run --energy 0.122 --spread 2 wall:3.3eV:0.28nm well:7.2eV:0.99nm wall:3.3eV:0.28nm \
  | grep -Eq '^transmitted +6[1-5]\.'
