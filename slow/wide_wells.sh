#!/bin/sh
# Slow packets in deep wells, where a grid's errors matter most: PROGRAM=tmp/tunnel slow/wide_wells.sh
set -eu

"$PROGRAM" compare well:6.8eV:5.3nm --energy 0.23 | grep -Eq '0\.67605 +[-+]0\.[0-2].%'
