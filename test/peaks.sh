#!/bin/sh
# Sweeps of close energies beside a resonance, which are too slow for the other tests.
set -eu

line='wall:3eV:0.25nm well:2eV:0.2nm wall:3eV:0.25nm'

# The exact transmission falls at every row, but the measured one jumps where the grid changes.
"$PROGRAM" sweep --spread 1 --from 0.4079 --to 0.4082 $line > out
test "$(grep -c peak out)" = 0
test "$(tail -n 1 out)" = 'No resonance stands out in this range.'

"$PROGRAM" sweep --from 0.36 --to 0.45 --points 7 $line > out
grep -q '^0\.402 eV .* peak$' out
test "$(tail -n 1 out)" = 'Resonance near 0.401 eV: 77.337% is transmitted.'
