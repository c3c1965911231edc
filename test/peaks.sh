#!/bin/sh
# A sweep's peaks, in commands that are too slow for the other tests.
set -eu
. "$(dirname "$0")/helpers"

line='wall:3eV:0.25nm well:2eV:0.2nm wall:3eV:0.25nm'

# The exact transmission falls at every row, but the measured one jumps where the grid changes.
"$PROGRAM" sweep --spread 1 --from 0.4079 --to 0.4082 $line > out
test "$(grep -c peak out)" = 0
test "$(tail -n 1 out)" = 'No resonance stands out in this range.'

"$PROGRAM" sweep --from 0.36 --to 0.45 --points 7 $line > out
grep -q '^0\.402 eV .* peak$' out
test "$(tail -n 1 out)" = 'Resonance near 0.401 eV: 77.337% is transmitted.'

# Both resonances still hold a wave when the time is up.
expect_output sweep --from 0.1 --to 1.2 --points 12 --spread 10 \
  wall:2eV:0.6nm gap:1nm wall:2eV:0.6nm <<'END'
barriers  wall:2eV:0.6nm gap:1nm wall:2eV:0.6nm
packets   one for each energy, ± 10%

  energy  reflected  transmitted  remaining
0.100 eV    99.999%       0.000%     0.001%  │
0.125 eV    99.999%       0.000%     0.001%  │
0.157 eV   100.000%       0.000%     0.000%  │
0.197 eV    99.904%       0.019%     0.077%  │ not finished
0.247 eV    99.772%       0.036%     0.192%  │ peak, not finished
0.309 eV    99.994%       0.001%     0.005%  │ not finished
0.388 eV   100.000%       0.000%     0.000%  │
0.486 eV    99.999%       0.000%     0.001%  │
0.609 eV    99.999%       0.001%     0.000%  │
0.764 eV    99.605%       0.341%     0.054%  │ not finished
0.957 eV    99.060%       0.736%     0.204%  │▏ peak, not finished
1.200 eV    99.966%       0.027%     0.007%  │ not finished

In each row, the probabilities total 1 ± 1e-9.

Resonance near 0.230 eV: 0.052% is transmitted, and 0.254% remains (not finished).
Resonance near 0.896 eV: 1.011% is transmitted, and 0.241% remains (not finished).
The packets are too far apart to overlap, so a resonance could lie between them.
END
