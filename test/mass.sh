#!/bin/sh
# Particles other than an electron, in commands that are too slow for the other tests.
set -eu
. "$(dirname "$0")/helpers"

expect_output sweep --mass 0.1 --from 0.04 --to 0.1 --points 7 --spread 10 \
  wall:0.3eV:1nm gap:5nm wall:0.3eV:1nm <<'END'
barriers  wall:0.3eV:1nm gap:5nm wall:0.3eV:1nm
mass      0.1 electron masses
packets   one for each energy, ± 10%

   energy  reflected  transmitted  remaining
0.0400 eV    84.535%      15.464%     0.001%  │███
0.0466 eV    65.925%      34.074%     0.001%  │██████▊
0.0543 eV    32.533%      67.466%     0.001%  │█████████████▍
0.0632 eV    14.186%      85.813%     0.001%  │█████████████████▏ peak
0.0737 eV    32.448%      67.551%     0.001%  │█████████████▌
0.0858 eV    55.837%      44.162%     0.001%  │████████▊
0.1000 eV    68.384%      31.615%     0.001%  │██████▎

In each row, the probabilities total 1 ± 1e-9.

Resonance near 0.0632 eV: 85.813% is transmitted.
END

# The heaviest and the lightest particle, on the longest line that's allowed. An electron has as many
# resonances in a well of 613 nm (exact.sh).
timeout 60 "$PROGRAM" resonances --mass 10000 --from 1e-9 --to 1 well:3eV:6.13nm > out
test "$(grep -c ' eV  *1\.00000 ' out)" = 268
timeout 60 "$PROGRAM" resonances --mass 0.001 --from 1e-9 --to 1 well:3eV:19384.762nm > out
test "$(grep -c ' eV  *1\.00000 ' out)" = 268

# Both are as close to the textbook as an electron is on a wall of 0.3 nm.
"$PROGRAM" compare --mass 10000 -e 1 wall:2eV:0.003nm | grep -Eq ' 0\.16929 +[-+]0\.0[0-5]%'
"$PROGRAM" compare --mass 0.001 -e 1 wall:2eV:9.48683nm | grep -Eq ' 0\.16929 +[-+]0\.0[0-5]%'

# Nearly the most points that are allowed, for a short time.
"$PROGRAM" run --mass 10000 --energy 1 --spread 0.014 --time 5 wall:2eV:0.003nm > out
grep -q '976,... points' out
grep -q 'Not finished' out
