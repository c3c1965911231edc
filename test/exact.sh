#!/bin/sh
# The exact answers for a line, in commands that are too slow for the other tests.
set -eu
. "$(dirname "$0")/helpers"

expect_output compare -e 0.89 -e 1.9 -e 3 wall:2eV:0.3nm gap:1nm wall:2eV:0.3nm <<'END'
barriers  wall:2eV:0.3nm gap:1nm wall:2eV:0.3nm
packets   one for each energy, ± 5%

 energy  measured  textbook  off by  plane wave
0.89 eV   0.42307   0.42304  +0.01%     0.94448
 1.9 eV   0.69086   0.69075  +0.02%     0.97792
   3 eV   0.65721   0.65716  +0.01%     0.65190

Each is the probability of transmission. "textbook" averages the formula over the
packet's energies, and "plane wave" is the formula at the one energy.
END

expect_output sweep --from 0.7 --to 1.1 \
  wall:2eV:0.3nm gap:1nm wall:2eV:0.3nm gap:1nm wall:2eV:0.3nm <<'END'
barriers  wall:2eV:0.3nm gap:1nm wall:2eV:0.3nm gap:1nm wall:2eV:0.3nm
packets   one for each energy, ± 5%

  energy  reflected  transmitted  remaining
0.700 eV    99.863%       0.136%     0.001%  │
0.732 eV    99.052%       0.947%     0.001%  │▏
0.766 eV    94.443%       5.556%     0.001%  │█
0.802 eV    82.811%      17.188%     0.001%  │███▍
0.839 eV    71.971%      28.028%     0.001%  │█████▌
0.877 eV    68.318%      31.681%     0.001%  │██████▎
0.918 eV    66.889%      33.110%     0.001%  │██████▌ peak
0.961 eV    73.762%      26.237%     0.001%  │█████▏
1.005 eV    87.637%      12.362%     0.001%  │██▍
1.051 eV    96.479%       3.520%     0.001%  │▋
1.100 eV    99.174%       0.825%     0.001%  │▏

In each row, the probabilities total 1 ± 1e-9.

Resonance near 0.918 eV: 33.110% is transmitted.
A plane wave has more resonances here. The resonances command lists them.
END

# The longest line that's allowed. This well is transparent where 0.376030 n² / 613² - 3 eV is
# positive, and n from 1,732 to 1,999 puts that under 1 eV. The last fall is within the range.
timeout 60 "$PROGRAM" resonances --from 1e-9 --to 1 well:3eV:613nm > out
test "$(grep -c ' eV  *1\.00000 ' out)" = 268

# A dozen pieces, nearly as long. Each of the five boxes has 387 levels under 3.9 eV.
boxes=$(for _ in 1 2 3 4 5; do echo gap:120nm wall:4eV:1nm; done)
timeout 60 "$PROGRAM" resonances --from 1e-9 --to 3.9 --spread 20 gap:1nm wall:4eV:1nm $boxes > out
test "$(grep -c '^ *[0-9].* eV' out)" = 1935
