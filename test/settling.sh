#!/bin/sh
# Whether a transmission has settled, mostly on walls that are too wide for the other tests.
set -eu
. "$(dirname "$0")/helpers"

# Part of this packet is still crawling over the wall when its time is up.
expect_output run -e 1.6 --snapshots 0 wall:2eV:10nm <<'END'
barriers  wall:2eV:10nm
packet    1.6 eV ± 5%, wavelength 0.9696 nm, width 3.086 nm
grid      2,628 points, 0.022 nm apart

                share  probability
reflected    100.000%      1.00000
transmitted    0.000%     1.57e-07
remaining      0.000%     3.57e-08
total        100.000%     1 ± 1e-9

Finished after 1254 fs, with at most 0.001% left near the barriers.
The transmission is not settled, and a longer --time could add to it.
END

expect_output compare wall:2eV:10nm -e 1.6 -e 3 -e 2 -e 1 <<'END'
barriers  wall:2eV:10nm
packets   one for each energy, ± 5%

energy  measured  textbook        off by  plane wave
1.6 eV  1.57e-07  1.92e-07   not settled      < 1e-9
  3 eV   0.86354   0.86352        +0.00%     0.81591
  2 eV   0.16968   0.17201  not finished    7.61e-04
  1 eV    < 1e-9    < 1e-9             -      < 1e-9

Each is the probability of transmission. "textbook" averages the formula over the
packet's energies, and "plane wave" is the formula at the one energy.
Where it's not settled, a longer --time could add to the transmission.
END

# With more time it settles.
expect_output compare wall:2eV:10nm -e 1.6 --time 10000 <<'END'
barriers  wall:2eV:10nm
packets   one for each energy, ± 5%

energy  measured  textbook  off by  plane wave
1.6 eV  1.75e-07  1.92e-07  -8.61%      < 1e-9

Each is the probability of transmission. "textbook" averages the formula over the
packet's energies, and "plane wave" is the formula at the one energy.
END

# Much more remains here than was transmitted, but it's on its way back, and not in the wall.
expect_output run -e 1.5 --snapshots 0 wall:2eV:3nm <<'END'
barriers  wall:2eV:3nm
packet    1.5 eV ± 5%, wavelength 1.001 nm, width 3.187 nm
grid      2,277 points, 0.023 nm apart

                share  probability
reflected     99.999%      0.99999
transmitted    0.000%     4.96e-09
remaining      0.001%     7.20e-06
total        100.000%     1 ± 1e-9

Finished after 102.1 fs, with at most 0.001% left near the barriers.
END

# An unfinished run has its own words.
expect_output compare wall:2eV:10nm -e 2 <<'END'
barriers  wall:2eV:10nm
packets   one for each energy, ± 5%

energy  measured  textbook        off by  plane wave
  2 eV   0.16968   0.17201  not finished    7.61e-04

Each is the probability of transmission. "textbook" averages the formula over the
packet's energies, and "plane wave" is the formula at the one energy.
END
