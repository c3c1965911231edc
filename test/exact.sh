#!/bin/sh
# The exact answers for a line, in commands that are too slow for the other tests.
set -eu

# Runs a command, which has to print just what's on standard input.
expect_output() {
  cat > expected
  "$PROGRAM" "$@" > out 2>&1
  diff expected out
}

expect_output compare -e 0.89 -e 1.9 -e 3 wall:2eV:0.3nm gap:1nm wall:2eV:0.3nm <<'END'
barriers  wall:2eV:0.3nm gap:1nm wall:2eV:0.3nm
packets   one for each energy, ± 5%

 energy  measured  textbook  off by  plane wave
0.89 eV   0.42307   0.42304  +0.01%     0.94448
 1.9 eV   0.69086   0.69075  +0.02%     0.97792
   3 eV   0.65721   0.65716  +0.01%     0.65190

Each is the probability of transmission. "textbook" averages the formula over the
packet's energies, and "plane wave" is the formula at the one energy.
END
