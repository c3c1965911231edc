#!/bin/sh
# Runs the built program at sizes that are too slow for the other tests.
set -eu

# This well is transparent where 0.376 n² - 3 eV is positive: at 3.02 eV and at 6.40 eV.
"$PROGRAM" sweep --from 1.5 --to 9 well:3eV:1nm > out
test "$(grep -c '^Resonance' out)" = 2
grep -q '^Resonance near 3\.0' out
grep -q '^Resonance near 6\.4' out

# Every row's percentages total exactly 100.
tr -d '.%' < out | awk '$2 == "eV" { rows++; if ($3 + $4 + $5 != 100000) bad = 1 } END { exit bad || rows != 25 }'

# A finer grid closes in on the textbook, for a transmission of one in a million.
"$PROGRAM" compare wall:2eV:1.5nm --energy 1 --grid 0.01 > out
grep -Eq '9\.18e-07 +[-+]0\.[0-2].%' out

# Cores that share a line at the same time give what one core gives alone.
for cores in 1 3 4; do
  STET_CORES=$cores "$PROGRAM" run --energy 1 --spread 2 wall:2eV:0.3nm > "out$cores"
done
cmp out1 out3
cmp out1 out4

# Nearly the most points that are allowed, for a short time.
"$PROGRAM" run --energy 1 --spread 0.014 --time 5 wall:2eV:0.3nm > out
grep -q '976,... points' out
grep -q 'Not finished' out

# Stops a long command after five seconds, by when it has to have given just this warning.
expect_warning() {
  expected=$1
  shift
  code=0
  STET_CORES=1 timeout 5 "$PROGRAM" "$@" > out 2> err || code=$?
  if [ "$code" != 124 ] || [ "$(cat err)" != "$expected" ]; then
    echo "$*: expected '$expected', but got exit code $code and '$(cat err)'"
    exit 1
  fi
}

# A command that would take hours says so at once.
slow='tunnel: this may take minutes or more. A larger --spread or --grid would be quicker'
expect_warning "$slow" run --energy 1 --spread 0.05 wall:2eV:0.3nm
expect_warning "$slow" sweep --from 1 --to 2 --spread 0.1 wall:2eV:0.3nm
expect_warning "$slow" compare -e 1 --spread 0.05 wall:2eV:0.3nm

# So does one whose wave may stay for all of a long --time, unless it's slow even if none does.
trapped='tunnel: if the wave stays trapped, this may take minutes or more. A shorter --time would be quicker'
expect_warning "$trapped" run -e 0.229 --snapshots 0 --time 1e6 wall:2eV:0.8nm gap:1nm wall:2eV:0.8nm
expect_warning "$slow" run --energy 1 --spread 0.05 --time 1e9 wall:2eV:0.3nm
