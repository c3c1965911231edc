# Reviews

Bugs 1 to 5 have since been fixed. Bug 6 stays, and README.md gives it under Limits.

## 2027-01-07, at 1d4c628

### What I tried
I checked the built program against transfer matrices that were written separately, with masses from
0.001 to 10000:
- about 5,300 random `compare` commands, some on thick walls and on the sides of resonances
- about 5,600 random `resonances` commands, for missed or extra rows, heights and widths
- about 1,400 random sweeps, some with a short `--time`, for a resonance that isn't there

None of those showed a wrong answer. Nor did odd ways to write a mass, the ends of each range, 1,000
pieces, walls of 200 nm, 65,535 snapshots, or other numbers of cores. Nothing panicked. The first
bug came from a search among slow packets and sharp resonances, and the second from thin walls.

### Bug 1: a finished run can be off by eight points, where README.md allows three

    tunnel run --snapshots 0 --spread 1 --energy 0.0884 wall:3.2eV:0.38nm well:2.1eV:0.23nm wall:3.2eV:0.38nm

**Right answer:** 46.938% is transmitted. My transfer matrices and `compare`'s "textbook" agree on
that. README.md's limit on the side of a sharp resonance is three points, with a spread of 1% or 2%,
and rule 5 in NOTES.md says that what's measured is what quantum mechanics predicts.

**What it did:** it printed `transmitted 38.940%` and "Finished", on the usual grid, with no warning.

It happens at the default spread too, for which README.md names no such error. All of these finish:

| `--spread` | `--energy` | Pieces | Exact | Measured |
|-|-|-|-|-|
| 2 | 0.0912 | `wall:6.5eV:0.24nm well:5.6eV:0.39nm wall:6.5eV:0.24nm` | 41.673% | 35.128% |
| 2 | 0.0699 | `wall:2.9eV:0.4nm well:2.3eV:0.21nm wall:2.9eV:0.4nm` | 31.618% | 25.967% |
| 5 | 0.0489 | `wall:3.7eV:0.27nm well:7.3eV:0.54nm wall:3.7eV:0.27nm` | 53.389% | 49.335% |

Each takes 8 to 20 seconds on four cores. With `--grid 0.009`, which is half of its usual grid, the
middle one gives 30.844%. I didn't try runs that are slow enough to get a warning, so eight points
may not be the worst.

### Bug 2: a snapshot's caption puts too much among thin barriers

    tunnel run --energy 1 --zoom --snapshots 1 wall:2eV:0.001nm

**Right answer:** 0.010% is among the barriers. NOTES.md says that a caption divides the probability
at the barriers' edges. The wall is 0.001 nm wide, and the picture itself says that the density is
at most 0.1021 per nm.

**What it did:** `t = 39.5 fs: 51.089% to the left, 0.283% among the barriers, 48.628% to the right`,
which is 28 times too much. `gap:1e-9nm` also gets 0.283%. `wall:2eV:0.03nm` gets 0.555%, where
`--grid 0.01` and `--grid 0.003` agree on 0.30%. The table at the end of these runs isn't affected.

### For the owner to decide
README.md or NOTES.md allows each of these, but a student could be misled by it.
- **Should a run say when it's on the side of a sharp resonance?** Even an error within the three
  points is shown to three decimals, with nothing to say that a finer `--grid` would change it.
- **Should a tiny transmission show three digits?** `compare --energy 1.6 wall:2eV:4nm` measures
  1.75e-07 for an exact 1.91e-07. `run` gives no sign of that error.
- **Should a longer `--time` make a sweep lose a real resonance?** README.md's example does: with
  `--time 1500` it says "No resonance stands out", though its last line does point to `resonances`.
- **Should `resonances` deny a peak that fills its range?** On
  `wall:2eV:0.6nm gap:1nm wall:2eV:0.6nm` it lists one at 0.887069 eV. Close in with
  `--from 0.8870 --to 0.8871`, and it says "There is no resonance in this range", since the
  transmission doesn't fall by a hundredth there.
- **Should a trapped wave get a warning without `--time`?** This took 94 s of processor time with
  none: `run --snapshots 0 --spread 2 --energy 0.215 wall:4.5eV:0.5nm well:2.6eV:1.3nm
  wall:4.5eV:0.5nm well:2.6eV:1.3nm wall:4.5eV:0.5nm`.

## 2027-01-07, at 653d3b5

### What I tried
I looked where the review above didn't. The code is the same, so its two bugs are still there.
- **A `--grid` that's given, closely spaced sweeps, and runs of billions of steps.** These showed
  bugs 3 to 5. I searched a separately written model of the grid for the first two, and checked the
  program's answers against transfer matrices.
- **`resonances` on rows of 2 to 30 equal walls,** thin and thick. In 251 commands, all 7,741 rows
  matched Bloch's condition, worked to 60 digits, and none was missing. Longer rows showed bug 6.
- **About 4,000 random `run` commands with snapshots,** some with `--zoom`, `--time` or `--grid`.
  Every caption totaled 100, and snapshots never moved a transmission by more than 0.001 points.
- **Malformed pieces and numbers, repeated options, a full disk, and lines of 500 nm.** I saw
  nothing wrong.

### Bug 3: the grid that a refusal suggests can be off by 48 points, with no warning

    tunnel run --snapshots 0 --spread 1 --energy 0.1083 --grid 0.027 wall:4.5eV:0.25nm well:5eV:0.4nm wall:4.5eV:0.25nm

With `--grid 0.1`, that command is refused, and the message says "Use --grid 0.027 or less".

**Right answer:** 39.491% is transmitted, by my transfer matrices and by `compare`'s "textbook". Or
else the grid is refused: rule 3 in NOTES.md says that I never get an answer from a grid that's too
coarse for my wave. By README.md, twice the usual spacing has about four times the usual error,
which would be twelve points at worst.

**What it did:** it printed `transmitted 87.866%` and "Finished", in four seconds.

At the default spread, `--energy 0.1116 --grid 0.027` gives 47.766% for an exact 30.407%. This is
akin to bug 1, but a finer usual grid wouldn't mend it. On the usual grid these two runs give
43.414% and 32.192%. The first of those warns of a long wait, and advises a larger `--grid`.

### Bug 4: a sweep reports a resonance on a smooth slope

    tunnel sweep --spread 1 --from 0.4079 --to 0.4082 wall:3eV:0.25nm well:2eV:0.2nm wall:3eV:0.25nm

**Right answer:** "No resonance stands out in this range." The packet's exact transmission falls at
every row, from 92.393% to 91.976%. The nearest resonance is at 0.399848 eV, well outside the range.
Rule 6 in NOTES.md says that a resonance I'm shown is real, and not a ripple in the arithmetic.

**What it did:** every run finished, and the transmission jumped from 92.619% at 0.408050 eV to
92.788% in the next row. It marked that row "peak", and ended with
`Resonance near 0.408080 eV: 92.788% is transmitted.`

This seems rare. It takes energies that are far closer than the spread, and my search found no case
with a spread of 2% or 5%.

### Bug 5: a run that waits for a long-lived resonance panics, and its result is lost

    tunnel run --snapshots 0 --spread 20 --energy 0.887 --time 1e9 wall:2eV:1.83nm gap:1nm wall:2eV:1.83nm

Without `--time`, that run is "not settled", and says that a longer `--time` could add to it.
`resonances` gives a lifetime of 2.419e+08 fs, so 1e9 is about four lifetimes.

**Right answer:** a table whose probabilities total 1 ± 1e-9, as SPEC.md and rule 1 in NOTES.md say.
The exact transmission is 6.65e-08. The time is within README.md's limits.

**What it did:** it warned that it might take minutes or more. After 47 minutes it exited with 101
and no table: `Panic at src/bench.stet:193 "probability wasn't conserved, so this run can't be
trusted"`. With walls of 1.9 nm and `--grid 0.048`, it panicked in the same way after 32 minutes.
Those are the only two such runs that I tried.

### Bug 6: `resonances` can take over two minutes of processor time, with no warning

    tunnel resonances --from 0.1 --to 1.9 $(yes wall:2eV:0.3nm gap:1nm | head -500)

**Right answer:** a warning first. README.md says that a command that's expected to take over a
minute of processor time gives one. This is a crystal of 500 cells, and is within the longest line.

**What it did:** it took 143 s of processor time, or 37 s on four cores, with nothing on standard
error. 200 cells take 23 s of processor time.

### For the owner to decide
- **Should a tiny reflection be called "not settled" too?** The rule covers only transmissions.
  `run --energy 10 --snapshots 0 --time 8 wall:0.04eV:1nm` says "Finished", with a reflection of
  `< 1e-9`. The exact one is 1.05e-06, and the same run without `--time` measures that.
- **Should a caption show three decimals?** Captions lag the true wave, and README.md gives no limit
  for them. `run --energy 1 --spread 2 --snapshots 1 gap:1e-9nm` catches a free packet halfway past,
  and says that 50.994% is to the left. The worst that I saw for a free packet was nearly four
  points off, with a `--grid` that was given.
- **Should `compare` show an energy as it was typed?** `-e 0.88706 -e 0.88712` gives two rows that
  both read `0.8871 eV`. `resonances` gives six digits or more, which a student may copy.
