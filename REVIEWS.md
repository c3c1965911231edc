# Reviews

## 2027-01-07, at 1d4c628

### What I tried
I checked the built program against transfer matrices that were written separately, with masses from
0.001 to 10000:
- about 5,300 random `compare` commands, some on thick walls and on the sides of resonances
- about 5,600 random `resonances` commands, for missed or extra rows, heights and widths
- about 1,400 random sweeps, some with a short `--time`, for a resonance that isn't there

None of those showed a wrong answer. Nor did odd ways to write a mass, the ends of each range, 1,000
pieces, walls of 200 nm, 65,535 snapshots, or other numbers of cores. Nothing panicked. The first
bug came from a search among slow packets and sharp resonances, and the second from thin walls.

### Bug 1: a finished run can be off by eight points, where README.md allows three

    tunnel run --snapshots 0 --spread 1 --energy 0.0884 wall:3.2eV:0.38nm well:2.1eV:0.23nm wall:3.2eV:0.38nm

**Right answer:** 46.938% is transmitted. My transfer matrices and `compare`'s "textbook" agree on
that. README.md's limit on the side of a sharp resonance is three points, with a spread of 1% or 2%,
and rule 5 in NOTES.md says that what's measured is what quantum mechanics predicts.

**What it did:** it printed `transmitted 38.940%` and "Finished", on the usual grid, with no warning.

It happens at the default spread too, for which README.md names no such error. All of these finish:

| `--spread` | `--energy` | Pieces | Exact | Measured |
|-|-|-|-|-|
| 2 | 0.0912 | `wall:6.5eV:0.24nm well:5.6eV:0.39nm wall:6.5eV:0.24nm` | 41.673% | 35.128% |
| 2 | 0.0699 | `wall:2.9eV:0.4nm well:2.3eV:0.21nm wall:2.9eV:0.4nm` | 31.618% | 25.967% |
| 5 | 0.0489 | `wall:3.7eV:0.27nm well:7.3eV:0.54nm wall:3.7eV:0.27nm` | 53.389% | 49.335% |

Each takes 8 to 20 seconds on four cores. With `--grid 0.009`, which is half of its usual grid, the
middle one gives 30.844%. I didn't try runs that are slow enough to get a warning, so eight points
may not be the worst.

### Bug 2: a snapshot's caption puts too much among thin barriers

    tunnel run --energy 1 --zoom --snapshots 1 wall:2eV:0.001nm

**Right answer:** 0.010% is among the barriers. NOTES.md says that a caption divides the probability
at the barriers' edges. The wall is 0.001 nm wide, and the picture itself says that the density is
at most 0.1021 per nm.

**What it did:** `t = 39.5 fs: 51.089% to the left, 0.283% among the barriers, 48.628% to the right`,
which is 28 times too much. `gap:1e-9nm` also gets 0.283%. `wall:2eV:0.03nm` gets 0.555%, where
`--grid 0.01` and `--grid 0.003` agree on 0.30%. The table at the end of these runs isn't affected.

### For the owner to decide
README.md or NOTES.md allows each of these, but a student could be misled by it.
- **Should a run say when it's on the side of a sharp resonance?** Even an error within the three
  points is shown to three decimals, with nothing to say that a finer `--grid` would change it.
- **Should a tiny transmission show three digits?** `compare --energy 1.6 wall:2eV:4nm` measures
  1.75e-07 for an exact 1.91e-07. `run` gives no sign of that error.
- **Should a longer `--time` make a sweep lose a real resonance?** README.md's example does: with
  `--time 1500` it says "No resonance stands out", though its last line does point to `resonances`.
- **Should `resonances` deny a peak that fills its range?** On
  `wall:2eV:0.6nm gap:1nm wall:2eV:0.6nm` it lists one at 0.887069 eV. Close in with
  `--from 0.8870 --to 0.8871`, and it says "There is no resonance in this range", since the
  transmission doesn't fall by a hundredth there.
- **Should a trapped wave get a warning without `--time`?** This took 94 s of processor time with
  none: `run --snapshots 0 --spread 2 --energy 0.215 wall:4.5eV:0.5nm well:2.6eV:1.3nm
  wall:4.5eV:0.5nm well:2.6eV:1.3nm wall:4.5eV:0.5nm`.
