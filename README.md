# Quantum tunneling bench

Sends an electron's wave packet at walls and wells, and measures how much passes, reflects or stays
trapped. Build it with `stet build -o tmp/tunnel`.

    tmp/tunnel run --energy 1 wall:2eV:0.3nm
    tmp/tunnel run --energy 1 --zoom wall:2eV:0.4nm gap:0.3nm wall:2eV:0.4nm
    tmp/tunnel sweep --from 0.5 --to 3 wall:2eV:0.2nm gap:1nm wall:2eV:0.2nm
    tmp/tunnel compare well:3eV:1nm

List the pieces from left to right, as `wall:HEIGHTeV:WIDTHnm`, `well:DEPTHeV:WIDTHnm` or
`gap:WIDTHnm`. The packet comes from the left.

- `run` prints snapshots of one packet, and where it ended up. `--snapshots N` says how many, and
  `--zoom` shows the collision close up.
- `sweep` sends a packet at each of a range of energies, and lists the resonances.
- `compare` sets one wall or well beside the textbook formula, at each `--energy` that you give, or
  at eight of its own.

This is part of what `tmp/tunnel run --energy 1 --zoom wall:2eV:0.3nm` prints:

```text
t = 39.75 fs: 90.166% to the left, 1.796% among the barriers, 8.038% to the right
        ▂▅▁         ▄▇▂         ▆█▃ ░░░░░░
       ▃███        ▃███        ▅███▂░░░░░░
      ▃████▇      ▂████▇       █████░░░░░░
▂     ██████▅     ██████▅     ███████░░░░░
█▁   ▆███████▄   ████████▄   ▆███████▆░░░░
██▃.▄█████████▃.▅█████████▃▁▆██████████▅▃▂▂▂▂▂▂▂▂▂▂▂▂▂▂▂▂▂▂▂▂▂▂▂▂▂▂▂▂▂▂▂▂▂▂▂▂▂
────────────────────────────────────######────────────────────────────────────

                share  probability
reflected     83.042%      0.83042
transmitted   16.957%      0.16957
remaining      0.001%     5.29e-06
total        100.000%     1 ± 1e-9

Finished after 152.9 fs, with at most 0.001% left near the barriers.
```

| Option | Sets | Default |
|-|-|-|
| `--spread PERCENT` | The standard deviation of a packet's energy, up to 20. A narrow packet shows sharper resonances, but half the spread takes four times as long. | 5 |
| `--grid NM` | The distance between points. Half of it gives about a quarter of the error, and takes eight times as long. | 1/40 of the shortest wavelength |
| `--time FS` | When to stop a run that hasn't finished. | ten round trips of the line |

On four cores with AVX-512, a run like the one above takes 0.02 s and the sweep 0.2 s. A sweep with a
spread of 1%, or with packets that stay trapped, takes about ten seconds. A wall that's 100 times the
packet's energy needs so fine a grid that a run takes six. `STET_CORES` sets how many cores are used,
which never changes an answer.

## How it measures
The real and imaginary parts advance each other from neighboring points (Visscher's leapfrog), with
eight strips of the line side by side in SIMD lanes. Both ends absorb. One detector stands behind
the packet's starting place, and one a wavelength past the barriers. *Reflected* and *transmitted*
are the current that has crossed them, and *remaining* is the density between them.

Each pass over the line takes four steps in registers (src/leapfrog.stet), so its speed is set by the
processor's arithmetic. A sweep's packets run side by side, and a single long line is split among the
cores (src/split.stet). slow/hunt.sh has the three commands that the program was tuned on.

On the usual grid, a transmission is typically within half a percentage point of the exact one. A
tiny one can be off by several percent of itself. To check a number, run it again on a finer grid.

## What's proved, checked and tested
Proved:
- Each set of three percentages totals exactly 100.000, and none is negative. Each is less than
  0.001 from its exact share, once the probabilities have been rounded to twelve places. That first
  rounding, and printing the digits, are only tested.
- A run is called finished exactly when the measured remainder is at most 0.001%. Measuring it is
  only tested.
- No grid is made with fewer than 20 points to the shortest wavelength that was found. Finding that
  wavelength is only tested.
- A sweep marks a peak only where less is reflected than at the energy before, and no more than at
  the one after. That ripples are ignored, and that real resonances are found, is only tested.

Checked on every measurement: the three probabilities are measured separately and total one within
1e-9. If they didn't, the program would stop with an error and not print them.

Only tested: that the results match transfer matrices and the textbook formula, that the ends don't
echo, that a run gives the same bits as a plain loop (src/plain.tests) with SIMD and on several
cores, and the pictures.
