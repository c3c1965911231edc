# Quantum tunneling bench

Sends a particle's wave packet at walls and wells, and measures how much passes, reflects or stays
trapped. It's an electron unless you give a `--mass`. Build it with `stet build -o tmp/tunnel`.

    tmp/tunnel run --energy 1 wall:2eV:0.3nm
    tmp/tunnel run --energy 1 --zoom wall:2eV:0.4nm gap:0.3nm wall:2eV:0.4nm
    tmp/tunnel sweep --from 0.5 --to 3 wall:2eV:0.2nm gap:1nm wall:2eV:0.2nm
    tmp/tunnel resonances --from 0.1 --to 1.9 wall:2eV:0.6nm gap:1nm wall:2eV:0.6nm
    tmp/tunnel compare well:3eV:1nm
    tmp/tunnel compare --energy 0.89 wall:2eV:0.3nm gap:1nm wall:2eV:0.3nm

List the pieces from left to right, as `wall:HEIGHTeV:WIDTHnm`, `well:DEPTHeV:WIDTHnm` or
`gap:WIDTHnm`. The packet comes from the left.

- `run` prints snapshots of one packet, and where it ended up. `--snapshots N` says how many, and
  `--zoom` shows the collision close up.
- `sweep` sends a packet at each of a range of energies, and lists the resonances. A peak whose run
  didn't finish is listed as unconfirmed, if the barriers are long or `--time` is short. Its last
  line points to `resonances` if that would list more.
- `resonances` lists a plane wave's exact resonances, and sends no packet.
- `compare` sets runs beside the exact answers, on any line that has a wall or a well. It tries each
  `--energy` that you give, or eight from 1/4 to 3 times the largest height or depth.

This is part of what `tmp/tunnel run --energy 1 --zoom wall:2eV:0.3nm` prints:

```text
t = 39.75 fs: 90.221% to the left, 1.779% among the barriers, 8.000% to the right
        ▂▅          ▄▇▂         ▆█▂ ░░░░░░
       ▄███        ▃███        ▅███▂░░░░░░
      ▃████▆      ▂████▇       █████░░░░░░
▁     ██████▅     ██████▅     ███████░░░░░
█▁   ▇███████▄   ████████▄   ▆███████▆░░░░
██▃.▅█████████▃.▅█████████▃▁▆██████████▅▃▂▂▂▂▂▂▂▂▂▂▂▂▂▂▂▂▂▂▂▂▂▂▂▂▂▂▂▂▂▂▂▂▂▂▂▂▂
────────────────────────────────────######────────────────────────────────────

                share  probability
reflected     83.078%      0.83078
transmitted   16.921%      0.16921
remaining      0.001%     5.71e-06
total        100.000%     1 ± 1e-9

Finished after 152.9 fs, with at most 0.001% left near the barriers.
```

| Option | Sets | Default |
|-|-|-|
| `--mass M` | The particle's mass in electron masses, from 0.001 to 10000. | 1 |
| `--spread PERCENT` | The standard deviation of a packet's energy, up to 20. A narrow packet shows sharper resonances, but half the spread takes four times as long. | 5 |
| `--grid NM` | The distance between points. Half of it gives about a quarter of the error, and takes eight times as long. | 1/40 of the shortest wavelength, or less beside a sharp resonance |
| `--time FS` | When to stop a run that hasn't finished. | ten round trips of the line |

On four cores with AVX-512, a run like the one above takes 0.02 s and the sweep 0.2 s. A sweep with a
spread of 1%, or with packets that stay trapped, takes about ten seconds. A wall that's 100 times the
packet's energy needs so fine a grid that a run takes six. `STET_CORES` sets how many cores are used,
which never changes an answer.

A `run`, `sweep` or `compare` that's expected to take over a minute of processor time warns first, on
standard error. That supposes that nothing is trapped. So if you give a `--time`, and using all of it
in every run would take over a minute, you're warned that the wave may stay. You never get both
warnings. Without `--time`, a trapped wave can take about ten times what was foreseen, with no warning.

## Other particles
Every command takes `--mass`, which is the same all along the line. Energies, lengths and times are
still in eV, nm and fs, and the heading shows any mass that isn't 1.

| Particle | `--mass` |
|-|-|
| muon | 206.768 |
| proton | 1836.15 |
| alpha particle | 7294.30 |

A tunneling diode's electrons act as if they had 0.067 of their mass, so this lists its resonances:

    tmp/tunnel resonances --mass 0.067 --from 0.01 --to 0.5 wall:0.3eV:3nm gap:5nm wall:0.3eV:3nm

A particle with 100 times the mass has a tenth of the wavelength, and its grid is that much finer.
So a proton needs barriers that are 43 times thinner to tunnel as an electron does. On an
electron's barriers it takes longer to run, and reaches the limits on a line's length sooner.

## Exact resonances
The `resonances` command above prints this table:

```text
     energy  plane wave   packet         width      lifetime
0.228898 eV     1.00000  0.00358  6.552e-05 eV  1.005e+04 fs
0.887069 eV     1.00000  0.02254   0.001617 eV        407 fs
 1.83622 eV     1.00000  0.21177     0.0353 eV      18.65 fs
```

Here a *resonance* is a peak from which the transmission falls by a hundredth of the peak's height,
on both sides and within the range, before it gets any higher. Of equal peaks with no such fall
between them, only the first counts. Two that are within one part in 1e10 share a row.

- **energy** has six significant digits, or as many as it takes to tell the rows apart.
- **plane wave** is the transmission at the peak.
- **packet** is the exact transmission of a packet of `--spread` that's centered there, which is what
  `run` should measure. Like `compare`'s "textbook", it takes in resonances that are too narrow to
  show, since between thick walls they carry nearly all that passes.
- **width** is taken at half of the peak's height, and **lifetime** is ħ divided by it. Both are `-`
  if another resonance or an end of the range comes first. A width under 1e-10 of the energy is
  `too narrow`, and that row has only its energy.

`--grid` and `--time` change nothing here. A dozen pieces with 2,000 resonances take about two seconds
on four cores.

A sweep's peaks can differ from this list. A packet holds a range of energies, so it merges
resonances that are within about a spread of each other, and shifts one that's on a slope. Little of
it fits in a narrow resonance, which may then not stand out. A sweep also tries only some energies,
and counts what's still trapped when its time is up.

The exact answers come from transfer matrices, with about 31 digits (src/transfer.stet). The
transmitted wave's phase turns by π at a resonance, however narrow it is. So the search and the
average halve each step in energy until the phase turns little, and no peak can hide in a step.

## How it measures
The real and imaginary parts advance each other from neighboring points (Visscher's leapfrog), with
eight strips of the line side by side in SIMD lanes. Both ends absorb. One detector stands behind
the packet's starting place, and one a wavelength past the barriers. *Reflected* and *transmitted*
are the current that has crossed them, and *remaining* is the density between them.

Each pass over the line takes four steps in registers (src/leapfrog.stet), so its speed is set by the
processor's arithmetic. A sweep's packets run side by side, and a single long line is split among the
cores (src/split.stet). slow/hunt.sh has the three commands that the program was tuned on.

A grid would get each wavelength slightly wrong, which adds up across a wide well. So the potentials
are adjusted to give the packet its true wavelength everywhere, as in Numerov's method.

A grid still moves a sharp resonance a little, which matters to a packet that's on its side. So each
grid's error is foreseen from its own transfer matrices, before any packet is sent
(src/forecast.stet). If that's over two percentage points, the usual grid is made finer, and a
`--grid` is refused for one that suits all of the command's energies. The forecast seldom takes a
noticeable time, but on a line of 1,000 pieces it takes a second for each energy.

The error changes from one grid to the next, which can look like a peak in a sweep. So a resonance
is only shown where the exact answers have a top too (src/theory.stet).

A run is *finished* when at most 0.001% is near the barriers. That includes the approach, back to
behind the packet's starting place, so a packet that hasn't arrived yet isn't finished.

A transmission is *not settled* when a finished run has used all of its time, and what's still among
the barriers is at least 1e-9 and more than a hundredth of what's been transmitted. `run` says so
under its "Finished" line, and `compare` under "off by" and in its last line. A sweep doesn't, since
its percentages are too coarse to show it.

## Limits
- The units are eV, nm and fs. Every energy, length and time that you give is from 1e-9 to 1e9, a
  mass is from 0.001 to 10000 electron masses, a spread is at most 20%, and a line has at most
  1,000,000 points.
- `resonances` refuses a line that's over 1,000 of the shortest wavelength that its range has there.
  A sweep of such a line doesn't point to it.
- On the usual grid, a transmission is typically within a tenth of a percentage point of the exact
  one. On any grid, a finished run's is within three points, and on the side of a sharp resonance
  it's often off by two, with no warning. A tiny one can be off by a tenth of itself, or by more if
  it's not settled. To check a number, run it again with a finer `--grid` and a longer `--time`.
- A tiny reflection is never called "not settled", even if a longer `--time` would add to it.
- A snapshot's caption lags the true wave, since a wave is a little slow on a grid. As a packet
  passes, the shares to the left and right can be a point off, or several with a coarse `--grid`.
- `compare` rounds its energies to four digits, so two that are close can read alike.
- `resonances` gives no warning of a long wait. A crystal of 500 cells takes over two minutes of
  processor time.
- `resonances` leaves out a peak that fills its range, since the transmission doesn't fall by a
  hundredth there. A wider range shows it.
- The time limit alone can make a peak in a sweep. One that it could have made is still shown, as an
  "Unconfirmed peak", since it may be real.
- A sweep judges by what isn't reflected, so it can miss a resonance whose wave has leaked back out
  to the left. `sweep --from 0.6 --to 2.2 --spread 10 wall:2.7eV:0.44nm gap:0.79nm wall:2.9eV:1.2nm`
  finds one while it's still trapped, and with `--time 1500` finds none.

## What's proved, checked and tested
No proof says how close a measurement is to the true answer. That's only tested: see Limits above.

These are proved, for any mass:
- **The percentages.** Each set of three totals exactly 100.000, and none is negative. Rounding moves
  each by less than 0.001001 of a percentage point. In a run's table and a sweep's rows, that's
  proved of the digits that are shown. A tighter bound, of two thirds of a last digit, is only tested.
- **The grid.** Every grid has at least twenty points to the wavelength, apart from rounding. That
  holds in free space and in each piece, for all of the packet that's within three standard
  deviations. A grid is called too coarse only for a wavelength that's on the line. That the grid
  which is picked for you always has its twenty points is only tested.
- **Stability.** Every grid's time step meets the textbook's condition for a wave not to blow up.
  That this condition is enough is only tested here.
- **The detectors.** They're far enough apart for the whole packet and all of the barriers. No
  barrier is felt at a detector or beyond it, and nothing is absorbed between them. The packet's
  shape and starting place are only tested.
- **Finished.** `run` says "Finished" exactly when at most 0.001% is between the detectors, and an
  unfinished run has had all of its time. The "not finished" notes of `sweep` and `compare` are only
  tested.
- **Not settled.** `run` and `compare` say this exactly when the rule under "How it measures" holds.
  Measuring what's among the barriers is only tested, both here and for a snapshot's caption. So is
  that more time adds little to a transmission that's shown as final.
- **SIMD and cores.** On any number of cores, the fast code gives the same wave, and the same
  *remaining*, as a plain loop that takes one point at a time (src/scheme.stet). That *reflected* and
  *transmitted* are the same too is only tested. The proof leaves out the sign of a zero and any
  value that overflows into a NaN. It assumes that a fused multiply-add follows IEEE 754, which
  src/scheme.tests tries.
- **A sweep's peaks.** Among the energies that it tried, a sweep finds just the peaks that stand out
  by as much as NOTES.md says, give or take 1e-12. The run that's reported for a peak lies between the
  two neighboring energies, and reflects no more than the peak's own run. That it's near the true top
  is only tested. So is which of those peaks are shown: that a grid's are left out, that the real ones
  aren't, and that one which the time limit could have made is called unconfirmed.
- **Exact resonances.** Among the energies that it samples, `resonances` picks each peak that falls
  by a hundredth on both sides, once, and picks nothing else. A resonance shares another's row only
  if they're within one part in 1e10. No packet is sent. That the samples show every peak is only
  tested. So are the choice between equal peaks, the numbers in each row, and a sweep's last line.
- **The longest line.** `resonances` refuses a line for its length exactly when that's over 1,000
  of the shortest wavelength. Finding that wavelength is only tested.
- **Warnings.** A command decides whether to warn of a long wait before it sends any packet. That it
  decides rightly is only tested.

The proofs don't rule out a panic. They also leave out both ends of a command. It's only tested that
your pieces and options, such as `--mass` and `--time`, reach the proved code, and that its answers
are printed in the right places.

Three rules are checked as the program runs, and it stops with an error if one is broken:
- The three probabilities are measured separately, and total one within 1e-9. That's checked
  whenever they're printed, and every 8,192 steps on the way. That a long wait doesn't wear away the
  total is only tested.
- Every grid that's used is foreseen to be within two points of the exact transmission. That the
  forecast is right, and that a suggested grid passes, are only tested.
- In the table of `resonances`, neighboring rows' energies never read alike.

All the rest is only tested, including the pictures and that the ends of the line don't echo. Runs are
tested against transfer matrices and the textbook formula. The exact transmissions and their averages
are tested against that formula, plain scans and the known levels of a box. Other masses are tested
against transfer matrices, and against an electron on a line of as many wavelengths.
