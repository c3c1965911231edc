# Quantum tunneling bench

This program is for students in a first quantum mechanics course. You describe walls and wells along
a line, and it sends a particle's wave packet at them. It draws the wave, and measures how much
passes, reflects or stays trapped.

## Sending a packet
Build the program, and send an electron of 1 eV at a wall that's twice as high:

    stet build -o tmp/tunnel
    tmp/tunnel run --energy 1 --zoom --snapshots 1 wall:2eV:0.3nm

It prints this:

```text
barriers  wall:2eV:0.3nm
packet    1 eV ± 5%, wavelength 1.226 nm, width 3.904 nm
grid      2,237 points, 0.028 nm apart

|ψ|² from -1.84 to 2.14 nm. Full height is 0.3643 per nm. # is a wall, U a well.

t = 39.75 fs: 90.221% to the left, 1.779% among the barriers, 8.000% to the right
        ▂▅          ▄▇▂         ▆█▂ ░░░░░░
       ▄███        ▃███        ▅███▂░░░░░░
      ▃████▆      ▂████▇       █████░░░░░░
▁     ██████▅     ██████▅     ███████░░░░░
█▁   ▇███████▄   ████████▄   ▆███████▆░░░░
██▃.▅█████████▃.▅█████████▃▁▆██████████▅▃▂▂▂▂▂▂▂▂▂▂▂▂▂▂▂▂▂▂▂▂▂▂▂▂▂▂▂▂▂▂▂▂▂▂▂▂▂
────────────────────────────────────######────────────────────────────────────

                share  probability
reflected     83.078%      0.83078
transmitted   16.921%      0.16921
remaining      0.001%     5.71e-06
total        100.000%     1 ± 1e-9

Finished after 152.9 fs, with at most 0.001% left near the barriers.
```

The packet comes from the left. List the pieces from left to right, as `wall:HEIGHTeV:WIDTHnm`,
`well:DEPTHeV:WIDTHnm` or `gap:WIDTHnm`. `--snapshots` says how many pictures to draw, in place of
five, and `--zoom` shows the collision close up.

One detector stands behind the packet's starting place, and another just past the barriers.
*Reflected* and *transmitted* are what has crossed them, and *remaining* is what's still between
them. A run is *finished* when at most 0.001% remains.

A finished run's transmission is *not settled* if its time is up, and what's still among the
barriers is at least 1e-9 and more than a hundredth of what's been transmitted. `run` and `compare`
tell you so, and a longer `--time` could then add to it.

## The other commands
**`sweep`** sends a packet at each of a range of energies, and lists the resonances that it finds.
`--points` says how many energies to try.

    tmp/tunnel sweep --from 0.5 --to 3 wall:2eV:0.2nm gap:1nm wall:2eV:0.2nm

**`compare`** sets runs beside the exact answers, on any line that has a wall or a well. It tries
each `--energy` that you give, or else eight from 1/4 to 3 times the largest height or depth.

    tmp/tunnel compare well:3eV:1nm

**`resonances`** lists the exact resonances of a plane wave, which has just one energy. It sends no
packet, so `--grid` and `--time` change nothing.

    tmp/tunnel resonances --from 0.1 --to 1.9 wall:2eV:0.6nm gap:1nm wall:2eV:0.6nm

Its table looks like this:

```text
     energy  plane wave   packet         width      lifetime
0.228898 eV     1.00000  0.00358  6.552e-05 eV  1.005e+04 fs
0.887069 eV     1.00000  0.02254   0.001617 eV        407 fs
 1.83622 eV     1.00000  0.21177     0.0353 eV      18.65 fs
```

Here a *resonance* is a peak from which the transmission falls by a hundredth of the peak's height,
on both sides and within the range, before it gets any higher. The "plane wave" column is that
height, and "packet" is what `run` should measure at that energy. The width is taken at half of the
height, and the lifetime is ħ divided by it. Both are `-` if another row or an end of the range
comes first.

## Options
Energies are in eV, lengths in nm and times in fs. Every command takes these options.

| Option | What it sets | Default |
|-|-|-|
| `--mass M` | This is the particle's mass in electron masses, all along the line. A muon has 206.768, a proton 1836.15 and an alpha particle 7294.30. The electrons in a tunneling diode act as if they had 0.067. | 1 |
| `--spread PERCENT` | This is the standard deviation of a packet's energy. A smaller one shows sharper resonances, but half the spread takes four times as long. | 5 |
| `--grid NM` | This is the distance between the points at which the wave is worked out. Half of it gives about a quarter of the error, and takes eight times as long. | 1/40 of the shortest wavelength, or less beside a sharp resonance |
| `--time FS` | This is when to stop a run that hasn't finished. | ten round trips of the line |

## Limits
### What you can ask for
- Every energy, length and time is from 1e-9 to 1e9. A mass is from 0.001 to 10000, a spread is at
  most 20%, and a line has at most 1,000,000 points.
- A `--grid` is refused if it has under twenty points to the shortest wavelength, or if it's
  foreseen to put a transmission over two percentage points off. The usual grid is made finer
  instead.
- `resonances` refuses a line that's over 1,000 of the shortest wavelength that its range has there.
- A heavier particle has a shorter wavelength, so it takes longer to run and reaches these limits
  sooner. A proton needs barriers that are 43 times thinner to tunnel as an electron does.

### How far off a number can be
- On the usual grid, a transmission is typically within a tenth of a percentage point of the exact
  one. On any grid, a finished run's is within three points, and on the side of a sharp resonance
  it's often off by two, with no warning. A tiny one can be off by a tenth of itself, or by more if
  it's not settled. To check a number, run it again with a finer `--grid` and a longer `--time`.
- A tiny reflection is never called "not settled", even if a longer `--time` would add to it. Nor is
  anything in a sweep, whose percentages are too coarse to show it.
- A snapshot's caption lags the true wave. As a packet passes, the shares to the left and right can
  be a point off, or several with a coarse `--grid`.
- `compare` rounds its energies to four digits, so two that are close can read alike.

### Which resonances are found
- A sweep tries only some energies, and each packet holds a range of them. So it can merge
  resonances that are within about a spread of each other, shift one that's on a slope, or miss a
  narrow one.
- The time limit alone can make a peak in a sweep. One that it could have made is still shown, as an
  "Unconfirmed peak", since it may be real.
- A sweep judges by what isn't reflected, so it can miss a resonance whose wave has leaked back out
  to the left. `sweep --from 0.6 --to 2.2 --spread 10 wall:2.7eV:0.44nm gap:0.79nm wall:2.9eV:1.2nm`
  finds one while it's still trapped, and with `--time 1500` finds none.
- `resonances` leaves out a peak that fills its range. A wider range shows it.
- Two resonances that are within one part in 1e10 share a row. A width under 1e-10 of the energy is
  `too narrow`, and that row has only its energy.

### How long you may wait
- On four fast cores, the examples above take under a second. A sweep with a spread of 1%, or with
  packets that stay trapped, takes about ten seconds, and a run at a wall that's 100 times its
  energy takes six. A line of 1,000 pieces adds a second for each energy.
- `run`, `sweep` and `compare` warn first if they expect to take over a minute of processor time.
  Failing that, they warn if using all of a `--time` that you gave would take so long. Without
  `--time`, a trapped wave can take about ten times what was foreseen, with no warning.
- `resonances` never warns. A dozen pieces with 2,000 resonances take about two seconds, but a
  crystal of 500 cells takes over two minutes of processor time.

## What's proved
These hold for any mass. The proofs don't rule out that the program stops with an error.
- Each set of three percentages totals exactly 100.000, and none is negative. Rounding moves each by
  less than 0.001001 of a point. In a run's table and a sweep's rows, that's proved of the digits
  shown.
- Every grid has twenty points to the wavelength, apart from rounding, for all of the packet that's
  within three standard deviations. A grid is called too coarse only for a wavelength that's on the
  line.
- Every grid's time step meets the textbook's condition for a wave not to blow up.
- The detectors are far enough apart for the whole packet and all of the barriers. No barrier is
  felt at a detector or beyond it, and nothing is absorbed between them.
- `run` says "Finished" exactly when at most 0.001% remains, and an unfinished run has had all of
  its time. `run` and `compare` say "not settled" exactly when the rule above holds.
- On any number of cores, the fast code gives the same wave, and the same *remaining*, as a plain
  loop that takes one point at a time.
- Among the energies that it tried, a sweep finds just the peaks that stand out by as much as
  NOTES.md says, give or take 1e-12. The run that's reported for a peak lies between the two
  neighboring energies, and reflects no more than the peak's own run.
- Among the energies that it samples, `resonances` picks each peak that falls by a hundredth on both
  sides, once, and picks nothing else. Two share a row only if they're within one part in 1e10. It
  sends no packet, and refuses a line exactly when that's over 1,000 of the shortest wavelength.
- A command decides whether to warn of a long wait before it sends any packet.

## What's checked as it runs
The program stops with an error rather than break one of these rules.
- The three probabilities are measured separately, and total one within 1e-9. That's checked
  whenever they're printed, and every 8,192 steps on the way.
- Every grid that's used is foreseen to be within two points of the exact transmission.
- In the table of `resonances`, neighboring rows' energies never read alike.

## What's only tested
No proof says how close a measurement is to the true answer. Runs and exact answers are tested
against the textbook formula, and against a model that was written separately. All else is only
tested too, including these:
- Your pieces and options reach the proved code, and its answers are printed in the right places.
- The packet has the right shape and starting place, the wave doesn't blow up or echo from the ends,
  and a long wait doesn't wear away the total.
- The pictures are right, and so is what's measured among the barriers. *Reflected* and
  *transmitted* are the same as in the plain loop. More time adds little to a transmission that's
  shown as final.
- A grid's error is foreseen to within a point, and a grid that's picked or suggested for you is
  fine enough.
- A sweep shows its real peaks near their true tops, leaves out the false ones, and calls the
  doubtful ones unconfirmed.
- `resonances` finds the shortest wavelength, samples every peak, chooses rightly between equal
  ones, and has the right numbers in each row.
- The warnings, the "not finished" notes of `sweep` and `compare`, and a sweep's last line appear
  when they should.

## For programmers
NOTES.md has the rules in more detail. These files are the places to start.

| File in src/ | What it does |
|-|-|
| main.stet | It reads the command line and prints. |
| grid_picker.stet | It picks or refuses a grid, by the error that forecast.stet foresees. |
| bench.stet, wave.stet | They run one packet, by Visscher's leapfrog. |
| leapfrog.stet, split.stet | They take four steps at a time in SIMD registers, and share a long line among the cores. |
| sweep.stet, sifting.stet | They find a sweep's peaks, and decide which are resonances. |
| exact.stet, spectrum.stet | They give the exact answers and resonances, from transfer matrices. |
| main.tests | It says where each command and rule is tested, in src/commands/. |

.ci/run proves and tests all of it, apart from the long runs in slow/. slow/hunt.sh has the commands
that the program was tuned on. `STET_CORES` sets how many cores are used, which never changes an
answer.

The plain loop is in src/scheme.stet. Its proof leaves out the sign of a zero and any value that
overflows into a NaN, and assumes that a fused multiply-add follows IEEE 754. That assumption is
only tested, and so is that rounding moves a percentage by at most two thirds of a last digit.
