# Notes

## Open questions
None.

## Rules that must always hold
1. My reflected, transmitted and remaining probabilities total one, within the stated 1e-9, however
   long I wait.
2. The three percentages that I'm shown total exactly 100, and none is off by a whole last digit.
3. What I measure is what quantum mechanics predicts, and not an echo from the ends of the line: a
   finished run's transmission is within three percentage points of my packet's exact one. If a grid
   is too coarse for that, or for my wave, I'm refused.
4. A run is never called finished while more than 0.001% is near the barriers or on its way there.
5. If my finished run's transmission is not settled, `run` and `compare` say so. They never say so
   of another run.
6. A resonance that I'm shown is a real one, and not a ripple in the arithmetic. `resonances` lists
   every one in my range once, however narrow or faint it is, and lists nothing else.
7. All that I'm shown is my chosen particle's, and is as good as an electron's. That takes in the
   usual grid and time limit, the warnings and the refusals.

## Other rules that a student would notice
### Every command
- A refusal exits with 2. An unfinished run is still a result, and exits with 0.
- A mass has no unit after it, and may have an exponent, so `--mass 1e3` is 1000. The heading has a
  line for any mass but 1.
- A probability under 1e-9 is shown as `< 1e-9`, since its digits could be noise.
- The shortest wavelength is taken over the whole line, for a range's energies or for the part of a
  packet that's within three standard deviations. Inside a wall it's 2π times the decay length.
- A packet's exact transmission takes in all of the packet, even what's outside the range, and
  resonances that are too narrow to show.
- A warning about time goes to standard error, and adds up all of a command's energies. It leaves
  out the extra run that a sweep gives each peak, since the peaks aren't known yet.

### Grids
- A grid's error is judged as if its run will finish, whatever the `--time`. The usual grid is made
  finer for each energy by itself, by about a tenth at a time.
- A grid that's suggested in a refusal is fine enough for all of the command's energies, and so are
  such steps down to half of it. A finer one that's too far off by chance is still refused. If a
  grid that's fine enough would have too many points, the refusal says so and suggests none.
- The extra run for a sweep's peak is never refused. If a `--grid` is too far off there, it's made
  finer for that run, and if that takes too many points, the peak's own row is reported.

### Runs
- A finished run goes on, within its time limit, while what's left could still add a thousandth to
  a tiny reflection or transmission.
- Snapshots cover the packet's first pass, and share one vertical scale. They make the line longer,
  to show the transmitted wave. A wave that's too faint for a block is dotted.
- A caption divides the probability at the barriers' outer edges, however close they are. Under the
  final table, and for "not settled", "among the barriers" takes in all of the last cell that they
  touch.

### Sweeps
- A sweep's energies rise by a constant ratio. Unless `--points` is given, there are at least 11,
  and they're at most 1.5 spreads apart. If they're over 2 spreads apart, the sweep says so.
- A peak has to rise above its surroundings by 0.002 percentage points, plus 2% of the smaller of
  what's reflected there and what isn't. Neither end of a sweep is a peak.
- A peak whose run isn't finished is unconfirmed in two cases. One is on barriers longer than π
  times the packet's width, where it could be an echo. A wall that the packet passes over counts as
  longer, by as much as it slows the wave. The other is when `--time` stopped the run within two
  round trips. If any run was stopped that soon, the sweep says that a peak could be hidden.
- Any other peak is only marked and listed if the packet's exact transmission rises from its row to
  a top within the range, past no row that admitted more. If its run isn't finished, a top in how
  long the packet is held up will do. Of two peaks with one top, the nearer is shown.
- A sweep's last line points to `resonances` if that would list more rows than the sweep has
  resonances and unconfirmed peaks, and never for a line that it would refuse.

### The resonances command
- Of the peaks with no fall of a hundredth between them, the first that's within one part in 1e9 of
  the highest counts.
- An energy has six significant digits, or as many as it takes to tell the rows apart. One that's
  under 0.0001 eV, or has more whole digits than are shown, has an exponent.
- `too narrow` is only said of a width that was found. Otherwise it's `-`, however small the range
  is.
- Gaps at the ends of a line count toward its length.
