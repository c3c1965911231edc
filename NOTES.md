# Notes

## Open questions
None.

## Rules that must always hold
1. My reflected, transmitted and remaining probabilities total one, within the stated 1e-9, however
   long I wait.
2. The three percentages that I'm shown total exactly 100, and none is off by a whole last digit.
3. I never get an answer from a grid that's too coarse for my wave. I'm refused instead. So a
   finished run's transmission is within three percentage points of my packet's exact one.
4. A run is never called finished while more than 0.001% is near the barriers or on its way there.
5. What I measure is what quantum mechanics predicts, and not an echo from the ends of the line.
6. A resonance that I'm shown is a real one, and not a ripple in the arithmetic.
7. If my finished run's transmission is not settled, `run` and `compare` say so. They never say so
   of another run.
8. `resonances` lists every resonance in my range once, however narrow or faint it is, and lists
   nothing else.
9. With no `--mass`, or with `--mass 1`, I get just what an electron gives, with no line for its mass.
10. With any other mass, all that I'm shown is that particle's, and is as good as an electron's.

## Other rules that a student would notice
- A mass has no unit after it, and may have an exponent as an energy may, so `--mass 1e3` is 1000.
- The usual grid, the usual time limit, the warnings and every refusal that counts wavelengths go by
  the chosen particle's wavelength and speed.
- The shortest wavelength is taken over the whole line, for the part of the packet that's within
  three standard deviations of its energy. Inside a wall it's 2π times the decay length.
- The line is longer when there are snapshots, to show the transmitted wave.
- A refusal exits with 2. An unfinished run is still a result, and exits with 0.
- A probability under 1e-9 is shown as `< 1e-9`, since its digits could be noise.
- A finished run goes on, within its time limit, while what's left could still add a thousandth to
  a tiny reflection or transmission.
- Snapshots cover the packet's first pass, and share one vertical scale. A wave that's too faint for
  a block is dotted. A caption divides the probability at the barriers' outer edges, however close
  they are, and not at the detectors. Under the final table, "among the barriers" takes in all of the
  last cell that they touch, as the rule for "not settled" does.
- A sweep's energies rise by a constant ratio. Unless `--points` is given, there are at least 11,
  and they're at most 1.5 spreads apart. If they're over 2 spreads apart, the sweep says so.
- In a sweep, a resonance is a peak in what isn't reflected, so one that's still trapped counts. It
  has to rise above its surroundings by 0.002 percentage points, plus 2% of the smaller of what's
  reflected there and what isn't. Neither end of a sweep is a peak.
- A sweep only marks and lists a resonance if the packet's exact transmission rises from its row to
  a top within the range, past no row that admitted more. If its run isn't finished, a top in how
  long the packet is held up will do. Of two peaks with one top, the nearer is shown.
- A peak whose run isn't finished, on barriers longer than π times the packet's width, is called an
  "Unconfirmed peak" and not a resonance, since it could be an echo between distant walls. A wall
  that the packet passes over counts as longer, by as much as it slows the wave.
- So is a peak whose run `--time` stopped within two round trips, while its packet may still have
  been on its way. If any run was stopped that soon, the sweep says that a peak could be hidden.
- Both warnings about time add up all of a command's energies. They leave out the extra run that a
  sweep gives each peak, since the peaks aren't known yet.
- A grid is too far off if a finished run on it is foreseen to miss by over two points. That
  doesn't depend on `--time`, so it holds even for a run that won't finish.
- Without `--grid`, each energy's grid is made about a tenth finer until it isn't too far off.
- A grid that's suggested in a refusal is fine enough for all of the command's energies, and so are
  such steps down to half of it. A finer one that's too far off by chance is still refused. If a
  grid that's fine enough would have too many points, the refusal says so and suggests none.
- The extra run for a sweep's peak is never refused. If a `--grid` is too far off there, it's made
  finer for that run, and if that takes too many points, the peak's own row is reported.
- For `resonances`, a resonance is a peak from which a plane wave's transmission falls by a
  hundredth of its height, on both sides and within the range, before it gets any higher. Of the
  peaks with no such fall between them, the first that's within one part in 1e9 of the highest counts.
- A resonance that's within one part in 1e10 of the row before it shares that row.
- A width is `-` if another row or an end of the range comes before half of the peak's height. That
  holds in a range of any size, so `too narrow` is only said of a width that was found.
- An energy under 0.0001 eV, or with more whole digits than are shown, has an exponent.
- `resonances` refuses a line of over 1,000 of its range's shortest wavelength. Gaps at its ends
  count, and so does 2π times the decay length in a wall.
- `compare` takes any line with a wall or a well in it. The limit of 1,000 wavelengths isn't for it.
- A packet's exact transmission takes in all of the packet, even what's outside the range, and
  resonances that are too narrow to show.
- A sweep's last line points to `resonances` if that would list more rows than the sweep has
  resonances and unconfirmed peaks, and never for a line that it would refuse.
