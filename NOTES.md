# Notes

## Open questions
- SPEC.md names no particle and no units. The particle is an electron, in eV, nm and fs.
- SPEC.md doesn't say how far "near the barriers" reaches. A packet that hasn't arrived yet leaves
  little at the barriers themselves, so here it reaches back to behind the packet's starting place.

## Rules that must always hold
1. My reflected, transmitted and remaining probabilities total one, within the stated 1e-9.
2. The three percentages that I'm shown total exactly 100, and none is off by a whole last digit.
3. I never get an answer from a grid that's too coarse for my wave. I'm refused instead.
4. A run is never called finished while more than 0.001% is near the barriers or on its way there.
5. What I measure is what quantum mechanics predicts, and not an echo from the ends of the line.
6. A resonance that I'm shown is a real one, and not a ripple in the arithmetic.
