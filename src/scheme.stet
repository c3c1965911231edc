// The plain leapfrog, a point and half a step at a time, for the fast code's claims to refer to.
// None of this is compiled.
import ./leapfrog { Medium, Value }

part proofs/scheme

// A line as it starts. Beyond its ends there's no wave, and nothing survives.
pub spec data Line { values: List<Value>, media: List<Medium> }

pub spec fn Line.start(self, at: Int) -> Value {
  if 0 <= at < min(@values.size, @media.size) { @values[at] } else { Value {} }
}

pub spec fn medium_in(media: [Medium], at: Int) -> Medium {
  if 0 <= at < media.size { media[at] } else { Medium { weight: 0.0, survival: 0.0 } }
}

pub spec fn Line.medium(self, at: Int) -> Medium { medium_in(@media, at) }

// After n steps, a point's real part is `part(2 * n, at)`, and its imaginary part is the next.
pub spec fn Line.part(self, time: Int, at: Int) -> F64 {
  opaque

  decreases time

  if time <= 0 { return @start(at).real }
  if time == 1 { return @start(at).imaginary }

  Medium { weight, survival } = @medium(at)
  neighbors = @part(time - 1, at - 1) + @part(time - 1, at + 1)
  survival * driven(time, @part(time - 2, at), neighbors, @part(time - 1, at), weight)
}

pub spec fn driven(time: Int, value: F64, neighbors: F64, own: F64, weight: F64) -> F64 {
  if time % 2 == 0 {
    neighbors.mul_add(-0.45, own.mul_add(weight, value))
  } else {
    neighbors.mul_add(0.45, own.mul_add(-weight, value))
  }
}

// In place of the imaginary part's square, this has the product of its values half a step before
// and after the real part's time.
pub spec fn Line.density(self, steps: Int, at: Int) -> F64 {
  (real, later) = (@part(2 * steps, at), @part(2 * steps + 1, at))
  neighbors = @part(2 * steps, at - 1) + @part(2 * steps, at + 1)
  real * real + (later + @medium(at).weight * real - 0.45 * neighbors) * later
}

// Adds up the points `from..to` from left to right, once each.
pub spec fn Line.probability(self, steps: Int, from: Int, to: Int) -> F64 {
  opaque

  decreases to - from

  if to <= from { 0.0 } else { @probability(steps, from, to - 1) + @density(steps, to - 1) }
}

// Whether a running total went from `before` to `after` by taking in the points `from..to`.
pub spec fn Line.adds(self, steps: Int, from: Int, to: Int, before: F64, after: F64) -> Bool {
  opaque
  if to <= from { return identical(before, after) }

  every first in 0..from + 1 {
    if agrees(before, @probability(steps, first, from)) {
      agrees(after, @probability(steps, first, to))
    }
  }
}

// Whether the fast code's number equals the plain one's, unless that has overflowed into a NaN.
// They can't be compared by their bits, since a zero beyond the line's ends may have either sign.
pub spec fn agrees(fast: F64, plain: F64) -> Bool {
  opaque
  not mul_add_is_regular() or is_equal_unless_nan(fast, plain)
}

spec fn is_equal_unless_nan(fast: F64, plain: F64) -> Bool { plain != plain or fast == plain }

// IEEE 754 says that a fused multiply-add passes on a NaN, and that a zero's sign can only change a
// zero's sign. The prover knows that of `+` and `*`, but not of this. So it's a condition of
// `agrees`, and src/scheme.tests tries it.
spec fn mul_add_is_regular() -> Bool {
  opaque
  every a: F64, b: F64, c: F64, x: F64, y: F64, z: F64 {
    if is_equal_unless_nan(a, x) and is_equal_unless_nan(b, y) and is_equal_unless_nan(c, z) {
      is_equal_unless_nan(a.mul_add(b, c), x.mul_add(y, z))
    }
  }
}

// What can be known of a line from its points `from..to`, as they were after `since` steps. Each
// half step loses a point on both sides, unless that side is an end of the line.
pub spec data Cone { line: Line, since: Int, from: Int, to: Int }

// Stages 0 and 1 are the two parts as they were at first, and each later one is half a step on.
pub spec fn Cone.covers(self, stage: Int, at: Int) -> Bool {
  lost = max(stage - 1, 0)
  @since >= 0
    and stage >= 0
    and (@from <= 0 or @from + lost <= at)
    and (@to >= @line.media.size or at < @to - lost)
}

// Whether a part is what the plain scheme has there, or else is outside the cone.
pub spec fn Cone.fits(self, stage: Int, at: Int, part: F64) -> Bool {
  opaque
  not @covers(stage, at) or agrees(part, @line.part(2 * @since + stage, at))
}

// A moment of the plain run, `taken` steps into a cone.
pub spec data Now { cone: Cone, taken: Int } where taken >= 0

pub spec fn Now.after(self, steps: Int) -> Now {
  Now { cone: @cone, taken: @taken + max(steps, 0) }
}

// Whether the plain run has that value at that point, or else the point is outside the cone.
pub spec fn Now.has(self, at: Int, value: Value) -> Bool {
  @cone.fits(2 * @taken, at, value.real) and @cone.fits(2 * @taken + 1, at, value.imaginary)
}

// Whether the cone has none of the line's points but `from..to`.
pub spec fn Now.is_within(self, from: Int, to: Int) -> Bool {
  from <= @cone.from and @cone.to <= to
}

// Whether it has none of the line's points at all.
pub spec fn Now.is_blank(self) -> Bool { @cone.from == @cone.to }

pub spec fn Now.steps(self) -> Int { @cone.since + @taken }

// Whether `next` starts a new cone now, which in `first..beyond` has no points that this one lacks,
// except in `from..to`.
pub spec fn Now.carries_over(self, next: Now, first: Int, beyond: Int, from: Int, to: Int) -> Bool {
  opaque
  identical(next.cone.line, @cone.line)
    and next.cone.since == @steps()
    and next.taken == 0
    and every at in first..beyond {
      if next.cone.covers(1, at) and not (from <= at < to) { @cone.covers(2 * @taken + 1, at) }
    }
}

pub spec fn Line.scaled(self, factor: F64) -> Line {
  Line { values: @values.map(value => value_times(value, factor)), media: @media }
}

pub spec fn value_times(value: Value, factor: F64) -> Value {
  Value { real: value.real * factor, imaginary: value.imaginary * factor }
}

pub spec fn Now.scaled(self, factor: F64) -> Now {
  Now { cone: Cone { ..@cone, line: @cone.line.scaled(factor) }, taken: @taken }
}

// Scaling makes it the run of another line only before the first step, since each step rounds.
pub spec fn Now.can_scale(self, factor: F64) -> Bool {
  @cone.since == 0 and @taken == 0 and factor.is_finite()
}

// Whether the cone has the points `from..to`, and the real parts beside them.
pub spec fn Now.can_measure(self, from: Int, to: Int) -> Bool {
  to <= from
    or (@cone.covers(2 * @taken, from - 1)
      and @cone.covers(2 * @taken, to)
      and @cone.covers(2 * @taken + 1, from)
      and @cone.covers(2 * @taken + 1, to - 1))
}

pub spec fn Now.adds(self, from: Int, to: Int, before: F64, after: F64) -> Bool {
  @cone.line.adds(@steps(), from, to, before, after)
}
