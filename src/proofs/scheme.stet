// Why the same arithmetic on numbers that agree gives numbers that agree.
part of scheme

pub proof fn equals_agree(fast: F64, plain: F64) {
  require fast == plain or identical(fast, plain)
  claim agrees(fast, plain)
}

pub proof fn agreement_chains(a: F64, b: F64, c: F64) {
  require agrees(a, b), agrees(b, c)
  claim agrees(a, c)
}

pub proof fn sums_agree(a: F64, b: F64, x: F64, y: F64) {
  require agrees(a, x), agrees(b, y)
  claim agrees(a + b, x + y)
}

pub proof fn products_agree(a: F64, b: F64, x: F64, y: F64) {
  require agrees(a, x), agrees(b, y)
  claim agrees(a * b, x * y)
}

proof fn mul_adds_agree(a: F64, b: F64, c: F64, x: F64, y: F64, z: F64) {
  require agrees(a, x), agrees(b, y), agrees(c, z)
  claim agrees(a.mul_add(b, c), x.mul_add(y, z))

  unfold agrees(a, x)
}

proof fn driven_agrees(
  time: Int,
  value: F64,
  neighbors: F64,
  own: F64,
  weight: F64,
  v: F64,
  n: F64,
  o: F64,
  w: F64,
) {
  require agrees(value, v), agrees(neighbors, n), agrees(own, o), agrees(weight, w)
  claim agrees(driven(time, value, neighbors, own, weight), driven(time, v, n, o, w))

  if time % 2 == 0 {
    mul_adds_agree(own, weight, value, o, w, v)
    mul_adds_agree(neighbors, -0.45, own.mul_add(weight, value), n, -0.45, o.mul_add(w, v))
  } else {
    mul_adds_agree(own, -weight, value, o, -w, v)
    mul_adds_agree(neighbors, 0.45, own.mul_add(-weight, value), n, 0.45, o.mul_add(-w, v))
  }
}

// Half a step on parts that fit gives a part that fits.
pub proof fn half_step_fits(
  cone: Cone,
  stage: Int,
  at: Int,
  value: F64,
  left: F64,
  own: F64,
  right: F64,
  weight: F64,
  next: F64,
) {
  require stage >= 0, cone.fits(stage, at, value), cone.fits(stage + 1, at, own)
  require cone.fits(stage + 1, at - 1, left), cone.fits(stage + 1, at + 1, right)
  require agrees(weight, cone.line.medium(at).weight)
  require agrees(
    next,
    cone.line.medium(at).survival * driven(stage, value, left + right, own, weight),
  )
  claim cone.fits(stage + 2, at, next)

  if cone.covers(stage + 2, at) {
    (line, time) = (cone.line, 2 * cone.since + stage)
    Medium { weight: w, survival } = line.medium(at)
    (v, o) = (line.part(time, at), line.part(time + 1, at))
    (l, r) = (line.part(time + 1, at - 1), line.part(time + 1, at + 1))
    driven_agrees(stage, value, left + right, own, weight, v, l + r, o, w)
    (fast, plain) = (driven(stage, value, left + right, own, weight), driven(stage, v, l + r, o, w))
    products_agree(survival, fast, survival, plain)
  }
}

// Beyond the line, the plain run has zeros. Beyond the cone, anything will do.
pub proof fn zero_is_outside(now: Now, at: Int) {
  require at < now.cone.from or at >= now.cone.to
  claim now.has(at, Value {})

  zero_fits_outside(now.cone, 2 * now.taken, at)
}

proof fn zero_fits_outside(cone: Cone, stage: Int, at: Int) {
  require at < cone.from or at >= cone.to
  claim cone.fits(stage, at, 0.0)
}

pub proof fn scaling_keeps(now: Now, at: Int, value: Value, factor: F64) {
  require now.has(at, value), now.can_scale(factor)
  claim now.scaled(factor).has(at, value_times(value, factor))

  scaling_fits(now.cone, 0, at, value.real, factor)
}

proof fn scaling_fits(cone: Cone, stage: Int, at: Int, part: F64, factor: F64) {
  require cone.since == 0, 0 <= stage <= 1, factor.is_finite(), cone.fits(stage, at, part)

  spec scaled = Cone { ..cone, line: cone.line.scaled(factor) }
  claim scaled.fits(stage, at, part * factor)

  if cone.covers(stage, at) {
    (plain, next) = (cone.line.part(stage, at), scaled.line.part(stage, at))
    products_agree(part, factor, plain, factor)
  }
}

pub proof fn point_carries_over(
  now: Now,
  next: Now,
  first: Int,
  beyond: Int,
  from: Int,
  to: Int,
  at: Int,
  value: Value,
) {
  require now.carries_over(next, first, beyond, from, to), first <= at < beyond, now.has(at, value)
  claim from <= at < to or next.has(at, value)
}

pub proof fn less_carries_over(
  now: Now,
  next: Now,
  first: Int,
  beyond: Int,
  from: Int,
  to: Int,
  start: Int,
  end: Int,
) {
  require now.carries_over(next, first, beyond, from, to), first <= start, end <= beyond
  claim now.carries_over(next, start, end, from, to)
}

proof fn differences_agree(a: F64, b: F64, x: F64, y: F64) {
  require agrees(a, x), agrees(b, y)
  claim agrees(a - b, x - y)
}

pub proof fn density_agrees(now: Now, at: Int, left: Value, own: Value, right: Value, weight: F64) {
  require now.can_measure(at, at + 1), agrees(weight, now.cone.line.medium(at).weight)
  require now.has(at - 1, left), now.has(at, own), now.has(at + 1, right)

  spec earlier = own.imaginary + weight * own.real - 0.45 * (left.real + right.real)
  claim agrees(
    own.real * own.real + earlier * own.imaginary,
    now.cone.line.density(now.steps(), at),
  )

  (line, time) = (now.cone.line, 2 * now.steps())
  (real, later, w) = (line.part(time, at), line.part(time + 1, at), line.medium(at).weight)
  (l, r) = (line.part(time, at - 1), line.part(time, at + 1))
  products_agree(weight, own.real, w, real)
  sums_agree(own.imaginary, weight * own.real, later, w * real)
  differences_agree(
    own.imaginary + weight * own.real,
    0.45 * (left.real + right.real),
    later + w * real,
    0.45 * (l + r),
  )
}

pub proof fn nothing_adds(line: Line, steps: Int, from: Int, to: Int, total: F64) {
  require to <= from
  claim line.adds(steps, from, to, total, total)
}

pub proof fn point_adds(line: Line, steps: Int, at: Int, total: F64, density: F64) {
  require agrees(density, line.density(steps, at))
  claim line.adds(steps, at, at + 1, total, total + density)

  prove every first in 0..at + 1 {
    if agrees(total, line.probability(steps, first, at)) {
      agrees(total + density, line.probability(steps, first, at + 1))
    }
  } by {
    sums_agree(total, density, line.probability(steps, first, at), line.density(steps, at))
  }
}

// Adding what's in `from..to` of `a..b`, and then of `b..c`, adds what's in it of `a..c`.
pub proof fn adds_join(
  line: Line,
  steps: Int,
  from: Int,
  to: Int,
  a: Int,
  b: Int,
  c: Int,
  first: F64,
  second: F64,
  third: F64,
) {
  require a <= b <= c
  require line.adds(steps, max(from, a), min(to, b), first, second)
  require line.adds(steps, max(from, b), min(to, c), second, third)
  claim line.adds(steps, max(from, a), min(to, c), first, third)
}

pub proof fn adds_from_zero(line: Line, steps: Int, from: Int, to: Int, total: F64) {
  require from >= 0, line.adds(steps, from, to, 0.0, total)
  claim agrees(total, line.probability(steps, from, to))
}
