// A plane wave's exact transmission through any line, by transfer matrices. Lengths here are in a
// unit that makes a wave number the square root of a kinetic energy.
import ./landscape { Landscape }
import ./precise { Precise }
import ./units

// The line's answer at one energy. 1 / T is `opacity` times 2 to the `exponent`, since a thick wall
// can pass far less than the smallest float.
pub type Sample { pub readonly energy: Precise, opacity: Precise, exponent: Int, phase: F64 }

pub fn Sample.transmission(self) -> F64 { (1.0 / @opacity.high).ldexp(-@exponent) }

// The logarithm of the transmission.
pub fn Sample.height(self) -> F64 { -@opacity.high.ln() - F64(@exponent) * (2.0).ln() }

// The same as subtracting the heights, but accurate however small the difference is.
pub fn Sample.rise_to(self, other: Sample) -> F64 {
  rough = other.height() - @height()
  if rough.abs() > 0.1 { return rough }

  (
    @opacity.shifted(@exponent - other.exponent).minus(other.opacity).high / other.opacity.high
  ).log1p()
}

// In eV.
pub fn Sample.distance_to(self, other: Sample) -> F64 { other.energy.minus(@energy).high.abs() }

// How far the transmitted wave's phase turns on the way to a higher energy. It never turns back,
// and each resonance adds π, so even the narrowest can't hide between two samples. A small turn
// also means that the height between them is less than turn² / 4 above the higher one.
pub fn Sample.turn_to(self, other: Sample) -> F64 { other.phase - @phase }

// Whether there's room for a sample between two others. Any closer, and rounding would begin to
// show. A piece's kinetic energy is rounded too, so a high wall or a deep well takes more room.
pub fn has_room(line: Landscape, from: Sample, to: Sample) -> Bool {
  from.distance_to(to) > 1e-26 * (to.energy.high + line.largest_size())
}

pub fn sample_between(line: Landscape, from: Sample, to: Sample, fraction: F64 = 0.5) -> Sample {
  sample(line, from.energy.toward(to.energy, fraction))
}

// A solution of the wave equation, at one place on the line.
data Solution { value: Precise, slope: Precise }

// The two real solutions that leave the line's left end as a cosine and a sine do. They're kept
// near 1, and their true size is 2 to the `exponent` times as much.
data Solutions { cosine: Solution, sine: Solution, exponent: Int }

pub fn sample(line: Landscape, energy: Precise) -> Sample {
  (zero, one) = (Precise(0.0), Precise(1.0))
  var here = Solutions {
    cosine: Solution { value: one, slope: zero },
    sine: Solution { value: zero, slope: one },
    exponent: 0,
  }

  // At low energies the true phase can turn back, by up to half of this logarithm.
  var phase = 2.0 * energy.high.ln()
  outside = energy.high.sqrt()
  unit = units.kinetic_scale(line.mass).sqrt()
  for piece in line.pieces {
    kinetic = energy.minus(Precise(piece.potential()))
    width = piece.width / unit
    next = here.across(kinetic, width)
    phase += turn_across(here.wave(outside), next.wave(outside), kinetic.high, width)
    here = next
  }

  phase += here.wave(outside).lead(outside)
  even = here.cosine.value.plus(here.sine.slope)
  odd = here.sine.value.times(energy).minus(here.cosine.slope)
  opacity = even.times(even).plus(odd.times(odd).over(energy)).shifted(-2)

  // Everything can cancel, but only on the very top of a peak that's too narrow for these numbers.
  if opacity.high == 0.0 { return Sample { energy, opacity: one, exponent: 0, phase } }
  Sample { energy, opacity, exponent: 2 * here.exponent, phase }
}

fn Solutions.across(self, kinetic: Precise, width: F64) -> Solutions {
  matrix = Matrix.new(kinetic, width)
  (cosine, sine) = (matrix.apply(@cosine), matrix.apply(@sine))
  (_, bits) = max(cosine.size(), sine.size()).frexp()
  Solutions {
    cosine: cosine.shifted(-bits),
    sine: sine.shifted(-bits),
    exponent: @exponent + matrix.exponent + bits,
  }
}

fn Solution.size(self) -> F64 { max(@value.high.abs(), @slope.high.abs()) }

fn Solution.shifted(self, bits: Int) -> Solution {
  Solution { value: @value.shifted(bits), slope: @slope.shifted(bits) }
}

// One piece's transfer matrix, divided by 2 to the `exponent`. For a wave number q and a width w,
// `even` is cos(qw) and `odd` is sin(qw) / q. Inside a wall they're cosh and sinh.
data Matrix { kinetic: Precise, even: Precise, odd: Precise, exponent: Int }

// These are enough for a slice that's a quarter of a radian wide.
const series_terms = 11
const inverse_factorials: List<Precise> = List.filled_by(2 * series_terms, inverse_factorial)

fn inverse_factorial(n: Int) -> Precise {
  if n == 0 { Precise(1.0) } else { inverse_factorial(n - 1).over(Precise(F64(n))) }
}

// One series serves above, below and at the top of a wall. It's summed for a thin slice of the
// piece, and the slice is then doubled until it's whole.
fn Matrix.new(kinetic: Precise, width: F64) -> Matrix {
  doublings = max((4.0 * width * kinetic.high.abs().sqrt()).frexp().1, 0)
  slice = Precise(width.ldexp(-doublings))
  square = kinetic.times(slice).times(slice)
  var even = Precise(0.0), odd = Precise(0.0)
  for term in reverse 0..series_terms {
    even = inverse_factorials[2 * term].minus(even.times(square))
    odd = inverse_factorials[2 * term + 1].minus(odd.times(square))
  }

  var matrix = Matrix { kinetic, even, odd: odd.times(slice), exponent: 0 }
  for _ in 0..doublings { matrix = matrix.doubled() }
  matrix
}

fn Matrix.doubled(self) -> Matrix {
  even = @even.times(@even).minus(@kinetic.times(@odd).times(@odd))
  odd = @even.times(@odd).shifted(1)
  if even.high < 1e50 { return Matrix { ..self, even, odd, exponent: 2 * @exponent } }

  (_, bits) = even.high.frexp()
  Matrix {
    ..self,
    even: even.shifted(-bits),
    odd: odd.shifted(-bits),
    exponent: 2 * @exponent + bits,
  }
}

fn Matrix.apply(self, start: Solution) -> Solution {
  value = @even.times(start.value).plus(@odd.times(start.slope))
  if @kinetic.high >= 0.0 {
    slope = @even.times(start.slope).minus(@kinetic.times(@odd).times(start.value))
    return Solution { value, slope }
  }

  // At a resonance, the two terms of that value all but cancel in a wall, and so would the slope's.
  // Rounded separately, they'd leak through the thickest wall. So the slope comes from the value,
  // since the matrix has a determinant of 1.
  slope = start.slope.shifted(-2 * @exponent).minus(@kinetic.times(@odd).times(value)).over(@even)
  Solution { value, slope }
}

// The complex solution that leaves the line's left end as a plane wave. It carries a current, so
// it's nowhere zero, and its phase only rises along the line.
pub data SteadyWave { value: (F64, F64), slope: (F64, F64) }

fn Solutions.wave(self, outside: F64) -> SteadyWave {
  SteadyWave {
    value: (@cosine.value.high, outside * @sine.value.high),
    slope: (@cosine.slope.high, outside * @sine.slope.high),
  }
}

// Counts the whole turns too. No angle here is near a jump of `atan2`, so rounding can't lose one.
fn turn_across(before: SteadyWave, after: SteadyWave, kinetic: F64, width: F64) -> F64 {
  // Inside a wall, it's less than half a turn.
  if kinetic <= 0.0 {
    return cross(before.value, after.value).abs().atan2(dot(before.value, after.value))
  }

  inside = kinetic.sqrt()
  before.lead(inside) + inside * width - after.lead(inside)
}

// How far the part that moves to the right is ahead of the whole wave. It's within a quarter turn.
pub fn SteadyWave.lead(self, wave_number: F64) -> F64 {
  (-dot(@value, @slope)).atan2(wave_number * dot(@value, @value) + cross(@value, @slope))
}

fn dot(a: (F64, F64), b: (F64, F64)) -> F64 { a.0 * b.0 + a.1 * b.1 }

fn cross(a: (F64, F64), b: (F64, F64)) -> F64 { a.0 * b.1 - a.1 * b.0 }
