// What quantum mechanics predicts, worked out with no grid and no time steps. It shares no code or
// constants with the program.
import ./landscape { Landscape }

// 2m / hbar² for an electron, in 1 / (eV nm²).
const two_m_over_hbar_squared = 26.24684

// Carries the solutions cos(kx) and sin(kx) through each piece in turn, by its transfer matrix.
pub fn exact_transmission(line: Landscape, energy: F64) -> F64 {
  k = (two_m_over_hbar_squared * line.mass * energy).sqrt()
  var solutions = [(1.0, 0.0), (0.0, k)]  // each is a value and a slope
  for piece in line.pieces {
    potential: F64 = match piece.shape {
      :wall(height) => height
      :well(depth) => -depth
      :gap => 0.0
    }

    squared = two_m_over_hbar_squared * line.mass * (energy - potential)
    q = squared.abs().sqrt()
    (even, odd) = if squared > 0.0 {
      ((q * piece.width).cos(), (q * piece.width).sin() / q)
    } else if squared < 0.0 {
      ((q * piece.width).cosh(), (q * piece.width).sinh() / q)
    } else {
      (1.0, F64(piece.width))
    }

    for edit solution in solutions {
      (value, slope) = solution
      solution = (even * value + odd * slope, even * slope - squared * odd * value)
    }
  }

  [(a, c), (b, d)] = solutions
  4.0 / ((a + d / k).powi(2) + (b - c / k).powi(2))
}

// The same for a Gaussian packet, whose energy has a spread of that many percent.
pub fn packet_transmission(line: Landscape, energy: F64, spread: F64) -> F64 {
  var passed = 0.0, total = 0.0
  for i in -700..=700 {
    z = F64(i) / 100.0
    weight = (-z * z / 2.0).exp()
    passed += weight * exact_transmission(line, energy * (1.0 + z * spread / 200.0).powi(2))
    total += weight
  }

  passed / total
}

// The resonances in a range, from that many even steps. It's right only if the line has no peak
// that's narrower than a few of them.
pub fn resonances(line: Landscape, from: F64, to: F64, steps: Int) -> List<F64> {
  at = List.filled_by(steps + 1, i => from + (to - from) * F64(i) / F64(steps))
  passed = at.map(energy => exact_transmission(line, energy))

  // Each is an energy and its transmission, at an end, a peak or a valley.
  var turns: List<(F64, F64)> = [(from, passed[0])]
  for i in 1..steps {
    rise = passed[i] - passed[i - 1]
    if rise * (passed[i + 1] - passed[i]) < 0.0 {
      energy = best_between(line, at[i - 1], at[i + 1], rise.sign())
      turns.push((energy, exact_transmission(line, energy)))
    }
  }

  turns.push((to, passed[steps]))
  var found = List<F64>()
  for i, (energy, peak) in turns {
    fallen = 0.99 * peak
    left = turns[..i].last_where(it => it.1 <= fallen or it.1 >= peak * (1.0 - 1e-9)) else continue
    right = turns[i..].first_where(it => it.1 <= fallen or it.1 > peak * (1.0 + 1e-9)) else continue
    if left.1 <= fallen and right.1 <= fallen { found.push(energy) }
  }

  found
}

// Where the transmission times `sign` is highest.
fn best_between(line: Landscape, from: F64, to: F64, sign: F64) -> F64 {
  var low = from, high = to
  for _ in 0..50 {
    (a, b) = (low + (high - low) / 3.0, high - (high - low) / 3.0)
    is_rising = sign * exact_transmission(line, a) < sign * exact_transmission(line, b)
    if is_rising { low = a } else { high = b }
  }

  low
}

// The nearest energy where the transmission is half of a peak's, to within 1% of its distance,
// unless `end` comes first.
pub fn half_height(line: Landscape, peak: F64, end: F64) -> F64? {
  half = exact_transmission(line, peak) / 2.0
  for step in reverse 0..2000 {
    energy = peak + (end - peak) * (0.99).powi(step)
    if exact_transmission(line, energy) <= half { return energy }
  }

  none
}
