// One half of a time step: one part of the wave is advanced from the other's neighboring points.

// The time step, as the weight that it gives each neighbor. A step is stable while this times
// (4 + potential / hopping energy) is under 2, and twenty points to a wavelength keep that ratio
// under 0.2.
pub const coupling = 0.45

// What the line does to the wave at each point.
pub data Medium {
  own_weight: List<F64>,  // the Hamiltonian's diagonal, times the time step over hbar
  survival: List<F64>,    // the part of the amplitude that outlasts a step: 1 outside the absorbers
}

// The Hamiltonian applied to `part` at one point, times the time step over hbar.
pub fn Medium.change(self, part: [F64], at: Int) -> F64 {
  @own_weight[at] * part[at] - coupling * (part[at - 1] + part[at + 1])
}

// Adds `sign` times the change that `source` drives to `target`. The two end points stay at zero.
pub fn Medium.advance(self, edit target: [F64], source: [F64], sign: F64) {
  for at in 1..target.size - 1 {
    target[at] = @survival[at] * (target[at] + sign * @change(source, at))
  }
}
