// The textbook's transmission through one rectangular wall or well.
import ./landscape { Piece }
import ./packet { Packet }
import ./units { Quantity }

// What lies beyond is far below the tolerance, even if all of it passes over the wall.
const deviations_covered = 8
const samples_per_deviation = 500

// For a wave of exactly this energy: T = 1 / (1 + V² sinh²(κa) / 4E(V - E)) below the top of a
// wall, and the same with sin(ka) and E - V above it.
pub fn transmission(barrier: Piece, energy: F64) -> F64 {
  potential = barrier.potential()
  phase = units.wave_number(energy - potential) * barrier.width

  // Dividing by the phase joins the two formulas at E = V, where each by itself is 0 / 0.
  ratio = if phase == 0.0 {
    1.0
  } else if energy < potential {
    phase.sinh() / phase
  } else {
    phase.sin() / phase
  }

  1.0 / (1.0 + (potential * barrier.width * ratio).powi(2) / (4.0 * energy * units.kinetic_scale))
}

// A packet holds a range of energies, so a run should match the formula's average over them.
pub fn packet_transmission(barrier: Piece, packet: Packet) -> F64 {
  last = deviations_covered * samples_per_deviation
  var passed = 0.0, total = 0.0
  for i in -last..=last {
    deviations = F64(i) / F64(samples_per_deviation)
    weight = (-deviations * deviations / 2.0).exp()
    passed += weight * transmission(barrier, packet.energy_at(deviations))
    total += weight
  }

  passed / total
}

// Energies that show tunneling, the top of the wall and the ripples above it. At the very ends of a
// Quantity's range, some of them don't exist.
pub fn telling_energies(barrier: Piece) -> List<Quantity> {
  multiples = [0.25, 0.5, 0.75, 1.0, 1.25, 1.5, 2.0, 3.0]
  multiples.filter_map(multiple => Quantity.of(multiple * barrier.potential().abs()))
}
