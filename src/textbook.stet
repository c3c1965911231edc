// The textbook's formula for one rectangular wall or well, and its average over a packet. It shares
// no code with the transfer matrices, so each can be tested against the other.
import math { tau }
import ./landscape { Piece }
import ./packet { Packet }
import ./units { Mass }

// What lies beyond is far below the tolerance, even if all of it passes over the wall.
const deviations_covered = 8
const slices_per_deviation = 100

// Rounding errors can keep a slice from ever settling.
const max_halvings = 20

// For a wave of exactly this energy: T = 1 / (1 + V² sinh²(κa) / 4E(V - E)) below the top of a
// wall, and the same with sin(ka) and E - V above it.
pub fn transmission(barrier: Piece, mass: Mass, energy: F64) -> F64 {
  potential = barrier.potential()
  phase = units.wave_number(energy - potential, mass) * barrier.width

  // Dividing by the phase joins the two formulas at E = V, where each by itself is 0 / 0.
  ratio = if phase == 0.0 {
    1.0
  } else if energy < potential {
    phase.sinh() / phase
  } else {
    phase.sin_full_range() / phase
  }

  1.0 / (
    1.0 + (potential * barrier.width * ratio).powi(2) / (4.0 * energy * units.kinetic_scale(mass))
  )
}

// A packet holds a range of energies, so a run should match the formula's average over them.
pub fn packet_transmission(barrier: Piece, mass: Mass, packet: Packet) -> F64 {
  last = deviations_covered * slices_per_deviation
  var passed = 0.0
  for i in -last..last {
    from = F64(i) / F64(slices_per_deviation)
    to = F64(i + 1) / F64(slices_per_deviation)
    passed += passed_between(barrier, mass, packet, from, to, max_halvings)
  }

  passed
}

// What passes of the packet's part between two deviations, by Simpson's rule. A wide wall has very
// narrow peaks just above its top, so a slice is halved until that changes its answer no more.
fn passed_between(
  barrier: Piece,
  mass: Mass,
  packet: Packet,
  from: F64,
  to: F64,
  halvings: Int,
) -> F64 {
  width = to - from
  var samples = [0.0; 5]
  for i in 0..5 {
    deviations = from + F64(i) * width / 4.0
    density = (-deviations * deviations / 2.0).exp() / tau.sqrt()
    samples[i] = density * transmission(barrier, mass, packet.energy_at(deviations))
  }

  [a, b, c, d, e] = samples
  whole = (a + 4.0 * c + e) / 6.0
  halves = (a + 4.0 * b + 2.0 * c + 4.0 * d + e) / 12.0
  is_steady = (halves - whole).abs() <= 1e-8 * halves + 1e-16

  // Across several ripples, the samples could all fall on the same part of one.
  turn = phase_across(barrier, mass, packet.energy_at(to))
    - phase_across(barrier, mass, packet.energy_at(from))
  if halvings == 0 or (is_steady and turn < 1.0) { return halves * width }

  middle = from + width / 2.0
  passed_between(barrier, mass, packet, from, middle, halvings - 1)
    + passed_between(barrier, mass, packet, middle, to, halvings - 1)
}

// The formula has a ripple for every π of this, and none below the top of a wall.
fn phase_across(barrier: Piece, mass: Mass, energy: F64) -> F64 {
  units.wave_number(max(energy - barrier.potential(), 0.0), mass) * barrier.width
}
