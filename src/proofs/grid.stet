// Why a grid that passes its test carries the whole packet, and encloses the barriers.
part of grid

proof fn carries_all_below(
  spacing: Quantity,
  mass: Mass,
  packet: Packet,
  largest: F64,
  potential: F64,
) {
  require 1e-9 <= largest <= 3e9, -1e9 <= potential <= 1e9, is_at_most(packet, potential, largest)
  require spacing * 20.0 <= units.wavelength(largest, mass)
  claim carries(spacing, mass, packet, potential)

  prove every energy: F64 {
    if packet.energy_at(-3.0) <= energy <= packet.energy_at(3.0) {
      has_twenty_points(spacing, mass, max(energy - potential, potential - energy))
    }
  } by {
    prove 0.0 <= packet.energy_at(-3.0), packet.energy_at(3.0) <= 2e9
    prove energy - potential <= packet.energy_at(3.0) - potential
    prove potential - energy <= potential - packet.energy_at(-3.0)
    less_energy_has_more_points(spacing, mass, largest, max(energy - potential, potential - energy))
  }
}

proof fn less_energy_has_more_points(
  spacing: Quantity,
  mass: Mass,
  largest: F64,
  kinetic_energy: F64,
) {
  require 1e-9 <= largest <= 3e9, -4e9 <= kinetic_energy <= largest
  require spacing * 20.0 <= units.wavelength(largest, mass)
  claim has_twenty_points(spacing, mass, kinetic_energy)

  prove largest * (mass * (spacing * spacing)) <= 1.5041207 / 400.0
  prove kinetic_energy * (mass * (spacing * spacing)) <= largest * (mass * (spacing * spacing))
}

proof fn wavelength_is_long(packet: Packet, mass: Mass, spacing: Quantity) {
  require carries(spacing, mass, packet, 0.0)
  claim packet.wavelength(mass) / spacing >= 10.0
  claim absorber_wavelengths * packet.wavelength(mass) / spacing >= 10.0
  claim 2.0 * (packet.reach(mass) + spacing) / spacing >= 10.0

  middle_is_carried(spacing, mass, packet)
  prove packet.energy / units.kinetic_scale(mass) * (spacing * spacing) <= 0.1
  prove packet.wave_number(mass) * spacing <= 0.32
}

pub proof fn middle_is_carried(spacing: Quantity, mass: Mass, packet: Packet) {
  require carries(spacing, mass, packet, 0.0)
  claim packet.energy * (mass * (spacing * spacing)) <= 0.00377

  energy: F64 = packet.energy
  prove packet.energy_at(-3.0) <= energy <= packet.energy_at(3.0)
  prove has_twenty_points(spacing, mass, max(energy - 0.0, 0.0 - energy))
  prove max(energy - 0.0, 0.0 - energy) == energy
}

// A wall's top is at most one kinetic energy above the packet's own, which is one more.
proof fn pieces_are_gentle(grid: Grid) {
  claim grid.landscape.is_within(0.0076 / (grid.mass() * (grid.spacing * grid.spacing)))

  prove every piece in grid.landscape.pieces {
    piece.potential().abs() <= 0.0076 / (grid.mass() * (grid.spacing * grid.spacing))
  } by {
    potential_is_gentle(grid.spacing, grid.mass(), grid.packet, piece.potential())
  }
}

proof fn overshoot_is_gentle(spacing: Quantity, mass: Mass) {
  claim 1.2 * (0.0076 / (mass * (spacing * spacing))) <= 0.0092 / (mass * (spacing * spacing))
}

proof fn potential_is_gentle(spacing: Quantity, mass: Mass, packet: Packet, potential: F64) {
  require -1e9 <= potential <= 1e9,
    carries(spacing, mass, packet, 0.0),
    carries(spacing, mass, packet, potential)
  claim potential.abs() <= 0.0076 / (mass * (spacing * spacing))

  energy: F64 = packet.energy
  prove packet.energy_at(-3.0) <= energy <= packet.energy_at(3.0)
  prove has_twenty_points(spacing, mass, max(energy - 0.0, 0.0 - energy))
  prove has_twenty_points(spacing, mass, max(energy - potential, potential - energy))
  energies_add_up(spacing, mass, energy, potential)
}

proof fn energies_add_up(spacing: Quantity, mass: Mass, energy: F64, potential: F64) {
  require -1e9 <= potential <= 1e9, 1e-9 <= energy <= 1e9
  require has_twenty_points(spacing, mass, max(energy - 0.0, 0.0 - energy))
  require has_twenty_points(spacing, mass, max(energy - potential, potential - energy))
  claim potential.abs() <= 0.0076 / (mass * (spacing * spacing))
}

proof fn far_points_are_clear(length: F64, spacing: Quantity, points: Int, index: Int) {
  require 0.0 <= length <= 2e18, 0 <= points <= 1_000_000, spans(points, spacing, length)
  require -1_000_000 <= index <= 1_000_000
  claim if index <= -5 or index >= points + 5 {
    landscape.is_clear_of(length, F64(index) * spacing + spacing / 2.0, spacing)
  }

  position = F64(index) * spacing + spacing / 2.0
  if index <= -5 {
    prove (0.0 - position) / spacing >= 2.0
  } else if index >= points + 5 {
    prove length <= 2e6 * spacing
    prove position / spacing >= F64(points) + 4.0
    prove (length - position) / spacing <= -2.0
  }
}
