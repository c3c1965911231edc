// Lays out the points that a packet will be advanced on, or fails if they can't carry its wave.
//
//   | absorber | approach, where the packet starts | barriers | margin | runway | absorber |
//              ^ left detector                     ^ origin            ^ right detector
import ./landscape { Landscape }
import ./packet { Packet }
import ./units { Mass, Quantity }

part proofs/grid

// With this few, the grid already misjudges a wave's energy by 0.8%.
pub const min_points_per_wavelength = 20.0

const usual_points_per_wavelength = 40.0

// A run on this many points takes hours, and the work grows with their square.
pub const max_points = 1_000_000

const absorber_wavelengths = 5.0

// Why a packet doesn't fit on a grid. src/grid_picker.stet turns this into a command's refusal.
pub type Misfit =
  | too_coarse(spacing: F64, wavelength: F64)
  | too_many_points(spacing: F64, length: F64)

// A Grid keeps the landscape and the packet that it was tested for, so it can't be used for others.
pub type Grid {
  pub readonly landscape: Landscape,
  pub readonly packet: Packet,
  pub readonly spacing: Quantity,
  pub readonly shortest_wavelength: F64,
  pub readonly layout: Layout,
}
  claim @spacing * 20.0 <= @shortest_wavelength
  // No part of the packet has a wavelength under twenty points, in free space or in any piece.
  claim carries(@spacing, @landscape.mass, @packet, 0.0)
  claim every piece in @landscape.pieces {
    carries(@spacing, @landscape.mass, @packet, piece.potential())
  }
  claim encloses(@layout, @spacing, @landscape, @packet)

// A kinetic energy times the mass and the square of the wavelength is 1.50412 eV nm². The last
// digit here leaves room for rounding.
spec fn has_twenty_points(spacing: F64, mass: Mass, kinetic_energy: F64) -> Bool {
  kinetic_energy * (mass * (spacing * spacing)) <= 1.504121 / 400.0
}

// This is about all of the packet that's within three standard deviations of its middle.
pub spec fn carries(spacing: F64, mass: Mass, packet: Packet, potential: F64) -> Bool {
  every energy: F64 {
    if packet.energy_at(-3.0) <= energy <= packet.energy_at(3.0) {
      has_twenty_points(spacing, mass, max(energy - potential, potential - energy))
    }
  }
}

// Each of these is the index of the first point to the right of what it names.
pub data Layout {
  left_detector: Size,
  origin: Size,
  barriers_end: Size,
  right_detector: Size,
  runway_end: Size,
  size: Size,
}

// Whether the detectors have the whole packet and all the barriers between them, with some points
// to spare, and each has an absorber beyond it.
pub spec fn encloses(layout: Layout, spacing: F64, landscape: Landscape, packet: Packet) -> Bool {
  Layout { left_detector, origin, barriers_end, right_detector, runway_end, size } = layout
  0 < left_detector
    and left_detector + 10 <= origin <= barriers_end
    and barriers_end + 10 <= right_detector <= runway_end < size <= 1_000_000
    and spans(origin - left_detector, spacing, 2.0 * (packet.reach(landscape.mass) + spacing))
    and spans(barriers_end - origin, spacing, landscape.length())
}

// Whether that many points cover a length, apart from rounding.
spec fn spans(points: Int, spacing: F64, length: F64) -> Bool { length / spacing <= F64(points) }

// With no `spacing`, this picks one. The `runway` is room to watch the transmitted wave in, in nm.
pub fn Grid.new(
  landscape: Landscape,
  packet: Packet,
  spacing: Quantity?,
  runway: F64 = 0.0,
) -> Grid {
  claim if succeeds {
    identical(result.landscape, landscape) and identical(result.packet, packet)
  }

  claim if succeeds and spacing is some(given) { result.spacing == given }

  // A grid is only called too coarse for a wavelength that's really on the line.
  claim if fails :too_coarse(refused, wavelength) {
    not (refused * 20.0 <= wavelength) and any energy: F64 {
      is_reached(landscape, packet, energy)
        and identical(wavelength, units.wavelength(energy, landscape.mass))
    }
  }

  largest = largest_kinetic_energy(landscape, packet)
  shortest_wavelength = units.wavelength(largest, landscape.mass)
  chosen = spacing else Quantity(round_down(shortest_wavelength / usual_points_per_wavelength))

  if not (chosen * min_points_per_wavelength <= shortest_wavelength) {
    fail Misfit.too_coarse(spacing: chosen, wavelength: shortest_wavelength)
  }

  proof {
    carries_all_below(chosen, landscape.mass, packet, largest, 0.0)
    prove every piece in landscape.pieces {
      carries(chosen, landscape.mass, packet, piece.potential())
    } by {
      carries_all_below(chosen, landscape.mass, packet, largest, piece.potential())
    }
  }

  layout = lay_out(landscape, packet, chosen, runway)
  Grid { landscape, packet, spacing: chosen, shortest_wavelength, layout }
}

// The packet that has the shortest wavelength on this line.
pub fn most_demanding(landscape: Landscape, packets: [Packet]) -> Packet? {
  packets.max_by(packet => largest_kinetic_energy(landscape, packet))
}

// For the part of the packet that's within three standard deviations of its middle.
fn largest_kinetic_energy(landscape: Landscape, packet: Packet) -> F64 {
  claim 1e-9 <= result <= 3e9, is_at_most(packet, 0.0, result)
  claim every piece in landscape.pieces { is_at_most(packet, piece.potential(), result) }
  claim is_reached(landscape, packet, result)

  landscape.largest_kinetic_energy(packet.energy_at(-3.0), packet.energy_at(3.0))
}

// Whether the packet's kinetic energy over that potential is no further than `limit` from zero.
spec fn is_at_most(packet: Packet, potential: F64, limit: F64) -> Bool {
  packet.energy_at(3.0) - potential <= limit and potential - packet.energy_at(-3.0) <= limit
}

// Whether an edge of the packet has that much kinetic energy somewhere, or lacks that much.
pub spec fn is_reached(landscape: Landscape, packet: Packet, kinetic_energy: F64) -> Bool {
  kinetic_energy == packet.energy_at(3.0) or any piece in landscape.pieces {
    kinetic_energy == packet.energy_at(3.0) - piece.potential()
      or kinetic_energy == piece.potential() - packet.energy_at(-3.0)
  }
}

fn lay_out(landscape: Landscape, packet: Packet, spacing: Quantity, runway: F64) -> Layout {
  proved require carries(spacing, landscape.mass, packet, 0.0)
  claim if succeeds { encloses(result, spacing, landscape, packet) }

  wavelength = packet.wavelength(landscape.mass)
  absorber = absorber_wavelengths * wavelength
  approach = 2.0 * (packet.reach(landscape.mass) + spacing)
  lengths = [absorber, approach, landscape.length(), wavelength, runway, absorber]
  proof wavelength_is_long(packet, landscape.mass, spacing)

  too_many = Misfit.too_many_points(spacing: spacing, length: lengths.sum())
  left_detector = point_after(0, lengths[0], spacing) else fail too_many
  origin = point_after(left_detector, lengths[1], spacing) else fail too_many
  barriers_end = point_after(origin, lengths[2], spacing) else fail too_many
  right_detector = point_after(barriers_end, lengths[3], spacing) else fail too_many
  runway_end = point_after(right_detector, lengths[4], spacing) else fail too_many
  size = point_after(runway_end, lengths[5], spacing) else fail too_many
  Layout { left_detector, origin, barriers_end, right_detector, runway_end, size }
}

// The first point that's at least `length` past the point `from`, unless that makes too many.
fn point_after(from: Size, length: F64, spacing: F64) -> Size? {
  require from <= max_points
  claim if result is some(at) {
    from <= at <= max_points and spans(at - from, spacing, length)
  }

  Size(from + try (length / spacing).ceil().to_int(0, max_points - from))
}

// Rounds down to two significant digits, to give a spacing that's easy to read and to type.
pub fn round_down(length: F64) -> F64 {
  var (digits, exponent) = length.decimal_digits() else panic("lengths are finite")
  while digits >= 100 {
    digits /= 10
    exponent += 1
  }

  F64.from_decimal(digits, exponent)
}

pub fn Grid.mass(self) -> Mass { @landscape.mass }

// Each point stands for a cell of the line, and this is where that cell begins, in nm.
pub fn Grid.cell_start(self, index: Int) -> F64 { F64(index - @layout.origin) * @spacing }

pub fn Grid.index_at(self, position: F64) -> Int {
  @layout.origin
    + ((position / @spacing).floor().to_int() else panic("the position is on the line"))
}

pub fn Grid.potential(self, index: Int) -> F64 {
  // No barrier is felt on either side of a detector, or beyond one.
  claim if 0 <= index <= @layout.left_detector
      or @layout.right_detector - 1 <= index < @layout.size {
    result == 0.0
  }

  // That's under a quarter of the energy that couples neighboring points.
  claim result.abs() <= 0.0092 / (@mass() * (@spacing * @spacing))

  proof pieces_are_gentle(self)
  proof overshoot_is_gentle(@spacing, @mass())
  proof if 0 <= index < @layout.size {
    far_points_are_clear(
      @landscape.length(),
      @spacing,
      @layout.barriers_end - @layout.origin,
      index - @layout.origin,
    )
  }

  @landscape.potential_near(@cell_start(index) + @spacing / 2.0, @spacing)
}

// How far a point is into an absorber, from 0 outside them to 1 at either end of the line.
pub fn Grid.absorber_depth(self, index: Int) -> F64 {
  claim if @layout.left_detector <= index < @layout.right_detector { result == 0.0 }

  points = max(@layout.left_detector - index, index + 1 - @layout.runway_end)
  F64(max(points, 0)) / F64(@layout.left_detector)
}
