// Lays out the points that a packet will be advanced on, or refuses if they can't carry its wave.
//
//   | absorber | approach, where the packet starts | barriers | margin | runway | absorber |
//              ^ left detector                     ^ origin            ^ right detector
import ./landscape { Landscape }
import ./packet { Packet }
import ./units { Quantity }

// With this few, the grid already misjudges a wave's energy by 0.8%.
pub const min_points_per_wavelength = 20.0

const usual_points_per_wavelength = 40.0

// A run on this many points takes hours, and the work grows with their square.
pub const max_points = 1_000_000

const absorber_wavelengths = 5.0

pub type Refusal =
  | too_coarse(spacing: F64, wavelength: F64)
  | too_many_points(spacing: F64, length: F64)

// A Grid keeps the landscape and the packet that it was tested for, so it can't be used for others.
pub type Grid {
  pub readonly landscape: Landscape,
  pub readonly packet: Packet,
  pub readonly spacing: F64,
  pub readonly shortest_wavelength: F64,
  pub readonly layout: Layout,
}
  claim @spacing * 20.0 <= @shortest_wavelength

// Each of these is the index of the first point to the right of what it names.
pub data Layout {
  left_detector: Size,
  origin: Size,
  barriers_end: Size,
  right_detector: Size,
  runway_end: Size,
  size: Size,
}

// With no `spacing`, this picks one. The `runway` is room to watch the transmitted wave in, in nm.
pub fn Grid.new(
  landscape: Landscape,
  packet: Packet,
  spacing: Quantity?,
  runway: F64 = 0.0,
) -> Grid {
  shortest_wavelength = units.wavelength(largest_kinetic_energy(landscape, packet))
  chosen: F64 = if spacing is some(given) {
    given
  } else {
    round_down(shortest_wavelength / usual_points_per_wavelength)
  }

  if not (chosen * min_points_per_wavelength <= shortest_wavelength) {
    fail Refusal.too_coarse(spacing: chosen, wavelength: shortest_wavelength)
  }

  layout = lay_out(landscape, packet, chosen, runway)
  Grid { landscape, packet, spacing: chosen, shortest_wavelength, layout }
}

// The wave is shortest where its kinetic energy is furthest from zero: for its fast side over a
// well, or its slow side in a wall, where it dies away too steeply for a coarse grid to follow.
fn largest_kinetic_energy(landscape: Landscape, packet: Packet) -> F64 {
  fastest = packet.energy_at(3.0)
  slowest = packet.energy_at(-3.0)
  var largest = fastest
  for piece in landscape.pieces {
    largest = max(largest, max(fastest - piece.potential(), piece.potential() - slowest))
  }

  largest
}

fn lay_out(landscape: Landscape, packet: Packet, spacing: F64, runway: F64) -> Layout {
  absorber = absorber_wavelengths * packet.wavelength()
  approach = 2.0 * (packet.reach() + spacing)
  lengths = [absorber, approach, landscape.length(), packet.wavelength(), runway, absorber]

  var ends = [Size(0); 6], points = 0.0
  for i, length in lengths {
    points += (length / spacing).ceil()
    ends[i] = points.to_int(0, max_points)
      else fail Refusal.too_many_points(spacing: spacing, length: lengths.sum())
  }

  [left_detector, origin, barriers_end, right_detector, runway_end, size] = ends
  Layout { left_detector, origin, barriers_end, right_detector, runway_end, size }
}

// Rounds down to two significant digits, to give a spacing that's easy to read and to type.
pub fn round_down(length: F64) -> F64 {
  var (digits, exponent) = length.decimal_digits() else panic("lengths are finite")
  while digits >= 100 {
    digits /= 10
    exponent += 1
  }

  F64.from_decimal(digits, exponent)
}

// Each point stands for a cell of the line, and this is where that cell begins, in nm.
pub fn Grid.cell_start(self, index: Int) -> F64 { F64(index - @layout.origin) * @spacing }

pub fn Grid.index_at(self, position: F64) -> Int {
  @layout.origin
    + ((position / @spacing).floor().to_int() else panic("the position is on the line"))
}

pub fn Grid.potential(self, index: Int) -> F64 {
  @landscape.potential_near(@cell_start(index) + @spacing / 2.0, @spacing)
}

// How far a point is into an absorber, from 0 outside them to 1 at either end of the line.
pub fn Grid.absorber_depth(self, index: Int) -> F64 {
  points = max(@layout.left_detector - index, index + 1 - @layout.runway_end)
  F64(max(points, 0)) / F64(@layout.left_detector)
}
