// The walls, wells and gaps that a student lays along the line, from left to right. The first
// begins at 0 nm, and each of the others begins where the last one ended, so none can overlap.
import ./units { Mass, Quantity }

part proofs/landscape

pub type Shape = wall(Quantity) | well(Quantity) | gap
pub data Piece { shape: Shape, width: Quantity }

pub fn Piece.potential(self) -> F64 {
  match @shape {
    :wall(height) => height
    :well(depth) => -depth
    :gap => 0.0
  }
}

pub Piece is Shown {
  fn text(self) -> Text {
    match @shape {
      :wall(height) => "wall:{height}eV:{@width}nm"
      :well(depth) => "well:{depth}eV:{@width}nm"
      :gap => "gap:{@width}nm"
    }
  }
}

pub Piece is FromText {
  misfit = "has to be like wall:2eV:0.3nm, well:1eV:0.5nm or gap:1nm, with numbers from 1e-9 to 1e9"

  fn read(text: Str) -> Piece? {
    (shape, width) = match text.split(':').list() {
      ["wall", height, width] => (Shape.wall(try read_quantity(height, "eV")), width)
      ["well", depth, width] => (Shape.well(try read_quantity(depth, "eV")), width)
      ["gap", width] => (Shape.gap, width)
      else => return none
    }

    Piece { shape, width: try read_quantity(width, "nm") }
  }
}

// The unit is required, so that a height can't be taken for a width.
fn read_quantity(text: Str, unit: Str) -> Quantity? {
  number = try text.strip_suffix(unit)
  Quantity.of(try number.to_float())
}

// `mass` is the particle's, which is the same all along the line. No command line has room for this
// many pieces. The limit keeps the rounding of a sum over them small.
pub data Landscape { pieces: List<Piece>, mass: Mass = units.electron }
  where pieces.size <= 1_000_000_000

pub fn Landscape.length(self) -> F64 {
  claim 0.0 <= result <= 2e18

  proof widths_add_up(@pieces)

  @pieces.sum(piece => piece.width)
}

// The largest height or depth.
pub fn Landscape.largest_size(self) -> F64 {
  var largest = 0.0
  for piece in @pieces { largest = max(largest, piece.potential().abs()) }
  largest
}

// Of the waves with energies from `slowest` to `fastest`, the shortest is where a kinetic energy is
// furthest from zero. That's the fastest in free space or over a well, or the slowest in a wall,
// where the wavelength measures how steeply it dies away.
pub fn Landscape.largest_kinetic_energy(self, slowest: F64, fastest: F64) -> F64 {
  proved require 0.0 <= slowest <= 2e9, 0.0 <= fastest <= 2e9
  claim fastest <= result <= 3e9
  claim every piece in @pieces {
    fastest - piece.potential() <= result and piece.potential() - slowest <= result
  }

  claim result == fastest or any piece in @pieces {
    result == fastest - piece.potential() or result == piece.potential() - slowest
  }

  var largest = fastest
  for piece in @pieces {
    largest = max(largest, max(fastest - piece.potential(), piece.potential() - slowest))
  }

  largest
}

// Energies that show tunneling, the top of the highest wall and the ripples above it. At the very
// ends of a Quantity's range, some of them don't exist.
pub fn Landscape.telling_energies(self) -> List<Quantity> {
  multiples = [0.25, 0.5, 0.75, 1.0, 1.25, 1.5, 2.0, 3.0]
  multiples.filter_map(multiple => Quantity.of(multiple * @largest_size()))
}

pub fn Landscape.description(self) -> Text { @pieces.map(piece => "{piece}").join(" ") }

// The potential that a grid's point feels. Each bit of a piece is shared among the four nearest
// points, with the weights of cubic interpolation. That keeps its area and its place, even if it's
// thinner than the spacing. A plain average over the cell would move it to the cell's center.
pub fn Landscape.potential_near(self, position: F64, spacing: Quantity) -> F64 {
  proved require position.abs() <= 1e30
  claim if is_clear_of(@length(), position, spacing) { result == 0.0 }

  // Some of the weights are negative, so a point can feel a little more than any piece has.
  claim every limit: F64 {
    if @is_within(limit) { result.abs() <= 1.2 * limit }
  }

  proof nothing_is_felt(self, position, spacing)
  var start = 0.0, felt = 0.0
  for done, piece in @pieces {
    // Both claims hold of the pieces so far, with a bound that grows as their weights do.
    invariant is_felt(self, position, spacing, done, start, felt)

    proof piece_is_felt(self, position, spacing, done, start, felt)
    end = start + piece.width
    felt += weight_between(start, end, position, spacing) * piece.potential()
    start = end
  }

  proof all_is_felt(self, position, spacing, start, felt)
  felt
}

fn weight_between(start: F64, end: F64, position: F64, spacing: F64) -> F64 {
  weight_up_to((end - position) / spacing) - weight_up_to((start - position) / spacing)
}

// Whether no wall is higher than `limit`, and no well is deeper.
pub spec fn Landscape.is_within(self, limit: F64) -> Bool {
  1e-30 <= limit <= 1e30 and every piece in @pieces { piece.potential().abs() <= limit }
}

// Whether a position is at least two spacings away from all of the line from 0 to `end`.
pub spec fn is_clear_of(end: F64, position: F64, spacing: F64) -> Bool {
  (0.0 - position) / spacing >= 2.0 or (end - position) / spacing <= -2.0
}

// The integral of a point's weight, from the point to `offset` spacings away.
fn weight_up_to(offset: F64) -> F64 {
  claim if offset.abs() >= 2.0 {
    result == if offset > 0.0 { 0.5 } else { -0.5 }
  }

  u = offset.abs()
  integral = if u < 1.0 { near_integral(u) } else if u < 2.0 { far_integral(2.0 - u) } else { 0.5 }
  integral.copysign(offset)
}

// The prover follows the rounding of these products, but not of `powi`.
fn near_integral(u: F64) -> F64 {
  square = u * u
  u - square / 4.0 - u * square / 3.0 + square * square / 8.0
}

fn far_integral(to_go: F64) -> F64 {
  square = to_go * to_go
  0.5 + square / 12.0 - square * square / 24.0
}
