// Helpers for the other tests.
import math { pi }
import ./grid { Grid }
import ./landscape { Landscape, Piece }
import ./model
import ./packet { Packet, Spread }
import ./units { Mass, Quantity }

// This has one resonance from 0.3 to 2 eV, which is at 1.02 eV.
pub const double_wall = "wall:2eV:0.3nm gap:0.3nm wall:2eV:0.3nm"

// The widest spread makes the shortest packet, which keeps the tests quick.
pub const short_packet = Packet { energy: 1.0, spread: 20.0 }

// Reads pieces as they're written on a command line.
pub fn landscape_of(words: Str) -> Landscape {
  Landscape { pieces: words.words().map(word => Piece.read(word) else panic("not a piece")) }
}

// A line that is to this mass what `line` is to an electron: as many wavelengths wide in each
// piece.
pub fn rescaled(line: Landscape, mass: Mass) -> Landscape {
  pieces = line.pieces.map(piece => Piece { ..piece, width: Quantity(piece.width / mass.sqrt()) })
  Landscape { pieces, mass }
}

// The coarsest grid that's allowed, which keeps the tests quick.
pub fn coarse_grid(pieces: Str, packet: Packet) -> Grid {
  line = landscape_of(pieces)
  spacing = Quantity(Grid.new(line, packet, none).shortest_wavelength / 20.001)
  Grid.new(line, packet, spacing)
}

// An energy from 0.1 to 6 eV, in tenths of an eV. A test that needs a narrower range adds a
// `where`.
pub type EnergyInTenths = Int where 1 <= it <= 60

// One of that many even steps, up to the largest that a test allows.
type Step<steps> { number: Int } where 1 <= number <= steps

fn Step.up_to(self, largest: F64) -> Quantity { Quantity(largest * F64(@number) / F64(steps)) }

type DrawnPiece<steps> =
  | wall(height: Step<steps>, width: Step<steps>)
  | well(depth: Step<steps>, width: Step<steps>)
  | gap(width: Step<steps>)

// A line for a test to draw, with from `fewest` to `most` pieces.
pub type DrawnLine<fewest, most, steps> { pieces: List<DrawnPiece<steps>> }
  where fewest <= pieces.size <= most

// The largest height or depth in eV, and the widths in nm of the widest wall and well or gap.
pub data Largest { size: F64, wall_width: F64, other_width: F64 }

pub fn DrawnLine.up_to(self, largest: Largest) -> Landscape {
  Largest { size, wall_width, other_width } = largest
  pieces = @pieces.map(piece => match piece {
    :wall(height, width) => Piece {
      shape: :wall(height.up_to(size)),
      width: width.up_to(wall_width),
    }
    :well(depth, width) => Piece {
      shape: :well(depth.up_to(size)),
      width: width.up_to(other_width),
    }
    :gap(width) => Piece { shape: :gap, width: width.up_to(other_width) }
  })

  Landscape { pieces }
}

// A short line of the kind that students lay out.
pub type StudentLine { drawn: DrawnLine<1, 6, 40> }

// Its walls are thin, so that plain floats can follow its resonances.
pub fn StudentLine.line(self) -> Landscape {
  @drawn.up_to(Largest { size: 4.0, wall_width: 0.4, other_width: 2.0 })
}

type Digit = Int where 0 <= it <= 9

// A well between two walls, and a slow packet that's beside its resonance. A grid is furthest off
// there, since it moves the resonance by a share of the well's depth.
pub type Sharp { height: Digit, depth: Digit, thickness: Digit, spread: Digit, side: Digit }

// The forecast is 0.32 points off here on the coarsest grid, since its slices are so wide.
pub const hard_to_foresee = Sharp { height: 1, depth: 4, thickness: 7, spread: 1, side: 3 }

pub fn Sharp.line(self, mass: Mass) -> Landscape {
  (height, depth) = (3.0 + F64(@height) / 3.0, 2.0 + F64(@depth) / 2.0)
  decay = units.wave_number(height - 0.1, units.electron)
  inside = units.wave_number(depth + 0.1, units.electron)
  wall = "wall:{height}eV:{(2.2 + F64(@thickness) / 10.0) / decay}nm"

  // Between thick walls, a well of this width would have its second level at 0.1 eV.
  width = 2.0 * (pi - (inside / decay).atan()) / inside
  rescaled(landscape_of("{wall} well:{depth}eV:{width}nm {wall}"), mass)
}

pub fn Sharp.packet(self) -> Packet {
  line = @line(units.electron)
  resonance = List
      .filled_by(1000, i => 0.02 + F64(i) / 4000.0)
      .max_by(energy => model.exact_transmission(line, energy))
    else panic("it's not empty")
  spread = Spread(1.0 + F64(@spread))
  Packet { energy: Quantity(resonance * (1.0 + (F64(@side) - 4.5) * spread / 300.0)), spread }
}
