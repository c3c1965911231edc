// Helpers for the other tests.
import math { pi }
import ./grid { Grid }
import ./landscape { Landscape, Piece }
import ./model
import ./packet { Packet, Spread }
import ./units { Mass, Quantity }

// This has one resonance from 0.3 to 2 eV, which is at 1.02 eV.
pub const double_wall = "wall:2eV:0.3nm gap:0.3nm wall:2eV:0.3nm"

// Reads pieces as they're written on a command line.
pub fn landscape_of(words: Str) -> Landscape {
  Landscape { pieces: words.words().map(word => Piece.read(word) else panic("not a piece")) }
}

// A line that is to this mass what `line` is to an electron: as many wavelengths wide in each
// piece.
pub fn rescaled(line: Landscape, mass: Mass) -> Landscape {
  pieces = line.pieces.map(piece => Piece { ..piece, width: Quantity(piece.width / mass.sqrt()) })
  Landscape { pieces, mass }
}

// The coarsest grid that's allowed, which keeps the tests quick.
pub fn coarse_grid(pieces: Str, packet: Packet) -> Grid {
  line = landscape_of(pieces)
  spacing = Quantity(Grid.new(line, packet, none).shortest_wavelength / 20.001)
  Grid.new(line, packet, spacing)
}

type Tenths = Int where 1 <= it <= 40
type Sketch = wall(Tenths, Tenths) | well(Tenths, Tenths) | gap(Tenths)

// A short line of the kind that students lay out, for a test to draw.
pub type Drawn { sketches: List<Sketch> } where 1 <= sketches.size <= 6

// Its walls are thin, so that plain floats can follow its resonances.
pub fn Drawn.line(self) -> Landscape {
  words = @sketches.map(sketch => match sketch {
    :wall(height, width) => "wall:{F64(height) / 10.0}eV:{F64(width) / 100.0}nm"
    :well(depth, width) => "well:{F64(depth) / 10.0}eV:{F64(width) / 20.0}nm"
    :gap(width) => "gap:{F64(width) / 20.0}nm"
  })

  landscape_of(words.join(" "))
}

type Digit = Int where 0 <= it <= 9

// A well between two walls, and a slow packet that's beside its resonance. A grid is furthest off
// there, since it moves the resonance by a share of the well's depth.
pub type Sharp { height: Digit, depth: Digit, thickness: Digit, spread: Digit, side: Digit }

pub fn Sharp.line(self, mass: Mass) -> Landscape {
  (height, depth) = (3.0 + F64(@height) / 3.0, 2.0 + F64(@depth) / 2.0)
  decay = units.wave_number(height - 0.1, units.electron)
  inside = units.wave_number(depth + 0.1, units.electron)
  wall = "wall:{height}eV:{(2.2 + F64(@thickness) / 10.0) / decay}nm"

  // Between thick walls, a well of this width would have its second level at 0.1 eV.
  width = 2.0 * (pi - (inside / decay).atan()) / inside
  rescaled(landscape_of("{wall} well:{depth}eV:{width}nm {wall}"), mass)
}

pub fn Sharp.packet(self) -> Packet {
  line = @line(units.electron)
  resonance = List
      .filled_by(1000, i => 0.02 + F64(i) / 4000.0)
      .max_by(energy => model.exact_transmission(line, energy))
    else panic("it's not empty")
  spread = Spread(1.0 + F64(@spread))
  Packet { energy: Quantity(resonance * (1.0 + (F64(@side) - 4.5) * spread / 300.0)), spread }
}
