// Helpers for the other tests.
import ./grid { Grid }
import ./landscape { Landscape, Piece }
import ./packet { Packet }
import ./units { Mass, Quantity }

// Reads pieces as they're written on a command line.
pub fn landscape_of(words: Str) -> Landscape {
  Landscape { pieces: words.words().map(word => Piece.read(word) else panic("not a piece")) }
}

// A line that is to this mass what `line` is to an electron: as many wavelengths wide in each
// piece.
pub fn rescaled(line: Landscape, mass: Mass) -> Landscape {
  pieces = line.pieces.map(piece => Piece { ..piece, width: Quantity(piece.width / mass.sqrt()) })
  Landscape { pieces, mass }
}

// The coarsest grid that's allowed, which keeps the tests quick.
pub fn coarse_grid(pieces: Str, packet: Packet) -> Grid {
  line = landscape_of(pieces)
  spacing = Quantity(Grid.new(line, packet, none).shortest_wavelength / 20.001)
  Grid.new(line, packet, spacing)
}

type Tenths = Int where 1 <= it <= 40
type Sketch = wall(Tenths, Tenths) | well(Tenths, Tenths) | gap(Tenths)

// A short line of the kind that students lay out, for a test to draw.
pub type Drawn { sketches: List<Sketch> } where 1 <= sketches.size <= 6

// Its walls are thin, so that plain floats can follow its resonances.
pub fn Drawn.line(self) -> Landscape {
  words = @sketches.map(sketch => match sketch {
    :wall(height, width) => "wall:{F64(height) / 10.0}eV:{F64(width) / 100.0}nm"
    :well(depth, width) => "well:{F64(depth) / 10.0}eV:{F64(width) / 20.0}nm"
    :gap(width) => "gap:{F64(width) / 20.0}nm"
  })

  landscape_of(words.join(" "))
}
