// Helpers for the other tests.
import ./grid { Grid }
import ./landscape { Landscape, Piece }
import ./packet { Packet }
import ./units { Quantity }

// Reads pieces as they're written on a command line.
pub fn landscape_of(words: Str) -> Landscape {
  Landscape { pieces: words.words().map(word => Piece.read(word) else panic("not a piece")) }
}

// The coarsest grid that's allowed, which keeps the tests quick.
pub fn coarse_grid(pieces: Str, packet: Packet) -> Grid {
  line = landscape_of(pieces)
  spacing = Quantity(Grid.new(line, packet, none).shortest_wavelength / 20.001)
  Grid.new(line, packet, spacing)
}
