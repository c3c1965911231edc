// Helpers for the other tests.
import ./landscape { Landscape, Piece }

// Reads pieces as they're written on a command line.
pub fn landscape_of(words: Str) -> Landscape {
  Landscape { pieces: words.words().map(word => Piece.read(word) else panic("not a piece")) }
}
