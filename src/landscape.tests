import ./samples { landscape_of }

expect Piece.read("wall:2eV:0.3nm") == Piece { shape: :wall(2.0), width: 0.3 }
expect Piece.read("well:1e-1eV:4nm") == Piece { shape: :well(0.1), width: 4.0 }
expect Piece.read("gap:1nm") == Piece { shape: :gap, width: 1.0 }

test "a malformed piece is refused" {
  text = each(
    "",
    "wall",
    "wall:2eV",
    "wall:2:0.3",
    "wall:0.3nm:2eV",
    "wall:2eV:0.3nm:",
    "hill:2eV:1nm",
    "wall:-2eV:1nm",
    "wall:2eV:0nm",
    "well:nanEV:1nm",
    "well:naneV:1nm",
    "gap:infnm",
    "gap:1e10nm",
    "gap:1eV:1nm",
    "gap:nm",
  )
  expect Piece.read(text) is none
}

test "a piece reads back as it's printed" (piece: Piece) { expect Piece.read("{piece}") == piece }

test "pieces lie end to end, and the potential is averaged across their edges" {
  line = landscape_of("wall:2eV:1nm gap:1nm well:4eV:0.5nm")
  expect line.length() == 2.5
  expect line.mean_potential(-2.0, -1.0) == 0.0
  expect line.mean_potential(-0.5, 0.5) == 1.0
  expect line.mean_potential(0.25, 0.5) == 2.0
  expect line.mean_potential(1.0, 2.0) == 0.0
  expect line.mean_potential(2.0, 3.0) == -2.0
  expect line.mean_potential(0.0, 4.0) == 0.0
}
