import ./samples { landscape_of }

expect Piece.read("wall:2eV:0.3nm") == Piece { shape: :wall(2.0), width: 0.3 }
expect Piece.read("well:1e-1eV:4nm") == Piece { shape: :well(0.1), width: 4.0 }
expect Piece.read("gap:1nm") == Piece { shape: :gap, width: 1.0 }

expect landscape_of("wall:1eV:1nm gap:9nm well:4eV:1nm wall:2eV:1nm").telling_energies()
  == [1.0, 2.0, 3.0, 4.0, 5.0, 6.0, 8.0, 12.0]

test "a malformed piece is refused" {
  text = each(
    "",
    "wall",
    "wall:2eV",
    "wall:2:0.3",
    "wall:0.3nm:2eV",
    "wall:2eV:0.3nm:",
    "hill:2eV:1nm",
    "wall:-2eV:1nm",
    "wall:2eV:0nm",
    "well:nanEV:1nm",
    "well:naneV:1nm",
    "gap:infnm",
    "gap:1e10nm",
    "gap:1eV:1nm",
    "gap:nm",
  )
  expect Piece.read(text) is none
}

test "a piece reads back as it's printed" (piece: Piece) { expect Piece.read("{piece}") == piece }

test "pieces lie end to end, and a point on an edge feels both sides" {
  line = landscape_of("wall:2eV:1nm gap:1nm well:4eV:0.5nm")
  expect line.length() == 2.5
  felt = [-1.0, 0.0, 0.5, 1.5, 2.0, 2.25, 3.0].map(position => line.potential_near(position, 0.1))
  expect felt == [0.0, 1.0, 2.0, 0.0, -2.0, -4.0, 0.0]
}

test "a thin wall keeps its area and its place, wherever it falls between points" {
  before = each(0.01, 0.3, 0.5, 0.95)
  line = landscape_of("gap:{before}nm wall:10eV:0.1nm")
  positions = List.filled_by(9, i => F64(i - 4))
  expect positions.sum(x => line.potential_near(x, 1.0)).is_near(1.0, 1e-12)
  expect positions.sum(x => x * line.potential_near(x, 1.0)).is_near(before + 0.05, 1e-12)
}
