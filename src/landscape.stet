// The walls, wells and gaps that a student lays along the line, from left to right. The first
// begins at 0 nm, and each of the others begins where the last one ended, so none can overlap.
import ./units { Quantity }

pub type Shape = wall(Quantity) | well(Quantity) | gap
pub data Piece { shape: Shape, width: Quantity }

pub fn Piece.potential(self) -> F64 {
  match @shape {
    :wall(height) => height
    :well(depth) => -depth
    :gap => 0.0
  }
}

pub Piece is Shown {
  fn text(self) -> Text {
    match @shape {
      :wall(height) => "wall:{height}eV:{@width}nm"
      :well(depth) => "well:{depth}eV:{@width}nm"
      :gap => "gap:{@width}nm"
    }
  }
}

pub Piece is FromText {
  misfit = "has to be like wall:2eV:0.3nm, well:1eV:0.5nm or gap:1nm, with numbers from 1e-9 to 1e9"

  fn read(text: Str) -> Piece? {
    (shape, width) = match text.split(':').list() {
      ["wall", height, width] => (Shape.wall(try read_quantity(height, "eV")), width)
      ["well", depth, width] => (Shape.well(try read_quantity(depth, "eV")), width)
      ["gap", width] => (Shape.gap, width)
      else => return none
    }

    Piece { shape, width: try read_quantity(width, "nm") }
  }
}

// The unit is required, so that a height can't be taken for a width.
fn read_quantity(text: Str, unit: Str) -> Quantity? {
  number = try text.strip_suffix(unit)
  Quantity.of(try number.to_float())
}

pub data Landscape { pieces: List<Piece> }

pub fn Landscape.length(self) -> F64 { @pieces.sum(piece => piece.width) }

pub fn Landscape.description(self) -> Text { @pieces.map(piece => "{piece}").join(" ") }

// The potential, averaged from `left` to `right`. It's zero outside the pieces. Averaging lets a
// grid feel an edge that falls between its points, and a wall that's thinner than its spacing.
pub fn Landscape.mean_potential(self, left: F64, right: F64) -> F64 {
  var start = 0.0, area = 0.0
  for piece in @pieces {
    end = start + piece.width
    overlap = min(end, right) - max(start, left)
    if overlap > 0.0 { area += overlap * piece.potential() }
    start = end
  }

  area / (right - left)
}
