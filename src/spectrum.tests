import math { pi }
import ./landscape { Piece }
import ./model
import ./samples { EnergyInTenths, StudentLine, landscape_of }
import ./units { Mass, electron }

fn energies_of(pieces: Str, from: Quantity, to: Quantity) -> List<F64> {
  Spectrum(landscape_of(pieces), from, to).tops.map(top => top.energy.high)
}

fn are_near(found: [F64], expected: [F64], tolerance: F64) -> Bool {
  found.size == expected.size
    and every i, energy in found { energy.is_near(expected[i], tolerance) }
}

// A piece is transparent when a whole number of half wavelengths fit across it.
fn transparent_at(potential: F64, width: F64, half_waves: Int) -> F64 {
  potential + units.kinetic_scale(electron) * (F64(half_waves) * pi / width).powi(2)
}

test "one wall's resonances are the textbook's, to twelve digits" {
  expected = [1, 2, 3].map(n => transparent_at(3.0, 2.0, n))
  expect are_near(energies_of("wall:3eV:2nm", 0.82, 4.53), expected, 1e-12)
}

test "a line with no peak that falls by a hundredth has no resonance" {
  pieces = each("gap:3nm", "wall:2eV:0.3nm", "well:0.01eV:9nm", "wall:1e-9eV:9nm", "wall:9eV:50nm")
  expect energies_of(pieces, 0.5, 1.9).is_empty()
}

// A valley above a wall is 1 / (1 + 4E(E - V) / V²) deep. The twelfth peak here is followed by one
// of 0.99%, and then by equal peaks and shallower valleys.
test "ripples count only until they get too shallow" {
  expected = List.filled_by(11, i => transparent_at(1.0, 3.6, i + 1))
  expect are_near(energies_of("wall:1eV:3.6nm", 0.5, 20.0), expected, 1e-11)
}

test "a peak counts only if its fall is within the range" {
  line = landscape_of("wall:3eV:2nm")
  top = transparent_at(3.0, 2.0, 1)
  side = each(-1.0, 1.0)
  reach = each(0.0, 0.001, 0.0019, 0.0021, 0.0023, 0.01)
  end = top + side * reach
  (from, to) = (min(end, top - side * 0.05), max(end, top - side * 0.05))
  count = Spectrum(line, Quantity(from), Quantity(to)).row_count()
  expect count == if model.exact_transmission(line, end) <= 0.99 { 1 } else { 0 }
}

// The levels of a well that's 1 nm wide and 2 eV deep, from kw + 2 asin √(E / V) = nπ.
const levels = [0.2289377002, 0.8871602884, 1.8147855877]

test "a box's levels are found however narrow and faint its walls make them" {
  left = each(4, 30, 400)
  right = each(4, 9, 400)
  found = energies_of("wall:2eV:{left}nm gap:1nm wall:2eV:{right}nm", 1e-9, 1.99)
  expect are_near(found, levels, 1e-7)
}

test "twin boxes split each level in two, and twins that are too close share a row" {
  (middle, rows) = each((1.0, 2), (3.0, 2), (3.5, 1), (50.0, 1))
  pieces = "wall:2eV:9nm gap:1nm wall:2eV:{middle}nm gap:1nm wall:2eV:9nm"
  expect are_near(energies_of(pieces, 0.1, 0.5), List.filled(rows, levels[0]), 1e-3)
}

// Rounding in the middle wall once coupled these twins, and made thousands of false peaks.
test "a row of boxes that are all but sealed takes few samples" {
  line = landscape_of("wall:2eV:9nm gap:1nm ".repeat(each(2, 5)) + "wall:2eV:9nm")
  spectrum = Spectrum(line, 0.1, 0.5)
  expect spectrum.row_count() == 1 and spectrum.samples.size < 1000
}

// Both peaks are 1 high, and the dip between them deepens as the middle wall thins. The energies
// that are expected of them were worked out separately, with 40 digits.
fn twins(middle: F64) -> List<F64> {
  energies_of("wall:2eV:0.3nm gap:1nm wall:2eV:{middle}nm gap:1nm wall:2eV:0.3nm", 0.1, 0.5)
}

test "of equal peaks with too little of a dip between them, only the first counts" {
  expect are_near(twins(0.648), [0.22725933223, 0.22822253608], 1e-11)  // The dip is 1.13%.
  expect are_near(twins(0.649), [0.22727672749], 1e-11)                 // 0.99%
  expect are_near(twins(0.66), [0.22751965579], 1e-11)                  // 0.06%
  expect are_near(twins(0.67), [0.22774271675], 1e-11)                  // They've merged.
}

// The dips here are 1e-4, 2e-5 and 5e-7 deep. Where the range starts decides where the samples
// fall.
test "the first of equal peaks counts even if they have all but merged" {
  (middle, first) = each((0.662, 0.22759460362), (0.663, 0.22765166515), (0.6635, 0.22770393767))
  pieces = "wall:2eV:0.3nm gap:1nm wall:2eV:{middle}nm gap:1nm wall:2eV:0.3nm"
  from = Quantity(0.2 + F64(each(0..8)) / 1000.0)
  expect are_near(energies_of(pieces, from, 0.3), [first], 1e-11)
}

// The second and third peaks here are both 1 high, with a dip of 0.6% between them.
expect are_near(
  energies_of("well:0.1eV:1.9nm gap:0.1nm well:0.1eV:1.9nm", 0.1, 1.1),
  [0.1165, 0.3167],
  1e-4,
)

test "any line's resonances are those of a plain scan" (drawn: StudentLine, start: EnergyInTenths) {
  (from, to) = (F64(start) / 10.0, F64(start) / 10.0 + 1.0)
  spectrum = Spectrum(drawn.line(), Quantity(from), Quantity(to))
  found = spectrum.tops.map(top => top.energy.high)
  expect are_near(found, model.resonances(drawn.line(), from, to, 5000), 1e-5)
}

fn rows_of(pieces: Str, from: Quantity, to: Quantity) -> List<Row> {
  Spectrum(landscape_of(pieces), from, to).rows(5.0)
}

fn has_widths(rows: [Row]) -> List<Bool> { rows.map(row => row.measures?.width is not none) }

test "there's no width if an end of the range comes before half of the height" {
  expect has_widths(rows_of("wall:3eV:2nm", 3.07, 3.13)) == [true]
  expect has_widths(rows_of("wall:3eV:2nm", 3.08, 3.13)) == [false]
  expect has_widths(rows_of("wall:3eV:2nm", 3.07, 3.11)) == [false]
}

test "there's no width if another resonance comes before half of the height" {
  (middle, is_apart) = each((0.58, false), (0.5, true))
  pieces = "wall:2eV:0.3nm gap:1nm wall:2eV:{middle}nm gap:1nm wall:2eV:0.3nm"
  expect has_widths(rows_of(pieces, 0.1, 0.5)) == [is_apart, is_apart]
}

// Between walls that pass a and b, a peak is 4ab / (a + b)² high and (a + b) / 2φ' wide, where φ is
// the phase of one crossing of the gap and one reflection.
test "a narrow peak is measured, however faint, until its width is 1e-10 of its energy" {
  (left, right) = (each(1.2, 1.9, 2.06, 2.07, 3.0, 200.0), each(2.5, 200.0))
  level = levels[1]
  [a, b] = [left, right].map(width => {
    model.exact_transmission(landscape_of("wall:2eV:{min(width, 20.0)}nm"), level)
  }) else panic("there are two")

  phase_rate = (1.0 + 2.0 / units.wave_number(2.0 - level, electron))
    * units.wave_number(level, electron) / (2.0 * level)
  width = (a + b) / (2.0 * phase_rate)

  [row] = rows_of("wall:2eV:{left}nm gap:1nm wall:2eV:{right}nm", 0.5, 1.0) else panic("one row")
  expect (row.measures is none) == (width < 1e-10 * level)
  if row.measures is some(measures) {
    expect ((measures.width else 0.0) / width).is_near(1.0, 1e-3)
    expect measures.plane_wave.is_near(
      4.0 * a * b / (a + b).powi(2),
      1e-3 * measures.plane_wave + 1e-30,
    )
  }
}

test "any line's widths are those of a plain scan" (drawn: StudentLine, start: EnergyInTenths) {
  (from, to) = (F64(start) / 10.0, F64(start) / 10.0 + 1.0)
  rows = Spectrum(drawn.line(), Quantity(from), Quantity(to)).rows(1e-3)
  for i, row in rows {
    measures = row.measures else panic("these walls are thin")
    left = model.half_height(drawn.line(), row.energy, rows.get(i - 1)?.energy else from)
    right = model.half_height(drawn.line(), row.energy, rows.get(i + 1)?.energy else to)
    if left is some(low) and right is some(high) {
      expect ((measures.width else 0.0) / (high - low)).is_near(1.0, 0.02)
    } else {
      expect measures.width is none
    }
  }
}

test "any particle has an electron's resonances, on a line of as many wavelengths" (
  drawn: StudentLine,
  mass: Mass,
) {
  found = Spectrum(samples.rescaled(drawn.line(), mass), 0.1, 1.0).tops
  expected = Spectrum(drawn.line(), 0.1, 1.0).tops
  expect are_near(found.map(top => top.energy.high), expected.map(top => top.energy.high), 1e-10)
}

type Scale = Int where -7 <= it <= 7

// No plain scan can follow these. But a line passes as much from either side, and only the product
// of a width and a wave number matters.
test "a line with thick walls has the resonances of its mirror image, at any scale" (
  drawn: StudentLine,
  scale: Scale,
) {
  factor = (10.0).powi(scale)
  pieces = drawn.line().pieces.map(piece => {
    Piece {
      ..piece,
      width: Quantity(piece.width * if piece.shape is :wall(_) { 15.0 } else { 1.0 }),
    }
  })

  mirrored = pieces.reversed().map(piece => Piece {
    shape: match piece.shape {
      :wall(height) => :wall(Quantity(height * factor))
      :well(depth) => :well(Quantity(depth * factor))
      :gap => :gap
    },
    width: Quantity(piece.width / factor.sqrt()),
  })

  plain = Spectrum(Landscape { pieces }, 0.1, 1.0)
  scaled = Spectrum(Landscape { pieces: mirrored }, Quantity(0.1 * factor), Quantity(factor))
  expect are_near(
    scaled.tops.map(top => top.energy.high / factor),
    plain.tops.map(top => top.energy.high),
    1e-10,
  )
}
