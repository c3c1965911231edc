import math { pi }
import ./model
import ./samples { Drawn, landscape_of }

fn energies_of(pieces: Str, from: Quantity, to: Quantity) -> List<F64> {
  Spectrum(landscape_of(pieces), from, to).tops.map(top => top.energy.high)
}

fn are_near(found: [F64], expected: [F64], tolerance: F64) -> Bool {
  found.size == expected.size
    and every i, energy in found { energy.is_near(expected[i], tolerance) }
}

// A piece is transparent when a whole number of half wavelengths fit across it.
fn transparent_at(potential: F64, width: F64, half_waves: Int) -> F64 {
  potential + units.kinetic_scale * (F64(half_waves) * pi / width).powi(2)
}

test "one wall's resonances are the textbook's, to twelve digits" {
  expected = [1, 2, 3].map(n => transparent_at(3.0, 2.0, n))
  expect are_near(energies_of("wall:3eV:2nm", 0.82, 4.53), expected, 1e-12)
}

test "a line with no peak that falls by a hundredth has no resonance" {
  pieces = each("gap:3nm", "wall:2eV:0.3nm", "well:0.01eV:9nm", "wall:1e-9eV:9nm", "wall:9eV:50nm")
  expect energies_of(pieces, 0.5, 1.9).is_empty()
}

// A valley above a wall is 1 / (1 + 4E(E - V) / V²) deep. The twelfth peak here is followed by one
// of 0.99%, and then by equal peaks and shallower valleys.
test "ripples count only until they get too shallow" {
  expected = List.filled_by(11, i => transparent_at(1.0, 3.6, i + 1))
  expect are_near(energies_of("wall:1eV:3.6nm", 0.5, 20.0), expected, 1e-11)
}

test "a peak counts only if its fall is within the range" {
  line = landscape_of("wall:3eV:2nm")
  top = transparent_at(3.0, 2.0, 1)
  side = each(-1.0, 1.0)
  reach = each(0.0, 0.001, 0.0019, 0.0021, 0.0023, 0.01)
  end = top + side * reach
  (from, to) = (min(end, top - side * 0.05), max(end, top - side * 0.05))
  count = Spectrum(line, Quantity(from), Quantity(to)).row_count()
  expect count == if model.exact_transmission(line, end) <= 0.99 { 1 } else { 0 }
}

// The levels of a well that's 1 nm wide and 2 eV deep, from kw + 2 asin √(E / V) = nπ.
const levels = [0.2289377002, 0.8871602884, 1.8147855877]

test "a box's levels are found however narrow and faint its walls make them" {
  left = each(4, 30, 400)
  right = each(4, 9, 400)
  found = energies_of("wall:2eV:{left}nm gap:1nm wall:2eV:{right}nm", 1e-9, 1.99)
  expect are_near(found, levels, 1e-7)
}

test "twin boxes split each level in two, and twins that are too close share a row" {
  (middle, rows) = each((1.0, 2), (3.0, 2), (3.5, 1), (50.0, 1))
  pieces = "wall:2eV:9nm gap:1nm wall:2eV:{middle}nm gap:1nm wall:2eV:9nm"
  expect are_near(energies_of(pieces, 0.1, 0.5), List.filled(rows, levels[0]), 1e-3)
}

// Rounding in the middle wall once coupled these twins, and made thousands of false peaks.
test "a row of boxes that are all but sealed takes few samples" {
  line = landscape_of("wall:2eV:9nm gap:1nm ".repeat(each(2, 5)) + "wall:2eV:9nm")
  spectrum = Spectrum(line, 0.1, 0.5)
  expect spectrum.row_count() == 1 and spectrum.samples.size < 1000
}

// Both peaks are 1 high, and the dip between them deepens as the middle wall thins. The energies
// that are expected of them were worked out separately, with 40 digits.
fn twins(middle: F64) -> List<F64> {
  energies_of("wall:2eV:0.3nm gap:1nm wall:2eV:{middle}nm gap:1nm wall:2eV:0.3nm", 0.1, 0.5)
}

test "of equal peaks with too little of a dip between them, only the first counts" {
  expect are_near(twins(0.648), [0.22725933223, 0.22822253608], 1e-11)  // The dip is 1.13%.
  expect are_near(twins(0.649), [0.22727672749], 1e-11)                 // 0.99%
  expect are_near(twins(0.66), [0.22751965579], 1e-11)                  // 0.06%
  expect are_near(twins(0.67), [0.22774271675], 1e-11)                  // They've merged.
}

// The second and third peaks here are both 1 high, with a dip of 0.6% between them.
expect are_near(
  energies_of("well:0.1eV:1.9nm gap:0.1nm well:0.1eV:1.9nm", 0.1, 1.1),
  [0.1165, 0.3167],
  1e-4,
)

type Tenths = Int where 1 <= it <= 60

test "any line's resonances are those of a plain scan" (drawn: Drawn, start: Tenths) {
  (from, to) = (F64(start) / 10.0, F64(start) / 10.0 + 1.0)
  spectrum = Spectrum(drawn.line(), Quantity(from), Quantity(to))
  found = spectrum.tops.map(top => top.energy.high)
  expect are_near(found, model.resonances(drawn.line(), from, to, 5000), 1e-5)
}
