// The wave's values, and the vector loop that advances them, where nearly all of the time is spent.
//
// The line is cut into eight strips, which lie side by side in the lanes of a list of rows. So a
// point's neighbors are in its own lane of the rows before and after it, and a step is one pass
// that loads and stores each row once, with no shuffles.
//
//   row:      halo     |  strip   |   halo
//   lane 0:   0  0  0  |  a b c d |  e f g
//   lane 1:   b  c  d  |  e f g h |  i j k     The halo repeats the ends of the adjoining strips.

// The time step, as the weight that it gives each neighbor. A step is stable while this times
// (4 + potential / hopping energy) is under 2, and twenty points to a wavelength keep that ratio
// under 0.25.
pub const coupling = 0.45

const lanes = 8
type Row = [F64; lanes]

// A step reaches two points to each side, and the pass starts by reading one more.
const halo = 3

// A level stretch that's shorter than this isn't worth starting a loop for.
const min_level_rows = 8

// One point of the line. Beyond the first and the last, the wave is held at zero.
pub data Point {
  real: F64,
  imaginary: F64,  // half a step ahead of the real part
  weight: F64,     // the Hamiltonian's diagonal, times the time step over hbar
  survival: F64,   // the part of the amplitude that outlasts a step: 1 outside the absorbers
}

pub type Field {
  strip_size: Size,
  real: List<Row>,
  imaginary: List<Row>,
  weight: List<Row>,
  survival: List<Row>,
  stretches: List<Stretch>,
}

// Most rows of a long line are level: they have the same weights, and absorb nothing. There the
// pass reads only the wave, which halves its traffic.
data Stretch { from: Size, to: Size, is_level: Bool }

pub fn Field.new(points: [Point]) -> Field {
  strip_size = max(points.size.ceil_div(lanes), halo)
  weight = striped(points, strip_size, point => point.weight)
  survival = striped(points, strip_size, point => point.survival)
  Field {
    strip_size,
    real: striped(points, strip_size, point => point.real),
    imaginary: striped(points, strip_size, point => point.imaginary),
    stretches: find_stretches(weight, survival),
    weight,
    survival,
  }
}

// Places that are off the line get zeros, and with a survival of zero they keep them.
fn striped(points: [Point], strip_size: Size, column: fn(Point) -> F64) -> List<Row> {
  var rows = List.filled(strip_size + 2 * halo, [0.0; lanes])
  for row in 0..rows.size {
    for lane in 0..lanes {
      if points.get(lane * strip_size + row - halo) is some(point) {
        rows[row][lane] = column(point)
      }
    }
  }

  rows
}

// The pass visits the strip and one row of each halo. Each visit also works on the row before.
fn find_stretches(weight: [Row], survival: [Row]) -> List<Stretch> {
  var stretches = List<Stretch>(), from = halo - 1
  end = weight.size - halo + 1
  while from < end {
    var to = from
    while to < end
        and weight[to] == weight[to - 1]
        and survival[to - 1..to + 1].all(row => row == [1.0; lanes]) {
      to += 1
    }

    is_level = to - from >= min_level_rows
    to = max(to, from + 1)
    if not is_level and edit stretches.last() is some(last) and not last.is_level {
      last.to = to
    } else {
      stretches.push(Stretch { from, to, is_level })
    }

    from = to
  }

  stretches
}

// Advances the real part by one step, and then the imaginary part, which follows a row behind.
pub simd fn Field.step(edit self) {
  for Stretch { from, to, is_level } in @stretches {
    edit real = @real[from - 2..to + 1]
    edit imaginary = @imaginary[from - 2..to + 1]
    if is_level {
      weight = @weight[from]
      pass(edit real, edit imaginary, _ => weight, (_, values) => values)
    } else {
      weight = @weight[from - 2..to + 1]
      survival = @survival[from - 2..to + 1]
      pass(
        edit real,
        edit imaginary,
        row => weight[row],
        (row, values) => times(survival[row], values),
      )
    }
  }

  refresh_halo(edit @real, @strip_size)
  refresh_halo(edit @imaginary, @strip_size)
}

inline fn pass(
  edit real: [Row],
  edit imaginary: [Row],
  weight: fn(Int) -> Row,
  absorb: fn(Int, Row) -> Row,
) {
  require real.size == imaginary.size, real.size >= 3

  var real_two_back = real[0], real_back = real[1]
  var imaginary_back = imaginary[1], imaginary_here = imaginary[2]
  for row in 2..real.size - 1 {
    imaginary_ahead = imaginary[row + 1]
    real_here = absorb(
      row,
      driven(real[row], imaginary_back, imaginary_here, imaginary_ahead, weight(row), 1.0),
    )
    real[row] = real_here
    imaginary[row - 1] = absorb(
      row - 1,
      driven(imaginary_back, real_two_back, real_back, real_here, weight(row - 1), -1.0),
    )

    (real_two_back, real_back) = (real_back, real_here)
    (imaginary_back, imaginary_here) = (imaginary_here, imaginary_ahead)
  }
}

// Adds to `value` the Hamiltonian of the wave's other part, which is `left`, `own` and `right`.
inline fn driven(value: Row, left: Row, own: Row, right: Row, weight: Row, sign: F64) -> Row {
  var out = [0.0; lanes]
  for k in 0..lanes {
    out[k] =
      (left[k] + right[k]).mul_add(-sign * coupling, own[k].mul_add(sign * weight[k], value[k]))
  }

  out
}

inline fn times(a: Row, b: Row) -> Row {
  var out = [0.0; lanes]
  for k in 0..lanes { out[k] = a[k] * b[k] }
  out
}

inline fn refresh_halo(edit rows: [Row], strip_size: Size) {
  for row in 0..halo {
    ends = rows[strip_size + row]
    starts = rows[halo + row]
    var before = [0.0; lanes], after = [0.0; lanes]
    for k in 0..lanes {
      before[k] = if k > 0 { ends[k - 1] } else { 0.0 }
    }

    for k in 0..lanes {
      after[k] = if k < lanes - 1 { starts[k + 1] } else { 0.0 }
    }

    rows[row] = before
    rows[halo + strip_size + row] = after
  }
}

fn Field.row_and_lane(self, at: Int) -> (Int, Int) { (halo + at % @strip_size, at / @strip_size) }

// The real and imaginary parts at the point before `at`, and at `at` itself.
pub data Link { real: [F64; 2], imaginary: [F64; 2] }

pub fn Field.link(self, at: Int) -> Link {
  (row, lane) = @row_and_lane(at)
  Link {
    real: [@real[row - 1][lane], @real[row][lane]],
    imaginary: [@imaginary[row - 1][lane], @imaginary[row][lane]],
  }
}

// The probability at a point outside the absorbers. In place of the imaginary part's square, it
// has the product of its values half a step before and after the real part's time.
pub fn Field.probability(self, at: Int) -> F64 {
  (row, lane) = @row_and_lane(at)
  real = @real[row][lane]
  later = @imaginary[row][lane]
  neighbors = @real[row - 1][lane] + @real[row + 1][lane]
  earlier = later + @weight[row][lane] * real - coupling * neighbors
  real * real + earlier * later
}

pub fn Field.scale(edit self, factor: F64) {
  for edit row in @real { row = times(row, [factor; lanes]) }
  for edit row in @imaginary { row = times(row, [factor; lanes]) }
}
