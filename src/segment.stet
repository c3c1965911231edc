// A stretch of the line, and the vector loop that advances it, where nearly all of the time is
// spent.
//
// The stretch is cut into eight strips, which lie side by side in the lanes of a list of rows. So a
// point's neighbors are in its own lane of the rows before and after it, and need no shuffles.
//
//   row:      halo     |  strip   |   halo
//   lane 0:   x  y  z  |  a b c d |  e f g
//   lane 1:   b  c  d  |  e f g h |  i j k     The halo repeats the ends of the adjoining strips.
//
// One pass over the rows takes several steps. A *stage* is half of a step: the even ones advance
// the real part, and the odd ones the imaginary part. Each stage follows a row behind the one
// before, and takes its inputs from registers, so the pass is limited by arithmetic and not by
// memory.

// The time step, as the weight that it gives each neighbor. A step is stable while this times
// (4 + potential / hopping energy) is under 2, and twenty points to a wavelength keep that ratio
// under 0.25.
pub const coupling = 0.45

// Eight stages that work on four rows at a time just fit in AVX-512's registers.
pub const steps_per_pass = 4
const rows_at_once = 4

// Each stage reaches one point further to each side.
pub const halo = 2 * steps_per_pass

const lanes = 8
type Row = [F64; lanes]

// A segment's size is a multiple of this, and its strips are long enough to fill a halo.
pub const granule = lanes * rows_at_once
pub const min_size = lanes * halo

// The wave at one point.
pub data Value {
  real: F64,
  imaginary: F64,  // half a step ahead of the real part
}

// What the line does to the wave at one point.
pub data Medium {
  weight: F64,    // the Hamiltonian's diagonal, times the time step over hbar
  survival: F64,  // the part of the amplitude that outlasts a step: 1 outside the absorbers
}

data Values { real: Row = [0.0; lanes], imaginary: Row = [0.0; lanes] }
data Media { weight: Row = [0.0; lanes], survival: Row = [0.0; lanes] }

// Most of a long line is level: it has one weight, and absorbs nothing. There a step takes a
// quarter less arithmetic, and half the memory.
type Ground = level(weight: F64) | varied(List<Media>)

pub type Segment { pub readonly from: Int, strip_size: Size, rows: List<Values>, ground: Ground }

// The line has to be level for a halo beyond each end too.
pub fn Segment.level(from: Int, to: Int, weight: F64) -> Segment {
  Segment.empty(from, to, :level(weight))
}

pub fn Segment.varied(from: Int, to: Int, medium: fn(Int) -> Medium) -> Segment {
  strip_size = (to - from) / lanes
  var media = List.filled(strip_size + 2 * halo, Media {})
  for row in 0..media.size {
    for lane in 0..lanes {
      Medium { weight, survival } = medium(from + lane * strip_size + row - halo)
      media[row].weight[lane] = weight
      media[row].survival[lane] = survival
    }
  }

  Segment.empty(from, to, :varied(media))
}

fn Segment.empty(from: Int, to: Int, take ground: Ground) -> Segment {
  require to - from >= min_size, (to - from) % granule == 0

  strip_size = (to - from) / lanes
  Segment { from, strip_size, rows: List.filled(strip_size + 2 * halo, Values {}), ground }
}

pub fn Segment.to(self) -> Int { @from + lanes * @strip_size }

// Takes that many steps in one pass, and leaves the halo to be refreshed.
pub simd fn Segment.advance<steps>(edit self) {
  first = halo - 2 * steps
  end = @rows.size - first
  match @ground {
    :level(weight) => pass<steps>(edit @rows[first..end], _ => [weight; lanes], (_, row) => row)
    :varied(all_media) => {
      media = all_media[first..end]
      pass<steps>(
        edit @rows[first..end],
        at => media[at].weight,
        (at, row) => times(media[at].survival, row),
      )
    }
  }
}

// Advances all but `2 * steps` rows at each end.
inline fn pass<steps>(edit rows: [Values], weight: fn(Int) -> Row, absorb: fn(Int, Row) -> Row) {
  require rows.size >= 4 * steps

  // The last two rows that each stage has been given, of the part that drives it.
  var behind = [[0.0; lanes]; 2 * steps], ahead = [[0.0; lanes]; 2 * steps]
  taper<steps>(rows[..4 * steps], weight, absorb, (stage, _, driving, _) => {
    behind[stage] = driving[4 * steps - stage - 2]
    ahead[stage] = driving[4 * steps - stage - 1]
  })

  var at: Size = 4 * steps
  while at + rows_at_once <= rows.size {
    var driven = [[0.0; lanes]; rows_at_once], driving = [[0.0; lanes]; rows_at_once]
    for i in 0..rows_at_once {
      driven[i] = rows[at + i - 1].real
      driving[i] = rows[at + i].imaginary
    }

    var real = [[0.0; lanes]; rows_at_once]
    for stage in 0..2 * steps {
      for i in 0..rows_at_once {
        (left, own, right) = (behind[stage], ahead[stage], driving[i])
        row = at + i - stage - 1
        driving[i] = absorb(row, half_step(stage, driven[i], left, own, right, weight(row)))
        (driven[i], real[i]) = (left, own)
        (behind[stage], ahead[stage]) = (own, right)
      }
    }

    for i in 0..rows_at_once {
      rows[at + i - 2 * steps] = Values { real: real[i], imaginary: driving[i] }
    }

    at += rows_at_once
  }
}

// Takes a few rows through every stage. Nothing beyond them is known, so each stage loses a row at
// both ends. `watch` sees a stage's number, the part that it advances, the part that drives it, and
// the first of those again once it has been advanced.
inline fn taper<steps>(
  rows: [Values],
  weight: fn(Int) -> Row,
  absorb: fn(Int, Row) -> Row,
  watch: fn(Int, [Row; 4 * steps], [Row; 4 * steps], [Row; 4 * steps]),
) {
  require rows.size == 4 * steps

  var driven = [[0.0; lanes]; 4 * steps], driving = [[0.0; lanes]; 4 * steps]
  for row in 0..4 * steps {
    driven[row] = rows[row].real
    driving[row] = rows[row].imaginary
  }

  for stage in 0..2 * steps {
    var advanced = driven
    for row in 1..4 * steps - 1 {
      if stage < row < 4 * steps - stage - 1 {
        (left, own, right) = (driving[row - 1], driving[row], driving[row + 1])
        advanced[row] = absorb(row, half_step(stage, driven[row], left, own, right, weight(row)))
      }
    }

    watch(stage, driven, driving, advanced)
    driven = driving
    driving = advanced
  }
}

// Adds to `value` the Hamiltonian of the wave's other part, which is `left`, `own` and `right`.
inline fn half_step(stage: Int, value: Row, left: Row, own: Row, right: Row, weight: Row) -> Row {
  var out = [0.0; lanes]
  for k in 0..lanes {
    neighbors = left[k] + right[k]
    out[k] = if stage % 2 == 0 {
      neighbors.mul_add(-coupling, own[k].mul_add(weight[k], value[k]))
    } else {
      neighbors.mul_add(coupling, own[k].mul_add(-weight[k], value[k]))
    }
  }

  out
}

inline fn times(a: Row, b: Row) -> Row {
  var out = [0.0; lanes]
  for k in 0..lanes { out[k] = a[k] * b[k] }
  out
}

// What will flow to the right into the point `at`, in each of the next steps. A pass doesn't keep
// the steps in between, so this takes them for itself, on the few rows that can reach the point.
pub simd fn Segment.currents<steps>(self, at: Int) -> [F64; steps] {
  (middle, lane) = @row_and_lane(at)
  rows = @rows[middle - 2 * steps..middle + 2 * steps]
  all_lanes = match @ground {
    :level(weight) => middle_currents<steps>(rows, _ => [weight; lanes], (_, row) => row)
    :varied(all_media) => {
      media = all_media[middle - 2 * steps..middle + 2 * steps]
      middle_currents<steps>(rows, i => media[i].weight, (i, row) => times(media[i].survival, row))
    }
  }

  var currents = [0.0; steps]
  for step in 0..steps { currents[step] = all_lanes[step][lane] }
  currents
}

// A current pairs the imaginary part, which is timed in the middle of the step, with the real part
// at both of its ends.
inline fn middle_currents<steps>(
  rows: [Values],
  weight: fn(Int) -> Row,
  absorb: fn(Int, Row) -> Row,
) -> [Row; steps] {
  require rows.size == 4 * steps

  (left, right) = (2 * steps - 1, 2 * steps)
  var currents = [[0.0; lanes]; steps]
  taper<steps>(rows, weight, absorb, (stage, before, imaginary, after) => {
    if stage % 2 == 0 {
      for k in 0..lanes {
        left_real = before[left][k] + after[left][k]
        right_real = before[right][k] + after[right][k]
        currents[stage / 2][k] =
          coupling * (left_real * imaginary[right][k] - right_real * imaginary[left][k])
      }
    }
  })

  currents
}

// The halo beyond the first strip and the last is left at zero, for `join` to fill.
pub simd fn Segment.refresh_halo(edit self) {
  strip_size = @strip_size
  edit rows = @rows[..strip_size + 2 * halo]
  for row in 0..halo {
    ends = rows[strip_size + row]
    starts = rows[halo + row]
    rows[row] = Values { real: lane_before(ends.real), imaginary: lane_before(ends.imaginary) }
    rows[halo + strip_size + row] = Values {
      real: lane_after(starts.real),
      imaginary: lane_after(starts.imaginary),
    }
  }
}

inline fn lane_before(row: Row) -> Row {
  var out = [0.0; lanes]
  for k in 0..lanes {
    out[k] = if k > 0 { row[k - 1] } else { 0.0 }
  }

  out
}

inline fn lane_after(row: Row) -> Row {
  var out = [0.0; lanes]
  for k in 0..lanes {
    out[k] = if k < lanes - 1 { row[k + 1] } else { 0.0 }
  }

  out
}

// Gives each of two adjoining segments the other's end as its halo.
pub fn join(edit left: Segment, edit right: Segment) {
  edit last = left.rows[left.strip_size..left.strip_size + 2 * halo]
  edit first = right.rows[..2 * halo]
  for row in 0..halo {
    first[row].set(0, last[row].get(lanes - 1))
    last[halo + row].set(lanes - 1, first[halo + row].get(0))
  }
}

fn Values.get(self, lane: Int) -> Value { Value { real: @real[lane], imaginary: @imaginary[lane] } }

fn Values.set(edit self, lane: Int, value: Value) {
  @real[lane] = value.real
  @imaginary[lane] = value.imaginary
}

fn Segment.row_and_lane(self, at: Int) -> (Int, Int) {
  (halo + (at - @from) % @strip_size, (at - @from) / @strip_size)
}

// Visits the point, row and lane of all that a segment has of `from..to`, from left to right.
inline fn each_place(first: Int, strip_size: Size, from: Int, to: Int, visit: fn(Int, Int, Int)) {
  for lane in 0..lanes {
    start = first + lane * strip_size
    for at in max(from, start)..min(to, start + strip_size) { visit(at, halo + at - start, lane) }
  }
}

// This too leaves the halo to be refreshed.
pub fn Segment.write(edit self, from: Int, to: Int, value: fn(Int) -> Value) {
  edit rows = @rows[..]
  each_place(@from, @strip_size, from, to, (at, row, lane) => rows[row].set(lane, value(at)))
}

pub fn Segment.read(self, from: Int, to: Int, visit: fn(Value)) {
  each_place(@from, @strip_size, from, to, (_, row, lane) => visit(@rows[row].get(lane)))
}

// Adds the probability at points outside the absorbers. In place of the imaginary part's square, it
// has the product of its values half a step before and after the real part's time.
pub fn Segment.add_probability(self, from: Int, to: Int, edit total: F64) {
  each_place(@from, @strip_size, from, to, (_, row, lane) => {
    Value { real, imaginary: later } = @rows[row].get(lane)
    neighbors = @rows[row - 1].real[lane] + @rows[row + 1].real[lane]
    earlier = later + @weight(row, lane) * real - coupling * neighbors
    total += real * real + earlier * later
  })
}

fn Segment.weight(self, row: Int, lane: Int) -> F64 {
  match @ground {
    :level(weight) => weight
    :varied(media) => media[row].weight[lane]
  }
}

pub fn Segment.scale(edit self, factor: F64) {
  for edit row in @rows {
    row.real = times(row.real, [factor; lanes])
    row.imaginary = times(row.imaginary, [factor; lanes])
  }
}
