// The vector loop that advances the wave, where nearly all of the time is spent. Each lane of a
// list of rows holds a separate strip of the line.
//
// One pass over the rows takes several steps. A *stage* is half of a step: the even ones advance
// the real part, and the odd ones the imaginary part. Each stage follows a row behind the one
// before, and takes its inputs from registers, so the pass is limited by arithmetic and not by
// memory.

// The time step, as the weight that it gives each neighbor. A step is stable while this times
// (4 + potential / hopping energy) is under 2, and twenty points to a wavelength keep that ratio
// under 0.25.
pub const coupling = 0.45

// Eight stages that work on four rows at a time just fit in AVX-512's registers.
pub const steps_per_pass = 4
pub const rows_at_once = 4

// Each stage reaches one point further to each side.
pub const halo = 2 * steps_per_pass

pub const lanes = 8
pub type Row = [F64; lanes]

// The wave at one point.
pub data Value {
  real: F64 = 0.0,
  imaginary: F64 = 0.0,  // half a step ahead of the real part
}

// What the line does to the wave at one point.
pub data Medium {
  weight: F64,    // the Hamiltonian's diagonal, times the time step over hbar
  survival: F64,  // the part of the amplitude that outlasts a step: 1 outside the absorbers
}

pub data Values { real: Row = [0.0; lanes], imaginary: Row = [0.0; lanes] }
pub data Media { weight: Row = [0.0; lanes], survival: Row = [0.0; lanes] }

pub fn Values.get(self, lane: Int) -> Value {
  Value { real: @real[lane], imaginary: @imaginary[lane] }
}

pub fn Values.set(edit self, lane: Int, value: Value) {
  @real[lane] = value.real
  @imaginary[lane] = value.imaginary
}

pub fn Media.set(edit self, lane: Int, medium: Medium) {
  @weight[lane] = medium.weight
  @survival[lane] = medium.survival
}

// Advances all but `2 * steps` rows at each end, which has to leave a multiple of `rows_at_once`.
pub inline fn pass<steps>(
  edit rows: [Values],
  weight: fn(Int) -> Row,
  absorb: fn(Int, Row) -> Row,
) {
  require rows.size >= 4 * steps

  // The last two rows that each stage has been given, of the part that drives it.
  var behind = [[0.0; lanes]; 2 * steps], ahead = [[0.0; lanes]; 2 * steps]
  taper<steps>(rows[..4 * steps], weight, absorb, (stage, _, driving, _) => {
    behind[stage] = driving[4 * steps - stage - 2]
    ahead[stage] = driving[4 * steps - stage - 1]
  })

  var at: Size = 4 * steps
  while at + rows_at_once <= rows.size {
    var driven = [[0.0; lanes]; rows_at_once], driving = [[0.0; lanes]; rows_at_once]
    for i in 0..rows_at_once {
      driven[i] = rows[at + i - 1].real
      driving[i] = rows[at + i].imaginary
    }

    var real = [[0.0; lanes]; rows_at_once]
    for stage in 0..2 * steps {
      for i in 0..rows_at_once {
        (left, own, right) = (behind[stage], ahead[stage], driving[i])
        row = at + i - stage - 1
        driving[i] = absorb(row, half_step(stage, driven[i], left, own, right, weight(row)))
        (driven[i], real[i]) = (left, own)
        (behind[stage], ahead[stage]) = (own, right)
      }
    }

    for i in 0..rows_at_once {
      rows[at + i - 2 * steps] = Values { real: real[i], imaginary: driving[i] }
    }

    at += rows_at_once
  }
}

// Takes a few rows through every stage. Nothing beyond them is known, so each stage loses a row at
// both ends. `watch` sees a stage's number, the part that it advances, the part that drives it, and
// the first of those again once it has been advanced.
pub inline fn taper<steps>(
  rows: [Values],
  weight: fn(Int) -> Row,
  absorb: fn(Int, Row) -> Row,
  watch: fn(Int, [Row; 4 * steps], [Row; 4 * steps], [Row; 4 * steps]),
) {
  require rows.size == 4 * steps

  var driven = [[0.0; lanes]; 4 * steps], driving = [[0.0; lanes]; 4 * steps]
  for row in 0..4 * steps {
    driven[row] = rows[row].real
    driving[row] = rows[row].imaginary
  }

  for stage in 0..2 * steps {
    var advanced = driven
    for row in 1..4 * steps - 1 {
      if stage < row < 4 * steps - stage - 1 {
        (left, own, right) = (driving[row - 1], driving[row], driving[row + 1])
        advanced[row] = absorb(row, half_step(stage, driven[row], left, own, right, weight(row)))
      }
    }

    watch(stage, driven, driving, advanced)
    driven = driving
    driving = advanced
  }
}

// Adds to `value` the Hamiltonian of the wave's other part, which is `left`, `own` and `right`.
inline fn half_step(stage: Int, value: Row, left: Row, own: Row, right: Row, weight: Row) -> Row {
  var out = [0.0; lanes]
  for k in 0..lanes {
    neighbors = left[k] + right[k]
    out[k] = if stage % 2 == 0 {
      neighbors.mul_add(-coupling, own[k].mul_add(weight[k], value[k]))
    } else {
      neighbors.mul_add(coupling, own[k].mul_add(-weight[k], value[k]))
    }
  }

  out
}

pub inline fn times(a: Row, b: Row) -> Row {
  var out = [0.0; lanes]
  for k in 0..lanes { out[k] = a[k] * b[k] }
  out
}
