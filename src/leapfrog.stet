// The vector loop that advances the wave, where nearly all of the time is spent. Each lane of a
// list of rows holds a separate strip of the line.
//
// One pass over the rows takes several steps. A *stage* is half of a step: the even ones advance
// the real part, and the odd ones the imaginary part. Each stage follows a row behind the one
// before, and takes its inputs from registers, so the pass is limited by arithmetic and not by
// memory.
import ./scheme { Cone, agrees }

part proofs/leapfrog

// The time step, as the weight that it gives each neighbor. A step is stable while this times
// (4 + potential / hopping energy) is under 2, and twenty points to a wavelength keep that ratio
// under 0.25.
pub const coupling = 0.45

// Eight stages that work on four rows at a time just fit in AVX-512's registers.
pub const steps_per_pass = 4
pub const rows_at_once = 4

// Each stage reaches one point further to each side.
pub const halo = 2 * steps_per_pass

pub const lanes = 8
pub type Row = [F64; lanes]

// The wave at one point.
pub data Value {
  real: F64 = 0.0,
  imaginary: F64 = 0.0,  // half a step ahead of the real part
}

// What the line does to the wave at one point.
pub data Medium {
  weight: F64,    // the Hamiltonian's diagonal, times the time step over hbar
  survival: F64,  // the part of the amplitude that outlasts a step: 1 outside the absorbers
}

pub data Values { real: Row = [0.0; lanes], imaginary: Row = [0.0; lanes] }
pub data Media { weight: Row = [0.0; lanes], survival: Row = [0.0; lanes] }

pub fn Values.get(self, lane: Int) -> Value {
  Value { real: @real[lane], imaginary: @imaginary[lane] }
}

pub fn Values.set(edit self, lane: Int, value: Value) {
  @real[lane] = value.real
  @imaginary[lane] = value.imaginary
}

pub fn Media.set(edit self, lane: Int, medium: Medium) {
  @weight[lane] = medium.weight
  @survival[lane] = medium.survival
}

// For proofs, what one lane holds: the points from `first` on, `taken` steps into a cone.
pub spec data Strip { cone: Cone, taken: Int, first: Int } where taken >= 0

// Whether each lane that has a strip has the plain scheme's part, that many half steps later.
pub spec fn fits(strips: [Strip], stage: Int, row: Int, parts: Row) -> Bool {
  opaque
  every k in 0..min(strips.size, lanes) {
    strips[k].cone.fits(2 * strips[k].taken + stage, strips[k].first + row, parts[k])
  }
}

pub spec fn all_fit(strips: [Strip], steps: Int, rows: [Values], from: Int, to: Int) -> Bool {
  0 <= from and to <= rows.size and every row in from..to {
    fits(strips, 2 * steps, row, rows[row].real)
      and fits(strips, 2 * steps + 1, row, rows[row].imaginary)
  }
}

pub spec fn are_weights(strips: [Strip], row: Int, weights: Row) -> Bool {
  opaque
  every k in 0..min(strips.size, lanes) {
    agrees(weights[k], strips[k].cone.line.medium(strips[k].first + row).weight)
  }
}

pub spec fn is_absorbed(strips: [Strip], row: Int, before: Row, after: Row) -> Bool {
  opaque
  every k in 0..min(strips.size, lanes) {
    agrees(after[k], strips[k].cone.line.medium(strips[k].first + row).survival * before[k])
  }
}

// Advances all but `2 * steps` rows at each end, which has to leave a multiple of `rows_at_once`.
pub inline fn pass<steps>(
  edit rows: [Values],
  weight: fn(Int) -> Row,
  absorb: fn(Int, Row) -> Row,
  strips: ProofOnly<List<Strip>>,
) {
  require rows.size >= 4 * steps
  proved require rows.size % rows_at_once == 0, all_fit(strips, 0, rows, 0, rows.size)
  proved require every row in 0..rows.size { are_weights(strips, row, weight(row)) }
  proved require every row in 0..rows.size {
    every parts: Row { is_absorbed(strips, row, parts, absorb(row, parts)) }
  }

  // Each point is advanced just as the plain scheme would advance it.
  claim all_fit(strips, steps, rows, 2 * steps, rows.size - 2 * steps)

  // The last two rows that each stage has been given, of the part that drives it.
  var behind = [[0.0; lanes]; 2 * steps], ahead = [[0.0; lanes]; 2 * steps]
  spec var started = 0
  taper<steps>(rows[..4 * steps], weight, absorb, strips, (stage, _, driving, _) => {
    invariant started == stage
    invariant are_carried(strips, behind, ahead, 0, started, 4 * steps)

    behind[stage] = driving[4 * steps - stage - 2]
    ahead[stage] = driving[4 * steps - stage - 1]
    spec started += 1
  })

  var at: Size = 4 * steps
  while at + rows_at_once <= rows.size {
    invariant 4 * steps <= at <= rows.size and at % rows_at_once == 0
    invariant all_fit(strips, steps, rows, 2 * steps, at - 2 * steps)
    invariant all_fit(strips, 0, rows, at - 2 * steps, rows.size)
    invariant are_carried(strips, behind, ahead, 0, 2 * steps, at)

    var driven = [[0.0; lanes]; rows_at_once], driving = [[0.0; lanes]; rows_at_once]
    for i in 0..rows_at_once {
      driven[i] = rows[at + i - 1].real
      driving[i] = rows[at + i].imaginary
    }

    var real = [[0.0; lanes]; rows_at_once]
    for stage in 0..2 * steps {
      invariant are_carried(strips, behind, ahead, 0, stage, at + rows_at_once)
      invariant are_carried(strips, behind, ahead, stage, 2 * steps, at)
      invariant are_in_hand(strips, driven, driving, 0, rows_at_once, stage, at)
      invariant stage == 0
        or every i in 0..rows_at_once { fits(strips, stage, at + i - stage, real[i]) }

      for i in 0..rows_at_once {
        // The earlier stages have taken in all four rows, this one some, and the later ones none.
        invariant are_carried(strips, behind, ahead, 0, stage, at + rows_at_once)
        invariant are_carried(strips, behind, ahead, stage, stage + 1, at + i)
        invariant are_carried(strips, behind, ahead, stage + 1, 2 * steps, at)
        invariant are_in_hand(strips, driven, driving, 0, i, stage + 1, at)
        invariant are_in_hand(strips, driven, driving, i, rows_at_once, stage, at)
        invariant every j in 0..i { fits(strips, stage + 1, at + j - stage - 1, real[j]) }

        (left, own, right) = (behind[stage], ahead[stage], driving[i])
        row = at + i - stage - 1
        next = absorb(row, half_step(stage, driven[i], left, own, right, weight(row)))
        proof row_fits(strips, stage, row, driven[i], left, own, right, weight(row), next)
        driving[i] = next
        (driven[i], real[i]) = (left, own)
        (behind[stage], ahead[stage]) = (own, right)
      }
    }

    for i in 0..rows_at_once {
      // The rows that have been through every stage grow by one.
      invariant all_fit(strips, steps, rows, 2 * steps, at + i - 2 * steps)

      rows[at + i - 2 * steps] = Values { real: real[i], imaginary: driving[i] }
    }

    at += rows_at_once
  }
}

// Takes a few rows through every stage. Nothing beyond them is known, so each stage loses a row at
// both ends. `watch` sees a stage's number, the part that it advances, the part that drives it, and
// the first of those again once it has been advanced.
pub inline fn taper<steps>(
  rows: [Values],
  weight: fn(Int) -> Row,
  absorb: fn(Int, Row) -> Row,
  strips: ProofOnly<List<Strip>>,
  watch: fn(Int, [Row; 4 * steps], [Row; 4 * steps], [Row; 4 * steps]),
) {
  require rows.size == 4 * steps
  proved require all_fit(strips, 0, rows, 0, rows.size)
  proved require every row in 0..rows.size { are_weights(strips, row, weight(row)) }
  proved require every row in 0..rows.size {
    every parts: Row { is_absorbed(strips, row, parts, absorb(row, parts)) }
  }

  var driven = [[0.0; lanes]; 4 * steps], driving = [[0.0; lanes]; 4 * steps]
  for row in 0..4 * steps {
    driven[row] = rows[row].real
    driving[row] = rows[row].imaginary
  }

  for stage in 0..2 * steps {
    invariant every i in stage..4 * steps - stage {
      fits(strips, stage, i, driven[i]) and fits(strips, stage + 1, i, driving[i])
    }

    var advanced = driven
    for row in 1..4 * steps - 1 {
      invariant every i in stage + 1..min(row, 4 * steps - stage - 1) {
        fits(strips, stage + 2, i, advanced[i])
      }

      if stage < row < 4 * steps - stage - 1 {
        (left, own, right) = (driving[row - 1], driving[row], driving[row + 1])
        advanced[row] = absorb(row, half_step(stage, driven[row], left, own, right, weight(row)))
        proof row_fits(
          strips,
          stage,
          row,
          driven[row],
          left,
          own,
          right,
          weight(row),
          advanced[row],
        )
      }
    }

    watch(stage, driven, driving, advanced)
    driven = driving
    driving = advanced
  }
}

// Adds to `value` the Hamiltonian of the wave's other part, which is `left`, `own` and `right`.
inline fn half_step(stage: Int, value: Row, left: Row, own: Row, right: Row, weight: Row) -> Row {
  claim every k in 0..lanes {
    identical(result[k], scheme.driven(stage, value[k], left[k] + right[k], own[k], weight[k]))
  }

  var out = [0.0; lanes]
  for k in 0..lanes {
    neighbors = left[k] + right[k]
    out[k] = if stage % 2 == 0 {
      neighbors.mul_add(-coupling, own[k].mul_add(weight[k], value[k]))
    } else {
      neighbors.mul_add(coupling, own[k].mul_add(-weight[k], value[k]))
    }
  }

  out
}

pub inline fn times(a: Row, b: Row) -> Row {
  claim every k in 0..lanes { identical(result[k], a[k] * b[k]) }

  var out = [0.0; lanes]
  for k in 0..lanes { out[k] = a[k] * b[k] }
  out
}
