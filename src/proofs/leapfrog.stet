// What a pass has in its registers, and why each half step on a row keeps that true.
part of leapfrog

// Whether the stages `from..to` each have the two rows that they need to take in the row `at`.
spec fn are_carried(
  strips: [Strip],
  behind: [Row],
  ahead: [Row],
  from: Int,
  to: Int,
  at: Int,
) -> Bool {
  0 <= from and to <= behind.size and to <= ahead.size and every stage in from..to {
    fits(strips, stage + 1, at - stage - 2, behind[stage])
      and fits(strips, stage + 1, at - stage - 1, ahead[stage])
  }
}

// Whether the rows `from..to` of the four that were loaded at `at` are ready for that stage.
spec fn are_in_hand(
  strips: [Strip],
  driven: [Row],
  driving: [Row],
  from: Int,
  to: Int,
  stage: Int,
  at: Int,
) -> Bool {
  0 <= from and to <= driven.size and to <= driving.size and every i in from..to {
    fits(strips, stage, at + i - stage - 1, driven[i])
      and fits(strips, stage + 1, at + i - stage, driving[i])
  }
}

proof fn row_fits(
  strips: [Strip],
  stage: Int,
  row: Int,
  value: Row,
  left: Row,
  own: Row,
  right: Row,
  weight: Row,
  next: Row,
) {
  require 0 <= stage <= 1000, fits(strips, stage, row, value), fits(strips, stage + 1, row, own)
  require fits(strips, stage + 1, row - 1, left), fits(strips, stage + 1, row + 1, right)
  require are_weights(strips, row, weight)
  require is_absorbed(strips, row, half_step(stage, value, left, own, right, weight), next)
  claim fits(strips, stage + 2, row, next)

  prove every k in 0..min(strips.size, lanes) {
    strips[k].cone.fits(2 * strips[k].taken + stage + 2, strips[k].first + row, next[k])
  } by {
    Strip { cone, taken, first } = strips[k]
    scheme.half_step_fits(
      cone,
      2 * taken + stage,
      first + row,
      value[k],
      left[k],
      own[k],
      right[k],
      weight[k],
      next[k],
    )
  }
}
