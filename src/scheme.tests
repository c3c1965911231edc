// The one fact about floats that the proofs of the fast code take as given.
fn is_equal_or_nan(fast: F64, plain: F64) -> Bool { plain.is_nan() or fast == plain }

fn either_sign(x: F64) -> List<F64> {
  if x == 0.0 { [0.0, -0.0] } else { [x] }
}

test "a fused multiply-add passes on a NaN, and doesn't mind the sign of a zero" (any_float: F64) {
  numbers = [
    0.0,
    1.0,
    -0.45,
    5e-324,
    F64.max_value(),
    F64.infinity(),
    -F64.infinity(),
    F64.nan(),
    any_float,
  ]
  for x in numbers {
    for y in numbers {
      for z in numbers {
        plain = x.mul_add(y, z)
        if x.is_nan() or y.is_nan() or z.is_nan() { expect plain.is_nan() }
        expect either_sign(x).all(
          a => either_sign(y)
            .all(b => either_sign(z).all(c => is_equal_or_nan(a.mul_add(b, c), plain)))
        )
      }
    }
  }
}
