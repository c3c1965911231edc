fn Precise.whole(self) -> i128 {
  i128(@high.ldexp(-40).trunc().to_int() else panic("it fits")) * (1 << 40)
    + i128((@high - @high.ldexp(-40).trunc().ldexp(40)).to_int() else panic("it fits"))
    + i128(@low.to_int() else panic("it fits"))
}

type Large = Int where -(1 << 50) <= it <= 1 << 50

test "sums and products of up to 100 bits are exact" (a: Large, b: Large, c: Large) {
  product = Precise(F64(a)).times(Precise(F64(b)))
  expect product.whole() == i128(a) * i128(b)
  expect product.plus(Precise(F64(c))).whole() == i128(a) * i128(b) + i128(c)
  expect product.minus(product.shifted(1)).whole() == -i128(a) * i128(b)
}

test "multiplying undoes dividing, to 30 digits" (a: Large, b: Large) {
  if b == 0 { return }
  dividend = Precise(F64(a)).over(Precise(3.0))
  divisor = Precise(F64(b)).over(Precise(7.0))
  error = dividend.over(divisor).times(divisor).minus(dividend)
  expect error.high.abs() <= 1e-30 * dividend.high.abs()
}

test "there are numbers between neighboring floats, in order" {
  (one, next) = (Precise(1.0), Precise((1.0).nextafter(2.0)))
  (near, far) = (one.toward(next, 1e-10), one.toward(next, 0.75))
  expect near.minus(one).high == 1e-10 * F64.epsilon()
  expect one.sort_key() < near.sort_key() < far.sort_key() < next.sort_key()
}
