// Numbers with about 31 significant digits, each kept as the sum of two floats ("double-double").
// A resonance can be narrower than the step from one float to the next, and still carry a packet.

// `low` is what `high` had no room for.
pub type Precise { pub readonly high: F64, low: F64 }

pub fn Precise.new(value: F64) -> Precise { Precise { high: value, low: 0.0 } }

// Is accurate to 1e-31 of the larger of the two, which is all that their own digits are good for.
pub fn Precise.plus(self, other: Precise) -> Precise {
  sum = @high + other.high
  share = sum - @high
  lost = (@high - (sum - share)) + (other.high - share)
  carried(sum, lost + (@low + other.low))
}

pub fn Precise.minus(self, other: Precise) -> Precise {
  @plus(Precise { high: -other.high, low: -other.low })
}

pub fn Precise.times(self, other: Precise) -> Precise {
  product = @high * other.high
  lost = @high.mul_add(other.high, -product)
  carried(product, lost + @high.mul_add(other.low, @low * other.high))
}

pub fn Precise.over(self, other: Precise) -> Precise {
  quotient = @high / other.high
  carried(quotient, @minus(other.times(Precise(quotient))).high / other.high)
}

// Multiplies by a power of two, which loses nothing.
pub fn Precise.shifted(self, bits: Int) -> Precise {
  Precise { high: @high.ldexp(bits), low: @low.ldexp(bits) }
}

// The number that's this fraction of the way to `other`.
pub fn Precise.toward(self, other: Precise, fraction: F64) -> Precise {
  @plus(Precise(fraction * other.minus(self).high))
}

pub fn Precise.sort_key(self) -> (F64, F64) { (@high, @low) }

fn carried(large: F64, small: F64) -> Precise {
  high = large + small
  Precise { high, low: small - (high - large) }
}
