// Three probabilities that account for the whole particle, and their percentages.

// How far the three may be from totaling one. Rounding errors stay far below this.
pub const tolerance = 1e-9

// The fields are private to write, so every Tally has passed the test in `Tally.of`.
pub type Tally {
  pub readonly reflected: F64,
  pub readonly transmitted: F64,
  pub readonly remaining: F64,
}
  claim (@reflected + @transmitted + @remaining - 1.0).abs() <= 1e-9
  claim @reflected >= -1e-9 and @transmitted >= -1e-9 and @remaining >= -1e-9

// Returns none if probability was lost or made up. Nothing is rescaled to hide that.
pub fn Tally.of(reflected: F64, transmitted: F64, remaining: F64) -> Tally? {
  is_whole = (reflected + transmitted + remaining).is_near(1.0, tolerance)
  if is_whole
      and reflected >= -tolerance
      and transmitted >= -tolerance
      and remaining >= -tolerance {
    Tally { reflected, transmitted, remaining }
  } else {
    none
  }
}

pub fn Tally.total(self) -> F64 { @reflected + @transmitted + @remaining }

pub type Percent = Decimal(3)

pub type Percentages {
  pub readonly reflected: Percent,
  pub readonly transmitted: Percent,
  pub readonly remaining: Percent,
}
  claim @reflected + @transmitted + @remaining == 100
  claim @reflected >= 0 and @transmitted >= 0 and @remaining >= 0

// Rounds the three together, since rounding each by itself could total 99.999 or 100.001.
pub fn Tally.percentages(self) -> Percentages {
  apportion(trillionths(@reflected), trillionths(@transmitted), trillionths(@remaining))
}

// Rounding errors can leave a probability just below zero, and that counts as nothing.
fn trillionths(probability: F64) -> Size {
  (max(probability, 0.0) * 1e12).round().to_int(0, 2_000_000_000_000)
    else panic("a Tally's probabilities are at most about one")
}

// Whether `share` is less than 0.001 away from `part` as a percentage of `whole`.
spec fn is_fair(share: Percent, part: Int, whole: Int) -> Bool {
  -whole < share.units * whole - 100_000 * part < whole
}

fn apportion(reflected: Size, transmitted: Size, remaining: Size) -> Percentages {
  claim is_fair(result.reflected, reflected, reflected + transmitted + remaining)
  claim is_fair(result.transmitted, transmitted, reflected + transmitted + remaining)
  claim is_fair(result.remaining, remaining, reflected + transmitted + remaining)

  hundred: Percent = 100
  shares = hundred.split_by_weights([reflected, transmitted, remaining])
    else panic("a Tally's probabilities aren't all zero")
  Percentages { reflected: shares[0], transmitted: shares[1], remaining: shares[2] }
}
