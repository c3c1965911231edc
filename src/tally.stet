// Three probabilities that account for the whole particle, and their percentages.

part proofs/tally

// How far the three may be from totaling one. Rounding errors stay far below this.
pub const tolerance = 1e-9

// The fields are private to write, so every Tally has passed the test in `Tally.of`.
pub type Tally {
  pub readonly reflected: F64,
  pub readonly transmitted: F64,
  pub readonly remaining: F64,
}
  claim (@reflected + @transmitted + @remaining - 1.0).abs() <= 1e-9
  claim @reflected >= -1e-9 and @transmitted >= -1e-9 and @remaining >= -1e-9

// Returns none if probability was lost or made up. Nothing is rescaled to hide that.
pub fn Tally.of(reflected: F64, transmitted: F64, remaining: F64) -> Tally? {
  claim if result is some(it) {
    identical((it.reflected, it.transmitted, it.remaining), (reflected, transmitted, remaining))
  }

  claim if (reflected + transmitted + remaining - 1.0).abs() <= 1e-9
      and reflected >= 0.0
      and transmitted >= 0.0
      and remaining >= 0.0 {
    result is not none
  }

  is_whole = (reflected + transmitted + remaining).is_near(1.0, tolerance)
  if is_whole
      and reflected >= -tolerance
      and transmitted >= -tolerance
      and remaining >= -tolerance {
    Tally { reflected, transmitted, remaining }
  } else {
    none
  }
}

pub fn Tally.total(self) -> F64 { @reflected + @transmitted + @remaining }

pub type Percent = Decimal(3)

pub type Percentages {
  pub readonly reflected: Percent,
  pub readonly transmitted: Percent,
  pub readonly remaining: Percent,
}
  claim @reflected + @transmitted + @remaining == 100
  claim @reflected >= 0 and @transmitted >= 0 and @remaining >= 0

// Whether `share` is within a last digit of `probability`. The extra thousandth of a digit allows
// for a total that's off by the tolerance.
pub spec fn is_close(share: Percent, probability: F64) -> Bool {
  0 <= share <= 100 and (F64(share.units) - 100_000.0 * probability).abs() < 1.001
}

// Rounds the three together, since rounding each by itself could total 99.999 or 100.001.
pub fn Tally.percentages(self) -> Percentages {
  claim never panics
  claim is_close(result.reflected, @reflected)
  claim is_close(result.transmitted, @transmitted)
  claim is_close(result.remaining, @remaining)

  reflected = trillionths(@reflected)
  transmitted = trillionths(@transmitted)
  remaining = trillionths(@remaining)
  shares = apportion(reflected, transmitted, remaining)
  proof {
    whole = reflected + transmitted + remaining
    whole_is_about_one(self, reflected, transmitted, remaining)
    fair_is_close(shares.reflected, reflected, whole, @reflected)
    fair_is_close(shares.transmitted, transmitted, whole, @transmitted)
    fair_is_close(shares.remaining, remaining, whole, @remaining)
  }

  shares
}

// Whether `part` is `probability` in trillionths, give or take the tolerance.
spec fn is_rounded(part: Int, probability: F64) -> Bool {
  0 <= part <= 2_000_000_000_000 and (F64(part) - 1e12 * probability).abs() <= 1001.0
}

// Rounding errors can leave a probability just below zero, and that counts as nothing.
fn trillionths(probability: F64) -> Size {
  proved require -1e-9 <= probability <= 1.1
  claim never panics
  claim is_rounded(result, probability)

  (max(probability, 0.0) * 1e12).round().to_int(0, 2_000_000_000_000)
    else panic("a Tally's probabilities are at most about one")
}

// Whether `share` is less than 0.001 away from `part` as a percentage of `whole`.
spec fn is_fair(share: Percent, part: Int, whole: Int) -> Bool {
  -whole < share.units * whole - 100_000 * part < whole
}

fn apportion(reflected: Size, transmitted: Size, remaining: Size) -> Percentages {
  claim is_fair(result.reflected, reflected, reflected + transmitted + remaining)
  claim is_fair(result.transmitted, transmitted, reflected + transmitted + remaining)
  claim is_fair(result.remaining, remaining, reflected + transmitted + remaining)

  hundred: Percent = 100
  shares = hundred.split_by_weights([reflected, transmitted, remaining])
    else panic("a Tally's probabilities aren't all zero")
  Percentages { reflected: shares[0], transmitted: shares[1], remaining: shares[2] }
}

// The number that a student reads in a text such as "16.957%".
pub fn read_percent(text: Str) -> Percent? { Percent.read(try text.strip_suffix("%")) }

// Whether these texts total exactly 100%, and each is close to its own probability.
pub spec fn Tally.is_shown_as(self, reflected: Str, transmitted: Str, remaining: Str) -> Bool {
  read_percent(reflected) is some(back)
    and read_percent(transmitted) is some(through)
    and read_percent(remaining) is some(left)
    and back + through + left == 100
    and is_close(back, @reflected)
    and is_close(through, @transmitted)
    and is_close(left, @remaining)
}
