// Turns three probabilities that total one into percentages that total exactly 100.

part proofs/percent

pub type Percent = Decimal(3)

// Whether `share` is within a last digit of `probability`. The extra thousandth of a digit allows
// for a total that's off by the tolerance.
pub spec fn is_close(share: Percent, probability: F64) -> Bool {
  0 <= share <= 100 and (F64(share.units) - 100_000.0 * probability).abs() < 1.001
}

spec fn total_one(first: F64, second: F64, third: F64) -> Bool {
  (first + second + third - 1.0).abs() <= 1e-9
    and first >= -1e-9
    and second >= -1e-9
    and third >= -1e-9
}

// Rounding each by itself could total 99.999 or 100.001. A tie goes to the earlier one.
pub fn round_together(first: F64, second: F64, third: F64) -> (Percent, Percent, Percent) {
  proved require total_one(first, second, third)
  claim never panics
  claim result.0 + result.1 + result.2 == 100
  claim is_close(result.0, first), is_close(result.1, second), is_close(result.2, third)

  parts = (trillionths(first), trillionths(second), trillionths(third))
  shares = apportion(parts.0, parts.1, parts.2)
  proof {
    whole = parts.0 + parts.1 + parts.2
    whole_is_about_one(first, second, third, parts)

    // The same reason holds for each of the three.
    fair_is_close(shares.0, parts.0, whole, first)
    fair_is_close(shares.1, parts.1, whole, second)
    fair_is_close(shares.2, parts.2, whole, third)
  }

  shares
}

// Whether `part` is `probability` in trillionths, give or take the tolerance.
spec fn is_rounded(part: Int, probability: F64) -> Bool {
  0 <= part <= 2_000_000_000_000 and (F64(part) - 1e12 * probability).abs() <= 1001.0
}

// Rounding errors can leave a probability just below zero, and that counts as nothing.
fn trillionths(probability: F64) -> Size {
  proved require -1e-9 <= probability <= 1.1
  claim never panics
  claim is_rounded(result, probability)

  (max(probability, 0.0) * 1e12).round().to_int(0, 2_000_000_000_000)
    else panic("a probability is at most about one")
}

// Whether `share` is less than 0.001 away from `part` as a percentage of `whole`.
spec fn is_fair(share: Percent, part: Int, whole: Int) -> Bool {
  -whole < share.units * whole - 100_000 * part < whole
}

fn apportion(first: Size, second: Size, third: Size) -> (Percent, Percent, Percent) {
  claim result.0 + result.1 + result.2 == 100, result.0 >= 0, result.1 >= 0, result.2 >= 0
  claim is_fair(result.0, first, first + second + third)
  claim is_fair(result.1, second, first + second + third)
  claim is_fair(result.2, third, first + second + third)

  hundred: Percent = 100
  shares = hundred.split_by_weights([first, second, third])
    else panic("probabilities that total one aren't all zero")
  (shares[0], shares[1], shares[2])
}

// The number that a student reads in a text such as "16.957%".
pub fn read(text: Str) -> Percent? { Percent.read(try text.strip_suffix("%")) }
