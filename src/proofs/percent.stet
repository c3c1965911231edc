// Why a fair share of the rounded probabilities is close to the probability itself.
part of percent

proof fn whole_is_about_one(first: F64, second: F64, third: F64, parts: (Size, Size, Size)) {
  require total_one(first, second, third)
  require is_rounded(parts.0, first), is_rounded(parts.1, second), is_rounded(parts.2, third)
  claim -5000 <= parts.0 + parts.1 + parts.2 - 1_000_000_000_000 <= 5000
}

proof fn fair_is_close(share: Percent, part: Size, whole: Int, probability: F64) {
  require 0 <= share <= 100, is_fair(share, part, whole)
  require -5000 <= whole - 1_000_000_000_000 <= 5000
  require -1e-9 <= probability <= 1.1, is_rounded(part, probability)
  claim is_close(share, probability)
}
