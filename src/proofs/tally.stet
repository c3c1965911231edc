// Why a fair share of the rounded probabilities is close to the probability itself.
part of tally

proof fn whole_is_about_one(tally: Tally, reflected: Int, transmitted: Int, remaining: Int) {
  require is_rounded(reflected, tally.reflected), is_rounded(transmitted, tally.transmitted)
  require is_rounded(remaining, tally.remaining)
  claim -5000 <= reflected + transmitted + remaining - 1_000_000_000_000 <= 5000

  prove tally.reflected <= 1.1, tally.transmitted <= 1.1, tally.remaining <= 1.1
}

proof fn fair_is_close(share: Percent, part: Size, whole: Int, probability: F64) {
  require 0 <= share <= 100, is_fair(share, part, whole)
  require -5000 <= whole - 1_000_000_000_000 <= 5000
  require -1e-9 <= probability <= 1.1, is_rounded(part, probability)
  claim is_close(share, probability)
}
