// Where a particle has gone: back through the left detector, on through the right one, or neither.
import ./percent { Percent, is_close }

// How far the three may be from totaling one. Rounding errors stay far below this.
pub const tolerance = 1e-9

// Whether three probabilities account for the whole particle.
pub fn is_whole(first: F64, second: F64, third: F64) -> Bool {
  (first + second + third).is_near(1.0, tolerance)
    and first >= -tolerance
    and second >= -tolerance
    and third >= -tolerance
}

// The fields are private to write, so every Tally has passed the test in `Tally.of`.
pub type Tally {
  pub readonly reflected: F64,
  pub readonly transmitted: F64,
  pub readonly remaining: F64,
}
  claim (@reflected + @transmitted + @remaining - 1.0).abs() <= 1e-9
  claim @reflected >= -1e-9 and @transmitted >= -1e-9 and @remaining >= -1e-9

// Returns none if probability was lost or made up. Nothing is rescaled to hide that.
pub fn Tally.of(reflected: F64, transmitted: F64, remaining: F64) -> Tally? {
  claim if result is some(it) {
    identical((it.reflected, it.transmitted, it.remaining), (reflected, transmitted, remaining))
  }

  claim if (reflected + transmitted + remaining - 1.0).abs() <= 1e-9
      and reflected >= 0.0
      and transmitted >= 0.0
      and remaining >= 0.0 {
    result is not none
  }

  if is_whole(reflected, transmitted, remaining) {
    Tally { reflected, transmitted, remaining }
  } else {
    none
  }
}

pub fn Tally.total(self) -> F64 { @reflected + @transmitted + @remaining }

pub type Percentages {
  pub readonly reflected: Percent,
  pub readonly transmitted: Percent,
  pub readonly remaining: Percent,
}
  claim @reflected + @transmitted + @remaining == 100
  claim @reflected >= 0 and @transmitted >= 0 and @remaining >= 0

pub fn Tally.percentages(self) -> Percentages {
  claim never panics
  claim is_close(result.reflected, @reflected)
  claim is_close(result.transmitted, @transmitted)
  claim is_close(result.remaining, @remaining)

  (reflected, transmitted, remaining) = percent.round_together(@reflected, @transmitted, @remaining)
  Percentages { reflected, transmitted, remaining }
}

// Whether these texts total exactly 100%, and each is close to its own probability.
pub spec fn Tally.is_shown_as(self, reflected: Str, transmitted: Str, remaining: Str) -> Bool {
  percent.read(reflected) is some(back)
    and percent.read(transmitted) is some(through)
    and percent.read(remaining) is some(left)
    and back + through + left == 100
    and is_close(back, @reflected)
    and is_close(through, @transmitted)
    and is_close(left, @remaining)
}
