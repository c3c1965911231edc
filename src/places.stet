// Where a particle is at one moment: to the left of the barriers, to their right, or among them.
import ./percent { Percent, is_close }
import ./tally

pub type Places { pub readonly left: F64, pub readonly right: F64, pub readonly among: F64 }
  claim (@left + @right + @among - 1.0).abs() <= 1e-9
  claim @left >= -1e-9 and @right >= -1e-9 and @among >= -1e-9

// Returns none if probability was lost or made up.
pub fn Places.of(left: F64, right: F64, among: F64) -> Places? {
  claim if result is some(it) {
    identical((it.left, it.right, it.among), (left, right, among))
  }

  claim if (left + right + among - 1.0).abs() <= 1e-9
      and left >= 0.0
      and right >= 0.0
      and among >= 0.0 {
    result is not none
  }

  if tally.is_whole(left, right, among) { Places { left, right, among } } else { none }
}

pub data Percentages { left: Percent, right: Percent, among: Percent }

pub fn Places.percentages(self) -> Percentages {
  claim never panics
  claim result.left + result.right + result.among == 100
  claim is_close(result.left, @left), is_close(result.right, @right), is_close(result.among, @among)

  (left, right, among) = percent.round_together(@left, @right, @among)
  Percentages { left, right, among }
}
