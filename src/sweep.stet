// Chooses the energies of a sweep, and finds the resonances among its results.
import ./bench { Trial }
import ./packet { Spread }
import ./tally
import ./units { Quantity }

pub type Count = Int where 3 <= it <= 1_000_000, "has to be from 3 to 1,000,000"

// Packets this many spreads apart overlap well, so a narrow resonance can't fall between them.
const usual_gap_in_spreads = 1.5
const min_usual_count = 11

// A packet's spread is a percentage of its energy, so the energies rise by a constant ratio.
pub data Plan { from: Quantity, to: Quantity, count: Count } where from < to

// The number of energies that leaves no gaps.
pub fn usual_count(from: Quantity, to: Quantity, spread: Spread) -> Count? {
  gaps = ((to / from).ln() / (usual_gap_in_spreads * spread / 100.0)).ceil()
  Count.of(max(try gaps.to_int(0, 1 << 32) + 1, min_usual_count))
}

// `position` may lie between two of the sweep's energies.
pub fn Plan.energy_at(self, position: F64) -> Quantity {
  energy = @from * (@to / @from).pow(position / F64(@count - 1))
  Quantity(energy.clamp(@from, @to))  // Rounding could carry the last one past the end.
}

pub fn Plan.energies(self) -> List<Quantity> { List.filled_by(@count, i => @energy_at(F64(i))) }

pub fn Plan.has_gaps(self, spread: Spread) -> Bool {
  (@to / @from).ln() / F64(@count - 1) > 2.0 * spread / 100.0
}

// A resonance lets the particle in. Behind thick walls, most of that is still trapped when the time
// is up, so this counts all that wasn't reflected.
pub fn admitted(trial: Trial) -> F64 { 1.0 - trial.outcome.tally.reflected }

// `position` estimates where the top is, within half a step of the sample at `index`.
pub data Peak { index: Size, position: F64 }

// A peak has to stand out on both sides, so neither end of a sweep is one.
pub fn find_peaks(values: [F64]) -> List<Peak> {
  claim every peak in result {
    0 < peak.index < values.size - 1
      and values[peak.index - 1] < values[peak.index]
      and values[peak.index] >= values[peak.index + 1]
  }

  var peaks = List<Peak>()
  for index in 1..values.size - 1 {
    if values[index - 1] < values[index]
        and values[index] >= values[index + 1]
        and stands_out(values, index) {
      offset = vertex(values[index - 1], values[index], values[index + 1])
      peaks.push(Peak { index, position: F64(index) + offset })
    }
  }

  peaks
}

// Compares a top with the higher of the two valleys that part it from higher ground.
fn stands_out(values: [F64], index: Size) -> Bool {
  top = values[index]
  var left_valley = top, right_valley = top
  for value in reverse values[..index] {
    if value >= top { break }
    left_valley = min(left_valley, value)
  }

  for value in values[index + 1..] {
    if value > top { break }
    right_valley = min(right_valley, value)
  }

  valley = max(left_valley, right_valley)
  top - valley > ripple(valley)
}

// How much two runs can differ for no physical reason: each stops with up to the threshold still
// to leave, and each has its own grid, whose error goes with the smaller of the two outcomes.
fn ripple(value: F64) -> F64 {
  2.0 * bench.finish_threshold + 0.02 * min(value, 1.0 - value)
}

// The top of the Gaussian through three samples, which is the shape a packet gives a narrow peak.
fn vertex(before: F64, top: F64, after: F64) -> F64 {
  (left, middle, right) = (logarithm(before), logarithm(top), logarithm(after))
  bend = 2.0 * middle - left - right
  if bend > 0.0 { (right - left) / (2.0 * bend) } else { 0.0 }
}

// A probability that's lost in the noise may be zero, or just below it.
fn logarithm(probability: F64) -> F64 { max(probability, tally.tolerance).ln() }
