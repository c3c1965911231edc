// Chooses the energies of a sweep, finds the peaks among its results and runs each of them again.
// src/sifting.stet then decides which of those are resonances.
import ./bench { Trial }
import ./grid { Grid }
import ./grid_picker { GridPicker }
import ./packet { Spread }
import ./split { Cores }
import ./tally
import ./units { Quantity }

pub type Count = Int where 3 <= it <= 1_000_000, "has to be from 3 to 1,000,000"

// Packets this many spreads apart overlap well, so a narrow resonance can't fall between them.
const usual_gap_in_spreads = 1.5
const min_usual_count = 11

// A packet's spread is a percentage of its energy, so the energies rise by a constant ratio.
pub data Plan { from: Quantity, to: Quantity, count: Count } where from < to

// With no `count`, this takes the usual one. That's only too large for a spread so narrow that its
// packets are too long for any grid, and the sweep is then refused for that.
pub fn Plan.new(picker: GridPicker, from: Quantity, to: Quantity, count: Count?) -> Plan {
  require from < to

  chosen = count else usual_count(from, to, picker.spread) else {
    refusal = picker.refusal_of_shortest_wave([from, to])
      else panic("a packet that fits on a grid has a spread that can be swept")
    fail refusal
  }

  Plan { from, to, count: chosen }
}

// The number of energies that leaves no gaps.
fn usual_count(from: Quantity, to: Quantity, spread: Spread) -> Count? {
  gaps = ((to / from).ln() / (usual_gap_in_spreads * spread / 100.0)).ceil()
  Count.of(max(try gaps.to_int(0, 1 << 32) + 1, min_usual_count))
}

// `position` may lie between two of the sweep's energies.
pub fn Plan.energy_at(self, position: F64) -> Quantity {
  energy = @from * (@to / @from).pow(position / F64(@count - 1))
  Quantity(energy.clamp(@from, @to))  // Rounding could carry the last one past the end.
}

pub fn Plan.energies(self) -> List<Quantity> { List.filled_by(@count, i => @energy_at(F64(i))) }

pub fn Plan.has_gaps(self, spread: Spread) -> Bool {
  (@to / @from).ln() / F64(@count - 1) > 2.0 * spread / 100.0
}

// A resonance lets the particle in. Behind thick walls, most of that is still trapped when the time
// is up, so this counts all that wasn't reflected.
pub fn admitted(trial: Trial) -> F64 {
  claim result == 1.0 - trial.outcome.tally.reflected and is_probability(result)

  1.0 - trial.outcome.tally.reflected
}

// Give or take a few times the tolerance.
pub fn is_probability(value: F64) -> Bool { -1e-8 <= value <= 1.00000001 }

// `position` estimates where the top is, within half a step of the sample at `index`.
pub data Peak { index: Size, position: F64 }

// Whether a sample is above the one before it, and falls to a valley on each side before it meets
// higher ground, by more than 0.002 points, 2% of the smaller outcome and `spare`. The first sample
// of a level top is its peak, and neither end of a sweep is one.
pub spec fn is_peak(values: [F64], index: Int, spare: F64) -> Bool {
  0 < index < values.size - 1 and any left in 0..index {
    any right in index + 1..values.size {
      (every at in left..index { values[at] < values[index] })
        and (every at in index..right + 1 { values[at] <= values[index] })
        and rises(max(values[left], values[right]), values[index], spare)
    }
  }
}

spec fn rises(valley: F64, top: F64, spare: F64) -> Bool {
  top - valley > 2e-5 + 0.02 * min(valley, 1.0 - valley) + spare
}

pub spec fn is_within_half_a_step(index: Int, position: F64) -> Bool {
  F64(index) + -0.5 <= position <= F64(index) + 0.5
}

pub fn find_peaks(values: [F64]) -> List<Peak> {
  require every value in values { is_probability(value) }
  claim every peak in result {
    0 < peak.index < values.size - 1
      and values[peak.index - 1] < values[peak.index]
      and values[peak.index] >= values[peak.index + 1]
  }

  // No ripple is listed, and no peak is missed, unless it's within rounding of being a ripple.
  claim every peak in result { is_peak(values, peak.index, 0.0) }
  claim every index in 0..values.size {
    if is_peak(values, index, 1e-12) {
      any peak in result { peak.index == index }
    }
  }

  claim every i in 1..result.size { result[i - 1].index < result[i].index }
  claim every peak in result { is_within_half_a_step(peak.index, peak.position) }

  var peaks = List<Peak>()
  for index in 1..values.size - 1 {
    if values[index - 1] < values[index]
        and values[index] >= values[index + 1]
        and stands_out(values, index) {
      offset = vertex(values[index - 1], values[index], values[index + 1])
      proof offset_is_kept(index, offset)
      peaks.push(Peak { index, position: F64(index) + offset })
    }
  }

  peaks
}

proof fn offset_is_kept(index: Int, offset: F64) {
  require 0 <= index <= 1 << 56, -0.5 <= offset <= 0.5
  claim is_within_half_a_step(index, F64(index) + offset)
}

// Compares a top with the higher of the two valleys that part it from higher ground.
fn stands_out(values: [F64], index: Size) -> Bool {
  proved require index < values.size, every value in values { is_probability(value) }
  claim if result { is_peak(values, index, 0.0) }
  claim if is_peak(values, index, 1e-12) { result }

  top = values[index]
  valley = max(left_valley(values, index), right_valley(values, index))
  proof {
    prove every higher: F64 {
      if valley <= higher <= 1.00000001 and rises(higher, top, 1e-12) { rises(valley, top, 0.0) }
    }

    prove not rises(top, top, 0.0)
  }

  top - valley > ripple(valley)
}

// The lowest value before `index`, and after the last one that's as high as it.
fn left_valley(values: [F64], index: Size) -> F64 {
  proved require index < values.size, every value in values { is_probability(value) }
  claim any left in 0..index + 1 {
    identical(result, values[left]) and every at in left..index { values[at] < values[index] }
  }

  claim every left in 0..index + 1 {
    if every at in left..index { values[at] < values[index] } { result <= values[left] }
  }

  var lowest = index
  for at in reverse 0..index {
    if values[at] >= values[index] { break }
    if values[at] < values[lowest] { lowest = at }
  }

  values[lowest]
}

// The lowest value after `index`, and before the first one that's higher than it.
fn right_valley(values: [F64], index: Size) -> F64 {
  proved require index < values.size, every value in values { is_probability(value) }
  claim any right in index..values.size {
    identical(result, values[right])
      and every at in index..right + 1 { values[at] <= values[index] }
  }

  claim every right in index..values.size {
    if every at in index..right + 1 { values[at] <= values[index] } { result <= values[right] }
  }

  var lowest = index
  for at in index + 1..values.size {
    if values[at] > values[index] { break }
    if values[at] < values[lowest] { lowest = at }
  }

  values[lowest]
}

// How much two runs can differ for no physical reason: each stops with up to the threshold still
// to leave, and each has its own grid, whose error goes with the smaller of the two outcomes.
// Beside a sharp resonance grids differ by more, so src/sifting.stet has the last word.
fn ripple(value: F64) -> F64 {
  2.0 * bench.finish_threshold + 0.02 * min(value, 1.0 - value)
}

// The top of the Gaussian through three samples, which is the shape a packet gives a narrow peak.
fn vertex(before: F64, top: F64, after: F64) -> F64 {
  claim -0.5 <= result <= 0.5

  (left, middle, right) = (logarithm(before), logarithm(top), logarithm(after))
  bend = 2.0 * middle - left - right
  offset = (right - left) / (2.0 * bend)

  // On a top that's nearly level, rounding could put it further than half a step away.
  if bend > 0.0 { offset.max_ignoring_nan(-0.5).min_ignoring_nan(0.5) } else { 0.0 }
}

// A probability that's lost in the noise may be zero, or just below it.
fn logarithm(probability: F64) -> F64 { max(probability, tally.tolerance).ln() }

// One of a sweep's peaks, which may yet prove false, and the run that would be reported for it.
pub type Candidate {
  pub readonly trial: Trial,
  sweep: ProofOnly<List<Trial>>,
  pub readonly index: Size,
}
  claim is_peak(@sweep.map(admitted), @index, 0.0)
  claim 0 < @index < @sweep.size - 1 and is_beside(@sweep, @index, @trial.packet.energy)
  claim admitted(@trial) >= admitted(@sweep[@index])

// Whether an energy is that of the sample at `index`, or between those of the two beside it.
pub spec fn is_beside(trials: [Trial], index: Int, energy: F64) -> Bool {
  0 < index < trials.size - 1
    and (energy == trials[index].packet.energy
      or trials[index - 1].packet.energy <= energy <= trials[index + 1].packet.energy)
}

// The energy at which a peak's top is estimated to be.
fn Plan.top_energy(self, trials: [Trial], peak: Peak) -> Quantity {
  require 0 < peak.index < trials.size - 1
  claim is_beside(trials, peak.index, result)

  // Only rounding could put it outside, in a sweep whose energies can hardly be told apart.
  energy = @energy_at(peak.position)
  if trials[peak.index - 1].packet.energy <= energy <= trials[peak.index + 1].packet.energy {
    energy
  } else {
    trials[peak.index].packet.energy
  }
}

// `top` is one more run, at the peak's `top_energy`. The better of the two runs is kept.
pub fn Candidate.new(trials: [Trial], peak: Peak, top: Trial) -> Candidate {
  proved require is_peak(trials.map(admitted), peak.index, 0.0)
  proved require is_beside(trials, peak.index, top.packet.energy)
  claim admitted(result.trial) >= admitted(top)

  sample = trials[peak.index]
  Candidate {
    trial: if admitted(sample) > admitted(top) { sample } else { top },
    sweep: proof_only(trials),
    index: peak.index,
  }
}

// Each peak among the `trials`, which were run on the `grids`, gets one more run at its estimated
// top. It's too late to refuse, so if no grid is fine enough there, the peak's row is run again.
pub fn Plan.rerun_peaks(
  self,
  picker: GridPicker,
  grids: [Grid],
  trials: [Trial],
  time_limit: Quantity?,
  cores: Cores,
) -> List<Candidate> {
  proved require trials.size == grids.size
  proved require every i, trial in trials { identical(trial.packet, grids[i].packet) }

  peaks = find_peaks(trials.map(admitted))
  top_grids = peaks.map(peak => {
    picker.refined_grid(@top_energy(trials, peak)) else grids[peak.index]
  })

  tops = bench.run_all(top_grids, time_limit, cores)
  List.filled_by(peaks.size, i => Candidate.new(trials, peaks[i], tops[i]))
}
