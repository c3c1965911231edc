// Sifts a sweep's peaks into resonances, unconfirmed peaks, and false ones that aren't shown.
//
// A peak that the time limit could have made is unconfirmed. The others are checked against the
// exact answers. Each energy has its own grid, and on a slope the step from one grid's error to the
// next can look just like a peak.
import math { pi }
import ./average
import ./bench { Trial }
import ./landscape { Landscape }
import ./packet { Packet, Spread }
import ./sweep { Candidate, Plan }
import ./units

// An exact answer has to fall by this much of itself, or the fall could be rounding.
const noise = 1e-12

// A peak that's shown to the student.
pub data Finding { peak: Candidate, standing: Standing }

pub type Standing = resonance | unconfirmed(Doubt)

// How the time limit alone could have made a peak. One that's doubted on both counts is an echo.
pub type Doubt = echo | cut_short

pub fn sift(
  line: Landscape,
  plan: Plan,
  spread: Spread,
  trials: [Trial],
  peaks: [Candidate],
) -> List<Finding> {
  undoubted = peaks.filter(peak => doubt_about(line, peak.trial) is none).map(peak => peak.index)
  resonant = one_for_each_real_top(line, plan, spread, trials, undoubted)
  peaks.filter_map(peak => {
    if doubt_about(line, peak.trial) is some(doubt) {
      Finding { peak, standing: :unconfirmed(doubt) }
    } else if resonant.has(peak.index) {
      Finding { peak, standing: :resonance }
    } else {
      none
    }
  })
}

// A packet that's shorter than the barriers can bounce between two of them as a ball does. What's
// still inside when the time is up then rises and falls with the energy, with no resonance.
fn doubt_about(line: Landscape, trial: Trial) -> Doubt? {
  if not trial.outcome.is_finished and blurs_the_modes(line, trial.packet) { return :echo }
  if trial.outcome.is_cut_short { :cut_short } else { none }
}

// Beyond a length of π widths, the barriers' modes are too close for the packet to tell apart.
// A wall that the packet passes over counts for more, by as much as it slows the wave.
fn blurs_the_modes(line: Landscape, packet: Packet) -> Bool {
  lowest_mode = pi / line.length()
  length = line.pieces.sum(piece => {
    if piece.potential() > packet.energy_at(1.0) { return F64(piece.width) }

    kinetic_energy = max(packet.energy - piece.potential(), 0.0)
    inside = max(units.wave_number(kinetic_energy, line.mass), lowest_mode)
    piece.width * max(packet.wave_number(line.mass) / inside, 1.0)
  })

  length > pi * packet.width(line.mass)
}

// Of the peaks' `rows`, keeps the nearest one to each top that the exact answers have.
fn one_for_each_real_top(
  line: Landscape,
  plan: Plan,
  spread: Spread,
  trials: [Trial],
  rows: [Size],
) -> List<Size> {
  if rows.is_empty() { return [] }  // The exact answers can take as long as a run.

  positions = positions_in(plan, spread)
  energies = positions.map(position => plan.energy_at(position))
  passed = Curve { positions, heights: average.transmissions(line, energies, spread) }
  held = Curve { positions, heights: average.delays(line, energies, spread) }
  admitted = trials.map(sweep.admitted)

  climbs = rows.map(row => Climb {
    row,
    is_finished: trials[row].outcome.is_finished,
    passing: passed.top_from(row),
    holding: held.top_from(row),
  })

  real = climbs.filter(climb => climb.is_real(admitted))
  real.filter_map(climb => {
    real.filter(other => other.has_top_of(climb)).min_by(other => other.distance())?.row
  })
}

// The tops that are uphill from a peak's row: in what passes, and in how long the wave is held up.
data Climb { row: Size, is_finished: Bool, passing: F64?, holding: F64? }

// What's still trapped needn't ever be transmitted, but it has been held up.
fn Climb.is_real(self, admitted: [F64]) -> Bool {
  @reaches(@passing, admitted) or (not @is_finished and @reaches(@holding, admitted))
}

// A top that's past a row which admitted more isn't this peak's.
fn Climb.reaches(self, top: F64?, admitted: [F64]) -> Bool {
  position = top else return false
  first = min(position, F64(@row)).floor().to_int() else panic("it's in the sweep")
  last = max(position, F64(@row)).ceil().to_int() else panic("it's in the sweep")
  admitted[first..last + 1].all(other => other <= admitted[@row])
}

// Whether two peaks are one resonance. A finished run's peak is all in what passes, so that top
// decides. But two resonances that still trap their waves can share a top in what passes, or have
// none. So if either run is unfinished, the tops in how long the wave is held up have to match too.
fn Climb.has_top_of(self, other: Climb) -> Bool {
  @passing == other.passing and (@holding == other.holding or (@is_finished and other.is_finished))
}

fn Climb.distance(self) -> F64 {
  (F64(@row) - (@passing else @holding else panic("a real peak has a top"))).abs()
}

// The rows' positions, and enough between them that none are over a spread apart. One more just
// inside each end shows which way the slope goes there.
fn positions_in(plan: Plan, spread: Spread) -> List<F64> {
  last = F64(plan.count - 1)
  gap = (plan.to / plan.from).ln() / last / (spread / 100.0)
  per_row = gap.floor() + 1.0
  steps = (last * per_row).to_int() else panic("a packet that fits on a grid has a wide spread")
  inside = 0.001 / per_row
  var positions: List<F64> = [0.0, inside]
  for step in 1..steps { positions.push(F64(step) / per_row) }
  positions.extend([last - inside, last])
  positions
}

// An exact answer, at positions that count a sweep's rows.
data Curve { positions: List<F64>, heights: List<F64> }

// The position of the top that's uphill from a row, unless the way up leaves the sweep.
fn Curve.top_from(self, row: Int) -> F64? {
  start = @positions.partition_point(position => position < F64(row))
  (left, right) = (try @uphill(start, -1), try @uphill(start, 1))
  top = @heights[left..right + 1].find_max_by(height => height) else panic("it has the start")
  @positions[left + top]
}

// The last place before the curve falls in that direction, unless it never does.
fn Curve.uphill(self, start: Int, step: Int) -> Int? {
  var at = start
  while try @heights.get(at + step) >= @heights[at] * (1.0 - noise) { at += step }
  at
}
