// Checks a sweep's peaks against the exact answers. Each energy has its own grid, and on a slope
// the step from one grid's error to the next can look just like a peak.
import ./average
import ./bench { Trial }
import ./landscape { Landscape }
import ./packet { Spread }
import ./sweep { Plan, Resonance }

// An exact answer has to fall by this much of itself, or the fall could be rounding.
const noise = 1e-12

// Leaves one resonance for each real top. A doubtful peak stays, since it's shown as unconfirmed.
pub fn without_false_peaks(
  line: Landscape,
  plan: Plan,
  spread: Spread,
  trials: [Trial],
  found: [Resonance],
) -> List<Resonance> {
  if found.all(peak => peak.is_doubtful(line)) { return copy found }

  positions = positions_in(plan, spread)
  energies = positions.map(position => plan.energy_at(position))
  passed = Curve { positions, heights: average.transmissions(line, energies, spread) }
  held = Curve { positions, heights: average.delays(line, energies, spread) }
  admitted = trials.map(sweep.admitted)

  climbs = found.filter(peak => not peak.is_doubtful(line)).map(peak => Climb {
    row: peak.index,
    is_finished: trials[peak.index].outcome.is_finished,
    passing: passed.top_from(peak.index),
    holding: held.top_from(peak.index),
  })

  real = climbs.filter(climb => climb.is_real(admitted))
  rows = real.filter_map(climb => {
    real.filter(other => other.has_top_of(climb)).min_by(other => other.distance())?.row
  })

  found.filter(peak => peak.is_doubtful(line) or rows.has(peak.index))
}

// The tops that are uphill from a peak's row: in what passes, and in how long the wave is held up.
data Climb { row: Size, is_finished: Bool, passing: F64?, holding: F64? }

// What's still trapped needn't ever be transmitted, but it has been held up.
fn Climb.is_real(self, admitted: [F64]) -> Bool {
  @reaches(@passing, admitted) or (not @is_finished and @reaches(@holding, admitted))
}

// A top that's past a row which admitted more isn't this peak's.
fn Climb.reaches(self, top: F64?, admitted: [F64]) -> Bool {
  position = top else return false
  first = min(position, F64(@row)).floor().to_int() else panic("it's in the sweep")
  last = max(position, F64(@row)).ceil().to_int() else panic("it's in the sweep")
  admitted[first..last + 1].all(other => other <= admitted[@row])
}

fn Climb.has_top_of(self, other: Climb) -> Bool {
  @passing == other.passing and (@holding == other.holding or (@is_finished and other.is_finished))
}

fn Climb.distance(self) -> F64 {
  (F64(@row) - (@passing else @holding else panic("a real peak has a top"))).abs()
}

// The rows' positions, and enough between them that none are over a spread apart. One more just
// inside each end shows which way the slope goes there.
fn positions_in(plan: Plan, spread: Spread) -> List<F64> {
  last = F64(plan.count - 1)
  gap = (plan.to / plan.from).ln() / last / (spread / 100.0)
  per_row = gap.floor() + 1.0
  steps = (last * per_row).to_int() else panic("a packet that fits on a grid has a wide spread")
  inside = 0.001 / per_row
  var positions: List<F64> = [0.0, inside]
  for step in 1..steps { positions.push(F64(step) / per_row) }
  positions.extend([last - inside, last])
  positions
}

// An exact answer, at positions that count a sweep's rows.
data Curve { positions: List<F64>, heights: List<F64> }

// The position of the top that's uphill from a row, unless the way up leaves the sweep.
fn Curve.top_from(self, row: Int) -> F64? {
  start = @positions.partition_point(position => position < F64(row))
  (left, right) = (try @uphill(start, -1), try @uphill(start, 1))
  top = @heights[left..right + 1].find_max_by(height => height) else panic("it has the start")
  @positions[left + top]
}

// The last place before the curve falls in that direction, unless it never does.
fn Curve.uphill(self, start: Int, step: Int) -> Int? {
  var at = start
  while try @heights.get(at + step) >= @heights[at] * (1.0 - noise) { at += step }
  at
}
