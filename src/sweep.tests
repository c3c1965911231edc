import ./model
import ./packet { Packet }
import ./samples { double_wall, landscape_of }

fn peak_indexes(values: [F64]) -> List<Int> { find_peaks(values).map(peak => Int(peak.index)) }

expect peak_indexes([0.1, 0.5, 0.2, 0.9, 0.3]) == [1, 3]
expect peak_indexes([0.1, 0.5, 0.5, 0.2]) == [1]
expect peak_indexes([0.1, 0.5, 0.499, 0.5, 0.2]) == [1]
expect peak_indexes([0.0, 1e-4, 0.0]) == [1]
expect peak_indexes([0.999, 1.0, 0.999]) == [1]

test "slopes, plateaus and ripples aren't peaks" {
  expect peak_indexes([]).is_empty()
  expect peak_indexes([0.9, 0.1, 0.9]).is_empty()
  expect peak_indexes([0.1, 0.5, 0.5, 0.9]).is_empty()
  expect peak_indexes([0.1, 0.502, 0.5, 0.9]).is_empty()
  expect peak_indexes([0.0, 1e-5, 0.0]).is_empty()
  expect peak_indexes([0.99999, 1.0, 0.99999]).is_empty()
}

test "a top that's nearly level stays within half a step" {
  before = (0.5).nextafter(0.0)
  [peak] = find_peaks([0.1, before, 0.5, each(before, 0.5), 0.1]) else panic("one peak")
  expect peak.index == 2 and 1.5 <= peak.position <= 2.5
}

test "the top of a Gaussian is found between its samples" {
  top = each(1.6, 2.0, 2.3)
  [peak] =
    find_peaks(List.filled_by(5, i => (-(F64(i) - top).powi(2)).exp())) else panic("one peak")
  expect peak.position.is_near(top, 1e-9)
}

test "a plan runs from one end to the other in order" (from: Quantity, to: Quantity, extra: u8) {
  if from >= to { return }
  energies = Plan { from, to, count: 3 + Int(extra) }.energies()
  expect energies[0] == from and (energies[energies.size - 1] / to).is_near(1.0, 1e-12)
  expect every i in 1..energies.size { energies[i - 1] <= energies[i] }
}

test "the usual count leaves no gaps" (from: Quantity, to: Quantity, spread: Spread) {
  if from >= to { return }
  count = usual_count(from, to, spread) else return
  expect not Plan { from, to, count }.has_gaps(spread)
}

fn measured_peaks(pieces: Str, plan: Plan) -> List<F64> {
  grids = plan.energies()
    .map(energy => Grid.new(landscape_of(pieces), Packet { energy, spread: 15.0 }, none))
  find_peaks(bench.run_all(grids, none).map(admitted))
    .map(peak => F64(plan.energy_at(peak.position)))
}

test "a double barrier's resonance is where transfer matrices put it" {
  set_time_limit(120s)
  exact = List
      .filled_by(200, i => 0.9 + F64(i) / 1000.0)
      .max_by(energy => model.packet_transmission(landscape_of(double_wall), energy, 15.0))
    else panic("not empty")
  [found] =
    measured_peaks(double_wall, Plan { from: 0.6, to: 1.8, count: 7 }) else panic("one peak")
  expect (found / exact).is_near(1.0, 0.02)
}

test "an empty line, a thin wall and an opaque wall have no resonance" {
  set_time_limit(120s)
  pieces = each("gap:1nm", "wall:1eV:0.1nm", "wall:2.5eV:3nm")
  expect measured_peaks(pieces, Plan { from: 1.0, to: 1.1, count: 9 }).is_empty()
}

// These reflect less and less as the energy rises. Each energy has its own grid, so a grid that
// misplaced a thin piece within its cell would put steps in that slope.
test "pieces that are thinner than the grid make no false resonance" {
  set_time_limit(120s)
  thin_walls = "wall:1.51eV:0.034nm gap:0.099nm wall:2.74eV:0.012nm"
  expect measured_peaks(thin_walls, Plan { from: 2.0, to: 2.2, count: 11 }).is_empty()
  expect measured_peaks("well:2.97eV:0.014nm wall:2.98eV:0.014nm", Plan {
    from: 2.0,
    to: 8.0,
    count: 11,
  }).is_empty()
}
