import ./bench { Outcome }
import ./grid { Grid }
import ./model
import ./samples { double_wall, landscape_of }
import ./theory
import ./units { Mass }

fn peak_indexes(values: [F64]) -> List<Int> { find_peaks(values).map(peak => Int(peak.index)) }

expect peak_indexes([0.1, 0.5, 0.2, 0.9, 0.3]) == [1, 3]
expect peak_indexes([0.1, 0.5, 0.5, 0.2]) == [1]
expect peak_indexes([0.1, 0.5, 0.499, 0.5, 0.2]) == [1]
expect peak_indexes([0.0, 1e-4, 0.0]) == [1]
expect peak_indexes([0.999, 1.0, 0.999]) == [1]

test "slopes, plateaus and ripples aren't peaks" {
  expect peak_indexes([]).is_empty()
  expect peak_indexes([0.9, 0.1, 0.9]).is_empty()
  expect peak_indexes([0.1, 0.5, 0.5, 0.9]).is_empty()
  expect peak_indexes([0.1, 0.502, 0.5, 0.9]).is_empty()
  expect peak_indexes([0.0, 1e-5, 0.0]).is_empty()
  expect peak_indexes([0.99999, 1.0, 0.99999]).is_empty()
}

test "a top that's nearly level stays within half a step" {
  before = (0.5).nextafter(0.0)
  [peak] = find_peaks([0.1, before, 0.5, each(before, 0.5), 0.1]) else panic("one peak")
  expect peak.index == 2 and 1.5 <= peak.position <= 2.5
}

test "the top of a Gaussian is found between its samples" {
  top = each(1.6, 2.0, 2.3)
  [peak] =
    find_peaks(List.filled_by(5, i => (-(F64(i) - top).powi(2)).exp())) else panic("one peak")
  expect peak.position.is_near(top, 1e-9)
}

test "a plan runs from one end to the other in order" (from: Quantity, to: Quantity, extra: u8) {
  if from >= to { return }
  energies = Plan { from, to, count: 3 + Int(extra) }.energies()
  expect energies[0] == from and (energies[energies.size - 1] / to).is_near(1.0, 1e-12)
  expect every i in 1..energies.size { energies[i - 1] <= energies[i] }
}

test "the usual count leaves no gaps" (from: Quantity, to: Quantity, spread: Spread) {
  if from >= to { return }
  count = usual_count(from, to, spread) else return
  expect not Plan { from, to, count }.has_gaps(spread)
}

type Hundredths = Int where 1 <= it <= 2000

// The nth level of a box that's L nm wide is 0.376 n² / L² eV above its floor.
test "a packet can't tell apart a box's levels, if they're within 1.5 spreads of each other" (
  floor: Hundredths,
  width: Hundredths,
  level: u8,
  spread: Spread,
) {
  (height, length, n) = (F64(floor) / 100.0, F64(width) / 100.0, F64(level) + 1.0)
  below = height + 0.376 * (n / length).powi(2)
  above = height + 0.376 * ((n + 1.0) / length).powi(2)
  packet = Packet { energy: (below + above) / 2.0, spread }
  line = landscape_of(
    "wall:{2.0 * above}eV:1e-3nm wall:{height}eV:{length}nm wall:{2.0 * above}eV:1e-3nm"
  )
  if above - below < 1.5 * packet.energy * spread / 100.0 { expect blurs_the_modes(line, packet) }
}

// This packet is 1.95 nm wide for an electron. Over the raised floor, its wave is half as fast.
test "barriers can echo from as many wavelengths on, whatever the mass" (mass: Mass) {
  (pieces, can_echo) = each(
    ("gap:6.1nm", false),
    ("gap:6.2nm", true),
    ("wall:0.75eV:3nm", false),
    ("wall:0.75eV:3.1nm", true),
  )
  line = samples.rescaled(landscape_of(pieces), mass)
  expect blurs_the_modes(line, Packet { energy: 1.0, spread: 10.0 }) == can_echo
}

fn measured_peaks(pieces: Str, plan: Plan) -> List<F64> {
  grids = plan.energies()
    .map(energy => Grid.new(landscape_of(pieces), Packet { energy, spread: 15.0 }, none))
  find_peaks(bench.run_all(grids, none).map(admitted))
    .map(peak => F64(plan.energy_at(peak.position)))
}

test "a double barrier's resonance is where transfer matrices put it" {
  set_time_limit(120s)
  exact = List
      .filled_by(200, i => 0.9 + F64(i) / 1000.0)
      .max_by(energy => model.packet_transmission(landscape_of(double_wall), energy, 15.0))
    else panic("not empty")
  [found] =
    measured_peaks(double_wall, Plan { from: 0.6, to: 1.8, count: 7 }) else panic("one peak")
  expect (found / exact).is_near(1.0, 0.02)
}

test "an empty line, a thin wall and an opaque wall have no resonance" {
  set_time_limit(120s)
  pieces = each("gap:1nm", "wall:1eV:0.1nm", "wall:2.5eV:3nm")
  expect measured_peaks(pieces, Plan { from: 1.0, to: 1.1, count: 9 }).is_empty()
}

// These reflect less and less as the energy rises. Each energy has its own grid, so a grid that
// misplaced a thin piece within its cell would put steps in that slope.
test "pieces that are thinner than the grid make no false resonance" {
  set_time_limit(120s)
  thin_walls = "wall:1.51eV:0.034nm gap:0.099nm wall:2.74eV:0.012nm"
  expect measured_peaks(thin_walls, Plan { from: 2.0, to: 2.2, count: 11 }).is_empty()
  expect measured_peaks("well:2.97eV:0.014nm wall:2.98eV:0.014nm", Plan {
    from: 2.0,
    to: 8.0,
    count: 11,
  }).is_empty()
}

// Runs that admit more and more, which can stand for whatever a grid might measure. The first three
// are finished, and the others have a wave that's still trapped.
fn sample_outcomes() -> List<Outcome> {
  packet = Packet { energy: 1.0, spread: 20.0 }
  passing = ["0.3", "0.2", "0.1"].map(width => ("wall:2eV:{width}nm", 150.0))
  trapping =
    ["0.6", "0.5", "0.4"].map(width => ("wall:2eV:{width}nm gap:0.3nm wall:2eV:1nm", 100.0))
  (passing + trapping).map(((pieces, time)) => {
    bench.run(samples.coarse_grid(pieces, packet), Quantity(time))
  })
}

// The rows that a sweep would call resonances, if its runs had these outcomes.
fn resonant_rows(line: Landscape, plan: Plan, outcomes: [Outcome]) -> List<Int> {
  trials = List.filled_by(plan.count, i => Trial {
    packet: Packet { energy: plan.energy_at(F64(i)), spread: 5.0 },
    outcome: outcomes[i],
  })

  found =
    find_peaks(trials.map(admitted)).map(peak => Resonance.new(trials, peak, trials[peak.index]))
  shown = theory.without_false_peaks(line, plan, 5.0, trials, found)
  shown.filter(it => not it.is_doubtful(line)).map(it => Int(it.index))
}

// Five rows are high or low in every way, with runs that are all finished or all trapped.
test "whatever the runs measure, there are no more resonances than the range really has" {
  set_time_limit(120s)
  outcomes = sample_outcomes()
  expect outcomes.map(it => it.is_finished) == [true, true, true, false, false, false]
  expect not outcomes.any(it => it.is_cut_short)

  ranges = [(0.8, 1.0, 0), (1.06, 1.2, 0), (1.1, 1.1001, 0), (0.9, 1.2, 1)]
  for (from, to, real) in ranges {
    plan = Plan { from: Quantity(from), to: Quantity(to), count: 5 }
    for first in [0, 3] {
      for shape in 0..32 {
        measured = List.filled_by(5, row => outcomes[first + (shape >> row & 1) * (1 + row / 3)])
        expect resonant_rows(landscape_of(double_wall), plan, measured).size <= real
      }
    }
  }
}

test "a real peak is kept, even if its top is between the last rows or far from any" {
  set_time_limit(120s)
  outcomes = sample_outcomes()
  for (from, to) in [(0.9, 1.2), (1.01, 2.0), (0.5, 1.04), (0.3, 2.5)] {
    plan = Plan { from: Quantity(from), to: Quantity(to), count: 3 }
    for low in [0, 3] {
      measured = [outcomes[low], outcomes[low + 1], outcomes[low]]
      expect resonant_rows(landscape_of(double_wall), plan, measured) == [1]
    }
  }

  // Of two peaks on one real top, it's the nearer that counts, though the other is higher.
  plan = Plan { from: 0.9, to: 1.5, count: 5 }
  expect resonant_rows(landscape_of(double_wall), plan, [0, 1, 0, 2, 0].map(i => outcomes[i]))
    == [1]

  // The resonance at 0.79 eV traps the wave, but transmits less than what passes over the wall.
  faint = landscape_of("wall:2eV:0.5nm gap:0.3nm wall:1eV:8nm")
  near = Plan { from: 0.7, to: 0.9, count: 3 }
  expect resonant_rows(faint, near, [3, 4, 3].map(i => outcomes[i])) == [1]
  expect resonant_rows(faint, near, [0, 1, 0].map(i => outcomes[i])).is_empty()
}
