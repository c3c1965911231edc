import ./bench { Outcome }
import ./samples { double_wall, landscape_of }
import ./units { Mass, Quantity }

type FloorInHundredths = Int where 1 <= it <= 2000
type WidthInHundredths = Int where 1 <= it <= 2000

// The nth level of a box that's L nm wide is 0.376 n² / L² eV above its floor.
test "a packet can't tell apart a box's levels, if they're within 1.5 spreads of each other" (
  floor: FloorInHundredths,
  width: WidthInHundredths,
  level: u8,
  spread: Spread,
) {
  (height, length, n) = (F64(floor) / 100.0, F64(width) / 100.0, F64(level) + 1.0)
  below = height + 0.376 * (n / length).powi(2)
  above = height + 0.376 * ((n + 1.0) / length).powi(2)
  packet = Packet { energy: (below + above) / 2.0, spread }
  line = landscape_of(
    "wall:{2.0 * above}eV:1e-3nm wall:{height}eV:{length}nm wall:{2.0 * above}eV:1e-3nm"
  )
  if above - below < 1.5 * packet.energy * spread / 100.0 { expect blurs_the_modes(line, packet) }
}

// This packet is 1.95 nm wide for an electron. Over the raised floor, its wave is half as fast.
test "barriers can echo from as many wavelengths on, whatever the mass" (mass: Mass) {
  (pieces, can_echo) = each(
    ("gap:6.1nm", false),
    ("gap:6.2nm", true),
    ("wall:0.75eV:3nm", false),
    ("wall:0.75eV:3.1nm", true),
  )
  line = samples.rescaled(landscape_of(pieces), mass)
  expect blurs_the_modes(line, Packet { energy: 1.0, spread: 10.0 }) == can_echo
}

// Runs that admit more and more, which can stand for whatever a grid might measure. The first three
// are finished, and the others have a wave that's still trapped.
fn sample_outcomes() -> List<Outcome> {
  packet = Packet { energy: 1.0, spread: 20.0 }
  passing = ["0.3", "0.2", "0.1"].map(width => ("wall:2eV:{width}nm", 150.0))
  trapping =
    ["0.6", "0.5", "0.4"].map(width => ("wall:2eV:{width}nm gap:0.3nm wall:2eV:1nm", 100.0))
  (passing + trapping).map(((pieces, time)) => {
    bench.run(samples.coarse_grid(pieces, packet), Quantity(time))
  })
}

// The rows that a sweep would call resonances, if its runs had these outcomes.
fn resonant_rows(line: Landscape, plan: Plan, outcomes: [Outcome]) -> List<Int> {
  trials = List.filled_by(plan.count, i => Trial {
    packet: Packet { energy: plan.energy_at(F64(i)), spread: 5.0 },
    outcome: outcomes[i],
  })

  peaks = sweep.find_peaks(trials.map(sweep.admitted))
    .map(peak => Candidate.new(trials, peak, trials[peak.index]))
  shown = sift(line, plan, 5.0, trials, peaks)
  shown.filter(it => it.standing is :resonance).map(it => Int(it.peak.index))
}

// Five rows are high or low in every way, with runs that are all finished or all trapped.
test "whatever the runs measure, there are no more resonances than the range really has" {
  set_time_limit(120s)
  outcomes = sample_outcomes()
  expect outcomes.map(it => it.is_finished) == [true, true, true, false, false, false]
  expect not outcomes.any(it => it.is_cut_short)

  ranges = [(0.8, 1.0, 0), (1.06, 1.2, 0), (1.1, 1.1001, 0), (0.9, 1.2, 1)]
  for (from, to, real) in ranges {
    plan = Plan { from: Quantity(from), to: Quantity(to), count: 5 }
    for first in [0, 3] {
      for shape in 0..32 {
        measured = List.filled_by(5, row => outcomes[first + (shape >> row & 1) * (1 + row / 3)])
        expect resonant_rows(landscape_of(double_wall), plan, measured).size <= real
      }
    }
  }
}

test "a real peak is kept, even if its top is between the last rows or far from any" {
  set_time_limit(120s)
  outcomes = sample_outcomes()
  for (from, to) in [(0.9, 1.2), (1.01, 2.0), (0.5, 1.04), (0.3, 2.5)] {
    plan = Plan { from: Quantity(from), to: Quantity(to), count: 3 }
    for low in [0, 3] {
      measured = [outcomes[low], outcomes[low + 1], outcomes[low]]
      expect resonant_rows(landscape_of(double_wall), plan, measured) == [1]
    }
  }

  // Of two peaks on one real top, it's the nearer that counts, though the other is higher.
  plan = Plan { from: 0.9, to: 1.5, count: 5 }
  expect resonant_rows(landscape_of(double_wall), plan, [0, 1, 0, 2, 0].map(i => outcomes[i]))
    == [1]

  // The resonance at 0.79 eV traps the wave, but transmits less than what passes over the wall.
  faint = landscape_of("wall:2eV:0.5nm gap:0.3nm wall:1eV:8nm")
  near = Plan { from: 0.7, to: 0.9, count: 3 }
  expect resonant_rows(faint, near, [3, 4, 3].map(i => outcomes[i])) == [1]
  expect resonant_rows(faint, near, [0, 1, 0].map(i => outcomes[i])).is_empty()
}
