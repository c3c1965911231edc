import ./packet { Packet }
import ./samples { EnergyInTenths }
import ./units { Quantity }

expect told_apart([0.25, 3.0, 123456.0, 1234567.0])
  == ["0.250000", "3.00000", "123456", "1.23457e+06"]

expect told_apart([1e-5, 1.0, 1.00000004]) == ["1.00000000e-05", "1.00000000", "1.00000004"]

// With seven digits, these two would read alike.
expect told_apart([1.0000049, 1.0000051]) == ["1.00000", "1.00001"]

type Thousandths = Int where 0 <= it <= 1000

test "a resonance's printed energy is within a tenth of a step of its run's" (
  from: Quantity,
  to: Quantity,
  extra: u8,
  along: Thousandths,
) {
  if from >= to { return }
  plan = Plan { from, to, count: 3 + Int(extra) }
  energy = plan.energy_at(F64(plan.count - 1) * F64(along) / 1000.0)
  outcome = bench.run(samples.coarse_grid("gap:1nm", Packet { energy: 1.0, spread: 20.0 }), 1e-9)
  line = peak_line(plan, Trial { packet: Packet { energy, spread: 5.0 }, outcome }, :resonance)

  printed = line.words().filter_map(word => word.to_float()).first() else panic("it has an energy")
  step = plan.energy_at(1.0) - from
  expect (printed - energy).abs() <= max(step / 10.0, 1e-11 * energy)
}

type WallWidth = Int where 1 <= it <= 6
type EnergyBelowTheTop = EnergyInTenths where 8 <= it <= 12
type TimeLimit = Int where 55 <= it <= 100

// Nearly all that passes these walls is the packet's fast edge, and it takes its time.
test "more time adds little to a transmission that's shown as final" (
  width: WallWidth,
  energy: EnergyBelowTheTop,
  time: TimeLimit,
) {
  set_time_limit(120s)
  packet = Packet { energy: Quantity(F64(energy) / 10.0), spread: 20.0 }
  grid = samples.coarse_grid("wall:2eV:{width}nm", packet)
  early = bench.run(grid, Quantity(F64(time)))
  is_final = not outcome(early).contains("longer --time")
    or discrepancy(early, 1e-6) is not ("not finished" | "not settled")

  if is_final {
    expect bench.run(grid, 200.0).tally.transmitted <= 1.01 * early.tally.transmitted + 1e-9
  }
}
