import ./average
import ./bench
import ./plain
import ./samples { EnergyInTenths, Sharp, StudentLine, landscape_of }
import ./packet { Spread }
import ./units { Quantity }

type PointsPerWavelength = Int where 20 <= it <= 60

fn grid_with(points: PointsPerWavelength, usual: Grid) -> Grid {
  Grid.new(
    usual.landscape,
    usual.packet,
    Quantity(usual.shortest_wavelength / (F64(points) + 0.01)),
  )
}

test "runs beside sharp resonances were off by what's foreseen" {
  (pieces, energy, spread, spacing, measured) = each(
    ("wall:4.5eV:0.25nm well:5eV:0.4nm wall:4.5eV:0.25nm", 0.1083, 1.0, 0.027, 0.87866 - 0.39491),
    ("wall:3.2eV:0.38nm well:2.1eV:0.23nm wall:3.2eV:0.38nm", 0.0884, 1.0, 0.017, 0.3894 - 0.46938),
    (
      "wall:3.7eV:0.27nm well:7.3eV:0.54nm wall:3.7eV:0.27nm",
      0.0489,
      5.0,
      0.011,
      0.49335 - 0.53389,
    ),
  )
  packet = Packet { energy: Quantity(energy), spread: Spread(spread) }
  expect error(Grid.new(landscape_of(pieces), packet, Quantity(spacing))).is_near(measured, 0.002)
}

test "a whole run is off by what's foreseen" {
  set_time_limit(120s)
  pieces = "wall:3eV:0.2nm well:3eV:0.49nm wall:3eV:0.2nm"
  grid = samples.coarse_grid(pieces, Packet { energy: 0.4, spread: 20.0 })
  outcome = bench.run(grid, none)
  off = outcome.tally.transmitted - average.transmissions(grid.landscape, [0.4], 20.0)[0]
  expect outcome.is_finished and off.abs() > 0.005 and error(grid).is_near(off, 0.001)
}

test "beside any sharp resonance, the error is that of a plain steady wave" (
  sharp: Sharp,
  mass: Mass,
  points: PointsPerWavelength,
) {
  grid = grid_with(points, Grid.new(sharp.line(mass), sharp.packet(), none))
  expect error(grid).is_near(plain.steady_error(grid), 0.003)
}

// A long search of the test above finds this, just outside its tolerance.
test "the worst forecast that's known is within the point that the grid picker leaves for it" {
  sharp = samples.hard_to_foresee
  grid = grid_with(20, Grid.new(sharp.line(units.electron), sharp.packet(), none))
  expect error(grid).is_near(plain.steady_error(grid), 0.01)
}

type SpreadInPercent = Int where 1 <= it <= 20

fn expect_exact(grid: Grid) {
  Packet { energy, spread } = grid.packet
  exact = average.transmissions(grid.landscape, [energy], spread)[0]
  expect Course.exact(grid).transmission().is_near(exact, 0.003)
}

test "with no spacing, any line transmits what its exact average says" (
  drawn: StudentLine,
  energy: EnergyInTenths,
  spread: SpreadInPercent,
) {
  packet = Packet { energy: Quantity(F64(energy) / 10.0), spread: Spread(F64(spread)) }
  expect_exact(Grid.new(drawn.line(), packet, none))
}

// All that passes the first is in dozens of narrow peaks.
test "so do many narrow resonances, walls that no float can see through, and a crystal" {
  set_time_limit(120s)
  pieces = each(
    "wall:2eV:0.4nm gap:60nm wall:2eV:0.4nm",
    "wall:9eV:100nm gap:1nm wall:9eV:100nm",
    "wall:1eV:30nm",
    "wall:2eV:0.3nm gap:1nm ".repeat(8),
  )
  grid = Grid.new(landscape_of(pieces), Packet { energy: 1.0, spread: 20.0 }, none)
  expect_exact(grid)
  expect error(grid).abs() < 0.01
}
