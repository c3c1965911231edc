import sim
import tasks
import ./model
import ./packet { Packet }
import ./plain
import ./samples { DrawnLine, Largest, coarse_grid, landscape_of, short_packet }
import ./units { Mass }

test "the measured transmission is within 1.5% of what quantum mechanics predicts" {
  line = landscape_of(
    each(
      "gap:1nm",
      "wall:1.5eV:0.2nm",
      "wall:1eV:0.5nm",
      "wall:0.6eV:0.7nm",
      "well:1eV:0.31nm",
      "wall:1.5eV:0.15nm gap:0.4nm wall:1.5eV:0.15nm",
      "well:0.5eV:0.3nm wall:1.2eV:0.3nm",
      "wall:2eV:0.005nm",
    )
  )
  outcome = run(Grid.new(line, short_packet, none), none)
  expect outcome.is_finished
  expect (outcome.tally.transmitted / model.packet_transmission(line, 1.0, 20.0)).is_near(
    1.0,
    0.015,
  )
}

test "a run isn't finished before its packet has arrived" {
  outcome = run(coarse_grid("wall:1eV:0.3nm", short_packet), 1.0)
  expect not outcome.is_finished
  expect outcome.trapped < 1e-5 and outcome.tally.remaining > 0.999
  expect 1.0 <= outcome.time < 1.02
}

test "a wave that's trapped between two walls leaves the run unfinished, until it's given time" {
  grid = coarse_grid("wall:2eV:0.4nm gap:0.3nm wall:2eV:0.4nm", short_packet)
  early = run(grid, 70.0)
  expect not early.is_finished
  expect early.trapped > 0.005 and early.trapped <= early.tally.remaining

  late = run(grid, 1000.0)
  expect late.is_finished and late.time < 1000.0 and late.trapped <= 1e-5

  // The walls are alike, so what was trapped leaks out about equally on each side.
  leaked = late.tally.transmitted - early.tally.transmitted
  expect (leaked / early.trapped).is_near(0.5, 0.1)
}

type TimeInTicks = Int where 1 <= it <= 200  // Each test says how long a tick is.
type FewPieces = DrawnLine<0, 3, 200>

fn random_grid(pieces: FewPieces) -> Grid {
  line = pieces.up_to(Largest { size: 2.0, wall_width: 1.0, other_width: 1.0 })
  coarse_grid(line.description(), short_packet)
}

// The coarsest grid is the closest to being unstable. A run panics if it loses probability.
test "any barriers conserve probability" (pieces: FewPieces, time: TimeInTicks) {
  outcome = run(random_grid(pieces), Quantity(F64(time) / 4.0))
  expect outcome.tally.total().is_near(1.0, 1e-12)
  expect outcome.trapped <= outcome.tally.remaining + 1e-12
}

// What remains could still go either way, and the coarsest grid has four times the usual error.
test "any barriers transmit what transfer matrices say" (pieces: FewPieces) {
  set_time_limit(120s)
  grid = random_grid(pieces)
  Tally { transmitted, remaining, .. } = run(grid, 80.0).tally
  exact = model.packet_transmission(grid.landscape, 1.0, 20.0)
  expect transmitted - 0.02 <= exact <= transmitted + remaining + 0.02
}

// These runs are stopped on the way, so the wave's speed has to be right too.
test "any particle runs as an electron does, on a line and a grid of as many wavelengths" (
  pieces: FewPieces,
  mass: Mass,
  time: TimeInTicks,
) {
  set_time_limit(120s)
  usual = random_grid(pieces)
  line = samples.rescaled(usual.landscape, mass)
  grid = Grid.new(line, short_packet, Quantity(usual.spacing / mass.sqrt()))
  limit = Quantity(F64(time) / 4.0)
  (found, expected) = (run(grid, limit), run(usual, limit))
  expect found.tally.reflected.is_near(expected.tally.reflected, 1e-9)
  expect found.tally.transmitted.is_near(expected.tally.transmitted, 1e-9)
  expect found.time.is_near(expected.time, 1e-9)
  expect Bench.new(grid, none).time_limit.is_near(Bench.new(usual, none).time_limit, 1e-9)
}

// Neither a slow part of the packet nor an echo from an end may still be on its way.
test "once a run is finished, more time changes neither answer by over 0.001%" {
  pieces =
    each("gap:1nm", "wall:1eV:1nm", "wall:2eV:2nm", "well:2eV:0.3nm gap:3nm wall:0.3eV:0.2nm")
  var bench = Bench.new(coarse_grid(pieces, short_packet), none)
  first = bench.finish()
  expect first.is_finished

  bench.advance_to(2.0 * first.time)
  later = bench.measure()
  expect later.is_finished
  expect later.tally.reflected.is_near(first.tally.reflected, 1e-5)
  expect later.tally.transmitted.is_near(first.tally.transmitted, 1e-5)
}

// Without a check on the way, `finish` would go on for hours, and `advance_to` would return.
test "a run that has lost probability is stopped, however much time it has left" {
  grid = coarse_grid("wall:1eV:0.2nm", short_packet)
  is_finishing = each(true, false)
  sim.allow_panics(1)
  expect tasks.isolated(() => {
    var bench = Bench.new(grid, 1e9)
    bench.reflected = Precise(-0.01)
    if is_finishing { _ = bench.finish() } else { bench.advance_to(8192.0 * wave.time_step(grid)) }
  }) fails tasks.StopReport { .. }
}

fn expect_plain_answer(grid: Grid, time_limit: Quantity, cores: Cores = 1) {
  outcome = run(grid, time_limit, cores)
  Outcome { tally, trapped, time, .. } = outcome
  is_unsettled = outcome.is_unsettled()
  Tally { reflected, transmitted, remaining } = tally
  expect plain.Result { reflected, transmitted, remaining, trapped, time, is_unsettled }
    == plain.run(grid, time_limit)
}

// These end because little remains, because a faint reflection or transmission has left, and
// because the time is up.
test "a run gives the same bits as the plain one" {
  set_time_limit(120s)
  pieces =
    each("wall:1eV:0.2nm", "gap:1nm", "wall:2eV:2nm", "wall:2eV:0.4nm gap:0.3nm wall:2eV:0.4nm")
  expect_plain_answer(coarse_grid(pieces, short_packet), 120.0)
}

test "a run whose transmission isn't settled gives the same bits as the plain one" {
  set_time_limit(120s)
  grid = coarse_grid("wall:2eV:3nm", short_packet)
  expect run(grid, 60.0).is_unsettled()
  expect_plain_answer(grid, 60.0)
}

test "a run that's split among cores gives the same bits as the plain one" {
  set_time_limit(120s)
  grid = Grid.new(landscape_of("wall:1eV:0.2nm"), short_packet, 0.008)
  expect grid.layout.size > 3000
  expect_plain_answer(grid, 2.0, cores: 3)
}

test "a run gives the same bits as the plain one, on any barriers" (
  pieces: FewPieces,
  time: TimeInTicks,
) {
  expect_plain_answer(random_grid(pieces), Quantity(F64(time) / 16.0))
}

// Nearly all that passes here is the packet's fast edge, which crawls over the top of the wall.
// It's still doing so when less than the threshold remains.
test "a tiny transmission is waited for" {
  set_time_limit(120s)
  line = landscape_of("wall:2eV:2nm")
  outcome = run(Grid.new(line, short_packet, 0.01), none)  // The usual grid would be 8% off here.
  expect outcome.is_finished
  expect (outcome.tally.transmitted / model.packet_transmission(line, 1.0, 20.0)).is_near(1.0, 0.02)
}

// The faint reflection is still on its way to the left detector when less than the threshold
// remains.
test "a tiny reflection is waited for" {
  line = landscape_of("gap:1.4nm well:0.05eV:0.459nm")
  outcome = run(Grid.new(line, Packet { energy: 2.0, spread: 5.0 }, none), none)
  expected = 1.0 - model.packet_transmission(line, 2.0, 5.0)
  expect expected < finish_threshold
  expect (outcome.tally.reflected / expected).is_near(1.0, 0.05)
}

test "an empty line reflects less than the tolerance, even on the coarsest grid" {
  expect run(
    coarse_grid("gap:1nm", Packet { energy: 1.0, spread: each(5.0, 20.0) }),
    none,
  ).tally.reflected < 1e-9
}

test "the work of a run is foreseen roughly" {
  grid = coarse_grid("wall:1eV:0.2nm", Packet { energy: 1.0, spread: 10.0 })
  time_limit: Quantity? = each(none, 5.0)
  done = F64(grid.layout.size) * run(grid, time_limit).time / wave.time_step(grid)
  expect 0.5 < expected_work(grid, time_limit) / done < 2.0
}

// How far the total moves in a wait that starts once the packet has left. A real wait takes hours
// to show a drift, so this one looks at every step, and each look finds 256 times less to count.
fn drift_while_waiting(grid: Grid, looks: Int) -> F64 {
  var bench = Bench.new(grid, 1e9)
  bench.advance_to(150.0)
  before = bench.measure().tally.total()
  for _ in 0..looks { bench.advance_toward(0.0) }
  (bench.measure().tally.total() - before).abs()
}

test "waiting for a long-lived resonance doesn't wear away the total" {
  set_time_limit(120s)
  line = landscape_of("wall:2eV:1.9nm gap:1nm wall:2eV:1.9nm")
  grid = Grid.new(line, Packet { energy: 0.887, spread: 10.0 }, 0.048)
  expect drift_while_waiting(grid, 40_000) <= 1e-15
}

type ExtraThickness = Int where 1 <= it <= 200

// Thick walls let in little, and let it out slowly.
test "on any barriers, waiting moves the total by no more than its own rounding" (
  pieces: FewPieces,
  thickness: ExtraThickness,
) {
  set_time_limit(120s)
  wall = "wall:2eV:{1.0 + F64(thickness) / 200.0}nm"
  grid = coarse_grid("{wall} {random_grid(pieces).landscape.description()} {wall}", short_packet)
  expect drift_while_waiting(grid, 3000) <= 1e-15
}
