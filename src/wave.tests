import ./model
import ./packet { Packet }
import ./plain
import ./samples { DrawnLine, Largest, coarse_grid }
import ./units { Mass, electron }

fn Wave.between_detectors(self) -> F64 {
  @probability(@grid.layout.left_detector, @grid.layout.right_detector)
}

// The mean and the standard deviation of the position.
fn Wave.position(self) -> (F64, F64) {
  var mean = 0.0, square = 0.0
  for at in @grid.layout.left_detector..@grid.layout.right_detector {
    x = @grid.cell_start(at)
    mean += x * @probability(at, at + 1)
    square += x * x * @probability(at, at + 1)
  }

  (mean, (square - mean * mean).sqrt())
}

test "a free packet moves and spreads as the textbook says" {
  packet = Packet { energy: 1.0, spread: 20.0 }
  var wave = Wave.launch(Grid.new(samples.landscape_of("gap:20nm"), packet, none))
  (start, first_width) = wave.position()
  expect first_width.is_near(packet.width(electron), 0.001)

  _ = wave.advance(5000)
  time = 5000.0 * time_step(wave.grid)
  (end, last_width) = wave.position()
  expect ((end - start) / time / packet.speed(electron)).is_near(1.0, 0.003)
  growth = units.kinetic_scale(electron) * time / (units.hbar * packet.width(electron))
  expect (last_width / packet.width(electron).hypot(growth)).is_near(1.0, 0.005)
}

test "what leaves through the detectors is what's missing between them, at every moment" {
  pieces = each("wall:1eV:0.3nm", "well:2eV:0.4nm gap:0.3nm wall:3eV:0.01nm")
  var wave = Wave.launch(coarse_grid(pieces, Packet { energy: 1.0, spread: 20.0 })), gone = 0.0
  for _ in 0..50 {
    outflow = wave.advance(97)
    gone += outflow.left + outflow.right
    expect (gone + wave.between_detectors()).is_near(1.0, 1e-12)
  }

  expect gone > 0.9
}

// A wall twice as high as the packet's energy is the highest that needs no finer grid. Walls that
// are two spacings wide, with gaps between, make some points feel more than that.
test "the coarsest grid is stable where the potential overshoots most" {
  packet = Packet { energy: 1.0, spread: 20.0 }
  spacing = coarse_grid("wall:2.18eV:1nm", packet).spacing
  teeth = " wall:2.18eV:{2.0 * spacing}nm gap:{2.0 * spacing}nm".repeat(20)
  var wave =
    Wave.launch(coarse_grid("gap:{each(0.5, 1.0) * spacing}nm{teeth} wall:2.18eV:1nm", packet))
  expect any at in 0..wave.grid.layout.size { wave.grid.potential(at) > 2.18 }

  outflow = wave.advance(5000)
  expect (outflow.left + outflow.right + wave.between_detectors()).is_near(1.0, 1e-12)
  for at in 0..wave.grid.layout.size { expect wave.split.value(at).real.abs() < 1.0 }
}

// An echo from the right end would come back through the detector, and an echo from the left end
// would be the only thing left between them.
test "the ends absorb what reaches them, and nothing echoes back" {
  pieces = each("gap:1nm", "wall:2eV:3nm")
  var wave = Wave.launch(coarse_grid(pieces, Packet { energy: 1.0, spread: 10.0 }))
  crossing = (4.0 * wave.grid.packet.reach(electron) + 5.0) / wave.grid.packet.speed(electron)
  _ = wave.advance((1.2 * crossing / time_step(wave.grid)).to_int() else panic("it's finite"))
  expect wave.between_detectors() < 1e-8
  for at in 0..wave.grid.layout.size { expect wave.split.value(at).real.abs() < 1e-3 }
}

type EnergyInTwentieths = Int where 6 <= it <= 105

// For another particle, the pieces are as many wavelengths wide.
test "on the usual grid, any barriers transmit within half a point of transfer matrices" (
  drawn: DrawnLine<0, 4, 100>,
  energy: EnergyInTwentieths,
  other_mass: Mass,
) {
  largest = Largest { size: 10.0, wall_width: 1.0, other_width: 10.0 }
  line = samples.rescaled(drawn.up_to(largest), each(electron, other_mass))
  packet = Packet { energy: F64(energy) / 20.0, spread: 5.0 }
  exact = model.packet_transmission(line, packet.energy, packet.spread)
  grid = Grid.new(line, packet, none)
  expect plain.steady_transmission(grid, at => medium(grid, at).weight).is_near(exact, 0.005)
}
