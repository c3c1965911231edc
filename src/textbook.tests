import math
import ./landscape { Landscape }
import ./model
import ./samples { EnergyInTenths }
import ./units { Quantity, electron }

// At half a wall's height, T = 1 / cosh²(κa), and here κ is 5.1232 per nm.
expect transmission(Piece { shape: :wall(2.0), width: 0.3 }, electron, 1.0).is_near(0.16897, 1e-5)

// A well is transparent when half a wavelength fits across it.
expect transmission(Piece { shape: :well(3.0), width: 0.306607 }, electron, 1.0).is_near(1.0, 1e-9)

// Here sinh overflows.
expect transmission(Piece { shape: :wall(1e9), width: 1e9 }, electron, 1.0) == 0.0

// A heavy particle's phase can be past the range of the usual sine.
expect transmission(Piece { shape: :gap, width: 746480940.0 }, 10_000.0, 1e9) == 1.0

test "the formula agrees with transfer matrices, below, at and above the top" {
  barrier = Piece { shape: each(:wall(1.0), :well(1.0), :gap), width: each(0.01, 0.4, 3.0) }
  line = Landscape { pieces: [barrier] }
  energy = each(0.01, 0.5, 1.0 - 1e-12, 1.0, 1.0 + 1e-12, 1.7, 30.0)
  expect (transmission(barrier, electron, energy) / model.exact_transmission(line, energy)).is_near(
    1.0,
    1e-5,
  )

  averaged = packet_transmission(barrier, electron, Packet { energy, spread: 5.0 })
  expect (averaged / model.packet_transmission(line, energy, 5.0)).is_near(1.0, 1e-5)
}

test "the formula always gives a probability" (barrier: Piece, mass: Mass, energy: Quantity) {
  expect 0.0 <= transmission(barrier, mass, energy) <= 1.0
}

test "the average includes a packet's far edge, which may be all that passes" {
  barrier = Piece { shape: :wall(2.0), width: 2.0 }
  averaged = packet_transmission(barrier, electron, Packet { energy: 0.8, spread: 20.0 })
  expect averaged.is_near(
    model.packet_transmission(Landscape { pieces: [barrier] }, 0.8, 20.0),
    1e-11,
  )
}

// Just above this wall's top, the formula has peaks that are only a few µeV wide. The answers are
// from transfer matrices, at 100,000 energies to a standard deviation.
test "the average over a wide wall doesn't miss or overweigh its narrow peaks" {
  barrier = Piece { shape: :wall(2.0), width: 30.0 }
  expect packet_transmission(barrier, electron, Packet { energy: 1.6, spread: 20.0 })
    .is_near(0.055383, 1e-6)
  expect packet_transmission(barrier, electron, Packet { energy: 1.6, spread: 5.0 })
    .is_near(1.92e-7, 1e-9)
}

test "a heavy particle's average over a wide wall doesn't miss its narrow peaks either" {
  barrier = Piece { shape: :wall(2.0), width: 0.3 }
  expect packet_transmission(barrier, 10_000.0, Packet { energy: 1.6, spread: 20.0 })
    .is_near(0.055383, 1e-6)
}

// Here some evenly spaced samples are a whole ripple apart. A wall of 5 nm has the same average.
test "the average over a wide wall isn't fooled by samples that agree" {
  packet = Packet { energy: 1.2, spread: 20.0 }
  narrow = packet_transmission(Piece { shape: :wall(1.0), width: 5.0 }, electron, packet)
  expect packet_transmission(Piece { shape: :wall(1.0), width: 500.0 }, electron, packet)
    .is_near(narrow, 1e-5)
}

type Wide = Int where 50 <= it <= 500
type EnergyNearTheTop = EnergyInTenths where 8 <= it <= 20

// A packet covers many of a wide wall's ripples. They average to 2kq / (k² + q²), where k and q are
// the wave numbers outside and inside, and that's smooth enough to sum in even steps of q.
test "a wide wall's average is that of its ripples, whatever its width" (
  width: Wide,
  energy: EnergyNearTheTop,
) {
  packet = Packet { energy: F64(energy) / 10.0, spread: each(5.0, 20.0) }
  middle = F64(packet.energy).sqrt()  // These wave numbers are in units of the wall's own.
  deviation = middle * packet.spread / 200.0
  step = deviation / 200.0
  var expected = 0.0
  for i in 0..20_000 {
    q = (F64(i) + 0.5) * step
    k = q.hypot(1.0)
    density = (-((k - middle) / deviation).powi(2) / 2.0).exp() / (deviation * math.tau.sqrt())
    expected += 2.0 * k * q / (k * k + q * q) * density * step * q / k
  }

  averaged =
    packet_transmission(Piece { shape: :wall(1.0), width: Quantity(F64(width)) }, electron, packet)
  expect (averaged / expected).is_near(1.0, 1e-5)
}
