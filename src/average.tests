import math { pi }
import ./landscape { Piece }
import ./model
import ./samples { EnergyInTenths, StudentLine, landscape_of }
import ./textbook
import ./units { electron }

fn passed(line: Landscape, energy: Quantity, spread: Spread) -> F64 {
  transmissions(line, [energy], spread)[0]
}

test "one piece's average is the textbook's" {
  barrier = Piece { shape: each(:wall(2.0), :well(2.0)), width: each(0.3, 2.0, 30.0) }
  packet = Packet { energy: each(0.8, 1.6, 2.0, 5.0), spread: each(0.1, 5.0, 20.0) }
  expected = textbook.packet_transmission(barrier, electron, packet)
  expect passed(Landscape { pieces: [barrier] }, packet.energy, packet.spread)
    .is_near(expected, 1e-7 * expected + 1e-14)
}

test "all of any packet passes an empty line" (energy: Quantity, spread: Spread) {
  expect passed(landscape_of("gap:1e-9nm"), energy, spread).is_near(1.0, 1e-9)
}

type FastEnergyInTenths = EnergyInTenths where it >= 5

// The model's even steps can only follow peaks that are wide beside them.
test "a narrow packet's average over any line is the model's" (
  drawn: StudentLine,
  at: FastEnergyInTenths,
) {
  energy = Quantity(F64(at) / 10.0)
  expected = model.packet_transmission(drawn.line(), energy, 0.1)
  expect passed(drawn.line(), energy, 0.1).is_near(expected, 1e-3 * expected + 1e-14)
}

test "packets that share their strips get what each gets alone" {
  line = landscape_of("wall:2eV:0.6nm gap:1nm wall:2eV:0.6nm")
  energies: List<Quantity> = [0.9, 0.23, 0.88, 0.9]
  expect transmissions(line, energies, 5.0) == energies.map(energy => passed(line, energy, 5.0))
}

// Between two equal walls that each pass t, a peak has the height 1 and the area πt / 2φ', where φ
// is the phase of one crossing of the gap and one reflection. Nothing else here passes.
test "a peak counts for its area, even if it's narrower than a float's step" {
  wall = Piece { shape: :wall(2.0), width: each(2.0, 3.0, 3.5) }
  line = Landscape { pieces: [wall, Piece { shape: :gap, width: 1.0 }, wall] }
  level = 0.88716028835  // the second level of a well that's 1 nm wide and 2 eV deep
  deviation = level * 1e-5
  phase_rate = (1.0 + 2.0 / units.wave_number(2.0 - level, electron))
    * units.wave_number(level, electron) / (2.0 * level)
  area = pi * textbook.transmission(wall, electron, level) / (2.0 * phase_rate)
  expected = area / (deviation * tau.sqrt())
  expect passed(line, level, 1e-3).is_near(expected, 1e-3 * expected + 1e-16)
}

// A lifetime of 407 fs is far longer than a packet lasts, so it's the packet's shape that shows.
test "a narrow resonance holds a packet up by half a turn, spread over the packet's energies" {
  line = landscape_of("wall:2eV:0.6nm gap:1nm wall:2eV:{each(0.6, 30.0)}nm")
  [top, side, far] = delays(line, [0.887, 0.887 / 1.01, 0.7], 1.0) else panic("there are three")
  expect ((top - far) * 0.01 * tau.sqrt() / pi).is_near(1.0, 0.1)
  expect ((side - far) / (top - far)).is_near((-0.5).exp(), 0.05)
}
