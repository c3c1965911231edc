import math { pi }
import ./landscape { Piece }
import ./model
import ./samples { StudentLine, landscape_of }
import ./textbook
import ./units { Mass, Quantity, electron }

type EnergyInHundredths = Int where 1 <= it <= 600

test "any line's transmission is what plain transfer matrices give" (
  drawn: StudentLine,
  at: EnergyInHundredths,
) {
  energy = F64(at) / 100.0
  exact = sample(drawn.line(), Precise(energy))
  expect (exact.transmission() / model.exact_transmission(drawn.line(), energy)).is_near(1.0, 1e-3)
  expect exact.height().is_near(exact.transmission().ln(), 1e-12)
}

test "any particle's transmission is what plain transfer matrices give" (
  drawn: StudentLine,
  mass: Mass,
  at: EnergyInHundredths,
) {
  (line, energy) = (samples.rescaled(drawn.line(), mass), F64(at) / 100.0)
  exact = sample(line, Precise(energy)).transmission()
  expect (exact / model.exact_transmission(line, energy)).is_near(1.0, 1e-3)
}

test "one piece's transmission is the textbook's, below, at and above the top" {
  barrier = Piece { shape: each(:wall(1.0), :well(1.0), :gap), width: each(1e-9, 0.4, 3.0, 60.0) }
  energy = each(1e-9, 0.5, 1.0 - 1e-12, 1.0, 1.0 + 1e-12, 1.7, 30.0)
  exact = sample(Landscape { pieces: [barrier] }, Precise(energy)).transmission()
  expect (exact / textbook.transmission(barrier, electron, energy)).is_near(1.0, 1e-10)
}

// At half a wall's height, T = 1 / cosh²(κa).
test "a transmission that's too small for a float still has a height" {
  exact = sample(landscape_of("wall:2eV:1000nm"), Precise(1.0))
  expect exact.transmission() == 0.0
  expect exact.height().is_near((4.0).ln() - 2000.0 * units.wave_number(1.0, electron), 1e-9)
}

test "a rise is measured even where the heights are the same float" {
  line = landscape_of("wall:2eV:0.3nm")
  from = sample(line, Precise(1.0))
  rises = [1e-8, 1e-24].map(step => {
    from.rise_to(sample(line, from.energy.plus(Precise(step)))) / step
  })

  expect (rises[1] / rises[0]).is_near(1.0, 1e-5)
}

// These walls leave three levels between them, each far narrower than the step between floats.
test "the phase turns by π at a resonance, however narrow it is" {
  line = landscape_of("wall:2eV:100nm gap:1nm wall:2eV:100nm")
  (from, to, levels) = each((0.2289, 0.2290, 1), (0.2290, 0.2291, 0), (0.8871, 0.8872, 1))
  turn = sample(line, Precise(from)).turn_to(sample(line, Precise(to)))
  expect turn.is_near(F64(levels) * pi, 0.01)
}

test "the phase never turns back, and it limits the height between two samples" (
  drawn: StudentLine,
  start: EnergyInHundredths,
) {
  line = drawn.line()
  lowest = F64(start) / each(100.0, 1e6)
  points = List.filled_by(41, i => sample(line, Precise(lowest * (1.0 + F64(i) / 200.0))))
  for i in 2..points.size {
    (before, middle, after) = (points[i - 2], points[i - 1], points[i])
    expect before.turn_to(middle) > 0.0 and middle.turn_to(after) > 0.0
    turn = before.turn_to(after)
    if turn < 0.5 {
      expect middle.height() - (before.height() + after.height()) / 2.0 < turn * turn / 4.0
    }
  }
}
