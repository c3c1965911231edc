// The exact transmissions that `compare` sets its runs beside, for any line.
//
// A packet's transmission is a plane wave's, averaged over the packet's energies. There are three
// ways to take that average, and each has its own job:
// - src/average.stet takes any line, and is right to every printed digit however narrow a resonance
//   is. It can take as long as a run. `compare`, `resonances` and a sweep's sifting use it.
// - src/textbook.stet takes only one piece, and is far quicker for that. `compare` uses it when it
//   can, and the tests check src/average.stet against it.
// - src/forecast.stet takes a grid as well as the true line, to say how far off the grid would be.
//   Every run waits for it, so it can be a few tenths of a percentage point off. It isn't printed.
import ./average
import ./landscape { Landscape }
import ./packet { Packet, Spread }
import ./precise { Precise }
import ./textbook
import ./transfer
import ./units { Quantity }

// The transmission at one energy, and its average over a packet that's centered there.
pub data Answer { plane_wave: F64, packet: F64 }

pub fn answers(line: Landscape, energies: [Quantity], spread: Spread) -> List<Answer> {
  if line.pieces is [barrier] {
    return energies.map(energy => Answer {
      plane_wave: textbook.transmission(barrier, line.mass, energy),
      packet: textbook.packet_transmission(barrier, line.mass, Packet { energy, spread }),
    })
  }

  averages = average.transmissions(line, energies, spread)
  List.filled_by(energies.size, i => Answer {
    plane_wave: transfer.sample(line, Precise(energies[i])).transmission(),
    packet: averages[i],
  })
}
