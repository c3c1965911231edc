// A packet's exact transmission through any line: a plane wave's, averaged over its energies.
// Between thick walls nearly all of that is in peaks which evenly spaced samples would miss.
// src/exact.stet says what the other two averages are for.
import math { tau }
import parallel
import ./landscape { Landscape }
import ./packet { Packet, Spread }
import ./precise { Precise }
import ./transfer { Sample }
import ./units { Quantity }

// What lies beyond is far below the tolerance, even if all of it passes.
const deviations_covered = 8.0

// No printed digit depends on a share of a packet that's this small, or on thousands of them.
const negligible = 1e-17

pub fn transmissions(line: Landscape, energies: [Quantity], spread: Spread) -> List<F64> {
  averages(energies, spread, strip => integrate_strip(line, strip, spread))
}

// How long each packet is held up, as the angle that its wave turns by meanwhile. A resonance adds
// as much to this however little it transmits.
pub fn delays(line: Landscape, energies: [Quantity], spread: Spread) -> List<F64> {
  averages(energies, spread, strip => {
    ends = List.filled_by(9, i => {
      transfer.sample(line, Precise(((F64(strip) + F64(i) / 8.0) * strip_width(spread)).exp()))
    })

    List.filled_by(8, i => {
      energy = ends[i].energy.toward(ends[i + 1].energy, 0.5)
      Lump { energy, area: ends[i].turn_to(ends[i + 1]) * energy.high }
    })
  })
}

// The energies are cut into strips that are half a spread wide, so packets that overlap can share
// them. A line may have thousands of resonances, and each is then integrated only once.
fn averages(
  energies: [Quantity],
  spread: Spread,
  integrate: pure fn(Int) -> List<Lump>,
) -> List<F64> {
  packets = energies.map(energy => Packet { energy, spread })
  needed = Set.of(packets.flat_map(strips_under)).keys()
  integrated = parallel.map(needed, strip => (strip, integrate(strip)))
  strips = Map.of_pairs(integrated)
  parallel.map(packets, packet => {
    strips_under(packet).sum(strip => {
      strips[strip].sum(lump => lump.area * density(packet, lump.energy))
    })
  })
}

// Strip n begins where the logarithm of the energy is n times this.
fn strip_width(spread: Spread) -> F64 { spread / 200.0 }

fn strips_under(packet: Packet) -> List<Int> {
  [first, last] = [-deviations_covered, deviations_covered].map(deviations => {
    (packet.energy_at(deviations).ln() / strip_width(packet.spread)).floor().to_int()
      else panic("a packet's energies are positive")
  }) else panic("a packet has two edges")

  List.filled_by(last - first + 1, i => first + i)
}

// The share of a packet that's in each eV. It's the wave number that has a Gaussian's shape.
fn density(packet: Packet, energy: Precise) -> F64 {
  excess = energy.minus(Precise(packet.energy)).high / packet.energy
  ratio = (1.0 + excess).sqrt()
  deviations = excess / (1.0 + ratio) * 200.0 / packet.spread
  (-deviations * deviations / 2.0).exp() * 100.0
    / (tau.sqrt() * packet.spread * packet.energy * ratio)
}

// An area under what's being averaged, in eV, and the energy at its center of mass.
data Lump { energy: Precise, area: F64 }

// `deviation` is a spread's worth of the strip's energy.
data Strip { deviation: F64, lumps: List<Lump> = [] }

fn integrate_strip(line: Landscape, index: Int, spread: Spread) -> List<Lump> {
  from = (F64(index) * strip_width(spread)).exp()
  to = (F64(index + 1) * strip_width(spread)).exp()
  var strip = Strip { deviation: from * spread / 100.0 }
  strip.integrate(line, transfer.sample(line, Precise(from)), transfer.sample(line, Precise(to)))
  strip.lumps
}

// A slice is halved until it's smooth. That's known beforehand, and not from samples that agree:
// a peak in the slice turns its phase, and a peak beside it bends its height.
fn Strip.integrate(edit self, line: Landscape, from: Sample, to: Sample) {
  width = from.distance_to(to)
  has_no_peak = from.turn_to(to) < 0.6
  most = if has_no_peak { max(from.transmission(), to.transmission()) } else { 1.0 }
  if most * width < negligible * @deviation or not transfer.has_room(line, from, to) { return }

  middle = transfer.sample_between(line, from, to)
  bend = from.height() - 2.0 * middle.height() + to.height()
  if not (has_no_peak and bend < 0.3 and (to.height() - from.height()).abs() < 3.0) {
    @integrate(line, from, middle)
    @integrate(line, middle, to)
    return
  }

  for (fraction, weight) in lobatto_rule {
    point = if fraction == 0.0 {
      from
    } else if fraction == 0.5 {
      middle
    } else if fraction == 1.0 {
      to
    } else {
      transfer.sample_between(line, from, to, fraction)
    }

    @add(point.energy, weight * width * point.transmission())
  }
}

// Gauss and Lobatto's seven points and their weights, which are exact up to the eleventh power.
const lobatto_rule = [
  (0.0, 1.0 / 42.0),
  (0.08488805186071654, 0.13841302368078297),
  (0.26557560326464289, 0.21587269060493131),
  (0.5, 128.0 / 525.0),
  (0.73442439673535711, 0.21587269060493131),
  (0.91511194813928346, 0.13841302368078297),
  (1.0, 1.0 / 42.0),
]

// Areas that are very close are weighed as one, since a packet's density is all but straight
// across them. That costs about 1e-7 of the answer, even at the packet's far edge.
fn Strip.add(edit self, energy: Precise, area: F64) {
  if edit @lumps.last() is some(last) and energy.minus(last.energy).high < 2e-4 * @deviation {
    last.area += area
    last.energy = last.energy.toward(energy, area / last.area)
  } else {
    @lumps.push(Lump { energy, area })
  }
}
