// The wave packet that's sent at the barriers: a Gaussian that travels to the right.
import ./units { Mass, Quantity }

// The standard deviation of a packet's energy, as a percentage of that energy. Beyond 20, a part of
// the packet would hardly move, or would set off backward and pass for a reflection.
pub type Spread = F64 where 1e-9 <= it <= 20.0, "has to be a percentage from 1e-9 to 20"

// Its size and its speed also depend on the mass that the particle has on the line.
pub data Packet { energy: Quantity, spread: Spread }

// A packet ends this many standard deviations from its center, where 2e-9 of a Gaussian is left.
pub const reach_in_widths = 6.0

pub fn Packet.wave_number(self, mass: Mass) -> F64 { units.wave_number(@energy, mass) }

pub fn Packet.wavelength(self, mass: Mass) -> F64 { units.wavelength(@energy, mass) }

// In nm per fs.
pub fn Packet.speed(self, mass: Mass) -> F64 {
  2.0 * units.kinetic_scale(mass) * @wave_number(mass) / units.hbar
}

// The standard deviation of its position. The uncertainty principle trades this against the spread.
pub fn Packet.width(self, mass: Mass) -> F64 { 100.0 / (@spread * @wave_number(mass)) }

pub fn Packet.reach(self, mass: Mass) -> F64 { reach_in_widths * @width(mass) }

// The energy of the part whose wave number is that many standard deviations above the mean.
pub fn Packet.energy_at(self, deviations: F64) -> F64 {
  // Three deviations take in at least three spreads above the packet's energy, and 2.5 below.
  claim if deviations == 3.0 { 1.0 + 0.03 * @spread - 1e-12 <= result / @energy <= 1.7 }
  claim if deviations == -3.0 { 0.48 <= result / @energy <= 1.0 - 0.025 * @spread + 1e-12 }

  ratio = 1.0 + deviations * @spread / 200.0
  @energy * ratio * ratio
}

// The wave's amplitude at a distance from its center, before it's normalized. It's lowered to meet
// zero at its reach, since a step there would hold short waves that sail over any wall.
pub fn Packet.envelope(self, distance: F64, mass: Mass) -> F64 {
  max(bell(distance / @width(mass)) - bell(reach_in_widths), 0.0)
}

fn bell(widths: F64) -> F64 { (-widths * widths / 4.0).exp() }

test "a packet of 1 eV has an electron's speed, and the width that its spread allows" {
  packet = Packet { energy: 1.0, spread: 5.0 }
  expect packet.speed(units.electron).is_near(0.59310, 1e-5)
  expect packet.width(units.electron).is_near(3.90384, 1e-5)
  expect packet.energy_at(1.0).is_near(1.05, 1e-3)
  expect packet.envelope(0.0, units.electron).is_near(1.0, 1e-3)
  expect packet.envelope(-1.01 * packet.reach(units.electron), units.electron) == 0.0
}

test "a proton's packet of 1 eV moves at 13.84 km/s, and is as much narrower as it's slower" {
  packet = Packet { energy: 1.0, spread: 5.0 }
  expect packet.speed(1836.15).is_near(0.013841, 1e-6)
  expect packet.width(1836.15).is_near(0.091104, 1e-6)
}
