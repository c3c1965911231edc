// The particle is an electron. Energies are in eV, lengths in nm and times in fs.
import math { tau }

// The reduced Planck constant, in eV fs.
pub const hbar = 0.6582119569

// hbar² / 2m, in eV nm². A wave's kinetic energy is this times the square of its wave number.
pub const kinetic_scale = 0.03809982116

// An energy, a length or a time that a student gives. The range keeps every product finite.
pub type Quantity = F64 where 1e-9 <= it <= 1e9, "has to be a positive number, from 1e-9 to 1e9"

// In radians per nm. Inside a wall the kinetic energy is negative, and this is the rate of decay.
pub fn wave_number(kinetic_energy: F64) -> F64 { (kinetic_energy.abs() / kinetic_scale).sqrt() }

pub fn wavelength(kinetic_energy: F64) -> F64 { tau / wave_number(kinetic_energy) }

expect wavelength(1.0).is_near(1.22643, 1e-5)
expect wavelength(-4.0).is_near(0.61321, 1e-5)
