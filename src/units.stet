// Energies are in eV, lengths in nm, times in fs and masses in electron masses.
import math { tau }

// The reduced Planck constant, in eV fs.
pub const hbar = 0.6582119569

pub type Mass = F64 where 0.001 <= it <= 10_000.0, "has to be a number from 0.001 to 10000"

pub const electron: Mass = 1.0

// hbar² / 2m, in eV nm². A wave's kinetic energy is this times the square of its wave number.
pub fn kinetic_scale(mass: Mass) -> F64 { 0.03809982116 / mass }

// An energy, a length or a time that a student gives. The range keeps every product finite.
pub type Quantity = F64 where 1e-9 <= it <= 1e9, "has to be a positive number, from 1e-9 to 1e9"

// In radians per nm. Inside a wall the kinetic energy is negative, and this is the rate of decay.
pub fn wave_number(kinetic_energy: F64, mass: Mass) -> F64 {
  (kinetic_energy.abs() / kinetic_scale(mass)).sqrt()
}

pub fn wavelength(kinetic_energy: F64, mass: Mass) -> F64 {
  tau / wave_number(kinetic_energy, mass)
}

expect wavelength(1.0, electron).is_near(1.22643, 1e-5)
expect wavelength(-4.0, electron).is_near(0.61321, 1e-5)

// A thermal neutron, at 0.0253 eV, has a wavelength of 1.798 Å.
expect wavelength(0.0253, 1838.68).is_near(0.1798, 1e-4)
