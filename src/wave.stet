// The Schrödinger equation on a grid, by Visscher's leapfrog (Computers in Physics 5, 596, 1991).
// The imaginary part is kept half a step ahead of the real part, and each advances the other.
//
// The scheme conserves its own density and current exactly, apart from rounding. So what crosses
// the detectors and what lies between them are measured separately, and still total one.
import ./grid { Grid, middle_is_carried }
import ./leapfrog { Medium, Value, coupling }
import ./scheme { Line }
import ./split { Cores, Run, Split }
import ./units

// An absorber's strength at the end of the line, as a multiple of the packet's energy. It rises as
// the fourth power of the depth, since a sudden start would reflect the wave.
const absorber_strength = 2.5

pub type Wave { pub readonly grid: Grid, split: Split }
  claim @split.run.line.media.size == @grid.layout.size

// The plain run that this wave follows.
pub spec fn Wave.run(self) -> Run { @split.run }

// The net probability that left through each detector.
pub data Outflow { left: F64 = 0.0, right: F64 = 0.0 }

// The energy that couples neighboring points, in eV.
fn hopping_energy(grid: Grid) -> F64 {
  units.kinetic_scale(grid.mass()) / (grid.spacing * grid.spacing)
}

pub fn time_step(grid: Grid) -> F64 { coupling * units.hbar / hopping_energy(grid) }

// Puts the grid's packet just to the left of the barriers, with a probability of one.
pub fn Wave.launch(grid: Grid, cores: Cores = 1) -> Wave {
  claim identical(result.grid, grid) and result.run().steps == 0
  claim every at in 0..grid.layout.size {
    identical(medium(grid, at), result.run().line.medium(at))
  }

  layout = grid.layout
  phase_per_point = launch_phase(grid)
  line = line_of(grid, phase_per_point)
  var split = Split.new(
    layout.size,
    cores,
    [Int(layout.left_detector), Int(layout.right_detector)],
    at => medium(grid, at),
    at => first_value(grid, phase_per_point, at),
    line,
  )

  total = split.probability(layout.left_detector, layout.right_detector)
  split.scale(1.0 / total.sqrt())
  Wave { grid, split }
}

// The packet has its true wavelength, which `matched_potential` relies on.
fn launch_phase(grid: Grid) -> F64 { grid.packet.wave_number(grid.mass()) * grid.spacing }

// The line that the plain run starts from. Only proofs read it, so its lists are never made.
fn line_of(grid: Grid, phase_per_point: F64) -> ProofOnly<Line> {
  claim result.media.size == grid.layout.size
  claim every at in 0..grid.layout.size { identical(medium(grid, at), result.medium(at)) }
  claim every at in 0..grid.layout.size {
    identical(first_value(grid, phase_per_point, at), result.start(at))
  }

  proof_only(Line { values: all_values(grid, phase_per_point), media: all_media(grid) })
}

fn all_values(grid: Grid, phase_per_point: F64) -> List<Value> {
  claim never panics
  claim terminates

  List.filled_by(grid.layout.size, at => first_value(grid, phase_per_point, at))
}

fn all_media(grid: Grid) -> List<Medium> {
  claim never panics
  claim terminates

  List.filled_by(grid.layout.size, at => medium(grid, at))
}

// The imaginary part takes half a step, to get ahead of the real part. Any error in that step would
// set off backward and pass for a reflection, so it's taken to second order.
fn first_value(grid: Grid, phase_per_point: F64, at: Int) -> Value {
  if not is_in_approach(grid, at) { return Value {} }

  Value { real, imaginary } = packet_at(grid, phase_per_point, at)
  curvature = packet_at(grid, phase_per_point, at - 1).real
    - 2.0 * real
    + packet_at(grid, phase_per_point, at + 1).real
  half_turn = grid.packet.energy * time_step(grid) / units.hbar / 2.0
  Value {
    real,
    imaginary: imaginary * (1.0 - half_turn * half_turn / 2.0) + 0.5 * coupling * curvature,
  }
}

// Both parts at the same moment, before they're normalized.
fn packet_at(grid: Grid, phase_per_point: F64, at: Int) -> Value {
  if not is_in_approach(grid, at) { return Value {} }

  center = -grid.packet.reach(grid.mass()) - grid.spacing
  amplitude = grid.packet.envelope(grid.cell_start(at) + grid.spacing / 2.0 - center, grid.mass())
  phase = phase_per_point * F64(at - grid.layout.origin)
  Value { real: amplitude * phase.cos(), imaginary: amplitude * phase.sin() }
}

fn is_in_approach(grid: Grid, at: Int) -> Bool {
  grid.layout.left_detector <= at < grid.layout.origin
}

fn medium(grid: Grid, at: Int) -> Medium {
  phase_per_ev = time_step(grid) / units.hbar
  depth = grid.absorber_depth(at)
  absorption = absorber_strength * grid.packet.energy * depth.powi(4)
  Medium {
    weight: 2.0 * coupling + phase_per_ev * matched_potential(grid, grid.potential(at)),
    survival: if depth == 0.0 { 1.0 } else { (-phase_per_ev * absorption).exp() },
  }
}

// A grid takes K² / (12 × hopping energy) off a wave's kinetic energy K. That's slight, but its
// phase would drift with every wavelength of a well, and move the resonances. So a potential is
// changed by just enough to give the packet its true wavelength there too, as in Numerov's method.
pub fn matched_potential(grid: Grid, potential: F64) -> F64 {
  potential * (1.0 + (potential - 2.0 * grid.packet.energy) / (12.0 * hopping_energy(grid)))
}

pub proof fn every_grid_is_sound(grid: Grid, at: Int) {
  require 0 <= at < grid.layout.size

  // Nothing is absorbed between the detectors.
  claim if grid.layout.left_detector <= at < grid.layout.right_detector {
    medium(grid, at).survival == 1.0
  }

  // At a detector and beyond it, the wave is as free as on an empty line.
  claim if at <= grid.layout.left_detector or at >= grid.layout.right_detector - 1 {
    medium(grid, at).weight == 2.0 * coupling
  }

  // The leapfrog is stable if the Hamiltonian turns no wave's phase by 2 or more in a step. No
  // eigenvalue is further from some point's weight than the sum of its neighbors' (Gershgorin).
  claim medium(grid, at).weight.abs() + 2.0 * coupling < 2.0 by {
    matched_potential_is_gentle(grid, grid.potential(at))
    gentle_potential_is_stable(grid, matched_potential(grid, grid.potential(at)))
  }
}

proof fn matched_potential_is_gentle(grid: Grid, potential: F64) {
  require potential.abs() <= 0.0092 / (grid.mass() * (grid.spacing * grid.spacing))
  claim matched_potential(grid, potential).abs()
    <= 0.01 / (grid.mass() * (grid.spacing * grid.spacing))

  middle_is_carried(grid.spacing, grid.mass(), grid.packet)
  prove ((potential - 2.0 * grid.packet.energy) / (12.0 * hopping_energy(grid))).abs() <= 0.05
}

proof fn gentle_potential_is_stable(grid: Grid, potential: F64) {
  require potential.abs() <= 0.01 / (grid.mass() * (grid.spacing * grid.spacing))
  claim (2.0 * coupling + time_step(grid) / units.hbar * potential).abs() + 2.0 * coupling < 2.0
}

// The probability at the points `from..to`, which have to be outside the absorbers.
pub fn Wave.probability(self, from: Int, to: Int) -> F64 { @split.probability(from, to) }

pub fn Wave.advance(edit self, steps: Size) -> Outflow {
  claim identical(@grid, old @grid) and identical(@run(), (old self).run().after(steps))

  @split.advance(steps)
  Outflow {
    left: -@split.take_flow(@grid.layout.left_detector),
    right: @split.take_flow(@grid.layout.right_detector),
  }
}
