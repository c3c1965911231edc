// The Schrödinger equation on a grid, by Visscher's leapfrog (Computers in Physics 5, 596, 1991).
// The imaginary part is kept half a step ahead of the real part, and each advances the other.
//
// The scheme conserves its own density and current exactly, apart from rounding. So what crosses
// the detectors and what lies between them are measured separately, and still total one.
import ./grid { Grid }
import ./stencil { Medium, coupling }
import ./units

// An absorber's strength at the end of the line, as a multiple of the packet's energy. It rises as
// the fourth power of the depth, since a sudden start would reflect the wave.
const absorber_strength = 2.5

pub type Wave {
  pub readonly grid: Grid,
  pub readonly time_step: F64,
  medium: Medium,
  real: List<F64>,
  imaginary: List<F64>,
}

// The net probability that left through each detector.
pub data Outflow { left: F64 = 0.0, right: F64 = 0.0 }

// Puts the grid's packet just to the left of the barriers, with a probability of one.
pub fn Wave.launch(grid: Grid) -> Wave {
  packet = grid.packet
  hopping_energy = units.kinetic_scale / (grid.spacing * grid.spacing)
  per_ev = coupling / hopping_energy
  medium = medium_of(grid, per_ev)

  // This gives the packet its energy on the grid, where short waves have a little less than k²
  // says.
  phase_per_point = 2.0 * (packet.energy / hopping_energy / 4.0).sqrt().asin()
  center = -packet.reach() - grid.spacing
  size = grid.layout.size
  var real = List.filled(size, 0.0), imaginary = List.filled(size, 0.0)
  for at in grid.layout.left_detector..grid.layout.origin {
    amplitude = packet.envelope(grid.cell_start(at) + grid.spacing / 2.0 - center)
    phase = phase_per_point * F64(at - grid.layout.origin)
    real[at] = amplitude * phase.cos()
    imaginary[at] = amplitude * phase.sin()
  }

  medium.advance(edit imaginary, real, -0.5)

  var wave = Wave { grid, time_step: per_ev * units.hbar, medium, real, imaginary }
  wave.normalize()
  wave
}

// `per_ev` is the phase that an energy of 1 eV turns through in one step.
fn medium_of(grid: Grid, per_ev: F64) -> Medium {
  size = grid.layout.size
  absorption = absorber_strength * grid.packet.energy * per_ev
  Medium {
    own_weight: List.filled_by(size, at => 2.0 * coupling + per_ev * grid.potential(at)),
    survival: List.filled_by(size, at => (-absorption * grid.absorber_depth(at).powi(4)).exp()),
  }
}

fn Wave.normalize(edit self) {
  scale = 1.0 / @probability(@grid.layout.left_detector, @grid.layout.right_detector).sqrt()
  for edit value in @real { value *= scale }
  for edit value in @imaginary { value *= scale }
}

// The probability at the points `from..to`, which have to be outside the absorbers. It multiplies
// the imaginary part half a step from now by what it was half a step ago.
pub fn Wave.probability(self, from: Int, to: Int) -> F64 {
  var total = 0.0
  for at in from..to {
    earlier = @imaginary[at] + @medium.change(@real, at)
    total += @real[at] * @real[at] + @imaginary[at] * earlier
  }

  total
}

pub fn Wave.advance(edit self, steps: Int) -> Outflow {
  left = @grid.layout.left_detector
  right = @grid.layout.right_detector
  var outflow = Outflow {}
  for _ in 0..steps {
    // The current in one step pairs the imaginary part with the real part before and after it.
    outflow.left -= @half_current(left)
    outflow.right += @half_current(right)
    @medium.advance(edit @real, @imaginary, 1.0)
    outflow.left -= @half_current(left)
    outflow.right += @half_current(right)
    @medium.advance(edit @imaginary, @real, -1.0)
  }

  outflow
}

// The flow to the right, from the point before `at` into it.
fn Wave.half_current(self, at: Int) -> F64 {
  coupling * (@real[at - 1] * @imaginary[at] - @imaginary[at - 1] * @real[at])
}
