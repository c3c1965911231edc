// Says how far off a grid would put a finished run's transmission, without sending the packet.
//
// To a steady wave, a row of cells with one potential is just like a piece of the line, but for its
// wavelength and its slope. So the grid has transfer matrices too, and the true line is a grid with
// no spacing. Every run waits for this, so it's worked in plain floats and to a fifth of a
// percentage point, where src/average.stet can take as long as the run.
import math { pi, tau }
import ./grid { Grid }
import ./packet { Packet }
import ./transfer { Wave }
import ./units { Mass }
import ./wave

// Less than 0.01% of a packet lies beyond.
const deviations_covered = 4
const slices_per_deviation = 4

// A slice of the packet is halved until the transmitted wave's phase turns less than this in it.
const smooth_turn = 0.2

// All the resonances that are too narrow to be followed carry about this much between them.
const overlooked = 5e-4

// How much more than the packet's exact transmission would be measured.
pub fn error(grid: Grid) -> F64 {
  exact = Course.exact(grid)
  gridded = Course { ..exact, spacing: grid.spacing, stretches: rows_of_cells(grid) }
  gridded.transmission() - exact.transmission()
}

data Stretch { potential: F64, width: F64 }

data Course { packet: Packet, mass: Mass, spacing: F64, stretches: List<Stretch> }

fn Course.exact(grid: Grid) -> Course {
  stretches =
    grid.landscape.pieces.map(piece => Stretch { potential: piece.potential(), width: piece.width })
  Course { packet: grid.packet, mass: grid.mass(), spacing: 0.0, stretches }
}

// A barrier is felt up to two cells beyond its edges.
fn rows_of_cells(grid: Grid) -> List<Stretch> {
  var rows = List<Stretch>()
  for at in grid.layout.origin - 2..grid.layout.barriers_end + 2 {
    potential = wave.matched_potential(grid, grid.potential(at))
    if edit rows.last() is some(last) and last.potential == potential {
      last.width += grid.spacing
    } else {
      rows.push(Stretch { potential, width: grid.spacing })
    }
  }

  rows
}

// The part of the packet whose wave number is that many standard deviations above the mean.
data Sample { deviations: F64, transmission: F64, phase: F64 }

fn Course.transmission(self) -> F64 {
  slices = 2 * deviations_covered * slices_per_deviation
  ends = List.filled_by(slices + 1, i => @sample(F64(i - slices / 2) / F64(slices_per_deviation)))

  // Each resonance turns the phase by π.
  resonances = (ends[slices].phase - ends[0].phase).abs() / pi
  var passed = 0.0
  for i in 0..slices {
    passed += @passed(ends[i], ends[i + 1], overlooked / (1.0 + resonances))
  }

  passed
}

// A geometric mean is right even on the long tail of a peak, where a plain one is far too high.
fn Course.passed(self, from: Sample, to: Sample, negligible: F64) -> F64 {
  middle = (from.deviations + to.deviations) / 2.0
  share = (to.deviations - from.deviations) * (-middle * middle / 2.0).exp() / tau.sqrt()
  if share > negligible and to.phase - from.phase > smooth_turn {
    between = @sample(middle)
    return @passed(from, between, negligible) + @passed(between, to, negligible)
  }

  share * (from.transmission * to.transmission).sqrt()
}

// Carries a plane wave from the left end. It's kept near 1, and `scale` says by what factor.
fn Course.sample(self, deviations: F64) -> Sample {
  wave_number = units.wave_number(@packet.energy_at(deviations), @mass)
  half_cell = wave_number * @spacing / 2.0
  free = (wave_number * ratio(half_cell.sin(), half_cell)).powi(2)
  outside = @equivalent(free, @spacing).0.sqrt()

  var here = Wave { value: (1.0, 0.0), slope: (0.0, outside) }, scale = 1.0, phase = 0.0
  for stretch in @stretches {
    (kinetic, width) =
      @equivalent(free - stretch.potential / units.kinetic_scale(@mass), stretch.width)
    (next, factor) = across(here, kinetic, width)
    phase += transfer.turn_across(here, next, kinetic, width)
    here = next
    scale *= factor
  }

  Wave { value, slope } = here
  forward = (value.0 + slope.1 / outside).hypot(value.1 - slope.0 / outside) / 2.0
  Sample { deviations, transmission: (scale / forward).powi(2), phase: phase + here.lead(outside) }
}

// The kinetic energy and the width of the smooth piece that acts as a row of cells does. A kinetic
// energy here is the square of a wave number.
fn Course.equivalent(self, kinetic: F64, width: F64) -> (F64, F64) {
  sine = kinetic.abs().sqrt() * @spacing / 2.0
  half_cell = if kinetic > 0.0 { sine.asin() } else { sine.asinh() }
  cosine_squared = 1.0 - kinetic * @spacing * @spacing / 4.0
  (kinetic / cosine_squared, width * ratio(half_cell, sine) * cosine_squared.sqrt())
}

// The wave at the far side of a piece, and the factor that it's been scaled by.
fn across(start: Wave, kinetic: F64, width: F64) -> (Wave, F64) {
  angle = kinetic.abs().sqrt() * width
  (even, odd, factor) = if kinetic > 0.0 {
    (angle.cos(), width * ratio(angle.sin(), angle), 1.0)
  } else {
    (1.0, width * ratio(angle.tanh(), angle), 1.0 / angle.cosh())
  }

  shrink = 1.0 / (start.value.0.abs() + start.value.1.abs())
  next = Wave {
    value: blend(shrink * even, start.value, shrink * odd, start.slope),
    slope: blend(shrink * even, start.slope, -shrink * kinetic * odd, start.value),
  }

  (next, shrink * factor)
}

fn blend(a: F64, x: (F64, F64), b: F64, y: (F64, F64)) -> (F64, F64) {
  (a * x.0 + b * y.0, a * x.1 + b * y.1)
}

// For two numbers that are alike as they near zero.
fn ratio(a: F64, b: F64) -> F64 {
  if b == 0.0 { 1.0 } else { a / b }
}
