// Says how far off a grid would put a finished run's transmission, without sending the packet.
//
// To a steady wave, a row of cells with one potential is just like a piece of the line, but for its
// wavelength and its slope. So the grid has transfer matrices too, and the true line is a grid with
// no spacing. It's worked in plain floats, for speed. src/exact.stet compares the three averages.
import math { pi, tau }
import parallel
import ./grid { Grid }
import ./packet { Packet }
import ./transfer { SteadyWave }
import ./units { Mass }
import ./wave

// Less than 0.01% of a packet lies beyond.
const deviations_covered = 4
const slices_per_deviation = 4

// A slice of the packet is halved until the transmitted wave's phase turns less than this in it.
const smooth_turn = 0.2

// All the resonances that are too narrow to be followed carry about this much between them.
const overlooked = 5e-4

// How much more than the packet's exact transmission would be measured.
pub fn error(grid: Grid) -> F64 {
  exact = Course.exact(grid)
  gridded = Course { ..exact, spacing: grid.spacing, stretches: rows_of_cells(grid) }
  gridded.transmission() - exact.transmission()
}

data Stretch { potential: F64, width: F64 }

data Course { packet: Packet, mass: Mass, spacing: F64, stretches: List<Stretch> }

fn Course.exact(grid: Grid) -> Course {
  stretches =
    grid.landscape.pieces.map(piece => Stretch { potential: piece.potential(), width: piece.width })
  Course { packet: grid.packet, mass: grid.mass(), spacing: 0.0, stretches }
}

// A barrier is felt up to two cells beyond its edges.
fn rows_of_cells(grid: Grid) -> List<Stretch> {
  var rows = List<Stretch>()
  for at in grid.layout.origin - 2..grid.layout.barriers_end + 2 {
    potential = wave.matched_potential(grid, grid.potential(at))
    if edit rows.last() is some(last) and last.potential == potential {
      last.width += grid.spacing
    } else {
      rows.push(Stretch { potential, width: grid.spacing })
    }
  }

  rows
}

// The part of the packet whose wave number is that many standard deviations above the mean.
data Component { deviations: F64, transmission: F64, phase: F64 }

fn Course.transmission(self) -> F64 {
  slices = 2 * deviations_covered * slices_per_deviation
  ends =
    List.filled_by(slices + 1, i => @component(F64(i - slices / 2) / F64(slices_per_deviation)))

  // Each resonance turns the phase by π.
  resonances = (ends[slices].phase - ends[0].phase).abs() / pi
  negligible = overlooked / (1.0 + resonances)
  parallel.filled_by(slices, i => @passed(ends[i], ends[i + 1], negligible)).sum()
}

// A geometric mean is right even on the long tail of a peak, where a plain one is far too high.
fn Course.passed(self, from: Component, to: Component, negligible: F64) -> F64 {
  middle = (from.deviations + to.deviations) / 2.0
  share = (to.deviations - from.deviations) * (-middle * middle / 2.0).exp() / tau.sqrt()
  if share > negligible and to.phase - from.phase > smooth_turn {
    between = @component(middle)
    return @passed(from, between, negligible) + @passed(between, to, negligible)
  }

  share * (from.transmission * to.transmission).sqrt()
}

// Carries a plane wave from the left end. It's kept near 1, and `scale` says by what factor.
fn Course.component(self, deviations: F64) -> Component {
  wave_number = units.wave_number(@packet.energy_at(deviations), @mass)
  half_cell = wave_number * @spacing / 2.0
  free = wave_number * ratio(half_cell.sin(), half_cell)
  outside = free / half_cell.cos()
  per_ev = 1.0 / units.kinetic_scale(@mass)

  var here = SteadyWave { value: (1.0, 0.0), slope: (0.0, outside) }, scale = 1.0, half_turns = 0
  for stretch in @stretches {
    across = @crossing(free * free - stretch.potential * per_ev, stretch.width)
    shrink = 1.0 / (here.value.0.abs() + here.value.1.abs())
    here = SteadyWave {
      value: blend(shrink * across.even, here.value, shrink * across.odd, here.slope),
      slope: blend(shrink * across.even, here.slope, shrink * across.bend, here.value),
    }

    scale *= shrink * across.scale

    // The phase only rises along the line, so the imaginary part changes sign at each half turn.
    half_turns += across.half_turns
    if (half_turns % 2 == 1) != (here.value.1 < 0.0) { half_turns += 1 }
  }

  SteadyWave { value, slope } = here
  forward = (value.0 + slope.1 / outside).hypot(value.1 - slope.0 / outside) / 2.0
  phase = F64(half_turns) * pi + value.1.atan2(value.0).floor_mod(pi) + here.lead(outside)
  Component { deviations, transmission: (scale / forward).powi(2), phase }
}

// A stretch's transfer matrix, times `scale`. A wave takes `half_turns` on its way across, or one
// more.
data Crossing { even: F64, odd: F64, bend: F64, scale: F64 = 1.0, half_turns: Int = 0 }

// A kinetic energy here is the square of a wave number.
fn Course.crossing(self, kinetic: F64, width: F64) -> Crossing {
  squeeze = 1.0 - kinetic * @spacing * @spacing / 4.0

  // Most rows are a single cell, since each edge of a piece is felt in four.
  if width == @spacing {
    return Crossing { even: 2.0 * squeeze - 1.0, odd: width * squeeze, bend: -kinetic * width }
  }

  root = kinetic.abs().sqrt()
  sine = root * @spacing / 2.0
  angle = root * width * ratio(if kinetic > 0.0 { sine.asin() } else { sine.asinh() }, sine)
  impedance = root / squeeze.sqrt()
  if kinetic > 0.0 {
    half_turns = (angle / pi).floor().to_int() else panic("a grid has few enough wavelengths")
    swing = angle.sin()
    Crossing { even: angle.cos(), odd: swing / impedance, bend: -swing * impedance, half_turns }
  } else if kinetic < 0.0 {
    swing = angle.tanh()
    Crossing {
      even: 1.0,
      odd: swing / impedance,
      bend: swing * impedance,
      scale: 1.0 / angle.cosh(),
    }
  } else {
    Crossing { even: 1.0, odd: width, bend: 0.0 }
  }
}

fn blend(a: F64, x: (F64, F64), b: F64, y: (F64, F64)) -> (F64, F64) {
  (a * x.0 + b * y.0, a * x.1 + b * y.1)
}

// For two numbers that are alike as they near zero.
fn ratio(a: F64, b: F64) -> F64 {
  if b == 0.0 { 1.0 } else { a / b }
}
