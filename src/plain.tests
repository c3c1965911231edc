// A whole run, a point and a step at a time, to check the fast code against. It rounds in the same
// order, so their answers have to be equal to the last bit.
import ./grid { Grid }
import ./model
import ./units

const coupling = 0.45

pub data Point { real: F64, imaginary: F64, weight: F64, survival: F64 }

// Beyond the first point and the last, the wave is held at zero.
pub data Line { points: List<Point> }

pub fn Line.real(self, at: Int) -> F64 { @points.get(at)?.real else 0.0 }

pub fn Line.imaginary(self, at: Int) -> F64 { @points.get(at)?.imaginary else 0.0 }

fn Line.step(edit self) {
  for at in 0..@points.size {
    point = @points[at]
    neighbors = @imaginary(at - 1) + @imaginary(at + 1)
    @points[at].real = point.survival
      * neighbors.mul_add(-coupling, point.imaginary.mul_add(point.weight, point.real))
  }

  for at in 0..@points.size {
    point = @points[at]
    neighbors = @real(at - 1) + @real(at + 1)
    @points[at].imaginary = point.survival
      * neighbors.mul_add(coupling, point.real.mul_add(-point.weight, point.imaginary))
  }
}

// Returns what flowed to the right into each of the `detectors`, from the point before it.
pub fn Line.advance(edit self, steps: Int, detectors: [Int]) -> List<F64> {
  var flows = List.filled(detectors.size, 0.0)
  for _ in 0..steps {
    before = detectors.map(at => (@real(at - 1), @real(at), @imaginary(at - 1), @imaginary(at)))
    @step()
    for i, at in detectors {
      (left_real, right_real, left_imaginary, right_imaginary) = before[i]
      flows[i] += coupling * (
        (left_real + @real(at - 1)) * right_imaginary - (right_real + @real(at)) * left_imaginary
      )
    }
  }

  flows
}

pub fn Line.probability(self, from: Int, to: Int) -> F64 {
  var total = 0.0
  for at in from..to {
    Point { real, imaginary, weight, .. } = @points[at]
    earlier = imaginary + weight * real - coupling * (@real(at - 1) + @real(at + 1))
    total += real * real + earlier * imaginary
  }

  total
}

fn hopping_energy(grid: Grid) -> F64 {
  units.kinetic_scale(grid.mass()) / (grid.spacing * grid.spacing)
}

fn time_step(grid: Grid) -> F64 { coupling * units.hbar / hopping_energy(grid) }

fn numerov(grid: Grid, potential: F64) -> F64 {
  potential * (1.0 + (potential - 2.0 * grid.packet.energy) / (12.0 * hopping_energy(grid)))
}

pub fn weight_at(grid: Grid, at: Int) -> F64 {
  2.0 * coupling + time_step(grid) / units.hbar * numerov(grid, grid.potential(at))
}

pub fn launch(grid: Grid) -> Line {
  (layout, packet) = (grid.layout, grid.packet)
  phase_per_ev = time_step(grid) / units.hbar
  var points = List.filled_by(layout.size, at => Point {
    real: 0.0,
    imaginary: 0.0,
    weight: weight_at(grid, at),
    survival: (-phase_per_ev * (2.5 * packet.energy * grid.absorber_depth(at).powi(4))).exp(),
  })

  phase_per_point = packet.wave_number(grid.mass()) * grid.spacing
  center = -packet.reach(grid.mass()) - grid.spacing
  for at in layout.left_detector..layout.origin {
    amplitude = packet.envelope(grid.cell_start(at) + grid.spacing / 2.0 - center, grid.mass())
    phase = phase_per_point * F64(at - layout.origin)
    points[at].real = amplitude * phase.cos()
    points[at].imaginary = amplitude * phase.sin()
  }

  half_turn = packet.energy * time_step(grid) / units.hbar / 2.0
  for at in layout.left_detector..layout.origin {
    points[at].imaginary *= 1.0 - half_turn * half_turn / 2.0
    curvature = points[at - 1].real - 2.0 * points[at].real + points[at + 1].real
    points[at].imaginary += 0.5 * coupling * curvature
  }

  var line = Line { points }
  factor = 1.0 / line.probability(layout.left_detector, layout.right_detector).sqrt()
  for edit point in line.points {
    point.real *= factor
    point.imaginary *= factor
  }

  line
}

pub data Result {
  reflected: F64,
  transmitted: F64,
  remaining: F64,
  trapped: F64,
  time: F64,
  is_unsettled: Bool,
}

// A running sum that keeps what each addition rounds away (Neumaier's).
data Sum { rounded: F64 = 0.0, lost: F64 = 0.0 }

fn Sum.add(edit self, term: F64) {
  (large, small) = if @rounded.abs() >= term.abs() { (@rounded, term) } else { (term, @rounded) }
  @rounded = large + small
  @lost += small - (@rounded - large)
}

// Measures every 256 steps, until little is left or the time is up.
pub fn run(grid: Grid, time_limit: F64) -> Result {
  layout = grid.layout
  var line = launch(grid), steps = 0, left = Sum {}, right = Sum {}
  loop {
    (reflected, transmitted) = (left.rounded + left.lost, right.rounded + right.lost)
    time = F64(steps) * time_step(grid)
    remaining = line.probability(layout.left_detector, layout.right_detector)
    trapped = line.probability(layout.origin, layout.barriers_end)
    can_stop = remaining <= 1e-5
      and trapped <= max(transmitted / 1000.0, 1e-9 / 10.0)
      and remaining <= max(reflected / 1000.0, 1e-9 / 10.0)
    if can_stop or time >= time_limit {
      is_unsettled = remaining <= 1e-5
        and time >= time_limit
        and trapped >= 1e-9
        and trapped > transmitted / 100.0
      return Result { reflected, transmitted, remaining, trapped, time, is_unsettled }
    }

    more = ((time_limit - time) / time_step(grid)).ceil().to_int_clamped(1, 256 - steps % 256)
    flows = line.advance(more, [layout.left_detector, layout.right_detector])
    left.add(-flows[0])
    right.add(flows[1])
    steps += more
  }
}

// What the launched packet would transmit if it had forever. For each of its wave numbers, this
// carries a steady wave back through the points' weights, which is far quicker than a run.
pub fn steady_transmission(grid: Grid, weight_of: fn(Int) -> F64) -> F64 {
  weights = List.filled_by(
    grid.layout.barriers_end - grid.layout.origin + 8,
    i => weight_of(grid.layout.barriers_end + 4 - i),
  )

  (middle, width) = (grid.packet.wave_number(grid.mass()), grid.packet.width(grid.mass()))
  var passed = 0.0, total = 0.0
  for i in -400..=400 {
    deviations = F64(i) / 100.0
    phase = (middle + deviations / (2.0 * width)) * grid.spacing
    (cosine, sine) = (phase.cos(), phase.sin())
    var here = (1.0, 0.0), right = (cosine, sine)  // each is a real and an imaginary part
    for weight in weights {
      factor = weight / coupling - 2.0 + 2.0 * cosine
      (here, right) = ((factor * here.0 - right.0, factor * here.1 - right.1), here)
    }

    incoming = (right.0 - here.0 * cosine - here.1 * sine).hypot(
      right.1 - here.1 * cosine + here.0 * sine
    ) / (2.0 * sine)
    share = (-deviations * deviations / 2.0).exp()
    passed += share / (incoming * incoming)
    total += share
  }

  passed / total
}

// How much more than the exact answer that is.
pub fn steady_error(grid: Grid) -> F64 {
  steady_transmission(grid, at => weight_at(grid, at))
    - model.packet_transmission(grid.landscape, grid.packet.energy, grid.packet.spread)
}
