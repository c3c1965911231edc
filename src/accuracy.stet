// Chooses grids that put a finished run's transmission within three points of the exact one.
//
// Twenty points to a wavelength aren't always enough for that. A grid moves a resonance by a share
// of its well's depth, which can be more than a slow packet's whole spread.
import parallel
import ./forecast
import ./grid { Grid, Refusal }
import ./landscape { Landscape }
import ./packet { Packet }
import ./units { Quantity }

// A grid that's off by under one point has to be kept, and one that's off by over three can't be.
// This leaves as much room on each side for the forecast's own error.
const max_error = 0.02

pub fn is_accurate(grid: Grid) -> Bool { forecast.error(grid).abs() <= max_error }

// This grid, or else the first finer one that's accurate.
pub fn refined(first: Grid, runway: F64 = 0.0) -> Grid {
  claim if succeeds {
    identical(result.packet, first.packet) and is_accurate(result)
  }

  var grid = copy first
  while not is_accurate(grid) {
    spacing = finer(grid.spacing) else fail far_off(grid)
    grid = Grid.new(first.landscape, first.packet, spacing, runway)
  }

  grid
}

fn far_off(grid: Grid) -> Refusal { :far_off(spacing: grid.spacing, energy: grid.packet.energy) }

// A `spacing` that's given is used or refused, and the usual one is refined.
fn grid_for(line: Landscape, packet: Packet, spacing: Quantity?, runway: F64) -> Grid {
  claim if succeeds { identical(result.packet, packet) and is_accurate(result) }
  claim if succeeds and spacing is some(given) { result.spacing == given }

  grid = Grid.new(line, packet, spacing, runway)
  if spacing is none { return refined(grid, runway) }
  if not is_accurate(grid) { fail far_off(grid) }
  grid
}

pub fn grids_for(
  line: Landscape,
  packets: [Packet],
  spacing: Quantity?,
  runway: F64,
) -> List<Grid> {
  claim if succeeds {
    result.size == packets.size
      and every i, grid in result { identical(grid.packet, packets[i]) and is_accurate(grid) }
  }

  // A refusal names the shortest wavelength of all.
  if grid.most_demanding(line, packets) is some(packet) { _ = Grid.new(line, packet, spacing) }

  parallel.map(packets, packet => grid_for(line, packet, spacing, runway))
}

// A spacing to use in place of one that was refused, unless that would take too many points.
pub fn suggestion(line: Landscape, packets: [Packet], reason: Refusal, runway: F64) -> Quantity? {
  var next = match reason {
    :too_coarse(_, wavelength) =>
      Quantity.of(grid.round_down(wavelength / grid.min_points_per_wavelength))
    :far_off(spacing, _) => finer(spacing)
    :too_many_points(_, _) => return none
  }

  // One grid can be accurate by chance, and the student is told that any less will do. So those
  // down to half of it have to be accurate too.
  var found: Quantity? = none
  while next is some(spacing) and spacing >= (found else spacing) / 2.0 {
    grids = packets.map(packet => Grid.new(line, packet, spacing, runway)) catch _ { break }
    suits_all = parallel.find_where(grids, grid => not is_accurate(grid)) is none
    found = if suits_all { found else spacing } else { none }
    next = finer(spacing)
  }

  found
}

// Each of these steps makes a run take about 40% longer.
fn finer(spacing: F64) -> Quantity? { Quantity.of(grid.round_down(0.9 * spacing)) }
