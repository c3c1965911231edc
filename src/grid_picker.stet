// Picks a command's grids, or refuses them and says what to try instead.
//
// src/grid.stet sees that a grid has twenty points to a wavelength, and not too many in all. That
// isn't always enough to put a finished run's transmission within three points of the exact one. A
// grid moves a resonance by a share of its well's depth, which can be more than a slow packet's
// whole spread. So each grid's error is foreseen too.
import parallel
import ./forecast
import ./grid { Grid, Misfit }
import ./landscape { Landscape }
import ./packet { Packet, Spread }
import ./units { Quantity }

// Two of the three points that a run may be off by. The third is for the forecast's own error.
const max_error = 0.02

// A `spacing` that's given is used or refused. With none, the usual one is refined as needed.
pub data GridPicker { line: Landscape, spread: Spread, spacing: Quantity?, runway: F64 = 0.0 }

pub type Refusal =
  | too_coarse(spacing: F64, wavelength: F64, advice: Advice)
  | far_off(spacing: F64, energy: F64, advice: Advice)
  | too_many_points(spacing: F64, length: F64)

// What spacing would be fine enough for all of a command's energies.
pub type Advice = at_most(Quantity) | needs_too_many_points

// One packet's grid isn't accurate. Like a Misfit, this becomes a Refusal once it has its advice.
data FarOff { spacing: F64, energy: F64 }

// A command makes all of its grids first, so that a refusal comes before any work.
pub fn GridPicker.grids(self, energies: [Quantity]) -> List<Grid> {
  claim if succeeds {
    result.size == energies.size and every i, grid in result {
      identical(grid.packet, @packet(energies[i]))
        and grid.packet.energy == energies[i]
        and is_accurate(grid)
    }
  }

  // This comes first, so that a refusal names the shortest wavelength of all.
  if @refusal_of_shortest_wave(energies) is some(refusal) { fail refusal }

  packets = @packets(energies)
  parallel.map(packets, packet => @grid_for(packet)) catch problem {
    fail match problem {
      Misfit(misfit) => @refusal_of(misfit, packets)
      FarOff(off) => Refusal.far_off(off.spacing, off.energy, @advice(packets, finer(off.spacing)))
    }
  }
}

// For a run that comes too late to be refused, so even a spacing that's given is refined.
pub fn GridPicker.refined_grid(self, energy: Quantity) -> Grid? {
  claim if result is some(grid) {
    identical(grid.packet, @packet(energy)) and is_accurate(grid)
  }

  @refine(Grid.new(@line, @packet(energy), @spacing, @runway)) catch _ { return none }
}

// Why the packet that has the shortest wavelength fits on no grid, if it doesn't.
pub fn GridPicker.refusal_of_shortest_wave(self, energies: [Quantity]) -> Refusal? {
  packets = @packets(energies)
  packet = try grid.most_demanding(@line, packets)
  _ = Grid.new(@line, packet, @spacing) catch misfit { return @refusal_of(misfit, packets) }
  none
}

fn GridPicker.packet(self, energy: Quantity) -> Packet { Packet { energy, spread: @spread } }

fn GridPicker.packets(self, energies: [Quantity]) -> List<Packet> {
  energies.map(energy => @packet(energy))
}

fn GridPicker.grid_for(self, packet: Packet) -> Grid {
  claim if succeeds { identical(result.packet, packet) and is_accurate(result) }
  claim if succeeds and @spacing is some(given) { result.spacing == given }

  grid = Grid.new(@line, packet, @spacing, @runway)
  if @spacing is none { return @refine(grid) }
  if not is_accurate(grid) { fail far_off(grid) }
  grid
}

// This grid, or else the first finer one that's accurate.
fn GridPicker.refine(self, first: Grid) -> Grid {
  claim if succeeds {
    identical(result.packet, first.packet) and is_accurate(result)
  }

  var grid = copy first
  while not is_accurate(grid) {
    spacing = finer(grid.spacing) else fail far_off(grid)
    grid = Grid.new(first.landscape, first.packet, spacing, @runway)
  }

  grid
}

fn is_accurate(grid: Grid) -> Bool { forecast.error(grid).abs() <= max_error }

fn far_off(grid: Grid) -> FarOff { FarOff { spacing: grid.spacing, energy: grid.packet.energy } }

fn GridPicker.refusal_of(self, misfit: Misfit, packets: [Packet]) -> Refusal {
  match misfit {
    :too_coarse(spacing, wavelength) => {
      coarsest = Quantity.of(grid.round_down(wavelength / grid.min_points_per_wavelength))
      :too_coarse(spacing, wavelength, @advice(packets, coarsest))
    }
    :too_many_points(spacing, length) => :too_many_points(spacing, length)
  }
}

// Tries finer and finer spacings, from `coarsest`. One grid can be accurate by chance, and the
// student is told that any less will do. So those down to half of it have to be accurate too.
fn GridPicker.advice(self, packets: [Packet], coarsest: Quantity?) -> Advice {
  var next = coarsest, found: Quantity? = none
  while next is some(spacing) and spacing >= (found else spacing) / 2.0 {
    grids = packets.map(packet => Grid.new(@line, packet, spacing, @runway)) catch _ { break }
    suits_all = parallel.find_where(grids, grid => not is_accurate(grid)) is none
    found = if suits_all { found else spacing } else { none }
    next = finer(spacing)
  }

  if found is some(spacing) { :at_most(spacing) } else { :needs_too_many_points }
}

// Each of these steps makes a run take about 40% longer.
fn finer(spacing: F64) -> Quantity? { Quantity.of(grid.round_down(0.9 * spacing)) }
