import ./samples { landscape_of }

fn grid_for(pieces: Str, energy: Quantity, spacing: Quantity?) -> Grid {
  Grid.new(landscape_of(pieces), Packet { energy, spread: 5.0 }, spacing)
}

// The fast side of a 1 eV packet has 1.156 eV, and a wavelength of 1.141 nm.
test "a wavelength needs twenty points" {
  expect grid_for("wall:1eV:1nm", 1.0, 0.057) succeeds
  expect grid_for("wall:1eV:1nm", 1.0, 0.058) fails :too_coarse(_, _)
  expect grid_for("wall:1eV:1nm", 1.1, 0.057) fails :too_coarse(_, _)
}

test "a heavier particle needs a finer grid, and a lighter one doesn't" {
  (mass, enough, too_coarse) = each((100.0, 0.0057, 0.0058), (0.01, 0.57, 0.58))
  line = Landscape { ..landscape_of("wall:1eV:1nm"), mass: Mass(mass) }
  packet = Packet { energy: 1.0, spread: 5.0 }
  expect Grid.new(line, packet, Quantity(enough)) succeeds
  expect Grid.new(line, packet, Quantity(too_coarse)) fails :too_coarse(_, _)
}

test "the shortest and the longest waves that can be asked for get a grid" {
  (energy, mass, pieces) = each((1e9, 10_000.0, "well:1e9eV:1e-9nm"), (1e-9, 0.001, "gap:1e9nm"))
  line = Landscape { ..landscape_of(pieces), mass: Mass(mass) }
  expect Grid.new(line, Packet { energy: Quantity(energy), spread: 20.0 }, none) succeeds
}

test "a deep well or a tall wall, anywhere on the line, needs a finer grid" {
  pieces = each("well:4eV:1nm", "wall:6eV:1nm", "gap:1nm wall:1eV:1nm well:4eV:1nm gap:1nm")
  expect grid_for(pieces, 1.0, 0.027) succeeds
  expect grid_for(pieces, 1.0, 0.028) fails :too_coarse(_, _)
}

test "a line with too many points is refused before it's made" {
  expect grid_for("wall:1eV:1e9nm", 1.0, none) fails :too_many_points(_, _)
  expect grid_for("wall:1eV:1nm", 1e-9, 1e-9) fails :too_many_points(_, _)
}

test "a grid that's picked for the student is never too coarse" (line: Landscape, packet: Packet) {
  grid = Grid.new(line, packet, none) catch misfit {
    expect misfit is :too_many_points(_, _)
    return
  }

  expect 39.99 <= grid.shortest_wavelength / grid.spacing <= 44.01
  expect grid.layout.size <= max_points
}

test "the barriers lie between the detectors, and the absorbers lie outside them" {
  grid = grid_for("wall:2eV:0.25nm", 1.0, 0.02)
  layout = grid.layout
  potentials = List.filled_by(layout.size, i => grid.potential(i))
  expect (potentials.sum() * 0.02).is_near(0.5, 1e-12)
  expect potentials[..layout.origin - 2].all(v => v == 0.0)
  expect potentials[layout.barriers_end + 2..].all(v => v == 0.0)
  expect grid.absorber_depth(0) == 1.0 and grid.absorber_depth(layout.size - 1) == 1.0
  expect grid.absorber_depth(layout.left_detector) == 0.0
  expect grid.absorber_depth(layout.right_detector - 1) == 0.0
}

expect round_down(0.028519) == 0.028
expect round_down(0.5) == 0.5
expect round_down(1999.0) == 1900.0
