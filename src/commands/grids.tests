// The grid that a command uses, or refuses and suggests another for. First come the tests of twenty
// points to a wavelength, and then those of a transmission within three points.
import server/scenarios { run_command }
import ../grid { Grid }
import ../landscape { Landscape }
import ../main { output_of, refusal_of, with_tool }
import ../packet { Packet, Spread }
import ../plain
import ../samples { Sharp }
import ../sweep { Plan }
import ../units { Mass, Quantity }

const sharp_line = "wall:4.5eV:0.25nm well:5eV:0.4nm wall:4.5eV:0.25nm"

type Small = Int where 1 <= it <= 9

type PointsPerWavelength = Int where 15 <= it <= 60

fn arguments_for(line: Landscape, spread: Spread) -> Text {
  "--mass {line.mass} --spread {spread} --time 1e-9 {line.description()}"
}

// The grid that `run` names in its heading.
fn grid_of_run(line: Landscape, packet: Packet) -> Grid {
  output = output_of("run -e {packet.energy} --snapshots 0 {arguments_for(line, packet.spread)}")
  (_, some(rest)) = output.cut_text(" points, ") else panic("it names its grid")
  Grid.new(line, packet, Quantity(rest.cut(' ').0.to_float() else panic("it's a number")))
}

fn worst_error(line: Landscape, energies: [Quantity], spread: Spread, spacing: Quantity) -> F64 {
  grids = energies.map(energy => Grid.new(line, Packet { energy, spread }, spacing))
  grids.map(grid => plain.steady_error(grid).abs()).max() else panic("there's an energy")
}

test "a grid that's too coarse is refused, and the one that's suggested works" with scenarios {
  set_time_limit(120s)
  with_tool(() => {
    expect refusal_of("run -e 1 wall:2eV:0.3nm --grid 0.1")
      == "tunnel: a wavelength of 1.141 nm is too short for a grid of 0.1 nm, since it needs 20 "
        + "points. Use --grid 0.057 or less, or leave --grid out\n"
    expect output_of("run -e 1 wall:2eV:0.3nm --grid 0.057").contains("Finished")
  })
}

test "the grid that's suggested for a sweep suits its highest energy too" with scenarios {
  with_tool(() => {
    expect refusal_of("sweep --from 1 --to 9 --grid 0.1 wall:2eV:0.3nm").contains("--grid 0.019 or")
  })
}

test "any command accepts the grid that its refusal suggests" (
  first: Small,
  second: Small,
  size: Small,
) with scenarios {
  command = each(
    "run -e {first} --snapshots 0",
    "sweep --from {first} --to {first + second} --points 3",
    "compare -e {first} -e {second}",
  )
  arguments = "{command} --spread 20 --time 1e-9 {each("wall", "well")}:{size}eV:0.1nm"
  with_tool(() => {
    advice = refusal_of("{arguments} --grid 1").cut_text("Use --grid ").1 else panic("it has some")
    _ = output_of("{arguments} --grid {advice.cut(' ').0}")
  })
}

// A fortieth of the shortest wavelength would be 0.011 nm.
test "a usual grid that would be far off is made finer" with scenarios {
  set_time_limit(120s)
  with_tool(() => {
    output = output_of(
      "run -e 0.0489 --snapshots 0 --time 1 wall:3.7eV:0.27nm well:7.3eV:0.54nm wall:3.7eV:0.27nm"
    )
    expect output == """
      barriers  wall:3.7eV:0.27nm well:7.3eV:0.54nm wall:3.7eV:0.27nm
      packet    0.0489 eV ± 5%, wavelength 5.546 nm, width 17.65 nm
      grid      31,134 points, 0.0088 nm apart

                      share  probability
      reflected      0.000%       < 1e-9
      transmitted    0.000%       < 1e-9
      remaining    100.000%      1.00000
      total        100.000%     1 ± 1e-9

      Not finished after 1.001 fs. Of what remains, 0% is trapped among the barriers.
      A longer --time would let more of it leave.

      """
  })
}

// slow/accuracy.sh sees these runs to their ends.
test "the usual grid is within three points on the side of a sharp resonance" with scenarios {
  set_time_limit(120s)
  (pieces, energy, spread) = each(
    ("wall:3.2eV:0.38nm well:2.1eV:0.23nm wall:3.2eV:0.38nm", 0.0884, 1.0),
    ("wall:3.7eV:0.27nm well:7.3eV:0.54nm wall:3.7eV:0.27nm", 0.0489, 5.0),
  )
  packet = Packet { energy: Quantity(energy), spread: Spread(spread) }
  with_tool(() => {
    grid = grid_of_run(samples.landscape_of(pieces), packet)
    expect plain.steady_error(grid).abs() <= 0.03
  })
}

test "any usual grid is within three points, and stays as it is if it's within one" (
  sharp: Sharp,
  other_mass: Mass,
) with scenarios {
  set_time_limit(120s)
  (line, packet) = (sharp.line(each(units.electron, other_mass)), sharp.packet())
  first = Grid.new(line, packet, none)
  with_tool(() => {
    grid = grid_of_run(line, packet)
    expect plain.steady_error(grid).abs() <= 0.03
    expect grid.spacing == first.spacing or plain.steady_error(first).abs() > 0.01
  })
}

// Each of these grids has twenty points to the wavelength. The first would transmit 87.866%, for an
// exact 39.491%.
test "a grid that would be far off is refused" with scenarios {
  command = each(
    "run --snapshots 0 --spread 1 --energy 0.1083 --grid 0.027 {sharp_line}",
    "run --energy 0.1116 --grid 0.027 {sharp_line}",
    "sweep --from 0.09 --to 0.13 --points 6 --grid 0.026 {sharp_line}",
    "compare --mass 0.1 -e 1.116 --grid 0.027 wall:45eV:0.25nm well:50eV:0.4nm wall:45eV:0.25nm",
  )
  with_tool(() => {
    expect refusal_of("{command} --time 1e-9").contains("Use --grid ")
  })
}

test "a refusal names the energy that's far off, and a grid that isn't" with scenarios {
  with_tool(() => {
    expect refusal_of("compare -e 0.3 -e 0.1116 --grid 0.026 {sharp_line}")
      == "tunnel: a grid of 0.026 nm would put the transmission at 0.1116 eV too far from the exact "
        + "one. Use --grid 0.012 or less, or leave --grid out\n"
  })
}

test "any --grid is within three points at every energy, or is refused for one that is" (
  sharp: Sharp,
  mass: Mass,
  points: PointsPerWavelength,
) with scenarios {
  set_time_limit(120s)
  (line, packet) = (sharp.line(mass), sharp.packet())
  plan = Plan { from: Quantity(packet.energy / 1.5), to: Quantity(packet.energy * 1.5), count: 3 }
  energies = plan.energies()
  (command, its_energies) = each(
    ("run -e {energies[1]} --snapshots 0", energies[1..2]),
    ("sweep --from {plan.from} --to {plan.to} --points 3", energies[..]),
    ("compare {energies.map(energy => "-e {energy}").join(" ")}", energies[..]),
  )
  arguments = "{command} {arguments_for(line, packet.spread)}"
  given = Quantity(Grid.new(line, packet, none).shortest_wavelength / (F64(points) + 0.5))
  with_tool(() => {
    result = run_command("{arguments} --grid {given}")
    var spacing = given
    if result.exit_code != 0 {
      expect result.exit_code == 2 and result.stdout == ""
      expect points < 21 or worst_error(line, its_energies, packet.spread, given) > 0.01
      advice = result.stderr.cut_text("Use --grid ").1 else panic("it has some")
      spacing = Quantity(advice.cut(' ').0.to_float() else panic("it's a number"))
      _ = output_of("{arguments} --grid {spacing}")
    }

    expect worst_error(line, its_energies, packet.spread, spacing) <= 0.03
  })
}

test "a grid that's fine enough can't have too many points" with scenarios {
  set_time_limit(120s)
  command = "run --spread 0.06 --energy 0.1083 --snapshots 0 --time 1e-9 {sharp_line}"
  with_tool(() => {
    expect refusal_of(command).contains("would have over 1,000,000 of them")
    expect refusal_of("{command} --grid {each(0.027, 0.1)}").ends_with(
      ". A --grid that's fine enough would have over 1,000,000 points. Try a larger --spread or "
        + "smaller barriers, or leave --grid out\n"
    )
  })
}

test "a refusal says why it has no grid to suggest" with scenarios {
  set_time_limit(120s)
  with_tool(() => {
    expect refusal_of("run -e 0.1083 --spread 0.06 --snapshots 0 --grid 0.027 {sharp_line}")
      == "tunnel: a grid of 0.027 nm would put the transmission at 0.1083 eV too far from the exact "
        + "one. A --grid that's fine enough would have over 1,000,000 points. Try a larger --spread "
        + "or smaller barriers, or leave --grid out\n"
  })
}
