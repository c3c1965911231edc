// These tests run the real main on a simulated machine.
import server/scenarios { CommandResult, run_command }
import ./plain
import ./samples { Sharp }
import ./wave

fn with_tool(scene: fn()) { scenarios.run(main, autostart: false, scene) }

// What a command prints, if it succeeds with nothing on standard error.
fn output_of(arguments: Str) -> Text {
  result = run_command(arguments)
  expect result.exit_code == 0 and result.stderr == ""
  result.stdout
}

// The message of a command that's refused before it prints anything else.
fn refusal_of(arguments: Str) -> Text {
  result = run_command(arguments)
  expect result.exit_code == 2 and result.stdout == ""
  result.stderr
}

test "run reports where the particle went" with scenarios {
  with_tool(() => {
    expect output_of("run --energy 1 --spread 20 --snapshots 0 wall:2eV:0.3nm") == """
      barriers  wall:2eV:0.3nm
      packet    1 eV ± 20%, wavelength 1.226 nm, width 0.976 nm
      grid      1,114 points, 0.023 nm apart

                      share  probability
      reflected     82.608%      0.82608
      transmitted   17.391%      0.17391
      remaining      0.001%     9.27e-06
      total        100.000%     1 ± 1e-9

      Finished after 54.75 fs, with at most 0.001% left near the barriers.

      """
  })
}

test "a run that's cut short says so" with scenarios {
  with_tool(() => {
    output = output_of("run -e 1 --spread 20 --time 70 wall:2eV:0.4nm gap:0.3nm wall:2eV:0.4nm")
    expect output.contains("Not finished after 70 fs. Of what remains, 45% is trapped")
    expect not output.contains("Finished")
  })
}

// The packet's fast edge crawls over this wall for long after the rest has been reflected.
test "run says when more time could add to a finished run's transmission" with scenarios {
  with_tool(() => {
    expect output_of("run -e 1 --spread 20 --time 60 wall:2eV:3nm").ends_with("""
      Finished after 60 fs, with at most 0.001% left near the barriers.
      The transmission is not settled, and a longer --time could add to it.

      """)
  })
}

test "a grid that's too coarse is refused, and the one that's suggested works" with scenarios {
  set_time_limit(120s)
  with_tool(() => {
    expect refusal_of("run -e 1 wall:2eV:0.3nm --grid 0.1")
      == "tunnel: a wavelength of 1.141 nm is too short for a grid of 0.1 nm, since it needs 20 "
        + "points. Use --grid 0.057 or less, or leave --grid out\n"
    expect output_of("run -e 1 wall:2eV:0.3nm --grid 0.057").contains("Finished")
  })
}

test "the grid that's suggested for a sweep suits its highest energy too" with scenarios {
  with_tool(() => {
    expect refusal_of("sweep --from 1 --to 9 --grid 0.1 wall:2eV:0.3nm").contains("--grid 0.019 or")
  })
}

type Small = Int where 1 <= it <= 9

test "any command accepts the grid that its refusal suggests" (
  first: Small,
  second: Small,
  size: Small,
) with scenarios {
  command = each(
    "run -e {first} --snapshots 0",
    "sweep --from {first} --to {first + second} --points 3",
    "compare -e {first} -e {second}",
  )
  arguments = "{command} --spread 20 --time 1e-9 {each("wall", "well")}:{size}eV:0.1nm"
  with_tool(() => {
    advice = refusal_of("{arguments} --grid 1").cut_text("Use --grid ").1 else panic("it has some")
    _ = output_of("{arguments} --grid {advice.cut(' ').0}")
  })
}

const sharp_line = "wall:4.5eV:0.25nm well:5eV:0.4nm wall:4.5eV:0.25nm"

// Each of these grids has twenty points to the wavelength. The first would transmit 87.866%, for an
// exact 39.491%.
test "a grid that would be far off is refused" with scenarios {
  command = each(
    "run --snapshots 0 --spread 1 --energy 0.1083 --grid 0.027 {sharp_line}",
    "run --energy 0.1116 --grid 0.027 {sharp_line}",
    "sweep --from 0.09 --to 0.13 --points 6 --grid 0.026 {sharp_line}",
    "compare --mass 0.1 -e 1.116 --grid 0.027 wall:45eV:0.25nm well:50eV:0.4nm wall:45eV:0.25nm",
  )
  with_tool(() => {
    expect refusal_of("{command} --time 1e-9").contains("Use --grid ")
  })
}

test "a refusal names the energy that's far off, and a grid that isn't" with scenarios {
  with_tool(() => {
    expect refusal_of("compare -e 0.3 -e 0.1116 --grid 0.026 {sharp_line}")
      == "tunnel: a grid of 0.026 nm would put the transmission at 0.1116 eV too far from the exact "
        + "one. Use --grid 0.012 or less, or leave --grid out\n"
  })
}

test "a grid that's fine enough can't have too many points" with scenarios {
  set_time_limit(120s)
  command = "run --spread 0.06 --energy 0.1083 --snapshots 0 --time 1e-9 {sharp_line}"
  with_tool(() => {
    expect refusal_of(command).contains("would have over 1,000,000 of them")
    expect refusal_of("{command} --grid {each(0.027, 0.1)}").ends_with(
      ". A --grid that's fine enough would have over 1,000,000 points. Try a larger --spread or "
        + "smaller barriers, or leave --grid out\n"
    )
  })
}

// The grid that `run` names in its heading.
fn grid_of_run(line: Landscape, packet: Packet) -> Grid {
  output = output_of("run -e {packet.energy} --snapshots 0 {arguments_for(line, packet.spread)}")
  (_, some(rest)) = output.cut_text(" points, ") else panic("it names its grid")
  Grid.new(line, packet, Quantity(rest.cut(' ').0.to_float() else panic("it's a number")))
}

fn arguments_for(line: Landscape, spread: Spread) -> Text {
  "--mass {line.mass} --spread {spread} --time 1e-9 {line.description()}"
}

// slow/accuracy.sh sees these runs to their ends.
test "the usual grid is within three points on the side of a sharp resonance" with scenarios {
  set_time_limit(120s)
  (pieces, energy, spread) = each(
    ("wall:3.2eV:0.38nm well:2.1eV:0.23nm wall:3.2eV:0.38nm", 0.0884, 1.0),
    ("wall:3.7eV:0.27nm well:7.3eV:0.54nm wall:3.7eV:0.27nm", 0.0489, 5.0),
  )
  packet = Packet { energy: Quantity(energy), spread: Spread(spread) }
  with_tool(() => {
    grid = grid_of_run(samples.landscape_of(pieces), packet)
    expect plain.steady_error(grid).abs() <= 0.03
  })
}

test "any usual grid is within three points, and stays as it is if it's within one" (
  sharp: Sharp,
  other_mass: Mass,
) with scenarios {
  set_time_limit(120s)
  (line, packet) = (sharp.line(each(units.electron, other_mass)), sharp.packet())
  first = Grid.new(line, packet, none)
  with_tool(() => {
    grid = grid_of_run(line, packet)
    expect plain.steady_error(grid).abs() <= 0.03
    expect grid.spacing == first.spacing or plain.steady_error(first).abs() > 0.01
  })
}

type PointsPerWavelength = Int where 15 <= it <= 60

test "any --grid is within three points at every energy, or is refused for one that is" (
  sharp: Sharp,
  mass: Mass,
  points: PointsPerWavelength,
) with scenarios {
  set_time_limit(120s)
  (line, packet) = (sharp.line(mass), sharp.packet())
  plan = Plan { from: Quantity(packet.energy / 1.5), to: Quantity(packet.energy * 1.5), count: 3 }
  energies = plan.energies()
  (command, its_energies) = each(
    ("run -e {energies[1]} --snapshots 0", energies[1..2]),
    ("sweep --from {plan.from} --to {plan.to} --points 3", energies[..]),
    ("compare {energies.map(energy => "-e {energy}").join(" ")}", energies[..]),
  )
  arguments = "{command} {arguments_for(line, packet.spread)}"
  given = Quantity(Grid.new(line, packet, none).shortest_wavelength / (F64(points) + 0.5))
  with_tool(() => {
    result = run_command("{arguments} --grid {given}")
    var spacing = given
    if result.exit_code != 0 {
      expect result.exit_code == 2 and result.stdout == ""
      expect points < 21 or worst_error(line, its_energies, packet.spread, given) > 0.01
      advice = result.stderr.cut_text("Use --grid ").1 else panic("it has some")
      spacing = Quantity(advice.cut(' ').0.to_float() else panic("it's a number"))
      _ = output_of("{arguments} --grid {spacing}")
    }

    expect worst_error(line, its_energies, packet.spread, spacing) <= 0.03
  })
}

fn worst_error(line: Landscape, energies: [Quantity], spread: Spread, spacing: Quantity) -> F64 {
  grids = energies.map(energy => Grid.new(line, Packet { energy, spread }, spacing))
  grids.map(grid => plain.steady_error(grid).abs()).max() else panic("there's an energy")
}

test "a mistake on the command line is named" with scenarios {
  with_tool(() => {
    expect refusal_of("run -e 1 wall:2:3").contains("has to be like wall:2eV:0.3nm")
    expect refusal_of("run -e 0 gap:1nm").contains("--energy: has to be a positive number")
    expect refusal_of("run -e nan gap:1nm").contains("--energy has to be a number")
    expect refusal_of("run -e 1").contains("too few arguments")
    expect refusal_of("run -e 1 gap:1nm --spread 30").contains("--spread: has to be a percentage")
    expect refusal_of("run -e 1 gap:1e8nm").contains("over 1,000,000")
  })
}

test "run draws the collision" with scenarios {
  with_tool(() => {
    expect output_of("run -e 1 --spread 20 --zoom --snapshots 1 wall:2eV:0.3nm").contains("""
      |ψ|² from -1.84 to 2.14 nm. Full height is 1.207 per nm. # is a wall, U a well.

      t = 10.13 fs: 85.577% to the left, 6.222% among the barriers, 8.201% to the right
                                      ▅█▄ ░░░░░░
                          ▁▄▁        ▃███▄░░░░░░
                         ▃███▂      ▁█████░░░░░░
              ▁▄▃       ▂█████▁     ██████▇░░░░░
            ▂▆████▃     ███████▁   ▆███████▅░░░░
      ▄▂▁.▂▅███████▅▁.▃█████████▃▁▅██████████▅▄▃▂▂▂▂▂▂▂▂▂▂▂▂▂▂▂▂▂▂▂▂▁▁▁▁▁▁▁▁▁▁▁▁▁▁▁▁
      ────────────────────────────────────######────────────────────────────────────
      """)
  })
}

// The density there is 0.101 per nm, and finer grids agree on 0.30% for the widest.
test "a caption puts little among thin barriers" with scenarios {
  set_time_limit(120s)
  (piece, share, tolerance) =
    each(("wall:2eV:0.001nm", 0.01, 0.0), ("gap:1e-9nm", 0.0, 0.0), ("wall:2eV:0.03nm", 0.3, 0.02))
  with_tool(() => {
    output = output_of("run --energy 1 --zoom --snapshots 1 {piece}")
    shown = output.cut_text("% among the barriers").0.cut_last(' ').1 else panic("it has a caption")
    expect shown.to_float() is some(among) and (among - share).abs() <= tolerance
  })
}

test "compare sets measurements beside the formula" with scenarios {
  set_time_limit(120s)
  with_tool(() => {
    expect output_of("compare wall:2eV:0.3nm -e 1 -e 3 --spread 20") == """
      barriers  wall:2eV:0.3nm
      packets   one for each energy, ± 20%

      energy  measured  textbook  off by  plane wave
        1 eV   0.17391   0.17401  -0.05%     0.16897
        3 eV   0.73502   0.73495  +0.01%     0.75021

      Each is the probability of transmission. "textbook" averages the formula over the
      packet's energies, and "plane wave" is the formula at the one energy.

      """
    expect output_of("compare well:1eV:0.3nm --spread 20").count(" eV ") == 8
    expect output_of("compare wall:2eV:0.3nm -e 1 --time 1").contains("not finished")
    expect output_of("compare wall:2eV:5nm -e 0.5 --spread 20").contains("< 1e-9       -")
  })
}

test "compare doesn't blame the formula for a transmission that's not settled" with scenarios {
  with_tool(() => {
    output = output_of("compare wall:2eV:3nm -e 1 --spread 20 --time 60")
    expect output.contains("3.66e-06  5.09e-06  not settled")
    expect output.ends_with(
      "energy.\nWhere it's not settled, a longer --time could add to the transmission.\n"
    )
  })
}

test "a transmission that's too small to show yet isn't settled either" with scenarios {
  set_time_limit(120s)
  with_tool(() => {
    output = output_of("compare wall:2eV:30nm -e 1 --spread 20 --grid 0.04 --time 60")
    expect output.contains("1 eV    < 1e-9  5.09e-06  not settled")
  })
}

test "compare takes a line of several pieces" with scenarios {
  set_time_limit(120s)
  with_tool(() => {
    output = output_of("compare --spread 20 --time 1e-9 gap:1nm wall:1eV:0.1nm well:2eV:0.1nm")
    expect output.count(" eV ") == 8 and output.count("not finished") == 8
    expect output.contains("\n0.5 eV ") and output.contains("\n  6 eV ")

    // All that passes these walls is in one peak, at 0.88716 eV, which is 4e-10 eV wide.
    expect output_of("compare -e 0.89 --spread 1 --time 1e-9 wall:2eV:2nm gap:1nm wall:2eV:2nm")
      .contains("0.89 eV    < 1e-9  2.90e-08  not finished      < 1e-9")
  })
}

test "compare needs a wall or a well, and refuses before it runs anything" with scenarios {
  with_tool(() => {
    expect refusal_of("compare gap:1nm").contains("has to be a wall or a well")
    expect refusal_of("compare gap:1nm gap:2nm").contains("has to be a wall or a well")
    expect refusal_of("compare wall:1eV:1nm -e 1 -e 9 --grid 0.05").contains("too short for a grid")
  })
}

test "sweep lists each energy, and then the resonances" with scenarios {
  set_time_limit(120s)
  with_tool(() => {
    expect output_of("sweep --from 0.6 --to 1.8 --points 6 --spread 15 {double_wall}") == """
      barriers  wall:2eV:0.3nm gap:0.3nm wall:2eV:0.3nm
      packets   one for each energy, ± 15%

       energy  reflected  transmitted  remaining
      0.60 eV    99.330%       0.669%     0.001%  │▏
      0.75 eV    93.867%       6.132%     0.001%  │█▏
      0.93 eV    69.277%      30.722%     0.001%  │██████▏ peak
      1.16 eV    70.403%      29.596%     0.001%  │█████▉
      1.44 eV    88.487%      11.512%     0.001%  │██▎
      1.80 eV    91.214%       8.785%     0.001%  │█▊

      In each row, the probabilities total 1 ± 1e-9.

      Resonance near 1.03 eV: 36.326% is transmitted.

      """
  })
}

const double_wall = "wall:2eV:0.3nm gap:0.3nm wall:2eV:0.3nm"

test "sweep finds a resonance that's still trapped, and doesn't call it finished" with scenarios {
  set_time_limit(120s)
  with_tool(() => {
    output = output_of(
      "sweep --from 0.5 --to 1.1 --points 3 --spread 20 --grid 0.04 --time 200 wall:2eV:0.8nm gap:0.4nm wall:2eV:0.8nm"
    )
    expect output.contains("peak, not finished") and output.contains("remains (not finished).")
    expect output.contains("Resonance near") and not output.contains("echo")
  })
}

// All of the wave is reflected in the end. But a slow packet seldom passes the first wall, and a
// fast one is back in time, so what's left at 130 fs has a peak.
test "sweep doesn't call an echo between distant walls a resonance" with scenarios {
  set_time_limit(120s)
  with_tool(() => {
    output = output_of(
      "sweep --from 0.4 --to 1.6 --points 3 --spread 20 --grid 0.03 --time 130 wall:1eV:0.2nm gap:30nm wall:4eV:2nm"
    )
    expect output.contains("Unconfirmed peak near") and output.contains("could be just an echo")
    expect not output.contains("Resonance")
  })
}

// These barriers are short, but the wave crawls across their raised floor. The peak slides from
// 1.3 eV down to 1.03 eV as the time limit grows.
test "sweep doesn't call a slow echo a resonance" with scenarios {
  set_time_limit(120s)
  with_tool(() => {
    output = output_of(
      "sweep --from 0.9 --to 1.9 --points 3 --spread 10 --grid 0.03 --time 250 wall:2eV:0.4nm wall:1eV:4nm wall:4eV:0.8nm"
    )
    expect output.contains("Unconfirmed peak near") and output.contains("could be just an echo")
    expect not output.contains("Resonance")
  })
}

// The transmission only rises here. But at 44 fs most of the reflection hasn't reached its
// detector, and the part that has is least at 2.9 eV.
test "sweep doesn't find a resonance in a reflection that's still on its way" with scenarios {
  set_time_limit(120s)
  with_tool(() => {
    output = output_of(
      "sweep --from 2.8 --to 3.03 --points 3 --time 44.3 well:0.32eV:5.1nm wall:2.3eV:0.07nm wall:0.52eV:0.1nm"
    )
    expect output.contains("peak, not finished") and not output.contains("Resonance")
  })
}

test "sweep doesn't rule out a resonance before its packets are back" with scenarios {
  with_tool(() => {
    output = output_of("sweep --from 0.6 --to 1.8 --points 6 --spread 15 --time 20 {double_wall}")
    expect output.contains("A longer --time would tell")
  })
}

test "whenever its time is up, a sweep counts the resonances rightly or asks for more"
    with scenarios {
  set_time_limit(120s)
  (pieces, resonances) = each((double_wall, 1), ("gap:1nm wall:2eV:0.1nm", 0))
  time = each(1, 10, 20, 30, 45, 70, 100, 150)
  with_tool(() => {
    output = output_of(
      "sweep --from 0.6 --to 1.8 --points 4 --spread 20 --grid 0.03 --time {time} {pieces}"
    )
    named = output.count("Resonance near")
    expect named == resonances or (named < resonances and output.contains("A longer --time"))
  })
}

test "sweep says when it finds nothing, and when it could have missed something" with scenarios {
  set_time_limit(120s)
  with_tool(() => {
    output = output_of("sweep --from 1 --to 9 --points 3 --spread 20 wall:1eV:0.1nm")
    expect output.contains("No resonance") and output.contains("could lie between them")
  })
}

test "a sweep that can't be done is refused before it starts" with scenarios {
  with_tool(() => {
    expect refusal_of("sweep --from 2 --to 2 gap:1nm").contains("--from has to be below --to")
    expect refusal_of("sweep --from 1 --to 2 --points 2 gap:1nm").contains("--points")
    expect refusal_of("sweep --from 1 --to 9 --grid 0.05 gap:1nm").contains("too short for a grid")
    expect refusal_of("sweep --from 1 --to 2 --spread 1e-9 gap:1nm").contains("over 1,000,000")
  })
}

const trapped_warning = "tunnel: if the wave stays trapped, this may take minutes or more. "
  + "A shorter --time would be quicker\n"

// What a command prints, if it succeeds after warning that its wave could stay for long.
fn warned_output_of(arguments: Str) -> Text {
  result = run_command(arguments)
  expect result.exit_code == 0 and result.stderr == trapped_warning
  result.stdout
}

test "run warns of a long --time, and still stops when its wave has left" with scenarios {
  set_time_limit(120s)
  with_tool(() => {
    expect warned_output_of("run -e 1 --snapshots 0 --time 1e9 wall:2eV:0.3nm") == """
      barriers  wall:2eV:0.3nm
      packet    1 eV ± 5%, wavelength 1.226 nm, width 3.904 nm
      grid      2,171 points, 0.028 nm apart

                      share  probability
      reflected     83.078%      0.83078
      transmitted   16.921%      0.16921
      remaining      0.001%     5.71e-06
      total        100.000%     1 ± 1e-9

      Finished after 152.9 fs, with at most 0.001% left near the barriers.

      """
  })
}

test "compare warns of a long --time, and still stops when its wave has left" with scenarios {
  set_time_limit(120s)
  with_tool(() => {
    expect warned_output_of("compare -e 1 --time 1e9 wall:2eV:0.3nm") == """
      barriers  wall:2eV:0.3nm
      packets   one for each energy, ± 5%

      energy  measured  textbook  off by  plane wave
        1 eV   0.16921   0.16929  -0.05%     0.16897

      Each is the probability of transmission. "textbook" averages the formula over the
      packet's energies, and "plane wave" is the formula at the one energy.

      """
  })
}

test "sweep warns of a long --time, and still stops when its wave has left" with scenarios {
  set_time_limit(120s)
  with_tool(() => {
    expect warned_output_of("sweep --from 1 --to 1.1 --points 3 --time 1e9 wall:2eV:0.3nm") == """
      barriers  wall:2eV:0.3nm
      packets   one for each energy, ± 5%

        energy  reflected  transmitted  remaining
      1.000 eV    83.078%      16.921%     0.001%  │███▍
      1.049 eV    81.902%      18.097%     0.001%  │███▌
      1.100 eV    80.638%      19.362%     0.000%  │███▊

      In each row, the probabilities total 1 ± 1e-9.

      No resonance stands out in this range.

      """
  })
}

test "a --time that's soon used up gets no warning" with scenarios {
  set_time_limit(120s)
  with_tool(() => {
    expect output_of("run -e 1 --time 1000 wall:2eV:0.3nm").contains("Finished")
  })
}

type Percent = Int where 1 <= it <= 300 and it != 100
type FewRuns = Int where 3 <= it <= 5

// These waves leave at once, but the command can't know that.
test "any command warns just when all of its --time would take over a minute" (
  percent_of_a_minute: Percent,
  runs: FewRuns,
) with scenarios {
  set_time_limit(120s)
  energies = Plan { from: 1.0, to: 1.2, count: runs }.energies()
  (command, its_energies) = each(
    ("run -e 1 --snapshots 0", energies[..1]),
    ("sweep --from 1 --to 1.2 --points {runs}", energies[..]),
    ("compare {energies.map(energy => "-e {energy}").join(" ")}", energies[..]),
  )

  // A minute is enough to advance a point 2.5e11 times.
  advances_per_fs = its_energies.sum(energy => {
    grid = Grid.new(samples.landscape_of("wall:1eV:0.1nm"), Packet { energy, spread: 20.0 }, 0.04)
    F64(grid.layout.size) / wave.time_step(grid)
  })

  time = 2.5e11 / advances_per_fs * F64(percent_of_a_minute) / 100.0
  arguments = "{command} --spread 20 --grid 0.04 --time {time} wall:1eV:0.1nm"
  with_tool(() => {
    _ = if percent_of_a_minute > 100 { warned_output_of(arguments) } else { output_of(arguments) }
  })
}

test "resonances lists each one's energy, height, width and lifetime" with scenarios {
  with_tool(() => {
    output = output_of("resonances --from 0.1 --to 1.9 wall:2eV:0.6nm gap:1nm wall:2eV:0.6nm")
    expect output == """
      barriers  wall:2eV:0.6nm gap:1nm wall:2eV:0.6nm
      packets   one for each energy, ± 5%

           energy  plane wave   packet         width      lifetime
      0.228898 eV     1.00000  0.00358  6.552e-05 eV  1.005e+04 fs
      0.887069 eV     1.00000  0.02254   0.001617 eV        407 fs
       1.83622 eV     1.00000  0.21177     0.0353 eV      18.65 fs

      "plane wave" is the transmission at the one energy, and "packet" is its average
      over a packet's energies. A width is taken at half of the peak's height.

      """
  })
}

test "resonances tells twins apart, and lists those that are too narrow to measure" with scenarios {
  with_tool(() => {
    output = output_of(
      "resonances --from 0.1 --to 1.9 wall:2eV:2nm gap:1nm wall:2eV:2nm gap:1nm wall:2eV:2nm"
    )
    expect output == """
      barriers  wall:2eV:2nm gap:1nm wall:2eV:2nm gap:1nm wall:2eV:2nm
      packets   one for each energy, ± 5%

            energy  plane wave    packet         width      lifetime
      0.2289376 eV           -         -    too narrow             -
      0.2289378 eV           -         -    too narrow             -
      0.8871549 eV     1.00000  6.12e-09  2.166e-10 eV  3.039e+09 fs
      0.8871657 eV     1.00000  6.12e-09  2.166e-10 eV  3.039e+09 fs
       1.812911 eV     1.00000   0.00201  2.606e-05 eV  2.526e+04 fs
       1.816806 eV     1.00000   0.00225    2.9e-05 eV   2.27e+04 fs

      "plane wave" is the transmission at the one energy, and "packet" is its average
      over a packet's energies. A width is taken at half of the peak's height.

      """
  })
}

test "resonances takes no notice of --grid and --time" with scenarios {
  with_tool(() => {
    output = output_of("resonances --from 0.82 --to 4.53 --grid 1 --time 1 wall:3eV:2nm")
    expect output == """
      barriers  wall:3eV:2nm
      packets   one for each energy, ± 5%

          energy  plane wave   packet      width  lifetime
      3.09401 eV     1.00000  0.28705  0.0455 eV  14.47 fs
      3.37603 eV     1.00000  0.58519  0.2289 eV  2.876 fs
      3.84607 eV     1.00000  0.78370          -         -

      "plane wave" is the transmission at the one energy, and "packet" is its average
      over a packet's energies. A width is taken at half of the peak's height.

      """
  })
}

test "resonances lists a faint one, and takes a --spread" with scenarios {
  with_tool(() => {
    output = output_of(
      "resonances --from 0.6 --to 2.2 --spread 10 wall:2.7eV:0.44nm gap:0.79nm wall:2.9eV:1.2nm"
    )
    expect output == """
      barriers  wall:2.7eV:0.44nm gap:0.79nm wall:2.9eV:1.2nm
      packets   one for each energy, ± 10%

          energy  plane wave    packet        width  lifetime
      1.36813 eV    1.78e-04  3.66e-06  0.004505 eV  146.1 fs

      "plane wave" is the transmission at the one energy, and "packet" is its average
      over a packet's energies. A width is taken at half of the peak's height.

      """
  })
}

test "resonances says when there is none" with scenarios {
  with_tool(() => {
    output = output_of("resonances --from 0.5 --to 1.9 wall:2eV:0.3nm")
    expect output == """
      barriers  wall:2eV:0.3nm
      packets   one for each energy, ± 5%

      There is no resonance in this range.

      """
  })
}

test "resonances refuses a bad range or piece as a sweep does" with scenarios {
  arguments = each(
    "--from 2 --to 2 gap:1nm",
    "--from 0 --to 2 gap:1nm",
    "--from 1 --to 2 wall:2:3",
    "--from 1 --to 2",
    "--to 2 gap:1nm",
  )
  with_tool(() => {
    expect refusal_of("resonances {arguments}") == refusal_of("sweep {arguments}")
  })
}

test "resonances refuses a line of over 1,000 wavelengths" with scenarios {
  with_tool(() => {
    expect refusal_of("resonances --from 1 --to 4 wall:2eV:0.3nm gap:700nm wall:2eV:0.3nm")
      == "tunnel: a line of 700.6 nm is over 1,000 wavelengths long, since the shortest is 0.6132 nm. "
        + "Try a narrower range, or smaller barriers\n"
  })
}

// A kinetic energy of 4 eV, or a lack of that much, has a wavelength of 0.61321 nm.
test "the shortest wavelength can be in free space, in a well or in a wall" with scenarios {
  line = each(
    "--from 3.999999 --to 4 wall:1eV:0.1nm",
    "--from 0.999999 --to 1 well:3eV:0.1nm",
    "--from 1 --to 1.001 wall:5eV:0.1nm",
  )
  with_tool(() => {
    _ = output_of("resonances {line} gap:613.11nm")
    expect refusal_of("resonances {line} gap:613.12nm").contains("wavelengths")
  })
}

const pointer = "\nA plane wave has more resonances here. The resonances command lists them.\n"

test "a sweep points to resonances if it shows fewer" with scenarios {
  set_time_limit(120s)
  with_tool(() => {
    output = output_of("sweep --from 0.82 --to 4.53 --points 3 --spread 20 wall:3eV:2nm")
    expect output.contains("No resonance stands out") and output.ends_with("between them.{pointer}")
  })
}

test "an unconfirmed peak counts as shown" with scenarios {
  set_time_limit(120s)
  line = "--from 0.6 --to 1.8 {double_wall}"
  with_tool(() => {
    output = output_of("sweep --points 4 --spread 20 --grid 0.03 --time 60 {line}")
    expect output.count("Unconfirmed peak") == 1 and not output.contains(pointer)
    expect output_of("resonances {line}").count("1.00000") == 1
  })
}

test "a line that's too long for resonances is swept without pointing to it" with scenarios {
  set_time_limit(120s)
  (gap, is_listed) = each((612, true), (613, false))
  with_tool(() => {
    line = "wall:2eV:0.3nm gap:{gap}nm wall:2eV:0.3nm"
    output = output_of("sweep --from 3.99 --to 4 --points 3 --spread 20 --time 1e-9 {line}")
    expect output.ends_with(pointer) == is_listed
  })
}

test "resonances lists a diode's, whose electrons are light" with scenarios {
  with_tool(() => {
    output = output_of(
      "resonances --mass 0.067 --from 0.01 --to 0.5 wall:0.3eV:3nm gap:5nm wall:0.3eV:3nm"
    )
    expect output == """
      barriers  wall:0.3eV:3nm gap:5nm wall:0.3eV:3nm
      mass      0.067 electron masses
      packets   one for each energy, ± 5%

            energy  plane wave   packet       width  lifetime
      0.0885987 eV     1.00000  0.45780  0.00473 eV  139.2 fs
       0.322936 eV     1.00000  0.84967  0.07532 eV  8.739 fs

      "plane wave" is the transmission at the one energy, and "packet" is its average
      over a packet's energies. A width is taken at half of the peak's height.

      """
  })
}

test "resonances lists a proton's" with scenarios {
  with_tool(() => {
    output = output_of(
      "resonances --mass 1836.15 --from 0.01 --to 0.19 wall:0.2eV:0.02nm gap:0.05nm wall:0.2eV:0.02nm"
    )
    expect output == """
      barriers  wall:0.2eV:0.02nm gap:0.05nm wall:0.2eV:0.02nm
      mass      1836.15 electron masses
      packets   one for each energy, ± 5%

            energy  plane wave   packet        width  lifetime
      0.0397659 eV     1.00000  0.42993  0.001934 eV  340.4 fs
       0.152327 eV     1.00000  0.75854   0.02214 eV  29.72 fs

      "plane wave" is the transmission at the one energy, and "packet" is its average
      over a packet's energies. A width is taken at half of the peak's height.

      """
  })
}

test "run sends a particle of the chosen mass" with scenarios {
  set_time_limit(120s)
  with_tool(() => {
    output = output_of("run --mass 0.10 --energy 0.1 --snapshots 0 wall:0.3eV:2nm")
    expect output == """
      barriers  wall:0.3eV:2nm
      mass      0.1 electron masses
      packet    0.1 eV ± 5%, wavelength 12.26 nm, width 39.04 nm
      grid      3,031 points, 0.2 nm apart

                      share  probability
      reflected     81.988%      0.81988
      transmitted   18.011%      0.18011
      remaining      0.001%     7.04e-06
      total        100.000%     1 ± 1e-9

      Finished after 1521 fs, with at most 0.001% left near the barriers.

      """
  })
}

test "compare checks a particle of the chosen mass" with scenarios {
  set_time_limit(120s)
  with_tool(() => {
    output = output_of("compare --mass 0.067 -e 0.1 -e 0.4 wall:0.3eV:3nm")
    expect output == """
      barriers  wall:0.3eV:3nm
      mass      0.067 electron masses
      packets   one for each energy, ± 5%

      energy  measured  textbook  off by  plane wave
      0.1 eV   0.09704   0.09707  -0.03%     0.09691
      0.4 eV   0.66210   0.66209  +0.00%     0.66258

      Each is the probability of transmission. "textbook" averages the formula over the
      packet's energies, and "plane wave" is the formula at the one energy.

      """
  })
}

test "a mass of 1 gets no line in the heading" with scenarios {
  set_time_limit(120s)
  with_tool(() => {
    output = output_of("run --mass 1 --energy 1 --snapshots 0 wall:2eV:0.3nm")
    expect output == """
      barriers  wall:2eV:0.3nm
      packet    1 eV ± 5%, wavelength 1.226 nm, width 3.904 nm
      grid      2,171 points, 0.028 nm apart

                      share  probability
      reflected     83.078%      0.83078
      transmitted   16.921%      0.16921
      remaining      0.001%     5.71e-06
      total        100.000%     1 ± 1e-9

      Finished after 152.9 fs, with at most 0.001% left near the barriers.

      """
  })
}

test "every command prints the same with a mass of 1 as with none" with scenarios {
  command = each(
    "run -e 1",
    "sweep --from 1 --to 2 --points 3",
    "resonances --from 0.5 --to 2",
    "compare -e 1",
  )
  arguments = "{command} --spread 20 --time 5 {double_wall}"
  with_tool(() => {
    expect output_of("{arguments} --mass {each("1", "1.00")}") == output_of(arguments)
  })
}

test "every command's heading has the mass after the barriers, written as an energy is"
    with scenarios {
  command = each("run -e 1", "sweep --from 1 --to 2", "resonances --from 1 --to 2", "compare")
  (typed, shown) = each(("2.50", "2.5"), ("0.001", "0.001"), ("10000", "10000"), ("1e3", "1000"))
  with_tool(() => {
    expect output_of("{command} --mass {typed} --spread 20 --time 1e-9 wall:2eV:0.01nm")
      .starts_with("barriers  wall:2eV:0.01nm\nmass      {shown} electron masses\npacket")
  })
}

test "any other mass is refused by name" with scenarios {
  command = each(
    "run --energy 1 wall:2eV:0.3nm",
    "sweep --from 1 --to 2 wall:2eV:0.3nm",
    "resonances --from 0.01 --to 0.19 wall:0.2eV:0.02nm",
    "compare wall:2eV:0.3nm",
  )
  mass = each("0", "-1", "0.00099", "10000.1", "10001", "1e999", "nan", "inf", "proton", "2me", "")
  with_tool(() => {
    expect refusal_of("{command} --mass {mass}").contains("--mass")
  })
}

// With 100 times the mass and a hundredth of each energy, the same wave takes 100 times as long.
test "the snapshots are the chosen particle's" with scenarios {
  set_time_limit(120s)
  options = "--spread 20 --snapshots 3 {each("", "--zoom")}"
  with_tool(() => {
    heavy_output = output_of("run --mass 100 -e 0.01 {options} wall:0.02eV:0.3nm")
    usual_output = output_of("run -e 1 {options} wall:2eV:0.3nm")
    heavy =
      heavy_output.lines().filter(line => not line.contains("eV") and not line.starts_with("mass"))
    usual = usual_output.lines().filter(line => not line.contains("eV"))
    expect heavy.size == usual.size
    for i, line in usual {
      expect without_time(heavy[i]) == without_time(line)
      expect time_in(heavy[i]).map(time => report.number(time / 100.0))
        == time_in(line).map(report.number)
    }
  })
}

fn time_in(line: Str) -> F64? {
  (before, some(_)) = line.cut_text(" fs") else return none
  (try before.cut_last(' ').1).to_float()
}

fn without_time(line: Str) -> Str { line.cut_text(" fs").1 else line }

test "a refusal goes by the chosen particle's wavelength" with scenarios {
  with_tool(() => {
    expect refusal_of("run --mass 100 -e 1 wall:2eV:0.03nm --grid 0.01")
      == "tunnel: a wavelength of 0.1141 nm is too short for a grid of 0.01 nm, since it needs 20 "
        + "points. Use --grid 0.0057 or less, or leave --grid out\n"

    line = "resonances --mass 100 --from 3.999999 --to 4 wall:1eV:0.01nm"
    _ = output_of("{line} gap:61.311nm")
    expect refusal_of("{line} gap:61.312nm").contains("the shortest is 0.06132 nm")
  })
}

test "the help lists --mass" with scenarios {
  command = each("", "run", "sweep", "resonances", "compare")
  with_tool(() => { expect output_of("{command} --help").contains("--mass M") })
}
