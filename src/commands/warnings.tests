// The warning that a trapped wave could use all of a long --time. test/full_size.sh has the other
// warning, since the commands that get it take minutes.
import server/scenarios { run_command }
import ../grid { Grid }
import ../main { output_of, with_tool }
import ../packet { Packet }
import ../samples
import ../sweep { Plan }
import ../wave

const trapped_warning = "tunnel: if the wave stays trapped, this may take minutes or more. "
  + "A shorter --time would be quicker\n"

type Percent = Int where 1 <= it <= 300 and it != 100
type FewRuns = Int where 3 <= it <= 5

// What a command prints, if it succeeds after warning that its wave could stay for long.
fn warned_output_of(arguments: Str) -> Text {
  result = run_command(arguments)
  expect result.exit_code == 0 and result.stderr == trapped_warning
  result.stdout
}

test "run warns of a long --time, and still stops when its wave has left" with scenarios {
  set_time_limit(120s)
  with_tool(() => {
    expect warned_output_of("run -e 1 --snapshots 0 --time 1e9 wall:2eV:0.3nm") == """
      barriers  wall:2eV:0.3nm
      packet    1 eV ± 5%, wavelength 1.226 nm, width 3.904 nm
      grid      2,171 points, 0.028 nm apart

                      share  probability
      reflected     83.078%      0.83078
      transmitted   16.921%      0.16921
      remaining      0.001%     5.71e-06
      total        100.000%     1 ± 1e-9

      Finished after 152.9 fs, with at most 0.001% left near the barriers.

      """
  })
}

test "sweep warns of a long --time, and still stops when its wave has left" with scenarios {
  set_time_limit(120s)
  with_tool(() => {
    expect warned_output_of("sweep --from 1 --to 1.1 --points 3 --time 1e9 wall:2eV:0.3nm") == """
      barriers  wall:2eV:0.3nm
      packets   one for each energy, ± 5%

        energy  reflected  transmitted  remaining
      1.000 eV    83.078%      16.921%     0.001%  │███▍
      1.049 eV    81.902%      18.097%     0.001%  │███▌
      1.100 eV    80.638%      19.362%     0.000%  │███▊

      In each row, the probabilities total 1 ± 1e-9.

      No resonance stands out in this range.

      """
  })
}

test "compare warns of a long --time, and still stops when its wave has left" with scenarios {
  set_time_limit(120s)
  with_tool(() => {
    expect warned_output_of("compare -e 1 --time 1e9 wall:2eV:0.3nm") == """
      barriers  wall:2eV:0.3nm
      packets   one for each energy, ± 5%

      energy  measured  textbook  off by  plane wave
        1 eV   0.16921   0.16929  -0.05%     0.16897

      Each is the probability of transmission. "textbook" averages the formula over the
      packet's energies, and "plane wave" is the formula at the one energy.

      """
  })
}

test "a --time that's soon used up gets no warning" with scenarios {
  set_time_limit(120s)
  with_tool(() => {
    expect output_of("run -e 1 --time 1000 wall:2eV:0.3nm").contains("Finished")
  })
}

// These waves leave at once, but the command can't know that.
test "any command warns just when all of its --time would take over a minute" (
  percent_of_a_minute: Percent,
  runs: FewRuns,
) with scenarios {
  set_time_limit(120s)
  energies = Plan { from: 1.0, to: 1.2, count: runs }.energies()
  (command, its_energies) = each(
    ("run -e 1 --snapshots 0", energies[..1]),
    ("sweep --from 1 --to 1.2 --points {runs}", energies[..]),
    ("compare {energies.map(energy => "-e {energy}").join(" ")}", energies[..]),
  )

  // A minute is enough to advance a point 2.5e11 times.
  advances_per_fs = its_energies.sum(energy => {
    grid = Grid.new(samples.landscape_of("wall:1eV:0.1nm"), Packet { energy, spread: 20.0 }, 0.04)
    F64(grid.layout.size) / wave.time_step(grid)
  })

  time = 2.5e11 / advances_per_fs * F64(percent_of_a_minute) / 100.0
  arguments = "{command} --spread 20 --grid 0.04 --time {time} wall:1eV:0.1nm"
  with_tool(() => {
    _ = if percent_of_a_minute > 100 { warned_output_of(arguments) } else { output_of(arguments) }
  })
}
