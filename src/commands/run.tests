// What `run` prints: its pictures, its table, and whether it has finished and settled.
import server/scenarios
import ../main { output_of, with_tool }

test "run reports where the particle went" with scenarios {
  with_tool(() => {
    expect output_of("run --energy 1 --spread 20 --snapshots 0 wall:2eV:0.3nm") == """
      barriers  wall:2eV:0.3nm
      packet    1 eV ± 20%, wavelength 1.226 nm, width 0.976 nm
      grid      1,114 points, 0.023 nm apart

                      share  probability
      reflected     82.608%      0.82608
      transmitted   17.391%      0.17391
      remaining      0.001%     9.27e-06
      total        100.000%     1 ± 1e-9

      Finished after 54.75 fs, with at most 0.001% left near the barriers.

      """
  })
}

test "a run that's cut short says so" with scenarios {
  with_tool(() => {
    output = output_of("run -e 1 --spread 20 --time 70 wall:2eV:0.4nm gap:0.3nm wall:2eV:0.4nm")
    expect output.contains("Not finished after 70 fs. Of what remains, 45% is trapped")
    expect not output.contains("Finished")
  })
}

test "an unfinished run says how much of what remains is trapped" with scenarios {
  set_time_limit(120s)
  with_tool(() => {
    output =
      output_of("run -e 0.887 --snapshots 0 --time 200 wall:2eV:0.6nm gap:1nm wall:2eV:0.6nm")
    expect output == """
      barriers  wall:2eV:0.6nm gap:1nm wall:2eV:0.6nm
      packet    0.887 eV ± 5%, wavelength 1.302 nm, width 4.145 nm
      grid      2,460 points, 0.027 nm apart

                      share  probability
      reflected     95.799%      0.95798
      transmitted    0.680%      0.00680
      remaining      3.521%      0.03521
      total        100.000%     1 ± 1e-9

      Not finished after 200 fs. Of what remains, 89% is trapped among the barriers.
      A longer --time would let more of it leave.

      """
  })
}

// The packet's fast edge crawls over this wall for long after the rest has been reflected.
test "run says when more time could add to a finished run's transmission" with scenarios {
  with_tool(() => {
    expect output_of("run -e 1 --spread 20 --time 60 wall:2eV:3nm").ends_with("""
      Finished after 60 fs, with at most 0.001% left near the barriers.
      The transmission is not settled, and a longer --time could add to it.

      """)
  })
}

test "run draws the collision" with scenarios {
  with_tool(() => {
    expect output_of("run -e 1 --spread 20 --zoom --snapshots 1 wall:2eV:0.3nm").contains("""
      |ψ|² from -1.84 to 2.14 nm. Full height is 1.207 per nm. # is a wall, U a well.

      t = 10.13 fs: 85.577% to the left, 6.222% among the barriers, 8.201% to the right
                                      ▅█▄ ░░░░░░
                          ▁▄▁        ▃███▄░░░░░░
                         ▃███▂      ▁█████░░░░░░
              ▁▄▃       ▂█████▁     ██████▇░░░░░
            ▂▆████▃     ███████▁   ▆███████▅░░░░
      ▄▂▁.▂▅███████▅▁.▃█████████▃▁▅██████████▅▄▃▂▂▂▂▂▂▂▂▂▂▂▂▂▂▂▂▂▂▂▂▁▁▁▁▁▁▁▁▁▁▁▁▁▁▁▁
      ────────────────────────────────────######────────────────────────────────────
      """)
  })
}

test "a close look shows walls, wells and gaps, on one scale" with scenarios {
  set_time_limit(120s)
  with_tool(() => {
    output = output_of(
      "run -e 1.2 --spread 10 --zoom --snapshots 2 wall:2eV:0.2nm well:1eV:0.6nm gap:0.2nm wall:1.5eV:0.1nm"
    )
    expect output == """
      barriers  wall:2eV:0.2nm well:1eV:0.6nm gap:0.2nm wall:1.5eV:0.1nm
      packet    1.2 eV ± 10%, wavelength 1.12 nm, width 1.782 nm
      grid      1,924 points, 0.019 nm apart

      |ψ|² from -1.679 to 2.779 nm. Full height is 0.13 per nm. # is a wall, U a well.

      t = 10.97 fs: 98.983% to the left, 0.834% among the barriers, 0.183% to the right
      █▁    ▄▇▆                    ░░░░┆┆┆┆┆┆┆┆┆┆┆  ░░░
      ██▃ ▂▇████      ▄▆▃          ░░░░┆┆┆┆┆┆┆┆┆┆┆  ░░░
      ███████████    ▅███▄     ▁▇█▃░░░░┆┆┆┆┆┆┆┆┆┆┆  ░░░
      ███████████▇▂▂▆█████▂    ████▂░░░┆┆┆┆┆┆┆┆┆┆┆  ░░░
      █████████████████████▂ ▁██████▂░░┆┆┆┆┆┆┆┆┆┆┆  ░░░
      ██████████████████████▆████████▅▂▂▂▃▃▃▂▁▁▁▂▂▃▂▂▁▁▁▁▁▁▁▁▁▁▁....................
      ─────────────────────────────####UUUUUUUUUUU──###─────────────────────────────

      t = 23.64 fs: 75.837% to the left, 0.629% among the barriers, 23.534% to the right
                                   ░░░░┆┆┆┆┆┆┆┆┆┆┆  ░░░
                                   ░░░░┆┆┆┆┆┆┆┆┆┆┆  ░░░
          ▂▄▄▂                     ░░░░┆┆┆┆┆┆┆┆┆┆┆  ░░░
      ▄▃▄▇████▅     ▂▆▇▆▁      ▂▅▄ ░░░░┆┆┆┆┆┆┆┆┆┆┆  ░░░
      ██████████▃▁▂▆█████▃    ▅████▂░░░┆┆┆┆┆┆┆┆┆┆┆  ░░░                           ▁▁
      ████████████████████▅▃▃▇██████▅▂..▁▂▃▃▂▁.▁▂▃▄▄▃▂▂▂▂▃▃▃▃▃▃▄▄▄▄▅▅▅▅▆▆▆▆▇▇▇██████
      ─────────────────────────────####UUUUUUUUUUU──###─────────────────────────────

                      share  probability
      reflected     76.019%      0.76019
      transmitted   23.980%      0.23980
      remaining      0.001%     9.92e-06
      total        100.000%     1 ± 1e-9

      Finished after 68.97 fs, with at most 0.001% left near the barriers.

      """
  })
}

test "the snapshots follow the packet from its start until it has passed" with scenarios {
  set_time_limit(120s)
  with_tool(() => {
    output = output_of("run -e 1 --snapshots 3 wall:2eV:0.03nm")
    expect output == """
      barriers  wall:2eV:0.03nm
      packet    1 eV ± 5%, wavelength 1.226 nm, width 3.904 nm
      grid      3,417 points, 0.028 nm apart

      |ψ|² from -35.13 to 35.16 nm. Full height is 0.1093 per nm. # is a wall, U a well.

      t = 0 fs: 100.000% to the left, 0.000% among the barriers, 0.000% to the right
                 ▂▄▄▂                       ░░
                ▆████▆                      ░░
              ▂████████▂                    ░░
             ▄██████████▄                   ░░
           ▂▇████████████▇▂                 ░░
      ▁▁▂▄▇████████████████▆▄▂▁▁......      ░░
      ──────────────────────────────────────##──────────────────────────────────────

      t = 39.52 fs: 52.359% to the left, 0.299% among the barriers, 47.342% to the right
                                          ▁▁█▃
                                          █████▄
                                        ▄███████▇▁
                                       ▅██████████▃
                                     ▃█████████████▆▂
                          ......▁▂▃▅▇████████████████▆▄▂▁▁......
      ──────────────────────────────────────##──────────────────────────────────────

      t = 79.04 fs: 2.335% to the left, 0.000% among the barriers, 97.665% to the right
                                            ░░                        ▂▁
                                            ░░                      ▅███▇▃
                                            ░░                    ▃███████▆
                                            ░░                   ▅██████████▃
                                            ░░                 ▃█████████████▆▂
      ........▁▁▁▁▁▁▁▁▁▁▁.........          ░░      .....▁▁▂▃▅█████████████████▇▄▃▁▁
      ──────────────────────────────────────##──────────────────────────────────────

                      share  probability
      reflected      2.334%      0.02334
      transmitted   97.665%      0.97665
      remaining      0.001%     7.21e-06
      total        100.000%     1 ± 1e-9

      Finished after 145.1 fs, with at most 0.001% left near the barriers.

      """
  })
}

// The density there is 0.101 per nm, and finer grids agree on 0.30% for the widest.
test "a caption puts little among thin barriers" with scenarios {
  set_time_limit(120s)
  (piece, share, tolerance) =
    each(("wall:2eV:0.001nm", 0.01, 0.0), ("gap:1e-9nm", 0.0, 0.0), ("wall:2eV:0.03nm", 0.3, 0.02))
  with_tool(() => {
    output = output_of("run --energy 1 --zoom --snapshots 1 {piece}")
    shown = output.cut_text("% among the barriers").0.cut_last(' ').1 else panic("it has a caption")
    expect shown.to_float() is some(among) and (among - share).abs() <= tolerance
  })
}
