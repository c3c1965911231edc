// What `run` prints: its pictures, its table, and whether it has finished and settled.
import server/scenarios
import ../main { output_of, with_tool }

test "run reports where the particle went" with scenarios {
  with_tool(() => {
    expect output_of("run --energy 1 --spread 20 --snapshots 0 wall:2eV:0.3nm") == """
      barriers  wall:2eV:0.3nm
      packet    1 eV ± 20%, wavelength 1.226 nm, width 0.976 nm
      grid      1,114 points, 0.023 nm apart

                      share  probability
      reflected     82.608%      0.82608
      transmitted   17.391%      0.17391
      remaining      0.001%     9.27e-06
      total        100.000%     1 ± 1e-9

      Finished after 54.75 fs, with at most 0.001% left near the barriers.

      """
  })
}

test "a run that's cut short says so" with scenarios {
  with_tool(() => {
    output = output_of("run -e 1 --spread 20 --time 70 wall:2eV:0.4nm gap:0.3nm wall:2eV:0.4nm")
    expect output.contains("Not finished after 70 fs. Of what remains, 45% is trapped")
    expect not output.contains("Finished")
  })
}

// The packet's fast edge crawls over this wall for long after the rest has been reflected.
test "run says when more time could add to a finished run's transmission" with scenarios {
  with_tool(() => {
    expect output_of("run -e 1 --spread 20 --time 60 wall:2eV:3nm").ends_with("""
      Finished after 60 fs, with at most 0.001% left near the barriers.
      The transmission is not settled, and a longer --time could add to it.

      """)
  })
}

test "run draws the collision" with scenarios {
  with_tool(() => {
    expect output_of("run -e 1 --spread 20 --zoom --snapshots 1 wall:2eV:0.3nm").contains("""
      |ψ|² from -1.84 to 2.14 nm. Full height is 1.207 per nm. # is a wall, U a well.

      t = 10.13 fs: 85.577% to the left, 6.222% among the barriers, 8.201% to the right
                                      ▅█▄ ░░░░░░
                          ▁▄▁        ▃███▄░░░░░░
                         ▃███▂      ▁█████░░░░░░
              ▁▄▃       ▂█████▁     ██████▇░░░░░
            ▂▆████▃     ███████▁   ▆███████▅░░░░
      ▄▂▁.▂▅███████▅▁.▃█████████▃▁▅██████████▅▄▃▂▂▂▂▂▂▂▂▂▂▂▂▂▂▂▂▂▂▂▂▁▁▁▁▁▁▁▁▁▁▁▁▁▁▁▁
      ────────────────────────────────────######────────────────────────────────────
      """)
  })
}

// The density there is 0.101 per nm, and finer grids agree on 0.30% for the widest.
test "a caption puts little among thin barriers" with scenarios {
  set_time_limit(120s)
  (piece, share, tolerance) =
    each(("wall:2eV:0.001nm", 0.01, 0.0), ("gap:1e-9nm", 0.0, 0.0), ("wall:2eV:0.03nm", 0.3, 0.02))
  with_tool(() => {
    output = output_of("run --energy 1 --zoom --snapshots 1 {piece}")
    shown = output.cut_text("% among the barriers").0.cut_last(' ').1 else panic("it has a caption")
    expect shown.to_float() is some(among) and (among - share).abs() <= tolerance
  })
}
