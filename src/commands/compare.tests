// What `compare` prints and refuses.
import server/scenarios
import ../main { output_of, refusal_of, with_tool }

test "compare sets measurements beside the formula" with scenarios {
  set_time_limit(120s)
  with_tool(() => {
    expect output_of("compare wall:2eV:0.3nm -e 1 -e 3 --spread 20") == """
      barriers  wall:2eV:0.3nm
      packets   one for each energy, ± 20%

      energy  measured  textbook  off by  plane wave
        1 eV   0.17391   0.17401  -0.05%     0.16897
        3 eV   0.73502   0.73495  +0.01%     0.75021

      Each is the probability of transmission. "textbook" averages the formula over the
      packet's energies, and "plane wave" is the formula at the one energy.

      """
    expect output_of("compare well:1eV:0.3nm --spread 20").count(" eV ") == 8
    expect output_of("compare wall:2eV:0.3nm -e 1 --time 1").contains("not finished")
    expect output_of("compare wall:2eV:5nm -e 0.5 --spread 20").contains("< 1e-9       -")
  })
}

test "compare takes a line of several pieces" with scenarios {
  set_time_limit(120s)
  with_tool(() => {
    output = output_of("compare --spread 20 --time 1e-9 gap:1nm wall:1eV:0.1nm well:2eV:0.1nm")
    expect output.count(" eV ") == 8 and output.count("not finished") == 8
    expect output.contains("\n0.5 eV ") and output.contains("\n  6 eV ")

    // All that passes these walls is in one peak, at 0.88716 eV, which is 4e-10 eV wide.
    expect output_of("compare -e 0.89 --spread 1 --time 1e-9 wall:2eV:2nm gap:1nm wall:2eV:2nm")
      .contains("0.89 eV    < 1e-9  2.90e-08  not finished      < 1e-9")
  })
}

test "compare doesn't blame the formula for a transmission that's not settled" with scenarios {
  with_tool(() => {
    output = output_of("compare wall:2eV:3nm -e 1 --spread 20 --time 60")
    expect output.contains("3.66e-06  5.09e-06  not settled")
    expect output.ends_with(
      "energy.\nWhere it's not settled, a longer --time could add to the transmission.\n"
    )
  })
}

test "a transmission that's too small to show yet isn't settled either" with scenarios {
  set_time_limit(120s)
  with_tool(() => {
    output = output_of("compare wall:2eV:30nm -e 1 --spread 20 --grid 0.04 --time 60")
    expect output.contains("1 eV    < 1e-9  5.09e-06  not settled")
  })
}

test "compare needs a wall or a well, and refuses before it runs anything" with scenarios {
  with_tool(() => {
    expect refusal_of("compare gap:1nm").contains("has to be a wall or a well")
    expect refusal_of("compare gap:1nm gap:2nm").contains("has to be a wall or a well")
    expect refusal_of("compare wall:1eV:1nm -e 1 -e 9 --grid 0.05").contains("too short for a grid")
  })
}
