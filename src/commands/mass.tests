// How each command takes a --mass.
import server/scenarios
import ../main { output_of, refusal_of, with_tool }
import ../report
import ../samples { double_wall }

fn time_in(line: Str) -> F64? {
  (before, some(_)) = line.cut_text(" fs") else return none
  (try before.cut_last(' ').1).to_float()
}

fn without_time(line: Str) -> Str { line.cut_text(" fs").1 else line }

test "run sends a particle of the chosen mass" with scenarios {
  set_time_limit(120s)
  with_tool(() => {
    output = output_of("run --mass 0.10 --energy 0.1 --snapshots 0 wall:0.3eV:2nm")
    expect output == """
      barriers  wall:0.3eV:2nm
      mass      0.1 electron masses
      packet    0.1 eV ± 5%, wavelength 12.26 nm, width 39.04 nm
      grid      3,031 points, 0.2 nm apart

                      share  probability
      reflected     81.988%      0.81988
      transmitted   18.011%      0.18011
      remaining      0.001%     7.04e-06
      total        100.000%     1 ± 1e-9

      Finished after 1521 fs, with at most 0.001% left near the barriers.

      """
  })
}

// With 100 times the mass and a hundredth of each energy, the same wave takes 100 times as long.
test "the snapshots are the chosen particle's" with scenarios {
  set_time_limit(120s)
  options = "--spread 20 --snapshots 3 {each("", "--zoom")}"
  with_tool(() => {
    heavy_output = output_of("run --mass 100 -e 0.01 {options} wall:0.02eV:0.3nm")
    usual_output = output_of("run -e 1 {options} wall:2eV:0.3nm")
    heavy =
      heavy_output.lines().filter(line => not line.contains("eV") and not line.starts_with("mass"))
    usual = usual_output.lines().filter(line => not line.contains("eV"))
    expect heavy.size == usual.size
    for i, line in usual {
      expect without_time(heavy[i]) == without_time(line)
      expect time_in(heavy[i]).map(time => report.number(time / 100.0))
        == time_in(line).map(report.number)
    }
  })
}

test "resonances lists a diode's, whose electrons are light" with scenarios {
  with_tool(() => {
    output = output_of(
      "resonances --mass 0.067 --from 0.01 --to 0.5 wall:0.3eV:3nm gap:5nm wall:0.3eV:3nm"
    )
    expect output == """
      barriers  wall:0.3eV:3nm gap:5nm wall:0.3eV:3nm
      mass      0.067 electron masses
      packets   one for each energy, ± 5%

            energy  plane wave   packet       width  lifetime
      0.0885987 eV     1.00000  0.45780  0.00473 eV  139.2 fs
       0.322936 eV     1.00000  0.84967  0.07532 eV  8.739 fs

      "plane wave" is the transmission at the one energy, and "packet" is its average
      over a packet's energies. A width is taken at half of the peak's height.

      """
  })
}

test "resonances lists a proton's" with scenarios {
  with_tool(() => {
    output = output_of(
      "resonances --mass 1836.15 --from 0.01 --to 0.19 wall:0.2eV:0.02nm gap:0.05nm wall:0.2eV:0.02nm"
    )
    expect output == """
      barriers  wall:0.2eV:0.02nm gap:0.05nm wall:0.2eV:0.02nm
      mass      1836.15 electron masses
      packets   one for each energy, ± 5%

            energy  plane wave   packet        width  lifetime
      0.0397659 eV     1.00000  0.42993  0.001934 eV  340.4 fs
       0.152327 eV     1.00000  0.75854   0.02214 eV  29.72 fs

      "plane wave" is the transmission at the one energy, and "packet" is its average
      over a packet's energies. A width is taken at half of the peak's height.

      """
  })
}

test "compare checks a particle of the chosen mass" with scenarios {
  set_time_limit(120s)
  with_tool(() => {
    output = output_of("compare --mass 0.067 -e 0.1 -e 0.4 wall:0.3eV:3nm")
    expect output == """
      barriers  wall:0.3eV:3nm
      mass      0.067 electron masses
      packets   one for each energy, ± 5%

      energy  measured  textbook  off by  plane wave
      0.1 eV   0.09704   0.09707  -0.03%     0.09691
      0.4 eV   0.66210   0.66209  +0.00%     0.66258

      Each is the probability of transmission. "textbook" averages the formula over the
      packet's energies, and "plane wave" is the formula at the one energy.

      """
  })
}

test "a mass of 1 gets no line in the heading" with scenarios {
  set_time_limit(120s)
  with_tool(() => {
    output = output_of("run --mass 1 --energy 1 --snapshots 0 wall:2eV:0.3nm")
    expect output == """
      barriers  wall:2eV:0.3nm
      packet    1 eV ± 5%, wavelength 1.226 nm, width 3.904 nm
      grid      2,171 points, 0.028 nm apart

                      share  probability
      reflected     83.078%      0.83078
      transmitted   16.921%      0.16921
      remaining      0.001%     5.71e-06
      total        100.000%     1 ± 1e-9

      Finished after 152.9 fs, with at most 0.001% left near the barriers.

      """
  })
}

test "every command prints the same with a mass of 1 as with none" with scenarios {
  command = each(
    "run -e 1",
    "sweep --from 1 --to 2 --points 3",
    "resonances --from 0.5 --to 2",
    "compare -e 1",
  )
  arguments = "{command} --spread 20 --time 5 {double_wall}"
  with_tool(() => {
    expect output_of("{arguments} --mass {each("1", "1.00")}") == output_of(arguments)
  })
}

test "every command's heading has the mass after the barriers, written as an energy is"
    with scenarios {
  command = each("run -e 1", "sweep --from 1 --to 2", "resonances --from 1 --to 2", "compare")
  (typed, shown) = each(("2.50", "2.5"), ("0.001", "0.001"), ("10000", "10000"), ("1e3", "1000"))
  with_tool(() => {
    expect output_of("{command} --mass {typed} --spread 20 --time 1e-9 wall:2eV:0.01nm")
      .starts_with("barriers  wall:2eV:0.01nm\nmass      {shown} electron masses\npacket")
  })
}

test "a refusal goes by the chosen particle's wavelength" with scenarios {
  with_tool(() => {
    expect refusal_of("run --mass 100 -e 1 wall:2eV:0.03nm --grid 0.01")
      == "tunnel: a wavelength of 0.1141 nm is too short for a grid of 0.01 nm, since it needs 20 "
        + "points. Use --grid 0.0057 or less, or leave --grid out\n"

    line = "resonances --mass 100 --from 3.999999 --to 4 wall:1eV:0.01nm"
    _ = output_of("{line} gap:61.311nm")
    expect refusal_of("{line} gap:61.312nm").contains("the shortest is 0.06132 nm")
  })
}

test "any other mass is refused by name" with scenarios {
  command = each(
    "run --energy 1 wall:2eV:0.3nm",
    "sweep --from 1 --to 2 wall:2eV:0.3nm",
    "resonances --from 0.01 --to 0.19 wall:0.2eV:0.02nm",
    "compare wall:2eV:0.3nm",
  )
  mass = each("0", "-1", "0.00099", "10000.1", "10001", "1e999", "nan", "inf", "proton", "2me", "")
  with_tool(() => {
    expect refusal_of("{command} --mass {mass}").contains("--mass")
  })
}
