// What `resonances` prints, and then what it refuses.
import server/scenarios
import ../main { output_of, refusal_of, with_tool }

test "resonances lists each one's energy, height, width and lifetime" with scenarios {
  with_tool(() => {
    output = output_of("resonances --from 0.1 --to 1.9 wall:2eV:0.6nm gap:1nm wall:2eV:0.6nm")
    expect output == """
      barriers  wall:2eV:0.6nm gap:1nm wall:2eV:0.6nm
      packets   one for each energy, ± 5%

           energy  plane wave   packet         width      lifetime
      0.228898 eV     1.00000  0.00358  6.552e-05 eV  1.005e+04 fs
      0.887069 eV     1.00000  0.02254   0.001617 eV        407 fs
       1.83622 eV     1.00000  0.21177     0.0353 eV      18.65 fs

      "plane wave" is the transmission at the one energy, and "packet" is its average
      over a packet's energies. A width is taken at half of the peak's height.

      """
  })
}

test "resonances tells twins apart, and lists those that are too narrow to measure" with scenarios {
  with_tool(() => {
    output = output_of(
      "resonances --from 0.1 --to 1.9 wall:2eV:2nm gap:1nm wall:2eV:2nm gap:1nm wall:2eV:2nm"
    )
    expect output == """
      barriers  wall:2eV:2nm gap:1nm wall:2eV:2nm gap:1nm wall:2eV:2nm
      packets   one for each energy, ± 5%

            energy  plane wave    packet         width      lifetime
      0.2289376 eV           -         -    too narrow             -
      0.2289378 eV           -         -    too narrow             -
      0.8871549 eV     1.00000  6.12e-09  2.166e-10 eV  3.039e+09 fs
      0.8871657 eV     1.00000  6.12e-09  2.166e-10 eV  3.039e+09 fs
       1.812911 eV     1.00000   0.00201  2.606e-05 eV  2.526e+04 fs
       1.816806 eV     1.00000   0.00225    2.9e-05 eV   2.27e+04 fs

      "plane wave" is the transmission at the one energy, and "packet" is its average
      over a packet's energies. A width is taken at half of the peak's height.

      """
  })
}

test "resonances takes no notice of --grid and --time" with scenarios {
  with_tool(() => {
    output = output_of("resonances --from 0.82 --to 4.53 --grid 1 --time 1 wall:3eV:2nm")
    expect output == """
      barriers  wall:3eV:2nm
      packets   one for each energy, ± 5%

          energy  plane wave   packet      width  lifetime
      3.09401 eV     1.00000  0.28705  0.0455 eV  14.47 fs
      3.37603 eV     1.00000  0.58519  0.2289 eV  2.876 fs
      3.84607 eV     1.00000  0.78370          -         -

      "plane wave" is the transmission at the one energy, and "packet" is its average
      over a packet's energies. A width is taken at half of the peak's height.

      """
  })
}

test "resonances lists a faint one, and takes a --spread" with scenarios {
  with_tool(() => {
    output = output_of(
      "resonances --from 0.6 --to 2.2 --spread 10 wall:2.7eV:0.44nm gap:0.79nm wall:2.9eV:1.2nm"
    )
    expect output == """
      barriers  wall:2.7eV:0.44nm gap:0.79nm wall:2.9eV:1.2nm
      packets   one for each energy, ± 10%

          energy  plane wave    packet        width  lifetime
      1.36813 eV    1.78e-04  3.66e-06  0.004505 eV  146.1 fs

      "plane wave" is the transmission at the one energy, and "packet" is its average
      over a packet's energies. A width is taken at half of the peak's height.

      """
  })
}

test "resonances says when there is none" with scenarios {
  with_tool(() => {
    output = output_of("resonances --from 0.5 --to 1.9 wall:2eV:0.3nm")
    expect output == """
      barriers  wall:2eV:0.3nm
      packets   one for each energy, ± 5%

      There is no resonance in this range.

      """
  })
}

test "resonances refuses a bad range or piece as a sweep does" with scenarios {
  arguments = each(
    "--from 2 --to 2 gap:1nm",
    "--from 0 --to 2 gap:1nm",
    "--from 1 --to 2 wall:2:3",
    "--from 1 --to 2",
    "--to 2 gap:1nm",
  )
  with_tool(() => {
    expect refusal_of("resonances {arguments}") == refusal_of("sweep {arguments}")
  })
}

test "resonances refuses a line of over 1,000 wavelengths" with scenarios {
  with_tool(() => {
    expect refusal_of("resonances --from 1 --to 4 wall:2eV:0.3nm gap:700nm wall:2eV:0.3nm")
      == "tunnel: a line of 700.6 nm is over 1,000 wavelengths long, since the shortest is 0.6132 nm. "
        + "Try a narrower range, or smaller barriers\n"
  })
}

// A kinetic energy of 4 eV, or a lack of that much, has a wavelength of 0.61321 nm.
test "the shortest wavelength can be in free space, in a well or in a wall" with scenarios {
  line = each(
    "--from 3.999999 --to 4 wall:1eV:0.1nm",
    "--from 0.999999 --to 1 well:3eV:0.1nm",
    "--from 1 --to 1.001 wall:5eV:0.1nm",
  )
  with_tool(() => {
    _ = output_of("resonances {line} gap:613.11nm")
    expect refusal_of("resonances {line} gap:613.12nm").contains("wavelengths")
  })
}
