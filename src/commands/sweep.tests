// What `sweep` prints, from its table down to its last line, and then what it refuses.
import server/scenarios
import ../main { output_of, refusal_of, with_tool }
import ../samples { double_wall }

const pointer = "\nA plane wave has more resonances here. The resonances command lists them.\n"

test "sweep lists each energy, and then the resonances" with scenarios {
  set_time_limit(120s)
  with_tool(() => {
    expect output_of("sweep --from 0.6 --to 1.8 --points 6 --spread 15 {double_wall}") == """
      barriers  wall:2eV:0.3nm gap:0.3nm wall:2eV:0.3nm
      packets   one for each energy, ± 15%

       energy  reflected  transmitted  remaining
      0.60 eV    99.330%       0.669%     0.001%  │▏
      0.75 eV    93.867%       6.132%     0.001%  │█▏
      0.93 eV    69.277%      30.722%     0.001%  │██████▏ peak
      1.16 eV    70.403%      29.596%     0.001%  │█████▉
      1.44 eV    88.487%      11.512%     0.001%  │██▎
      1.80 eV    91.214%       8.785%     0.001%  │█▊

      In each row, the probabilities total 1 ± 1e-9.

      Resonance near 1.03 eV: 36.326% is transmitted.

      """
  })
}

test "sweep finds a resonance that's still trapped, and doesn't call it finished" with scenarios {
  set_time_limit(120s)
  with_tool(() => {
    output = output_of(
      "sweep --from 0.5 --to 1.1 --points 3 --spread 20 --grid 0.04 --time 200 wall:2eV:0.8nm gap:0.4nm wall:2eV:0.8nm"
    )
    expect output.contains("peak, not finished") and output.contains("remains (not finished).")
    expect output.contains("Resonance near") and not output.contains("echo")
  })
}

// All of the wave is reflected in the end. But a slow packet seldom passes the first wall, and a
// fast one is back in time, so what's left at 130 fs has a peak.
test "sweep doesn't call an echo between distant walls a resonance" with scenarios {
  set_time_limit(120s)
  with_tool(() => {
    output = output_of(
      "sweep --from 0.4 --to 1.6 --points 3 --spread 20 --grid 0.03 --time 130 wall:1eV:0.2nm gap:30nm wall:4eV:2nm"
    )
    expect output == """
      barriers  wall:1eV:0.2nm gap:30nm wall:4eV:2nm
      packets   one for each energy, ± 20%

       energy  reflected  transmitted  remaining
      0.40 eV    44.913%       0.000%    55.087%  │ not finished
      0.80 eV    29.436%       0.000%    70.564%  │ peak, not finished
      1.60 eV    88.840%       0.000%    11.160%  │ not finished

      In each row, the probabilities total 1 ± 1e-9.

      Unconfirmed peak near 0.80 eV: 0.000% is transmitted, and 70.564% remains (not finished).
      On barriers this long, that could be just an echo. A longer --time would tell.
      Packets still on their way can hide a peak or make one. A longer --time would tell.
      The packets are too far apart to overlap, so a resonance could lie between them.
      A plane wave has more resonances here. The resonances command lists them.

      """
  })
}

// These barriers are short, but the wave crawls across their raised floor. The peak slides from
// 1.3 eV down to 1.03 eV as the time limit grows.
test "sweep doesn't call a slow echo a resonance" with scenarios {
  set_time_limit(120s)
  with_tool(() => {
    output = output_of(
      "sweep --from 0.9 --to 1.9 --points 3 --spread 10 --grid 0.03 --time 250 wall:2eV:0.4nm wall:1eV:4nm wall:4eV:0.8nm"
    )
    expect output.contains("Unconfirmed peak near") and output.contains("could be just an echo")
    expect not output.contains("Resonance")
  })
}

test "a peak whose run was stopped too soon is unconfirmed" with scenarios {
  set_time_limit(120s)
  with_tool(() => {
    output = output_of("sweep --from 0.6 --to 1.8 --points 4 --spread 20 --time 60 {double_wall}")
    expect output == """
      barriers  wall:2eV:0.3nm gap:0.3nm wall:2eV:0.3nm
      packets   one for each energy, ± 20%

       energy  reflected  transmitted  remaining
      0.60 eV    91.616%       1.274%     7.110%  │▎ not finished
      0.87 eV    78.297%      21.461%     0.242%  │████▎ not finished
      1.25 eV    78.034%      21.891%     0.075%  │████▍ peak, not finished
      1.80 eV    88.961%      11.037%     0.002%  │██▏ not finished

      In each row, the probabilities total 1 ± 1e-9.

      Unconfirmed peak near 1.05 eV: 29.312% is transmitted, and 0.198% remains (not finished).
      Packets still on their way can hide a peak or make one. A longer --time would tell.

      """
  })
}

// The transmission only rises here. But at 44 fs most of the reflection hasn't reached its
// detector, and the part that has is least at 2.9 eV.
test "sweep doesn't find a resonance in a reflection that's still on its way" with scenarios {
  set_time_limit(120s)
  with_tool(() => {
    output = output_of(
      "sweep --from 2.8 --to 3.03 --points 3 --time 44.3 well:0.32eV:5.1nm wall:2.3eV:0.07nm wall:0.52eV:0.1nm"
    )
    expect output.contains("peak, not finished") and not output.contains("Resonance")
  })
}

test "sweep doesn't rule out a resonance before its packets are back" with scenarios {
  with_tool(() => {
    output = output_of("sweep --from 0.6 --to 1.8 --points 6 --spread 15 --time 20 {double_wall}")
    expect output.contains("A longer --time would tell")
  })
}

test "whenever its time is up, a sweep counts the resonances rightly or asks for more"
    with scenarios {
  set_time_limit(120s)
  (pieces, resonances) = each((double_wall, 1), ("gap:1nm wall:2eV:0.1nm", 0))
  time = each(1, 10, 20, 30, 45, 70, 100, 150)
  with_tool(() => {
    output = output_of(
      "sweep --from 0.6 --to 1.8 --points 4 --spread 20 --grid 0.03 --time {time} {pieces}"
    )
    named = output.count("Resonance near")
    expect named == resonances or (named < resonances and output.contains("A longer --time"))
  })
}

test "sweep says when it finds nothing, and when it could have missed something" with scenarios {
  set_time_limit(120s)
  with_tool(() => {
    output = output_of("sweep --from 1 --to 9 --points 3 --spread 20 wall:1eV:0.1nm")
    expect output.contains("No resonance") and output.contains("could lie between them")
  })
}

test "a sweep points to resonances if it shows fewer" with scenarios {
  set_time_limit(120s)
  with_tool(() => {
    output = output_of("sweep --from 0.82 --to 4.53 --points 3 --spread 20 wall:3eV:2nm")
    expect output.contains("No resonance stands out") and output.ends_with("between them.{pointer}")
  })
}

test "an unconfirmed peak counts as shown" with scenarios {
  set_time_limit(120s)
  line = "--from 0.6 --to 1.8 {double_wall}"
  with_tool(() => {
    output = output_of("sweep --points 4 --spread 20 --grid 0.03 --time 60 {line}")
    expect output.count("Unconfirmed peak") == 1 and not output.contains(pointer)
    expect output_of("resonances {line}").count("1.00000") == 1
  })
}

test "a line that's too long for resonances is swept without pointing to it" with scenarios {
  set_time_limit(120s)
  (gap, is_listed) = each((612, true), (613, false))
  with_tool(() => {
    line = "wall:2eV:0.3nm gap:{gap}nm wall:2eV:0.3nm"
    output = output_of("sweep --from 3.99 --to 4 --points 3 --spread 20 --time 1e-9 {line}")
    expect output.ends_with(pointer) == is_listed
  })
}

test "a sweep that can't be done is refused before it starts" with scenarios {
  with_tool(() => {
    expect refusal_of("sweep --from 2 --to 2 gap:1nm").contains("--from has to be below --to")
    expect refusal_of("sweep --from 1 --to 2 --points 2 gap:1nm").contains("--points")
    expect refusal_of("sweep --from 1 --to 9 --grid 0.05 gap:1nm").contains("too short for a grid")
    expect refusal_of("sweep --from 1 --to 2 --spread 1e-9 gap:1nm").contains("over 1,000,000")
  })
}
