// What it takes to run the real main on a simulated machine, and the tests of the command line.
//
// src/commands/ has the rest. Each command has a file there, and so does each rule that they share:
// grids.tests for choosing or refusing a grid, warnings.tests for a long wait, and mass.tests.
import server/scenarios { run_command }

pub fn with_tool(scene: fn()) { scenarios.run(main, autostart: false, scene) }

// What a command prints, if it succeeds with nothing on standard error.
pub fn output_of(arguments: Str) -> Text {
  result = run_command(arguments)
  expect result.exit_code == 0 and result.stderr == ""
  result.stdout
}

// The message of a command that's refused before it prints anything else.
pub fn refusal_of(arguments: Str) -> Text {
  result = run_command(arguments)
  expect result.exit_code == 2 and result.stdout == ""
  result.stderr
}

test "a mistake on the command line is named" with scenarios {
  with_tool(() => {
    expect refusal_of("run -e 1 wall:2:3").contains("has to be like wall:2eV:0.3nm")
    expect refusal_of("run -e 0 gap:1nm").contains("--energy: has to be a positive number")
    expect refusal_of("run -e nan gap:1nm").contains("--energy has to be a number")
    expect refusal_of("run -e 1").contains("too few arguments")
    expect refusal_of("run -e 1 gap:1nm --spread 30").contains("--spread: has to be a percentage")
    expect refusal_of("run -e 1 gap:1e8nm").contains("over 1,000,000")
  })
}

test "the help lists --mass" with scenarios {
  command = each("", "run", "sweep", "resonances", "compare")
  with_tool(() => { expect output_of("{command} --help").contains("--mass M") })
}
