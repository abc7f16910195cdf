// These tests run the real main on a simulated machine.
import server/scenarios { CommandResult, run_command }

const square = """
  source depot
  tolerate 1
  link depot ash birch
  link cedar ash birch
  at 0 order peak 31c

  """

fn with_tool(scene: fn()) {
  scenarios.run(main, autostart: false, files: [("square", square)], scene)
}

fn refusal(reason: Str) -> CommandResult {
  CommandResult { exit_code: 2, stderr: "meters: {reason}\n" }
}

test "each acceptance is shown with its routes" with scenarios {
  expected = """
        0  depot issues order 1 "peak 31c"
        2  ash accepts order 1 "peak 31c"
             depot > ash
        3  birch accepts order 1 "peak 31c"
             depot > birch
        8  cedar accepts order 1 "peak 31c"
             depot > ash > cedar
             depot > birch > cedar

    Settled at tick 10.

    """
  with_tool(() => {
    expect run_command("square") == CommandResult { stdout: expected }
    expect run_command("-", input: square) == CommandResult { stdout: expected }
    expect run_command("square --seed 2").stdout != expected
  })
}

test "a scenario that can't be used is refused" with scenarios {
  with_tool(() => {
    expect run_command("nowhere") == refusal("\"nowhere\": no such file or folder")
    expect run_command("-", input: "") == refusal("there's no `source` line")
    expect run_command("-", input: "{square}tolerate 2")
      == refusal("line 6: `tolerate` is given twice")
    scenarios.write_file("binary", [0xff])
    expect run_command("binary") == refusal("the scenario isn't UTF-8")
  })
}
