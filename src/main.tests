// Runs the real main on a simulated machine. These tests are of its options and files, and those in
// command/ take one subject each.
import server/scenarios { CommandResult, run_command }

pub const square = """
  source depot
  tolerate 1
  link depot ash birch
  link cedar ash birch
  at 0 order peak 31c

  """

with scenarios

pub fn with_tool(scene: fn()) { scenarios.run(main, autostart: false, scene) }

// Runs the command on this scenario, by way of standard input.
pub fn run_on(scenario: [u8], options: Str = "") -> CommandResult {
  var result = CommandResult {}
  with_tool(() => { result = run_command("- {options}", input: scenario) })
  result
}

// In this and the next, `lines` leaves out the newline that ends the output.
pub fn expect_report(scenario: [u8], lines: Str, exit_code: Int = 0) {
  expect run_on(scenario) == CommandResult { exit_code, stdout: "{lines}\n" }
}

pub fn expect_summary(scenario: [u8], lines: Str, exit_code: Int = 0) {
  expect run_on(scenario, "--summary") == CommandResult { exit_code, stdout: "{lines}\n" }
}

pub fn expect_refusal(scenario: [u8], reason: Str) {
  expect run_on(scenario) == refusal(reason) and run_on(scenario, "--summary") == refusal(reason)
}

fn refusal(reason: Str) -> CommandResult {
  CommandResult { exit_code: 2, stderr: "meters: {reason}\n" }
}

test "each acceptance is shown with its routes" {
  expected = """
        0  depot issues order 1 "peak 31c"
        2  ash accepts order 1 "peak 31c"
             depot > ash
        3  birch accepts order 1 "peak 31c"
             depot > birch
        8  cedar accepts order 1 "peak 31c"
             depot > ash > cedar
             depot > birch > cedar

    Real order 1 "peak 31c": accepted by 3 of 3 honest meters.
    Settled at tick 10.
    Messages: 4 kept, 8 redundant, 0 with a loop, 0 with a false last hop, 0 lost.

    """
  with_tool(() => {
    scenarios.write_file("square", square)
    expect run_command("square") == CommandResult { stdout: expected }
    expect run_command("-", input: square) == CommandResult { stdout: expected }
    expect run_command("square --seed 2").stdout != expected
  })
}

test "a file's orders are numbered by tick, and then by line" {
  plan = """
    source depot
    tolerate 1
    link depot ash birch
    link elm ash birch
    at 40 order peak
    at 5 order night   rate
    at 5 order peak
    """
  with_tool(() => {
    scenarios.write_file("plan.txt", plan)
    expect run_command("plan.txt --summary") == CommandResult {
      stdout: """
        Real order 1 "night rate": accepted by 3 of 3 honest meters.
        Real order 2 "peak": accepted by 3 of 3 honest meters.
        Real order 3 "peak": accepted by 3 of 3 honest meters.

        """,
    }
  })
}

test "a scenario that can't be used is refused" {
  with_tool(() => {
    expect run_command("nowhere") == refusal("\"nowhere\": no such file or folder")
    expect run_command("-", input: "") == refusal("there's no `source` line")
    expect run_command("-", input: "{square}tolerate 2")
      == refusal("line 6: `tolerate` is given twice")
    scenarios.write_file("binary", [0xff])
    expect run_command("binary") == refusal("the scenario isn't UTF-8")
  })
}

test "a bad option doesn't exit as a forgery does" {
  expect run_on(square, "--seed x") == refusal("--seed has to be an integer (see --help)")
}
