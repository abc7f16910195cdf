// These tests run the real main on a simulated machine.
import server/scenarios { CommandResult, run_command }

pub const square = """
  source depot
  tolerate 1
  link depot ash birch
  link cedar ash birch
  at 0 order peak 31c

  """

with scenarios

pub fn with_tool(scene: fn()) { scenarios.run(main, autostart: false, scene) }

// Runs the command on this scenario, by way of standard input.
pub fn run_on(scenario: [u8], options: Str = "") -> CommandResult {
  var result = CommandResult {}
  with_tool(() => { result = run_command("- {options}", input: scenario) })
  result
}

// In this and the next, `lines` leaves out the newline that ends the output.
pub fn expect_report(scenario: [u8], lines: Str, exit_code: Int = 0) {
  expect run_on(scenario) == CommandResult { exit_code, stdout: "{lines}\n" }
}

pub fn expect_summary(scenario: [u8], lines: Str, exit_code: Int = 0) {
  expect run_on(scenario, "--summary") == CommandResult { exit_code, stdout: "{lines}\n" }
}

pub fn expect_refusal(scenario: [u8], reason: Str) {
  expect run_on(scenario) == refusal(reason) and run_on(scenario, "--summary") == refusal(reason)
}

fn refusal(reason: Str) -> CommandResult {
  CommandResult { exit_code: 2, stderr: "meters: {reason}\n" }
}

test "each acceptance is shown with its routes" {
  expected = """
        0  depot issues order 1 "peak 31c"
        2  ash accepts order 1 "peak 31c"
             depot > ash
        3  birch accepts order 1 "peak 31c"
             depot > birch
        8  cedar accepts order 1 "peak 31c"
             depot > ash > cedar
             depot > birch > cedar

    Real order 1 "peak 31c": accepted by 3 of 3 honest meters.
    Settled at tick 10.
    Messages: 4 kept, 8 redundant, 0 with a loop, 0 with a false last hop, 0 lost.

    """
  with_tool(() => {
    scenarios.write_file("square", square)
    expect run_command("square") == CommandResult { stdout: expected }
    expect run_command("-", input: square) == CommandResult { stdout: expected }
    expect run_command("square --seed 2").stdout != expected
  })
}

test "a scenario that can't be used is refused" {
  with_tool(() => {
    expect run_command("nowhere") == refusal("\"nowhere\": no such file or folder")
    expect run_command("-", input: "") == refusal("there's no `source` line")
    expect run_command("-", input: "{square}tolerate 2")
      == refusal("line 6: `tolerate` is given twice")
    scenarios.write_file("binary", [0xff])
    expect run_command("binary") == refusal("the scenario isn't UTF-8")
  })
}

test "the summary says who is short of routes" {
  result = run_on("{square}link elm cedar\nliar ash alters free")
  expect result.exit_code == 0
  expect result.stdout.contains("""
    Real order 1 "peak 31c": accepted by 1 of 3 honest meters.
      With only 1 of 2 separate routes: cedar, elm
    Forged order 1 "free": accepted by 0 of 3 honest meters.
      With only 1 of 2 separate routes: birch, cedar, elm
    """)
}

test "a forgery by too many liars is marked, and exits with 1" {
  result = run_on("{square}liar ash alters free\nliar birch alters free")
  expect result.exit_code == 1
  expect result.stdout.contains(`cedar accepts order 1 "free" - FORGED`)
  expect result.stdout.contains("With no route: cedar\n")
  expect result.stdout.contains("This network has 2 liars, but its meters tolerate only 1.\n")
}

test "an order that's accepted too early stays marked, though the summary calls it real" {
  liars = "liar ash invents 2 night\nliar birch invents 2 night\n"
  result = run_on("{square}{liars}at 500 order night")
  expect result.exit_code == 1
  expect result.stdout.count("FORGED") == 1
  expect result.stdout.contains(`cedar accepts order 2 "night" - FORGED`)
  expect result.stdout.contains(`Real order 2 "night": accepted by 1 of 1 honest meter.`)
}

test "too many liars who fool nobody don't change the exit code" {
  result = run_on("{square}liar ash alters free\nliar birch alters cheap")
  expect result.exit_code == 0 and not result.stdout.contains("FORGED")
}

test "each discarded message is counted under its own reason" {
  // At the start and at tick 10, ash sends the source one route that isn't its own, and two loops.
  input = "source depot\ntolerate 1\nlink depot ash\nliar ash invents 1 free"
  expect run_on(input).stdout
    == "Settled at tick 10.\n"
      + "Messages: 0 kept, 0 redundant, 4 with a loop, 2 with a false last hop, 0 lost.\n"
}

test "the most liars that can be tolerated don't overflow the routes needed" {
  input = "source depot\ntolerate 4294967295\nlink ash depot birch\nat 0 order peak"
  report = run_on(input).stdout
  expect report.contains("With only 1 of 4294967296 separate routes: birch\n")
}

test "a bad option doesn't exit as a forgery does" {
  expect run_on(square, "--seed x") == refusal("--seed has to be an integer (see --help)")
}

test "the summary names the meters that were fooled before a real order was issued" {
  expect_report(
    """
      source depot
      tolerate 1
      link depot oak ash birch
      link elm ash oak
      link fir ash oak
      link birch gorse
      liar elm invents 1 peak
      liar fir invents 1 peak
      at 100 order peak
      """,
    """
          1  ash accepts order 1 "peak" - FORGED
               depot > fir > ash
               depot > gorse > elm > ash
          1  oak accepts order 1 "peak" - FORGED
               depot > fir > oak
               depot > birch > elm > oak
        100  depot issues order 1 "peak"
        101  birch accepts order 1 "peak"
               depot > birch

      This network has 2 liars, but its meters tolerate only 1.
      Real order 1 "peak": accepted by 3 of 4 honest meters.
        Fooled before it was issued: oak, ash
        With only 1 of 2 separate routes: gorse
      Settled at tick 110.
      Messages: 26 kept, 110 redundant, 32 with a loop, 96 with a false last hop, 0 lost.
      """,
    exit_code: 1,
  )
}

test "a real order lists only the meters that it fooled, and a forged order lists none" {
  expect_report(
    """
      source depot
      tolerate 0
      link ash depot elm fir
      liar elm invents 2 night
      liar fir invents 3 free
      at 20 order peak
      at 50 order night
      """,
    """
          1  ash accepts order 3 "free" - FORGED
               depot > fir > ash
          2  ash accepts order 2 "night" - FORGED
               depot > fir > elm > ash
         20  depot issues order 1 "peak"
         21  ash accepts order 1 "peak"
               depot > ash
         50  depot issues order 2 "night"

      This network has 2 liars, but its meters tolerate only 0.
      Real order 1 "peak": accepted by 1 of 1 honest meter.
      Real order 2 "night": accepted by 1 of 1 honest meter.
        Fooled before it was issued: ash
      Forged order 3 "free": accepted by 1 of 1 honest meter.
      Settled at tick 60.
      Messages: 11 kept, 42 redundant, 24 with a loop, 36 with a false last hop, 0 lost.
      """,
    exit_code: 1,
  )
}

test "an inventor that's down from the start fools nobody while it's down" {
  expect_report(
    """
      source depot
      tolerate 0
      link depot ash
      link ash elm
      liar elm invents 1 peak
      at 0 restart elm for 1000
      at 100 order peak
      """,
    """
          0  elm goes down, and forgets its routes
        100  depot issues order 1 "peak"
        104  ash accepts order 1 "peak"
               depot > ash
       1000  elm is back

      This network has 1 liar, but its meters tolerate only 0.
      Real order 1 "peak": accepted by 1 of 1 honest meter.
      Settled at tick 1010.
      Messages: 2 kept, 5 redundant, 2 with a loop, 2 with a false last hop, 2 lost.
      """,
  )
}

test "an inventor that's down from the start attacks in the first round after it's back" {
  expect_report(
    """
      source depot
      tolerate 0
      link depot ash
      link ash elm
      liar elm invents 1 free
      at 0 restart elm for 1000
      """,
    """
          0  elm goes down, and forgets its routes
       1000  elm is back
       1011  ash accepts order 1 "free" - FORGED
               depot > elm > ash

      This network has 1 liar, but its meters tolerate only 0.
      Forged order 1 "free": accepted by 1 of 1 honest meter.
      Settled at tick 1020.
      Messages: 1 kept, 1 redundant, 4 with a loop, 4 with a false last hop, 0 lost.
      """,
    exit_code: 1,
  )
}

test "an inventor that's back within tick 0 sends its order at once" {
  expect_report(
    """
      source depot
      tolerate 0
      link depot ash
      link ash elm
      liar elm invents 1 free
      at 0 restart elm for 0
      """,
    """
          0  elm goes down, and forgets its routes
          0  elm is back
          1  ash accepts order 1 "free" - FORGED
               depot > elm > ash

      This network has 1 liar, but its meters tolerate only 0.
      Forged order 1 "free": accepted by 1 of 1 honest meter.
      Settled at tick 10.
      Messages: 1 kept, 1 redundant, 4 with a loop, 4 with a false last hop, 0 lost.
      """,
    exit_code: 1,
  )
}

test "inventors send ahead of tick 0's order, and a later restart doesn't recall that" {
  expect_report(
    """
      source depot
      tolerate 0
      loss 30
      link ash depot elm fir
      liar fir invents 2 free
      liar elm invents 3 cheap
      at 0 order peak
      at 1 restart elm for 50
      """,
    """
          0  depot issues order 1 "peak"
          1  ash accepts order 3 "cheap" - FORGED
               depot > elm > ash
          1  elm goes down, and forgets its routes
          2  ash accepts order 2 "free" - FORGED
               depot > elm > fir > ash
         10  ash accepts order 1 "peak"
               depot > ash
         51  elm is back

      This network has 2 liars, but its meters tolerate only 0.
      Real order 1 "peak": accepted by 1 of 1 honest meter.
      Forged order 3 "cheap": accepted by 1 of 1 honest meter.
      Forged order 2 "free": accepted by 1 of 1 honest meter.
      Settled at tick 70.
      Messages: 8 kept, 22 redundant, 16 with a loop, 17 with a false last hop, 42 lost.
      """,
    exit_code: 1,
  )
}

test "--summary prints just the warning and the orders" {
  expect_summary(
    """
      source depot
      tolerate 1
      link depot oak ash birch
      link elm ash oak
      link fir ash oak
      link birch gorse
      liar elm invents 1 peak
      liar fir invents 1 peak
      liar birch alters free
      at 100 order peak
      """,
    """
      This network has 3 liars, but its meters tolerate only 1.
      Real order 1 "peak": accepted by 2 of 3 honest meters.
        Fooled before it was issued: oak, ash
        With no route: gorse
      Forged order 1 "free": accepted by 0 of 3 honest meters.
        With only 1 of 2 separate routes: gorse
        With no route: oak, ash
      """,
    exit_code: 1,
  )
}

test "--summary prints nothing if there's no order" {
  expect run_on("source depot\ntolerate 0", "--summary") == CommandResult {}
}

// The source has all of the meters as its neighbors, and the first of them are silent.
fn star(honest_count: Size, liar_count: Size) -> Text {
  names = List.filled_by(liar_count + honest_count, at => "m{at}")
  liars = names[..liar_count].map(name => "liar {name} silent\n")
  "source depot\nlink depot {names.join(" ")}\n{liars.join("")}at 0 order peak\n"
}

test "a thousand is written in plain digits" {
  expect_summary(
    "{star(1000, 1000)}tolerate 1",
    """
      This network has 1000 liars, but its meters tolerate only 1.
      Real order 1 "peak": accepted by 1000 of 1000 honest meters.
      """,
  )
}
