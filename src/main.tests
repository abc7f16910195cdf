// These tests run the real main on a simulated machine.
import server/scenarios { CommandResult, run_command }

pub const square = """
  source depot
  tolerate 1
  link depot ash birch
  link cedar ash birch
  at 0 order peak 31c

  """

with scenarios

pub fn with_tool(scene: fn()) { scenarios.run(main, autostart: false, scene) }

// Runs the command on this scenario, by way of standard input.
pub fn run_on(scenario: [u8], options: Str = "") -> CommandResult {
  var result = CommandResult {}
  with_tool(() => { result = run_command("- {options}", input: scenario) })
  result
}

// In this and the next, `lines` leaves out the newline that ends the output.
pub fn expect_report(scenario: [u8], lines: Str, exit_code: Int = 0) {
  expect run_on(scenario) == CommandResult { exit_code, stdout: "{lines}\n" }
}

pub fn expect_summary(scenario: [u8], lines: Str, exit_code: Int = 0) {
  expect run_on(scenario, "--summary") == CommandResult { exit_code, stdout: "{lines}\n" }
}

pub fn expect_refusal(scenario: [u8], reason: Str) {
  expect run_on(scenario) == refusal(reason) and run_on(scenario, "--summary") == refusal(reason)
}

fn refusal(reason: Str) -> CommandResult {
  CommandResult { exit_code: 2, stderr: "meters: {reason}\n" }
}

test "each acceptance is shown with its routes" {
  expected = """
        0  depot issues order 1 "peak 31c"
        2  ash accepts order 1 "peak 31c"
             depot > ash
        3  birch accepts order 1 "peak 31c"
             depot > birch
        8  cedar accepts order 1 "peak 31c"
             depot > ash > cedar
             depot > birch > cedar

    Real order 1 "peak 31c": accepted by 3 of 3 honest meters.
    Settled at tick 10.
    Messages: 4 kept, 8 redundant, 0 with a loop, 0 with a false last hop, 0 lost.

    """
  with_tool(() => {
    scenarios.write_file("square", square)
    expect run_command("square") == CommandResult { stdout: expected }
    expect run_command("-", input: square) == CommandResult { stdout: expected }
    expect run_command("square --seed 2").stdout != expected
  })
}

test "a scenario that can't be used is refused" {
  with_tool(() => {
    expect run_command("nowhere") == refusal("\"nowhere\": no such file or folder")
    expect run_command("-", input: "") == refusal("there's no `source` line")
    expect run_command("-", input: "{square}tolerate 2")
      == refusal("line 6: `tolerate` is given twice")
    scenarios.write_file("binary", [0xff])
    expect run_command("binary") == refusal("the scenario isn't UTF-8")
  })
}

test "the summary says who is short of routes" {
  result = run_on("{square}link elm cedar\nliar ash alters free")
  expect result.exit_code == 0
  expect result.stdout.contains("""
    Real order 1 "peak 31c": accepted by 1 of 3 honest meters.
      With only 1 of 2 separate routes: cedar, elm
    Forged order 1 "free": accepted by 0 of 3 honest meters.
      With only 1 of 2 separate routes: birch, cedar, elm
    """)
}

test "a forgery by too many liars is marked, and exits with 1" {
  result = run_on("{square}liar ash alters free\nliar birch alters free")
  expect result.exit_code == 1
  expect result.stdout.contains(`cedar accepts order 1 "free" - FORGED`)
  expect result.stdout.contains("With no route: cedar\n")
  expect result.stdout.contains("This network has 2 liars, but its meters tolerate only 1.\n")
}

test "an order that's accepted too early stays marked, though the summary calls it real" {
  liars = "liar ash invents 2 night\nliar birch invents 2 night\n"
  result = run_on("{square}{liars}at 500 order night")
  expect result.exit_code == 1
  expect result.stdout.count("FORGED") == 1
  expect result.stdout.contains(`cedar accepts order 2 "night" - FORGED`)
  expect result.stdout.contains(`Real order 2 "night": accepted by 1 of 1 honest meter.`)
}

test "too many liars who fool nobody don't change the exit code" {
  result = run_on("{square}liar ash alters free\nliar birch alters cheap")
  expect result.exit_code == 0 and not result.stdout.contains("FORGED")
}

test "each discarded message is counted under its own reason" {
  // At the start and at tick 10, ash sends the source one route that isn't its own, and two loops.
  input = "source depot\ntolerate 1\nlink depot ash\nliar ash invents 1 free"
  expect run_on(input).stdout
    == "Settled at tick 10.\n"
      + "Messages: 0 kept, 0 redundant, 4 with a loop, 2 with a false last hop, 0 lost.\n"
}

test "the most liars that can be tolerated don't overflow the routes needed" {
  input = "source depot\ntolerate 4294967295\nlink ash depot birch\nat 0 order peak"
  report = run_on(input).stdout
  expect report.contains("With only 1 of 4294967296 separate routes: birch\n")
}

test "a bad option doesn't exit as a forgery does" {
  expect run_on(square, "--seed x") == refusal("--seed has to be an integer (see --help)")
}

test "the summary names the meters that were fooled before a real order was issued" {
  expect_report(
    """
      source depot
      tolerate 1
      link depot oak ash birch
      link elm ash oak
      link fir ash oak
      link birch gorse
      liar elm invents 1 peak
      liar fir invents 1 peak
      at 100 order peak
      """,
    """
          1  ash accepts order 1 "peak" - FORGED
               depot > fir > ash
               depot > gorse > elm > ash
          1  oak accepts order 1 "peak" - FORGED
               depot > fir > oak
               depot > birch > elm > oak
        100  depot issues order 1 "peak"
        101  birch accepts order 1 "peak"
               depot > birch

      This network has 2 liars, but its meters tolerate only 1.
      Real order 1 "peak": accepted by 3 of 4 honest meters.
        Fooled before it was issued: oak, ash
        With only 1 of 2 separate routes: gorse
      Settled at tick 110.
      Messages: 26 kept, 110 redundant, 32 with a loop, 96 with a false last hop, 0 lost.
      """,
    exit_code: 1,
  )
}

test "a real order lists only the meters that it fooled, and a forged order lists none" {
  expect_report(
    """
      source depot
      tolerate 0
      link ash depot elm fir
      liar elm invents 2 night
      liar fir invents 3 free
      at 20 order peak
      at 50 order night
      """,
    """
          1  ash accepts order 3 "free" - FORGED
               depot > fir > ash
          2  ash accepts order 2 "night" - FORGED
               depot > fir > elm > ash
         20  depot issues order 1 "peak"
         21  ash accepts order 1 "peak"
               depot > ash
         50  depot issues order 2 "night"

      This network has 2 liars, but its meters tolerate only 0.
      Real order 1 "peak": accepted by 1 of 1 honest meter.
      Real order 2 "night": accepted by 1 of 1 honest meter.
        Fooled before it was issued: ash
      Forged order 3 "free": accepted by 1 of 1 honest meter.
      Settled at tick 60.
      Messages: 11 kept, 42 redundant, 24 with a loop, 36 with a false last hop, 0 lost.
      """,
    exit_code: 1,
  )
}

test "an inventor that's down from the start fools nobody while it's down" {
  expect_report(
    """
      source depot
      tolerate 0
      link depot ash
      link ash elm
      liar elm invents 1 peak
      at 0 restart elm for 1000
      at 100 order peak
      """,
    """
          0  elm goes down, and forgets its routes
        100  depot issues order 1 "peak"
        104  ash accepts order 1 "peak"
               depot > ash
       1000  elm is back

      This network has 1 liar, but its meters tolerate only 0.
      Real order 1 "peak": accepted by 1 of 1 honest meter.
      Settled at tick 1010.
      Messages: 2 kept, 5 redundant, 2 with a loop, 2 with a false last hop, 2 lost.
      """,
  )
}

test "an inventor that's down from the start attacks in the first round after it's back" {
  expect_report(
    """
      source depot
      tolerate 0
      link depot ash
      link ash elm
      liar elm invents 1 free
      at 0 restart elm for 1000
      """,
    """
          0  elm goes down, and forgets its routes
       1000  elm is back
       1011  ash accepts order 1 "free" - FORGED
               depot > elm > ash

      This network has 1 liar, but its meters tolerate only 0.
      Forged order 1 "free": accepted by 1 of 1 honest meter.
      Settled at tick 1020.
      Messages: 1 kept, 1 redundant, 4 with a loop, 4 with a false last hop, 0 lost.
      """,
    exit_code: 1,
  )
}

test "an inventor that's back within tick 0 sends its order at once" {
  expect_report(
    """
      source depot
      tolerate 0
      link depot ash
      link ash elm
      liar elm invents 1 free
      at 0 restart elm for 0
      """,
    """
          0  elm goes down, and forgets its routes
          0  elm is back
          1  ash accepts order 1 "free" - FORGED
               depot > elm > ash

      This network has 1 liar, but its meters tolerate only 0.
      Forged order 1 "free": accepted by 1 of 1 honest meter.
      Settled at tick 10.
      Messages: 1 kept, 1 redundant, 4 with a loop, 4 with a false last hop, 0 lost.
      """,
    exit_code: 1,
  )
}

test "inventors send ahead of tick 0's order, and a later restart doesn't recall that" {
  expect_report(
    """
      source depot
      tolerate 0
      loss 30
      link ash depot elm fir
      liar fir invents 2 free
      liar elm invents 3 cheap
      at 0 order peak
      at 1 restart elm for 50
      """,
    """
          0  depot issues order 1 "peak"
          1  ash accepts order 3 "cheap" - FORGED
               depot > elm > ash
          1  elm goes down, and forgets its routes
          2  ash accepts order 2 "free" - FORGED
               depot > elm > fir > ash
         10  ash accepts order 1 "peak"
               depot > ash
         51  elm is back

      This network has 2 liars, but its meters tolerate only 0.
      Real order 1 "peak": accepted by 1 of 1 honest meter.
      Forged order 3 "cheap": accepted by 1 of 1 honest meter.
      Forged order 2 "free": accepted by 1 of 1 honest meter.
      Settled at tick 70.
      Messages: 8 kept, 22 redundant, 16 with a loop, 17 with a false last hop, 42 lost.
      """,
    exit_code: 1,
  )
}

test "--summary prints just the warning and the orders" {
  expect_summary(
    """
      source depot
      tolerate 1
      link depot oak ash birch
      link elm ash oak
      link fir ash oak
      link birch gorse
      liar elm invents 1 peak
      liar fir invents 1 peak
      liar birch alters free
      at 100 order peak
      """,
    """
      This network has 3 liars, but its meters tolerate only 1.
      Real order 1 "peak": accepted by 2 of 3 honest meters.
        Fooled before it was issued: oak, ash
        With no route: gorse
      Forged order 1 "free": accepted by 0 of 3 honest meters.
        With only 1 of 2 separate routes: gorse
        With no route: oak, ash
      """,
    exit_code: 1,
  )
}

test "--summary prints nothing if there's no order" {
  expect run_on("source depot\ntolerate 0", "--summary") == CommandResult {}
}

test "a vouch is shown from its voucher, which vouches again after a restart" {
  expect_report(
    """
      source depot
      tolerate 0
      vouch 1
      link depot ash
      link ash birch
      link birch cedar
      at 0 restart cedar for 100
      at 0 order peak
      at 45 restart ash for 200
      at 70 restart birch for 5
      """,
    """
          0  cedar goes down, and forgets its routes
          0  depot issues order 1 "peak"
          4  ash accepts order 1 "peak"
               depot > ash
          5  birch accepts order 1 "peak"
               ash vouches > birch
         45  ash goes down, and forgets its routes
         70  birch goes down, and forgets its routes
         75  birch is back
        100  cedar is back
        103  cedar accepts order 1 "peak"
               birch vouches > cedar
        245  ash is back

      Real order 1 "peak": accepted by 3 of 3 honest meters.
      Settled at tick 250.
      Messages: 3 kept, 17 redundant, 0 with a loop, 0 with a false last hop, 0 too long, 18 lost.
      """,
  )
}

test "an alterer's vouch is only one route" {
  expect_summary(
    """
      source depot
      tolerate 1
      loss 30
      link depot ash birch cedar
      link elm ash birch cedar
      link fir ash cedar elm
      link gorse fir
      link hazel gorse
      liar cedar alters peak 1c
      at 0 order peak 31c
      at 2 restart elm for 15
      vouch 2
      """,
    """
      Real order 1 "peak 31c": accepted by 4 of 6 honest meters.
        With only 1 of 2 separate routes: gorse, hazel
      Forged order 1 "peak 1c": accepted by 0 of 6 honest meters.
        With only 1 of 2 separate routes: ash, birch, elm, fir, gorse
      """,
  )
}

test "fooled meters vouch for the forgery" {
  expect_summary(
    """
      source depot
      tolerate 1
      vouch 1
      link depot ash birch
      link elm ash birch
      link fir ash birch
      link gorse elm fir
      link hazel gorse
      liar ash alters free
      liar birch alters free
      at 0 order peak
      """,
    """
      This network has 2 liars, but its meters tolerate only 1.
      Real order 1 "peak": accepted by 0 of 4 honest meters.
        With no route: elm, fir, gorse, hazel
      Forged order 1 "free": accepted by 3 of 4 honest meters.
        With only 1 of 2 separate routes: hazel
      """,
    exit_code: 1,
  )
}

test "inventors fool nobody with vouching, and real orders pass through them" {
  expect_summary(
    """
      source depot
      tolerate 2
      vouch 2
      loss 10
      link depot ash birch cedar
      link elm ash birch cedar
      link fir ash birch elm
      link gorse cedar elm fir
      link hazel gorse
      liar ash invents 2 free power
      liar fir invents 2 free power
      at 0 order peak 31c
      at 40 order night 12c
      """,
    """
      Real order 1 "peak 31c": accepted by 4 of 5 honest meters.
        With only 1 of 3 separate routes: hazel
      Real order 2 "night 12c": accepted by 4 of 5 honest meters.
        With only 1 of 3 separate routes: hazel
      Forged order 2 "free power": accepted by 0 of 5 honest meters.
        With only 2 of 3 separate routes: birch, cedar, elm, gorse
        With only 1 of 3 separate routes: hazel
      """,
  )
}

test "a limit of 0 is refused" {
  expect_refusal(
    "source depot\ntolerate 1\nvouch 0\nlink depot ash\nat 0 order peak\n",
    "line 3: `0` isn't a number from 1 to 4294967295",
  )
}

test "an inventor's routes that are too long are counted as such" {
  // At the start and at tick 10, elm sends ash the routes [elm] and [birch, elm], three that aren't
  // its own, and two loops.
  expect_report(
    "source depot\ntolerate 1\nvouch 1\nlink ash depot elm birch\nliar elm invents 1 free",
    """
      Forged order 1 "free": accepted by 0 of 2 honest meters.
        With only 1 of 2 separate routes: ash
      Settled at tick 10.
      Messages: 1 kept, 1 redundant, 4 with a loop, 6 with a false last hop, 2 too long, 0 lost.
      """,
  )
}

test "only a real order lists meters as held back, and only those that missed it" {
  // The inventor gives birch its second route for order 2, and birch's vouch then convinces cedar.
  expect_summary(
    """
      source depot
      tolerate 1
      vouch 1
      link depot ash fir
      link birch ash cedar elm
      link cedar fir
      liar elm invents 2 night
      link oak fir
      liar oak invents 3 free
      at 0 order peak
      at 0 order night
      """,
    """
      This network has 2 liars, but its meters tolerate only 1.
      Real order 1 "peak": accepted by 2 of 4 honest meters.
        With only 1 of 2 separate routes: birch, cedar
        Held back by the limit: birch, cedar
      Real order 2 "night": accepted by 4 of 4 honest meters.
      Forged order 3 "free": accepted by 0 of 4 honest meters.
        With only 1 of 2 separate routes: fir
      """,
  )
}

test "a single route will do for a meter whose own count is 0" {
  expect_summary(
    """
      source depot
      tolerate 1
      loss 20
      link depot ash birch
      link elm ash birch
      link gorse elm
      link hazel gorse
      tolerate 0 at hazel
      at 0 order peak
      """,
    """
      Real order 1 "peak": accepted by 4 of 5 honest meters.
        With only 1 of 2 separate routes: gorse
      """,
  )
}

test "the meters whose counts the liars outnumber are named, and can be fooled" {
  expect_summary(
    """
      source depot
      tolerate 1
      loss 20
      link depot ash birch cedar
      link elm ash birch cedar
      link fir ash cedar elm
      link gorse fir
      link hazel gorse
      tolerate 0 at hazel gorse
      liar cedar alters peak 1c
      at 0 order peak 31c
      at 2 restart elm for 15
      """,
    """
      This network has 1 liar, but these meters tolerate fewer: gorse, hazel.
      Real order 1 "peak 31c": accepted by 6 of 6 honest meters.
      Forged order 1 "peak 1c": accepted by 2 of 6 honest meters.
        With only 1 of 2 separate routes: ash, birch, elm, fir
      """,
    exit_code: 1,
  )
}

test "doubters are grouped by the routes that they hold, and then by those that they need" {
  expect_summary(
    """
      source depot
      tolerate 2
      link depot ash birch
      link elm ash birch
      link fir ash birch
      link hazel elm
      link gorse elm
      link oak yew
      tolerate 1 at fir hazel
      tolerate 0 at yew
      tolerate 2 at gorse
      at 0 order peak
      """,
    """
      Real order 1 "peak": accepted by 3 of 8 honest meters.
        With only 2 of 3 separate routes: elm
        With only 1 of 3 separate routes: gorse
        With only 1 of 2 separate routes: hazel
        With no route: oak, yew
      """,
  )
}

test "a meter is held back by the limit according to its own count" {
  expect_summary(
    """
      source depot
      tolerate 1
      loss 20
      link depot ash birch
      link elm ash birch
      link gorse elm
      link hazel gorse
      tolerate 0 at hazel
      vouch 1
      at 0 order peak
      """,
    """
      Real order 1 "peak": accepted by 3 of 5 honest meters.
        With only 1 of 2 separate routes: gorse
        With no route: hazel
        Held back by the limit: hazel
      """,
  )
}

test "a single vouch will do for a meter whose own count is 0" {
  expect_summary(
    """
      source depot
      tolerate 1
      loss 20
      link depot ash birch
      link elm ash birch
      link gorse elm
      link hazel elm
      tolerate 0 at hazel
      vouch 2
      at 0 order peak
      """,
    """
      Real order 1 "peak": accepted by 4 of 5 honest meters.
        With only 1 of 2 separate routes: gorse
      """,
  )
}

test "beyond the plain count, the warning about it stands alone" {
  expect_summary(
    """
      source depot
      tolerate 1
      link depot ash birch cedar
      link elm ash birch cedar
      link gorse elm
      liar ash silent
      liar birch silent
      tolerate 0 at gorse birch
      at 0 order peak
      """,
    """
      This network has 2 liars, but its meters tolerate only 1.
      Real order 1 "peak": accepted by 2 of 3 honest meters.
        With only 1 of 2 separate routes: elm
      """,
  )
}

test "a meter's own count can't be above the plain one" {
  expect_refusal(
    """
      source depot
      tolerate 1
      loss 20
      link depot ash birch
      link elm ash birch
      link gorse elm
      link hazel gorse
      tolerate 2 at hazel
      """,
    "line 8: `2` isn't a number from 0 to 1",
  )
}

test "a meter can't be given two counts" {
  expect_refusal(
    """
      source depot
      tolerate 1
      loss 20
      link depot ash birch
      link elm ash birch
      link gorse elm
      link hazel gorse
      tolerate 0 at hazel
      tolerate 0 at gorse hazel
      """,
    "line 9: `hazel` already has a count of its own",
  )
}

test "the warning leaves out liars, and meters whose counts are high enough" {
  input = """
    source depot
    tolerate 2
    link depot oak ash birch elm fir
    liar ash silent
    tolerate 0 at ash
    tolerate 1 at elm

    """
  expect run_on(input, "--summary") == CommandResult {}
  expect run_on("{input}liar fir silent\ntolerate 0 at oak", "--summary").stdout
    == "This network has 2 liars, but these meters tolerate fewer: oak, elm.\n"
}

// The source has all of the meters as its neighbors, and the first of them are silent.
fn star(honest_count: Size, liar_count: Size) -> Text {
  names = List.filled_by(liar_count + honest_count, at => "m{at}")
  liars = names[..liar_count].map(name => "liar {name} silent\n")
  "source depot\nlink depot {names.join(" ")}\n{liars.join("")}at 0 order peak\n"
}

test "a thousand is written in plain digits" {
  expect_summary(
    "{star(1000, 1000)}tolerate 1",
    """
      This network has 1000 liars, but its meters tolerate only 1.
      Real order 1 "peak": accepted by 1000 of 1000 honest meters.
      """,
  )
}
