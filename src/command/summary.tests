// The summary's lines, `--summary`, and the counts of messages below it.
import server/scenarios { CommandResult }
import ../main { expect_summary, run_on, square }

with scenarios

test "the summary says who is short of routes" {
  result = run_on("{square}link elm cedar\nliar ash alters free")
  expect result.exit_code == 0
  expect result.stdout.contains("""
    Real order 1 "peak 31c": accepted by 1 of 3 honest meters.
      With only 1 of 2 separate routes: cedar, elm
    Forged order 1 "free": accepted by 0 of 3 honest meters.
      With only 1 of 2 separate routes: birch, cedar, elm
    """)
}

test "--summary prints just the warning and the orders" {
  expect_summary(
    """
      source depot
      tolerate 1
      link depot oak ash birch
      link elm ash oak
      link fir ash oak
      link birch gorse
      liar elm invents 1 peak
      liar fir invents 1 peak
      liar birch alters free
      at 100 order peak
      """,
    """
      This network has 3 liars, but its meters tolerate only 1.
      Real order 1 "peak": accepted by 2 of 3 honest meters.
        Fooled before it was issued: oak, ash
        With no route: gorse
      Forged order 1 "free": accepted by 0 of 3 honest meters.
        With only 1 of 2 separate routes: gorse
        With no route: oak, ash
      """,
    exit_code: 1,
  )
}

test "--summary prints nothing if there's no order" {
  expect run_on("source depot\ntolerate 0", "--summary") == CommandResult {}
}

test "the most liars that can be tolerated don't overflow the routes needed" {
  input = "source depot\ntolerate 4294967295\nlink ash depot birch\nat 0 order peak"
  report = run_on(input).stdout
  expect report.contains("With only 1 of 4294967296 separate routes: birch\n")
}

// The source has all of the meters as its neighbors, and the first of them are silent.
fn star(honest_count: Size, liar_count: Size) -> Text {
  names = List.filled_by(liar_count + honest_count, at => "m{at}")
  liars = names[..liar_count].map(name => "liar {name} silent\n")
  "source depot\nlink depot {names.join(" ")}\n{liars.join("")}at 0 order peak\n"
}

test "a thousand is written in plain digits" {
  expect_summary(
    "{star(1000, 1000)}tolerate 1",
    """
      This network has 1000 liars, but its meters tolerate only 1.
      Real order 1 "peak": accepted by 1000 of 1000 honest meters.
      """,
  )
}

test "each discarded message is counted under its own reason" {
  // At the start and at tick 10, ash sends the source one route that isn't its own, and two loops.
  input = "source depot\ntolerate 1\nlink depot ash\nliar ash invents 1 free"
  expect run_on(input).stdout
    == "Settled at tick 10.\n"
      + "Messages: 0 kept, 0 redundant, 4 with a loop, 2 with a false last hop, 0 lost.\n"
}
