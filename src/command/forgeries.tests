// How the report and the exit code show that liars have fooled a meter.
import server/scenarios
import ../main { expect_report, expect_summary, run_on, square }

with scenarios

test "a forgery by too many liars is marked, and exits with 1" {
  result = run_on("{square}liar ash alters free\nliar birch alters free")
  expect result.exit_code == 1
  expect result.stdout.contains(`cedar accepts order 1 "free" - FORGED`)
  expect result.stdout.contains("With no route: cedar\n")
  expect result.stdout.contains("This network has 2 liars, but its meters tolerate only 1.\n")
}

test "too many liars who fool nobody don't change the exit code" {
  result = run_on("{square}liar ash alters free\nliar birch alters cheap")
  expect result.exit_code == 0 and not result.stdout.contains("FORGED")
}

test "an order that's accepted too early stays marked, though the summary calls it real" {
  liars = "liar ash invents 2 night\nliar birch invents 2 night\n"
  result = run_on("{square}{liars}at 500 order night")
  expect result.exit_code == 1
  expect result.stdout.count("FORGED") == 1
  expect result.stdout.contains(`cedar accepts order 2 "night" - FORGED`)
  expect result.stdout.contains(`Real order 2 "night": accepted by 1 of 1 honest meter.`)
}

test "the summary names the meters that were fooled before a real order was issued" {
  expect_report(
    """
      source depot
      tolerate 1
      link depot oak ash birch
      link elm ash oak
      link fir ash oak
      link birch gorse
      liar elm invents 1 peak
      liar fir invents 1 peak
      at 100 order peak
      """,
    """
          1  ash accepts order 1 "peak" - FORGED
               depot > fir > ash
               depot > gorse > elm > ash
          1  oak accepts order 1 "peak" - FORGED
               depot > fir > oak
               depot > birch > elm > oak
        100  depot issues order 1 "peak"
        101  birch accepts order 1 "peak"
               depot > birch

      This network has 2 liars, but its meters tolerate only 1.
      Real order 1 "peak": accepted by 3 of 4 honest meters.
        Fooled before it was issued: oak, ash
        With only 1 of 2 separate routes: gorse
      Settled at tick 110.
      Messages: 26 kept, 110 redundant, 32 with a loop, 96 with a false last hop, 0 lost.
      """,
    exit_code: 1,
  )
}

test "a real order lists only the meters that it fooled, and a forged order lists none" {
  expect_report(
    """
      source depot
      tolerate 0
      link ash depot elm fir
      liar elm invents 2 night
      liar fir invents 3 free
      at 20 order peak
      at 50 order night
      """,
    """
          1  ash accepts order 3 "free" - FORGED
               depot > fir > ash
          2  ash accepts order 2 "night" - FORGED
               depot > fir > elm > ash
         20  depot issues order 1 "peak"
         21  ash accepts order 1 "peak"
               depot > ash
         50  depot issues order 2 "night"

      This network has 2 liars, but its meters tolerate only 0.
      Real order 1 "peak": accepted by 1 of 1 honest meter.
      Real order 2 "night": accepted by 1 of 1 honest meter.
        Fooled before it was issued: ash
      Forged order 3 "free": accepted by 1 of 1 honest meter.
      Settled at tick 60.
      Messages: 11 kept, 42 redundant, 24 with a loop, 36 with a false last hop, 0 lost.
      """,
    exit_code: 1,
  )
}

test "an alterer and an inventor can tell the same lie" {
  expect_summary(
    """
      source depot
      tolerate 1
      link depot ash birch
      link elm ash birch
      liar ash alters free
      liar birch invents 1 free
      at 0 order peak
      """,
    """
      This network has 2 liars, but its meters tolerate only 1.
      Real order 1 "peak": accepted by 0 of 1 honest meter.
        With only 1 of 2 separate routes: elm
      Forged order 1 "free": accepted by 1 of 1 honest meter.
      """,
    exit_code: 1,
  )
}

test "an inventor that guesses an order supplies a route for it" {
  expect_summary(
    """
      source depot
      tolerate 1
      link depot ash
      link elm ash fir
      liar fir invents 1 peak
      at 50 order peak
      at 60 order night
      """,
    """
      Real order 1 "peak": accepted by 2 of 2 honest meters.
      Real order 2 "night": accepted by 1 of 2 honest meters.
        With only 1 of 2 separate routes: elm
      """,
  )
}
