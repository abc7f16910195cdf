// What the command reports when meters vouch.
import server/scenarios
import ../main { expect_refusal, expect_report, expect_summary }

with scenarios

test "a vouch is shown from its voucher, which vouches again after a restart" {
  expect_report(
    """
      source depot
      tolerate 0
      vouch 1
      link depot ash
      link ash birch
      link birch cedar
      at 0 restart cedar for 100
      at 0 order peak
      at 45 restart ash for 200
      at 70 restart birch for 5
      """,
    """
          0  cedar goes down, and forgets its routes
          0  depot issues order 1 "peak"
          4  ash accepts order 1 "peak"
               depot > ash
          5  birch accepts order 1 "peak"
               ash vouches > birch
         45  ash goes down, and forgets its routes
         70  birch goes down, and forgets its routes
         75  birch is back
        100  cedar is back
        103  cedar accepts order 1 "peak"
               birch vouches > cedar
        245  ash is back

      Real order 1 "peak": accepted by 3 of 3 honest meters.
      Settled at tick 250.
      Messages: 3 kept, 17 redundant, 0 with a loop, 0 with a false last hop, 0 too long, 18 lost.
      """,
  )
}

test "an alterer's vouch is only one route" {
  expect_summary(
    """
      source depot
      tolerate 1
      loss 30
      link depot ash birch cedar
      link elm ash birch cedar
      link fir ash cedar elm
      link gorse fir
      link hazel gorse
      liar cedar alters peak 1c
      at 0 order peak 31c
      at 2 restart elm for 15
      vouch 2
      """,
    """
      Real order 1 "peak 31c": accepted by 4 of 6 honest meters.
        With only 1 of 2 separate routes: gorse, hazel
      Forged order 1 "peak 1c": accepted by 0 of 6 honest meters.
        With only 1 of 2 separate routes: ash, birch, elm, fir, gorse
      """,
  )
}

test "fooled meters vouch for the forgery" {
  expect_summary(
    """
      source depot
      tolerate 1
      vouch 1
      link depot ash birch
      link elm ash birch
      link fir ash birch
      link gorse elm fir
      link hazel gorse
      liar ash alters free
      liar birch alters free
      at 0 order peak
      """,
    """
      This network has 2 liars, but its meters tolerate only 1.
      Real order 1 "peak": accepted by 0 of 4 honest meters.
        With no route: elm, fir, gorse, hazel
      Forged order 1 "free": accepted by 3 of 4 honest meters.
        With only 1 of 2 separate routes: hazel
      """,
    exit_code: 1,
  )
}

test "inventors fool nobody with vouching, and real orders pass through them" {
  expect_summary(
    """
      source depot
      tolerate 2
      vouch 2
      loss 10
      link depot ash birch cedar
      link elm ash birch cedar
      link fir ash birch elm
      link gorse cedar elm fir
      link hazel gorse
      liar ash invents 2 free power
      liar fir invents 2 free power
      at 0 order peak 31c
      at 40 order night 12c
      """,
    """
      Real order 1 "peak 31c": accepted by 4 of 5 honest meters.
        With only 1 of 3 separate routes: hazel
      Real order 2 "night 12c": accepted by 4 of 5 honest meters.
        With only 1 of 3 separate routes: hazel
      Forged order 2 "free power": accepted by 0 of 5 honest meters.
        With only 2 of 3 separate routes: birch, cedar, elm, gorse
        With only 1 of 3 separate routes: hazel
      """,
  )
}

test "an inventor's routes that are too long are counted as such" {
  // At the start and at tick 10, elm sends ash the routes [elm] and [birch, elm], three that aren't
  // its own, and two loops.
  expect_report(
    "source depot\ntolerate 1\nvouch 1\nlink ash depot elm birch\nliar elm invents 1 free",
    """
      Forged order 1 "free": accepted by 0 of 2 honest meters.
        With only 1 of 2 separate routes: ash
      Settled at tick 10.
      Messages: 1 kept, 1 redundant, 4 with a loop, 6 with a false last hop, 2 too long, 0 lost.
      """,
  )
}

test "only a real order lists meters as held back, and only those that missed it" {
  // The inventor gives birch its second route for order 2, and birch's vouch then convinces cedar.
  expect_summary(
    """
      source depot
      tolerate 1
      vouch 1
      link depot ash fir
      link birch ash cedar elm
      link cedar fir
      liar elm invents 2 night
      link oak fir
      liar oak invents 3 free
      at 0 order peak
      at 0 order night
      """,
    """
      This network has 2 liars, but its meters tolerate only 1.
      Real order 1 "peak": accepted by 2 of 4 honest meters.
        With only 1 of 2 separate routes: birch, cedar
        Held back by the limit: birch, cedar
      Real order 2 "night": accepted by 4 of 4 honest meters.
      Forged order 3 "free": accepted by 0 of 4 honest meters.
        With only 1 of 2 separate routes: fir
      """,
  )
}

test "a limit of 0 is refused" {
  expect_refusal(
    "source depot\ntolerate 1\nvouch 0\nlink depot ash\nat 0 order peak\n",
    "line 3: `0` isn't a number from 1 to 4294967295",
  )
}
