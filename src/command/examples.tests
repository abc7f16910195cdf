// Runs the examples that README.md shows.
import server/scenarios
import ../main { expect_report, expect_summary }

with scenarios

const village: [u8] = embed "../../examples/village.txt"
const ring: [u8] = embed "../../examples/ring.txt"
const remote: [u8] = embed "../../examples/remote.txt"

test "the village gives the report that README.md shows" {
  expect_report(village, """
        0  depot issues order 1 "peak 31c"
        2  ash accepts order 1 "peak 31c"
             depot > ash
        2  elm goes down, and forgets its routes
       17  elm is back
       31  birch accepts order 1 "peak 31c"
             depot > birch
       34  elm accepts order 1 "peak 31c"
             depot > ash > elm
             depot > birch > elm
       36  fir accepts order 1 "peak 31c"
             depot > ash > fir
             depot > birch > elm > fir

    Real order 1 "peak 31c": accepted by 4 of 5 honest meters.
      With only 1 of 2 separate routes: gorse
    Forged order 1 "peak 1c": accepted by 0 of 5 honest meters.
      With only 1 of 2 separate routes: ash, birch, elm, fir, gorse
    Settled at tick 40.
    Messages: 18 kept, 66 redundant, 0 with a loop, 0 with a false last hop, 22 lost.
    """)
}

test "meters that the limit holds back are told from those that need a link" {
  expect_summary(ring, """
    Real order 1 "peak": accepted by 2 of 8 honest meters.
      With only 1 of 2 separate routes: birch, cedar, elm, fir
      With no route: gorse, hazel
      Held back by the limit: birch, cedar, elm, fir
    """)
}

test "vouches meet halfway round a ring, if the limit lets them" {
  expect_summary(ring.replace("vouch 2\n", "vouch 3\n"), """
    Real order 1 "peak": accepted by 6 of 8 honest meters.
      With only 1 of 2 separate routes: gorse, hazel
    """)
}

test "the remote meters give the summary that README.md shows" {
  expect_summary(
    remote,
    """
      This network has 1 liar, but these meters tolerate fewer: gorse, hazel.
      Real order 1 "peak 31c": accepted by 6 of 6 honest meters.
      Forged order 1 "peak 1c": accepted by 2 of 6 honest meters.
        With only 1 of 2 separate routes: ash, birch, elm, fir
      """,
    exit_code: 1,
  )
}
