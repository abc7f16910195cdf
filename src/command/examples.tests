// Runs the examples that README.md shows.
import server/scenarios
import ../main { expect_report, expect_summary }

with scenarios

const readme: [u8] = embed "../../README.md"
const village: [u8] = embed "../../examples/village.txt"
const ring: [u8] = embed "../../examples/ring.txt"
const remote: [u8] = embed "../../examples/remote.txt"

// Returns the lines, which README.md has to show as a block of their own.
fn as_shown(lines: Str) -> Str {
  expect readme.contains("```\n{lines}\n```")
  lines
}

test "the village gives the report that README.md shows" {
  expect readme.contains(village)
  expect_report(village, as_shown("""
        0  depot issues order 1 "peak 31c"
        2  ash accepts order 1 "peak 31c"
             depot > ash
        2  elm goes down, and forgets its routes
       17  elm is back
       31  birch accepts order 1 "peak 31c"
             depot > birch
       34  elm accepts order 1 "peak 31c"
             depot > ash > elm
             depot > birch > elm
       36  fir accepts order 1 "peak 31c"
             depot > ash > fir
             depot > birch > elm > fir

    Real order 1 "peak 31c": accepted by 4 of 5 honest meters.
      With only 1 of 2 separate routes: gorse
    Forged order 1 "peak 1c": accepted by 0 of 5 honest meters.
      With only 1 of 2 separate routes: ash, birch, elm, fir, gorse
    Settled at tick 40.
    Messages: 18 kept, 66 redundant, 0 with a loop, 0 with a false last hop, 22 lost.
    """))
}

test "the ring gives the summary that README.md shows, where some are held back" {
  expect_summary(ring, as_shown("""
    Real order 1 "peak": accepted by 2 of 8 honest meters.
      With only 1 of 2 separate routes: birch, cedar, elm, fir
      With no route: gorse, hazel
      Held back by the limit: birch, cedar, elm, fir
    """))
}

test "vouches meet halfway round a ring, if the limit lets them" {
  expect_summary(ring.replace("vouch 2\n", "vouch 3\n"), """
    Real order 1 "peak": accepted by 6 of 8 honest meters.
      With only 1 of 2 separate routes: gorse, hazel
    """)
}

test "the remote meters give the summary that README.md shows" {
  expect_summary(
    remote,
    as_shown("""
      This network has 1 liar, but these meters tolerate fewer: gorse, hazel.
      Real order 1 "peak 31c": accepted by 6 of 6 honest meters.
      Forged order 1 "peak 1c": accepted by 2 of 6 honest meters.
        With only 1 of 2 separate routes: ash, birch, elm, fir
      """),
    exit_code: 1,
  )
}
