// What the command reports when meters have counts of their own.
import server/scenarios { CommandResult }
import ../main { expect_refusal, expect_summary, run_on }

with scenarios

test "a single route will do for a meter whose own count is 0" {
  expect_summary(
    """
      source depot
      tolerate 1
      loss 20
      link depot ash birch
      link elm ash birch
      link gorse elm
      link hazel gorse
      tolerate 0 at hazel
      at 0 order peak
      """,
    """
      Real order 1 "peak": accepted by 4 of 5 honest meters.
        With only 1 of 2 separate routes: gorse
      """,
  )
}

test "a single vouch will do for a meter whose own count is 0" {
  expect_summary(
    """
      source depot
      tolerate 1
      loss 20
      link depot ash birch
      link elm ash birch
      link gorse elm
      link hazel elm
      tolerate 0 at hazel
      vouch 2
      at 0 order peak
      """,
    """
      Real order 1 "peak": accepted by 4 of 5 honest meters.
        With only 1 of 2 separate routes: gorse
      """,
  )
}

test "the meters whose counts the liars outnumber are named, and can be fooled" {
  expect_summary(
    """
      source depot
      tolerate 1
      loss 20
      link depot ash birch cedar
      link elm ash birch cedar
      link fir ash cedar elm
      link gorse fir
      link hazel gorse
      tolerate 0 at hazel gorse
      liar cedar alters peak 1c
      at 0 order peak 31c
      at 2 restart elm for 15
      """,
    """
      This network has 1 liar, but these meters tolerate fewer: gorse, hazel.
      Real order 1 "peak 31c": accepted by 6 of 6 honest meters.
      Forged order 1 "peak 1c": accepted by 2 of 6 honest meters.
        With only 1 of 2 separate routes: ash, birch, elm, fir
      """,
    exit_code: 1,
  )
}

test "the warning leaves out liars, and meters whose counts are high enough" {
  input = """
    source depot
    tolerate 2
    link depot oak ash birch elm fir
    liar ash silent
    tolerate 0 at ash
    tolerate 1 at elm

    """
  expect run_on(input, "--summary") == CommandResult {}
  expect run_on("{input}liar fir silent\ntolerate 0 at oak", "--summary").stdout
    == "This network has 2 liars, but these meters tolerate fewer: oak, elm.\n"
}

test "beyond the plain count, the warning about it stands alone" {
  expect_summary(
    """
      source depot
      tolerate 1
      link depot ash birch cedar
      link elm ash birch cedar
      link gorse elm
      liar ash silent
      liar birch silent
      tolerate 0 at gorse birch
      at 0 order peak
      """,
    """
      This network has 2 liars, but its meters tolerate only 1.
      Real order 1 "peak": accepted by 2 of 3 honest meters.
        With only 1 of 2 separate routes: elm
      """,
  )
}

test "doubters are grouped by the routes that they hold, and then by those that they need" {
  expect_summary(
    """
      source depot
      tolerate 2
      link depot ash birch
      link elm ash birch
      link fir ash birch
      link hazel elm
      link gorse elm
      link oak yew
      tolerate 1 at fir hazel
      tolerate 0 at yew
      tolerate 2 at gorse
      at 0 order peak
      """,
    """
      Real order 1 "peak": accepted by 3 of 8 honest meters.
        With only 2 of 3 separate routes: elm
        With only 1 of 3 separate routes: gorse
        With only 1 of 2 separate routes: hazel
        With no route: oak, yew
      """,
  )
}

test "a meter is held back by the limit according to its own count" {
  expect_summary(
    """
      source depot
      tolerate 1
      loss 20
      link depot ash birch
      link elm ash birch
      link gorse elm
      link hazel gorse
      tolerate 0 at hazel
      vouch 1
      at 0 order peak
      """,
    """
      Real order 1 "peak": accepted by 3 of 5 honest meters.
        With only 1 of 2 separate routes: gorse
        With no route: hazel
        Held back by the limit: hazel
      """,
  )
}

test "a vouch counts only for meters whose count is no higher than its strength" {
  expect_summary(
    """
      source depot
      tolerate 2
      vouch 1
      loss +20
      link depot ash birch
      link elm ash birch
      link fir ash birch
      link gorse elm fir
      link hazel ash elm fir
      tolerate 1 at elm fir gorse
      at 0 order peak
      """,
    """
      Real order 1 "peak": accepted by 5 of 6 honest meters.
        With only 1 of 3 separate routes: hazel
      """,
  )
}

test "a meter that hears only weak vouches has no route" {
  expect_summary(
    """
      source depot
      tolerate 1
      vouch 1
      link depot ash birch
      link elm ash oak
      link fir birch oak
      tolerate 0 at elm fir
      at 0 order peak
      """,
    """
      Real order 1 "peak": accepted by 4 of 5 honest meters.
        With no route: oak
        Held back by the limit: oak
      """,
  )
}

test "a meter's own count can't come before the plain one" {
  expect_refusal(
    "source depot\nlink depot ash\ntolerate 0 at ash\ntolerate 1\n",
    "line 3: expected a plain `tolerate COUNT` above",
  )
}

test "a meter's own count can't be above the plain one" {
  expect_refusal(
    """
      source depot
      tolerate 1
      loss 20
      link depot ash birch
      link elm ash birch
      link gorse elm
      link hazel gorse
      tolerate 2 at hazel
      """,
    "line 8: `2` isn't a number from 0 to 1",
  )
}

test "a meter can't be given two counts" {
  expect_refusal(
    """
      source depot
      tolerate 1
      loss 20
      link depot ash birch
      link elm ash birch
      link gorse elm
      link hazel gorse
      tolerate 0 at hazel
      tolerate 0 at gorse hazel
      """,
    "line 9: `hazel` already has a count of its own",
  )
}
