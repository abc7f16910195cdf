// What the command reports when meters restart, and when that holds up an inventor.
import server/scenarios
import ../main { expect_report }

with scenarios

test "restarts that overlap are shown as one" {
  expect_report(
    """
      source depot
      tolerate 0
      link depot ash
      at 20 restart ash for 200
      at 5 restart ash for 50
      """,
    """
          5  ash goes down, and forgets its routes
        220  ash is back

      Settled at tick 230.
      Messages: 0 kept, 0 redundant, 0 with a loop, 0 with a false last hop, 0 lost.
      """,
  )
}

test "an inventor that's down from the start fools nobody while it's down" {
  expect_report(
    """
      source depot
      tolerate 0
      link depot ash
      link ash elm
      liar elm invents 1 peak
      at 0 restart elm for 1000
      at 100 order peak
      """,
    """
          0  elm goes down, and forgets its routes
        100  depot issues order 1 "peak"
        104  ash accepts order 1 "peak"
               depot > ash
       1000  elm is back

      This network has 1 liar, but its meters tolerate only 0.
      Real order 1 "peak": accepted by 1 of 1 honest meter.
      Settled at tick 1010.
      Messages: 2 kept, 5 redundant, 2 with a loop, 2 with a false last hop, 2 lost.
      """,
  )
}

test "an inventor that's down from the start attacks in the first round after it's back" {
  expect_report(
    """
      source depot
      tolerate 0
      link depot ash
      link ash elm
      liar elm invents 1 free
      at 0 restart elm for 1000
      """,
    """
          0  elm goes down, and forgets its routes
       1000  elm is back
       1011  ash accepts order 1 "free" - FORGED
               depot > elm > ash

      This network has 1 liar, but its meters tolerate only 0.
      Forged order 1 "free": accepted by 1 of 1 honest meter.
      Settled at tick 1020.
      Messages: 1 kept, 1 redundant, 4 with a loop, 4 with a false last hop, 0 lost.
      """,
    exit_code: 1,
  )
}

test "an inventor that's back within tick 0 sends its order at once" {
  expect_report(
    """
      source depot
      tolerate 0
      link depot ash
      link ash elm
      liar elm invents 1 free
      at 0 restart elm for 0
      """,
    """
          0  elm goes down, and forgets its routes
          0  elm is back
          1  ash accepts order 1 "free" - FORGED
               depot > elm > ash

      This network has 1 liar, but its meters tolerate only 0.
      Forged order 1 "free": accepted by 1 of 1 honest meter.
      Settled at tick 10.
      Messages: 1 kept, 1 redundant, 4 with a loop, 4 with a false last hop, 0 lost.
      """,
    exit_code: 1,
  )
}

test "inventors send ahead of tick 0's order, and a later restart doesn't recall that" {
  expect_report(
    """
      source depot
      tolerate 0
      loss 30
      link ash depot elm fir
      liar fir invents 2 free
      liar elm invents 3 cheap
      at 0 order peak
      at 1 restart elm for 50
      """,
    """
          0  depot issues order 1 "peak"
          1  ash accepts order 3 "cheap" - FORGED
               depot > elm > ash
          1  elm goes down, and forgets its routes
          2  ash accepts order 2 "free" - FORGED
               depot > elm > fir > ash
         10  ash accepts order 1 "peak"
               depot > ash
         51  elm is back

      This network has 2 liars, but its meters tolerate only 0.
      Real order 1 "peak": accepted by 1 of 1 honest meter.
      Forged order 3 "cheap": accepted by 1 of 1 honest meter.
      Forged order 2 "free": accepted by 1 of 1 honest meter.
      Settled at tick 70.
      Messages: 8 kept, 22 redundant, 16 with a loop, 17 with a false last hop, 42 lost.
      """,
    exit_code: 1,
  )
}
