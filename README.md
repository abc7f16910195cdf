# Believing Through Separate Paths

A utility's meters relay tariff orders for one another, and a few of them may lie. A meter accepts
an order only if it hears it from the source itself, or by one more separate route than there may
be liars. This program plays those rules on a simulated radio network, with loss and restarts, and
shows each acceptance with its tick and its routes.

    stet build -o tmp/meters
    tmp/meters examples/village.txt

```
    0  depot issues order 1 "peak 31c"
    2  ash accepts order 1 "peak 31c"
         depot > ash
    2  elm goes down, and forgets its routes
   17  elm is back
   31  birch accepts order 1 "peak 31c"
         depot > birch
   34  elm accepts order 1 "peak 31c"
         depot > ash > elm
         depot > birch > elm
   36  fir accepts order 1 "peak 31c"
         depot > ash > fir
         depot > birch > elm > fir

Real order 1 "peak 31c": accepted by 4 of 5 honest meters.
  With only 1 of 2 separate routes: gorse
Forged order 1 "peak 1c": accepted by 0 of 5 honest meters.
  With only 1 of 2 separate routes: ash, birch, elm, fir, gorse
Settled at tick 40.
Messages: 18 kept, 66 redundant, 0 with a loop, 0 with a false last hop, 22 lost.
```

`--seed N` gives another run, and `-` reads the scenario from standard input. The exit code is 1 if
an honest meter accepted a forgery, as in examples/too-many-liars.txt, and 2 for a bad scenario.

## Scenarios
Each line is a statement, a comment that begins with `#`, or blank.

| Statement | Meaning |
|-|-|
| `source NAME` | Names the node that issues orders. It has to come first. |
| `tolerate COUNT` | The number of liars that the meters allow for. It's required. |
| `link NAME NEIGHBOR...` | Links NAME with each neighbor, both ways. A new name adds a meter. |
| `loss PERCENT` | The chance that a message is lost, from 0 (the default) to 99. |
| `liar METER silent` | The meter relays nothing. |
| `liar METER alters TARIFF` | It puts this tariff in each order that it relays. |
| `liar METER invents NUMBER TARIFF` | It relays faithfully, but also sends this order by false routes. |
| `at TICK order TARIFF` | The source issues an order. Orders are numbered from 1. |
| `at TICK restart METER for TICKS` | The meter forgets its routes, and is down for that long. |

Keep networks small, since the number of routes grows exponentially. With loss and a liar, a grid of
6 by 6 takes under a second, and 30 meters with six neighbors each take 10 to 30 seconds.

## What's proved
- Within the stated number of liars, no honest meter accepts an order that the source didn't issue.
  That holds on any network, whatever the liars send, and for any losses, delays and restarts. It
  assumes that the source is honest, and that a receiver knows which neighbor sent a message.
- Each acceptance rests on the direct route, or on one more route than there may be liars, of which
  no two share a relay.
- A route is never kept or counted if it has a loop, or doesn't end at the neighbor that sent it.
- A meter holds every other route that it has heard since it last restarted, or else one that uses
  no relay outside that route. If the routes that it holds are enough, it has accepted the order.
- A meter accepts an order at most once, and a restart leaves its acceptances as they were.

## What's only tested
- That a real order reaches every honest meter that has enough separate paths to the source. Random
  networks with loss, restarts and liars are compared with a maximum flow.
- That a run ends, and without a panic. Indexes and arithmetic are checked as it runs.
- Reading a scenario, playing it as it's written, and printing the report.

## The code
src/routes.stet and src/meter.stet are the rules that a meter follows. src/network.stet joins the
meters, and has the claim about forgeries. src/simulation.stet drives it with a radio and the liars
of src/liar.stet. src/scenario.stet reads the input, and src/report.stet writes the output.
