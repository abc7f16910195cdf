# Believing Through Separate Paths

A utility's meters pass tariff orders on to one another by radio, and a few of them may lie. So a
meter accepts an order only if it hears it from the source itself, or by one more separate route
than there may be liars. Routes are separate if no meter relays more than one of them.

This program tries those rules on a network that you describe, with lost messages and restarts. It
shows which meters accept each order, which are short of routes, and whether the liars fool any.

## A first run
You describe the network, and what happens to it, in a scenario. This one is examples/village.txt:

```
# One meter alters the tariff, the radio loses a fifth of the messages, and a meter restarts.
# Gorse has only one neighbor, so it can never be sure of anything.
source depot
tolerate 1
loss 20

link depot ash birch cedar
link elm ash birch cedar
link fir ash cedar elm
link gorse fir

liar cedar alters peak 1c

at 0 order peak 31c
at 2 restart elm for 15
```

The depot issues the orders, and `tolerate 1` has the meters allow for one liar. Each `link` line
joins its first name with each of the others. To build the program and run the scenario, type this
in the project's folder:

    stet build -o tmp/meters
    tmp/meters examples/village.txt

It prints this report:

```
    0  depot issues order 1 "peak 31c"
    2  ash accepts order 1 "peak 31c"
         depot > ash
    2  elm goes down, and forgets its routes
   17  elm is back
   31  birch accepts order 1 "peak 31c"
         depot > birch
   34  elm accepts order 1 "peak 31c"
         depot > ash > elm
         depot > birch > elm
   36  fir accepts order 1 "peak 31c"
         depot > ash > fir
         depot > birch > elm > fir

Real order 1 "peak 31c": accepted by 4 of 5 honest meters.
  With only 1 of 2 separate routes: gorse
Forged order 1 "peak 1c": accepted by 0 of 5 honest meters.
  With only 1 of 2 separate routes: ash, birch, elm, fir, gorse
Settled at tick 40.
Messages: 18 kept, 66 redundant, 0 with a loop, 0 with a false last hop, 22 lost.
```

The report begins with a timeline, where each line has its tick of the simulated clock. Below each
acceptance are the routes that convinced the meter. Ash and birch heard the depot directly, while
elm and fir needed two routes each.

A summary of each order follows. Gorse never accepts the real order, since all of its routes pass
fir. Nobody accepts cedar's forgery, since all of its routes pass cedar. The last two lines say when
the meters had nothing left to learn, and what became of the messages. All numbers are in plain
digits, as in `1000`.

## The command
    tmp/meters SCENARIO [--seed N] [--summary]

SCENARIO is a file, or `-` for standard input. The seed, which is 1 unless you give another, chooses
which messages are delayed or lost, so the same seed always gives the same run. With `--summary`,
the program prints only the orders' summaries, and any warning about too many liars.

| Exit code | Meaning |
|-|-|
| 0 | No honest meter was fooled in this run. Some may still have missed an order. |
| 1 | An honest meter accepted a forgery. |
| 2 | The scenario or an option is bad. |
| 3 | The report couldn't be written. |

A network with more liars than it tolerates still runs, to show what goes wrong. Try
examples/too-many-liars.txt, which exits with 1. So does a run in which liars get an order accepted
before the source issues that same order. The summary then names the meters that they fooled:

```
Real order 1 "peak": accepted by 3 of 4 honest meters.
  Fooled before it was issued: oak, ash
```

## Scenarios
Each line is a statement, a comment that begins with `#`, or blank.

| Statement | Meaning |
|-|-|
| `source NAME` | Names the node that issues orders. It has to come first. |
| `tolerate COUNT` | The number of liars that the meters allow for. It's required. |
| `tolerate COUNT at METER...` | Gives these meters a count of their own. See "Remote meters". |
| `link NAME NEIGHBOR...` | Links NAME with each neighbor, both ways. A new name adds a meter. |
| `loss PERCENT` | The chance that a message is lost, from 0 (the default) to 99. |
| `vouch LIMIT` | Meters vouch for what they accept, and a route may have up to LIMIT relays. |
| `liar METER silent` | The meter relays nothing. |
| `liar METER alters TARIFF` | It puts this tariff in each order that it relays. |
| `liar METER invents NUMBER TARIFF` | It relays faithfully, but also sends this order by false routes. |
| `at TICK order TARIFF` | The source issues an order. Orders are numbered from 1. |
| `at TICK restart METER for TICKS` | The meter forgets its routes, and is down for that long. |

To have an inventor attack later, keep it down from the start, as in `at 0 restart elm for 1000`. It
first sends its order in the round of repeats that follows its return. Those come every 10 ticks.

### Comments and unusual characters
A comment needs a line of its own, so no word of a tariff may begin or end with `#`. That rules out
`day #2` and `free# hacked`, but `band#2` is a tariff.

A character that can't be seen is refused, with its line and its code, as in `U+00A0`:
- No line, even a comment, may have a control character, U+2028 or U+2029. Tabs are fine, and so is
  a carriage return as the line's last character. The scenario may begin with a byte-order mark.
- A tariff may have no space but the plain one and the tab, and no character that Unicode calls
  default ignorable, such as a zero-width space or a soft hyphen. Comments may have these.

Tariffs are compared and printed in Unicode's composed form (NFC), so both ways to write `café` are
one tariff.

## Vouching
Without vouching, meters relay every useful route all the way from the source, which only a small
network can afford.

With `vouch LIMIT`, a meter that has accepted an order vouches for it, and relays no more routes for
it. Routes then start at their vouchers, as in `ash vouches > elm > fir`, and may have LIMIT relays
at most. The voucher counts as a relay, so an order needs as many separate routes as before. LIMIT
is from 1 to 4294967295, and the `Messages` line counts the routes that arrive `too long`. "Remote
meters" says what's different for a meter with a lower count.

A low limit saves traffic, but strands meters. This is `tmp/meters examples/ring.txt --summary`:

```
Real order 1 "peak": accepted by 2 of 8 honest meters.
  With only 1 of 2 separate routes: birch, cedar, elm, fir
  With no route: gorse, hazel
  Held back by the limit: birch, cedar, elm, fir
```

The meters that are held back have enough separate paths to the source through honest meters alone,
so a higher limit would reach them. Gorse and hazel don't have such paths. The `Held back` line
doesn't affect the exit code. With vouching, a forged order has no `With no route` line.

A high limit is slow, so start low, and raise it only while meters are held back.

## Remote meters
Under `tolerate 1`, a meter needs two paths to the source, unless it's the source's neighbor. With
`tolerate COUNT at METER...`, the named meters need one more separate route than COUNT, so at 0 a
single route will do. COUNT is from 0 to the plain count, which is that of the plain `tolerate`
line. There may be many such lines, below the plain one and the links that add their meters. A meter
may be named once in all, and the source may not be.

**The risk is that fewer liars can fool those meters.** At 0, one liar is enough, and it needn't be
a neighbor or on the meter's own path. The summary warns of each honest meter whose count the liars
outnumber, and the exit code is 1 if one is fooled. This is `tmp/meters examples/remote.txt
--summary`:

```
This network has 1 liar, but these meters tolerate fewer: gorse, hazel.
Real order 1 "peak 31c": accepted by 6 of 6 honest meters.
Forged order 1 "peak 1c": accepted by 2 of 6 honest meters.
  With only 1 of 2 separate routes: ash, birch, elm, fir
```

The other meters are as safe as before, even with `vouch`. A vouch has a strength, which is the
number of liars that its meter's routes rule out, and it counts only for meters whose count is no
higher. So a meter at 0 with a single route can convince others at 0, but none at 1. It goes on
relaying routes for those, and its vouch grows stronger if it hears more. The `With` lines leave out
routes that are too weak for the meter.

## What's proved
The proofs assume that the source is honest, and that a receiver knows which neighbor sent a
message. They start from a scenario that has been read, and stop before the report is put in words.
A route is the way that a message claims to have come, so one through a liar may be made up.
A meter's count is its own if it has one, and otherwise the plain count. A route is too weak for a
meter if it starts at a vouch whose strength is below that count (see "Remote meters").

Nothing is proved about which tariff a meter ends up on (see "Limits").

These are proved on any network, with or without vouching, whatever the liars send, and for any
losses, delays and restarts:
- If the liars are within the plain count, an honest meter accepts an order that the source didn't
  issue only if they outnumber its own count. That holds whichever other meters they fool.
- A meter accepts an order only if it heard the source directly, or has one more route than its
  count. No two of those routes share a relay, and none is too weak for it.
- A route is never kept or counted if it has a loop, is over the limit, or doesn't end at the
  neighbor that sent it.
- Discarding redundant routes never costs a meter an order. If the valid routes that it has heard
  since it last restarted are enough, it has accepted the order.
- An honest meter vouches only for what it has accepted, and sends no route over the limit. If a
  route that's kept names no liar, its voucher really has accepted the order.
- A vouch is as strong as its meter's count at least, and never weakens.
- A meter accepts an order at most once, and nothing undoes that, not even a restart.

These are proved of every run that ends, with any seed and any number of liars:
- Each of the scenario's orders is issued. It's accepted by each honest meter that's linked to the
  source, or has one more separate path through honest meters than its count. With vouching, those
  paths have to be within the limit, and may also start at honest meters that accepted the order,
  unless their vouches are too weak for it.
- The timeline has each acceptance of an honest meter, just once, and no others.
- An acceptance is marked as forged exactly if the order hadn't been issued by then. The exit code
  is 1 only if there's such an acceptance, and 0 only if there's none.
- There's such an acceptance exactly if the summary shows harm: a forged order that an honest meter
  accepted, or a `Fooled` line. That line lists just the honest meters that accepted a real order
  before it was issued.
- A meter that's down holds no routes, accepts nothing and sends nothing, even if it's a liar. What
  it sent earlier may still arrive, but one that's been down since tick 0 has sent nothing.
- The N of "only N of M separate routes" is the most separate routes that the meter holds for the
  order. Routes that are too weak for it are left out, so a meter with "no route" may hold those,
  but no others. M is one more than the meter's count, and is more than N.

## What's only tested
Tests cover these, but no proof does:
- That a run ends, and without a panic, and that liars who claim many routes don't stall a meter.
- Reading a scenario, that the command runs it, and that its events happen at their ticks. That
  includes refusing characters that can't be seen, and composing tariffs.
- The order in which a meter holds and relays its routes.
- The radio's delays and losses, the counts of messages, and what each kind of liar sends. That
  includes that real orders pass through an inventor, and when it first sends its own.
- The report's text: its names and their order, its routes, its lines about restarts, the warnings,
  which harmless orders the summary covers, the labels `Real` and `Forged`, how many meters it says
  accepted, and `--summary`.
- That a vouch grows as strong as its meter's routes allow, so that lowering counts costs no meter
  an order, and changes nothing that a meter with the plain count accepts.
- Which meters are held back by the limit, and the reason under which a discarded route is counted.

Random scenarios with loss, restarts and any number of liars are run through the command, with and
without vouching and meters' own counts. The timeline, the summary and the exit code are checked
against a plain model that follows every path. Others, without vouching and within the stated number
of liars, are compared with a maximum flow. The scripts in test/ time the built program on estates
of up to 40,000 meters.

## What's checked as it runs
The program checks its indexes and arithmetic, that the source isn't a liar, that only a liar sends
a lie, and that a restart begins before it ends. If one of those checks failed, it would panic.

## Limits
- **Exit code 0 holds for one seed only.** Where liars guess an order, whether they get it accepted
  before it's issued depends on the radio's luck, so another seed may give 1.
- **An inventor that guesses a real order can supply a route for it,** even before the order is
  issued, and even to a meter with no path to the source. The summary counts that meter as accepting
  the order, which can hide that it needs a link.
- **A meter that isn't listed as held back doesn't always need another link.** That line counts only
  paths through honest meters, and a higher limit may reach a meter through an inventor.
- **Tariffs that look alike can hide a break-in.** Liars help each other only if their tariffs are
  equal. If not, the summary shows two forged orders, and the exit code may be 0. These all stay
  tariffs, and differ from `free`: `free#hacked`, where a comment was meant, `free` followed by
  U+2800, the blank braille cell, and `free` with a Cyrillic `e`.
- **Each order is judged by itself.** A meter may accept an old order after a newer one, and one
  that's fooled may accept the real order too. The program doesn't say which tariff it ends up on.
- **Some scenarios are slow,** as the next section shows. That goes for a large network without
  vouching, a high `vouch` limit, a high `tolerate`, and many orders.

## How long it takes
These times are rough, since they depend on the machine. Unless they say otherwise, they're for one
order, a loss of 20% and `tolerate 1`, on a grid with the source in a corner and any liar in the
middle. A range is over seeds 1 to 10, or over fewer for the slowest runs.

**Without vouching,** the number of routes grows exponentially with the network. With a liar, a grid
of 6 by 6 takes 1 to 2 seconds, or 1 to 2 minutes with a loss of 99%. A network of 30 meters with
six neighbors each takes up to a minute.

**With vouching,** time and memory grow exponentially with the limit. Meters that don't accept an
order relay every route for it up to the limit. That's so of any forgery that fools nobody, and of a
real order where links are too few.

| Grid | Limit | No liar | An alterer | An inventor |
|-|-|-|-|-|
| 30 by 30 | 4 | 0.01 to 0.02 s | 0.01 to 0.02 s | 0.02 to 0.04 s |
| 30 by 30 | 8 | 0.01 to 0.04 s | 0.03 to 0.05 s | 0.5 to 2 s |
| 30 by 30 | 10 | 0.01 to 0.02 s | 0.2 to 0.4 s | 4 to 30 s, and 2 to 11 million messages |
| 30 by 30 | 12 | 0.01 to 0.03 s | 2 to 3 s | about 3 minutes, and 37 million messages |
| 30 by 30 | 14 | 0.01 to 0.08 s | 29 to 36 s | |
| 100 by 100 | 4 | 0.2 to 0.3 s | 0.3 to 0.5 s | 0.9 to 1.6 s |
| 200 by 200 | 4 | about 3 s | about 3 s | 7 to 10 s, and 25 to 28 million messages |

An inventor's time depends most on the seed. It claims a route from every meter, and those spread
until its own shorter route catches up with them. Finding which meters are held back takes under a
second, even if 40,000 are stranded.

**Remote meters** can pass a forgery from one to the next, if they're within the limit of each
other. The grid of 30 by 30 with an alterer and every ninth meter at 0 takes 0.05 to 0.1 s with
`vouch 4`. With `vouch 8` it takes 2 to 3 s, or 3 to 7 s with an inventor.

**A high `tolerate`** is slow even with no liar or loss. Take a grid of 12 by 12 with the source in
the middle, links to the 20 nearest places and `vouch 4`. It takes 2 s with `tolerate 10`, and up to
a minute with `tolerate 12`.

**Many orders** take a time that grows with the square of their number, since old ones are repeated
for good. On 9 meters without vouching, 365 orders take 2 to 5 seconds, and 3,000 take about 5
minutes. With `vouch 4`, 1,000 take about 25 seconds there, or minutes with an alterer, and 30 take
3 to 5 seconds on the grid of 30 by 30.

## The code
| Where | What it has |
|-|-|
| src/meter.stet, src/routes.stet | The rules that a meter follows. |
| src/evidence.stet, src/vouches.stet | A meter's routes and its vouches. |
| src/network.stet | The meters joined together, and the claim about forgeries. |
| src/simulation.stet, src/liar.stet | The radio and the liars, and the claims about a whole run. |
| src/scenario.stet, src/report.stet | The reading of a scenario, and the writing of a report. |
| src/paths.stet | The search for meters that have enough links, for the `Held back` line. |
| src/proofs/ | The longer proofs. |
| src/command/ | Tests of the whole command, by subject. Their helpers are in src/main.tests. |
| src/model.tests, src/max_flow.tests | The slow models that the tests compare with. |

To check a change, run `stet prove --thorough` and then `stet test --thorough --scripts`. NOTES.md
lists the rules that must always hold, and the finer ones that this page leaves out.
