# Reviews

## 2027-01-09, at 1126234
I found no fault in the meters' rules. There are three lesser bugs, in reading, speed and printing.

### What I tried
- About 113,000 random scenarios of up to 11 nodes, with loss, restarts, all kinds of liars, limits
  and own counts, against a checker of my own. It checked forgeries, the printed routes, who has to
  be reached or held back, who is listed as in doubt, the warning about own counts and the exit
  code. Each was run again with `--summary`, without own counts, without restarts and, if a limit
  stranded meters, with `vouch 99`. The only surprise was question 5 below.
- Odd text: nothing, a byte-order mark, CRLF, tabs, other spaces, control characters, bad UTF-8,
  keywords as names, the same scenario twice, bad `tolerate` lines, and 4294967295 as each number.
- A link, a folder and a missing file as the scenario, a full disk, and the report as input.
- Grids of up to 200 by 200, estates of 300 with 6 to 30 neighbors each, long chains, a loss of 99%,
  every meter restarting, and many orders.

### Bugs
**1. An unseen character in a tariff turns a break-in into an all-clear.** A no-break space, as in
text pasted from a page, stays in the tariff, and lets a comment in after it:

    net='source depot\ntolerate 1\nlink depot ash birch\nlink elm ash birch\nat 0 order peak\n'
    printf "${net}liar ash alters free\302\240# hacked in May\nliar birch alters free\n" | tmp/main -
    printf "${net}liar ash alters free\302\240\nliar birch alters free\n" | tmp/main -
    printf "${net}liar ash alters free\rliar birch alters free\n" | tmp/main -

With plain spaces and line ends, the first is refused, and the others fool elm and exit with 1. As
written, all three exit with 0 and show nobody fooled.
- The first should be refused, since README.md says that no word of a tariff may begin with `#`. The
  program reports a forged order `"free # hacked in May"`.
- The second should fool elm or be refused, since NOTES.md gives a tariff just one space between its
  words. The program reports two forged orders, `"free "` and `"free"`. With that space inside one
  liar's `peak 1c`, the two lines look exactly alike.
- In the third, the lone carriage return should end the line, or be refused as a control character.
  The program reads it as a space, so birch counts as honest, the warning about too many liars is
  missing, and the forged order is `"free liar birch alters free"`. After a comment, a lone carriage
  return hides the next statement too.

**2. A large estate that's cut off takes minutes, although almost nothing is sent.** The scenario is
what this Python prints:

    print("source m1-1\ntolerate 1\nvouch 4\nat 0 order peak")
    for x in range(1, 201):
        for y in range(1, 200): print(f"link m{x}-{y} m{x}-{y+1}\nlink m{y}-{x} m{y+1}-{x}")
    print("liar m1-2 silent")

It should take seconds: without the last line, it carries 4 million messages in 4 s. With it, there
are 121 messages and nobody is held back, and it took 92 s. That grid with the source in the middle,
`tolerate 2`, `vouch 1` and `loss 20` took 143 s for 39 messages. README.md gives 10 s for 100 by
100, but no limit on size, and doesn't say that this time grows with the square of the meters.

**3. One line writes its numbers in two ways.** Without its liar, the scenario above prints
`accepted by 39999 of 39,999 honest meters`. The two should be written alike, and the report's ticks
and counts of messages have no commas. A script that compares them would miss that all accepted.

### Gaps for the owner to decide
I saw each of these. They follow from rules in README.md or NOTES.md, so I don't count them as bugs.

1. **Should a meter accept an old order after a newer one?** With `link depot ash`, `at 0 restart ash
   for 100`, `at 0 order old` and `at 50 order new`, ash accepts "new" and then "old", with no liar
   or loss. A meter that applied each order as it came would end on the old tariff. The summary
   shows nothing wrong.
2. **Should a meter accept a second tariff for an order that it heard from the source itself?** On
   bug 1's `net`, add `tolerate 0 at ash`, `liar elm invents 1 free` and `at 0 restart elm for 100`.
   Ash accepts order 1 "peak" directly, and order 1 "free" later. The warning and exit code show it,
   but ash also counts among those that accepted the real order.
3. **Should two weak vouches show as "no route"?** This goes with the open question in NOTES.md.
   Take `tolerate 1`, `vouch 1`, `link depot ash birch`, `link elm ash oak`, `link fir birch oak` and
   `tolerate 0 at elm fir`. Both of oak's neighbors accept the order and vouch, and oak is listed
   under `With no route`. It's also listed as held back, which is right.
4. **Should an inventor's guess count as a link?** Take `tolerate 1`, `link depot ash`, `link elm ash
   fir`, `liar fir invents 1 peak` and `at 50 order peak`. Elm has one path, but accepts with the
   made-up `depot > fir > elm`. The summary says only "2 of 2", which hides that elm needs a link.
5. **Is "The others need another link" too strong?** Take `tolerate 1`, `vouch 1`, `link depot ash
   birch`, `link elm ash fir`, `link fir birch` and `liar fir invents 9 free`. Elm misses an order
   and isn't listed as held back, yet `vouch 2` reaches it, through the inventor.
6. **Should a year of orders be possible on an estate?** On 30 by 30 with `vouch 4`, `loss 20` and an
   order every 100 ticks, 30 orders took 1.5 s, 60 took 8.5 s and 120 took 35 s. I stopped 365 after
   5 minutes.

A high `tolerate` is slow too, which README.md doesn't say. Take a grid of 12 by 12 with the source in
the middle, links to the 20 nearest places, `vouch 4`, and no liar or loss. It took 2.5 s at
`tolerate 10`, 6 s at 11, and 53 s at 12, for just 215,000 messages. A random estate of 300 with
about 20 neighbors each took 2 minutes at `tolerate 10`. I don't know that seconds would do.

## 2027-01-09, a second review, at d8640f9
I found no wrong answer and no panic. There's one new bug, in speed. The code is as it was for the
first review, so its bugs and questions are still open.

### What I tried
- About 40,000 random scenarios of up to 140 nodes, with own counts, limits, loss, all kinds of liars
  and up to 40 restarts in shuffled lines. A model of my own, with no radio, worked out just who
  accepts each real and forged order, and every `With` line. The program always agreed.
- 40,000 networks of 12 to 60 meters with many liars, for stalls. The slowest took 4 s.
- Each example cut short at every byte, and 20,000 of them with words or lines changed or moved.
- Bad and repeated options, the ends of `--seed`, closed streams, and other ways to write a number.
- README.md's times, with many seeds. Raising the limit until nobody is held back, on 24 estates of
  300 with no liar: they needed from 2 to 13, and no run took over 7 s.
- Rings of 1,000, hubs with 5,000 neighbors, 100 meters all linked, and a grid of 100 by 100 with a
  power cut, 500 liars, or every meter at 0. Each took under 10 s.

### Bugs
**1. One inventor turns seconds into minutes, where README.md gives 7 s.** With
this as grid.py:

    import sys
    n = int(sys.argv[1])
    print("source m1-1\ntolerate 1\nloss 20\nat 0 order peak")
    for x in range(1, n + 1):
        for y in range(1, n): print(f"link m{x}-{y} m{x}-{y+1}\nlink m{y}-{x} m{y+1}-{x}")

run this, and the other rows of the table likewise:

    (python3 grid.py 30; printf 'vouch 10\nliar m15-15 invents 1 free\n') | tmp/main -

| Grid | Limit | README.md says | It took | With `alters free` instead |
|-|-|-|-|-|
| 30 | 10 | 7 s | 318 s, and 261 s with `--seed 2` | 0.2 s |
| 30 | 8 | 0.3 s | 13 s. Seeds 1 to 40 took from 0.7 to 45 s, half of them over 9 | 0.03 s |
| 200 | 4 | nothing, but about 5 s for 100 by 100 | 447 s | 4 s |

Each should take seconds. The first two rows are the very case of README.md's table, which doesn't
say where the liar is, and an alterer in the same place takes about what that table says. With the
inventor in a corner, at m30-30, a limit of 8 does usually take 0.3 s. The third row is at the low
limit that README.md recommends. It isn't the first review's bug 2, since nobody is cut off. A
planner who goes by the table would take these runs for a hang. Most of these times are from three
runs at once on four cores, which added about a fifth.

**More inputs for the first review's bug 1.** It isn't only spaces and carriage returns. On that
`net`, with `liar birch alters free`, a zero-width space in `liar ash alters free\342\200\213` gives
exit 0 and two forged orders that look alike. So do `caf\303\251` and `cafe\314\201`, the two ways
to write "café", as the liars' tariffs. A form feed swallows the next statement, as a lone carriage
return does.

### Gaps for the owner to decide
These follow from rules in README.md or NOTES.md, so I don't count them as bugs. Each adds to the
first review's `net`.

1. **Should a tariff's word be allowed to end in `#`?** `liar ash alters free# hacked in May` and
   `liar birch alters free` exit with 0, since the comment becomes part of ash's tariff. With a space
   before the `#` it's refused, and without the comment elm is fooled. Only `band#2` is documented.
2. **Should a meter that only liars can reach count as accepting the real order?** Add `link oak
   yew`, `tolerate 0 at oak` and `liar yew invents 1 peak`. Oak has no path to the source at all,
   yet the summary says "4 of 4", with exit 0. It warns that oak tolerates fewer liars, but not that
   oak is cut off. This is the first review's question 4 at its worst.
3. **Should README.md say that exit 0 holds for one seed only?** Move the order to tick 5, and add
   `loss 20`, `liar ash invents 1 peak` and `liar birch invents 1 peak`. Seed 1 fools elm and exits
   with 1, and seed 2 exits with 0. Of seeds 1 to 100, 46 exit with 0. The warning about too many
   liars is there in both, but a script that tries one seed and reads the code could pass the plan.
