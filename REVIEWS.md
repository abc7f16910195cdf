# Reviews

## 2027-01-09, at 1126234
I found no fault in the meters' rules. There are three lesser bugs, in reading, speed and printing.

### What I tried
- About 113,000 random scenarios of up to 11 nodes, with loss, restarts, all kinds of liars, limits
  and own counts, against a checker of my own. It checked forgeries, the printed routes, who has to
  be reached or held back, who is listed as in doubt, the warning about own counts and the exit
  code. Each was run again with `--summary`, without own counts, without restarts and, if a limit
  stranded meters, with `vouch 99`. The only surprise was question 5 below.
- Odd text: nothing, a byte-order mark, CRLF, tabs, other spaces, control characters, bad UTF-8,
  keywords as names, the same scenario twice, bad `tolerate` lines, and 4294967295 as each number.
- A link, a folder and a missing file as the scenario, a full disk, and the report as input.
- Grids of up to 200 by 200, estates of 300 with 6 to 30 neighbors each, long chains, a loss of 99%,
  every meter restarting, and many orders.

### Bugs
**1. An unseen character in a tariff turns a break-in into an all-clear.** A no-break space, as in
text pasted from a page, stays in the tariff, and lets a comment in after it:

    net='source depot\ntolerate 1\nlink depot ash birch\nlink elm ash birch\nat 0 order peak\n'
    printf "${net}liar ash alters free\302\240# hacked in May\nliar birch alters free\n" | tmp/main -
    printf "${net}liar ash alters free\302\240\nliar birch alters free\n" | tmp/main -
    printf "${net}liar ash alters free\rliar birch alters free\n" | tmp/main -

With plain spaces and line ends, the first is refused, and the others fool elm and exit with 1. As
written, all three exit with 0 and show nobody fooled.
- The first should be refused, since README.md says that no word of a tariff may begin with `#`. The
  program reports a forged order `"free # hacked in May"`.
- The second should fool elm or be refused, since NOTES.md gives a tariff just one space between its
  words. The program reports two forged orders, `"free "` and `"free"`. With that space inside one
  liar's `peak 1c`, the two lines look exactly alike.
- In the third, the lone carriage return should end the line, or be refused as a control character.
  The program reads it as a space, so birch counts as honest, the warning about too many liars is
  missing, and the forged order is `"free liar birch alters free"`. After a comment, a lone carriage
  return hides the next statement too.

**2. A large estate that's cut off takes minutes, although almost nothing is sent.** The scenario is
what this Python prints:

    print("source m1-1\ntolerate 1\nvouch 4\nat 0 order peak")
    for x in range(1, 201):
        for y in range(1, 200): print(f"link m{x}-{y} m{x}-{y+1}\nlink m{y}-{x} m{y+1}-{x}")
    print("liar m1-2 silent")

It should take seconds: without the last line, it carries 4 million messages in 4 s. With it, there
are 121 messages and nobody is held back, and it took 92 s. That grid with the source in the middle,
`tolerate 2`, `vouch 1` and `loss 20` took 143 s for 39 messages. README.md gives 10 s for 100 by
100, but no limit on size, and doesn't say that this time grows with the square of the meters.

**3. One line writes its numbers in two ways.** Without its liar, the scenario above prints
`accepted by 39999 of 39,999 honest meters`. The two should be written alike, and the report's ticks
and counts of messages have no commas. A script that compares them would miss that all accepted.

### Gaps for the owner to decide
I saw each of these. They follow from rules in README.md or NOTES.md, so I don't count them as bugs.

1. **Should a meter accept an old order after a newer one?** With `link depot ash`, `at 0 restart ash
   for 100`, `at 0 order old` and `at 50 order new`, ash accepts "new" and then "old", with no liar
   or loss. A meter that applied each order as it came would end on the old tariff. The summary
   shows nothing wrong.
2. **Should a meter accept a second tariff for an order that it heard from the source itself?** On
   bug 1's `net`, add `tolerate 0 at ash`, `liar elm invents 1 free` and `at 0 restart elm for 100`.
   Ash accepts order 1 "peak" directly, and order 1 "free" later. The warning and exit code show it,
   but ash also counts among those that accepted the real order.
3. **Should two weak vouches show as "no route"?** This goes with the open question in NOTES.md.
   Take `tolerate 1`, `vouch 1`, `link depot ash birch`, `link elm ash oak`, `link fir birch oak` and
   `tolerate 0 at elm fir`. Both of oak's neighbors accept the order and vouch, and oak is listed
   under `With no route`. It's also listed as held back, which is right.
4. **Should an inventor's guess count as a link?** Take `tolerate 1`, `link depot ash`, `link elm ash
   fir`, `liar fir invents 1 peak` and `at 50 order peak`. Elm has one path, but accepts with the
   made-up `depot > fir > elm`. The summary says only "2 of 2", which hides that elm needs a link.
5. **Is "The others need another link" too strong?** Take `tolerate 1`, `vouch 1`, `link depot ash
   birch`, `link elm ash fir`, `link fir birch` and `liar fir invents 9 free`. Elm misses an order
   and isn't listed as held back, yet `vouch 2` reaches it, through the inventor.
6. **Should a year of orders be possible on an estate?** On 30 by 30 with `vouch 4`, `loss 20` and an
   order every 100 ticks, 30 orders took 1.5 s, 60 took 8.5 s and 120 took 35 s. I stopped 365 after
   5 minutes.

A high `tolerate` is slow too, which README.md doesn't say. Take a grid of 12 by 12 with the source in
the middle, links to the 20 nearest places, `vouch 4`, and no liar or loss. It took 2.5 s at
`tolerate 10`, 6 s at 11, and 53 s at 12, for just 215,000 messages. A random estate of 300 with
about 20 neighbors each took 2 minutes at `tolerate 10`. I don't know that seconds would do.
