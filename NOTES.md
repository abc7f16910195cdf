# Notes

## Open questions about the spec
None.

## Rules that must always hold
A meter's own count is the one that `tolerate COUNT at` gives it, or else the plain count.

1. No honest meter accepts a forged order unless the liars outnumber its own count, whatever the
   liars vouch for, and whichever other meters they fool.
2. Unless it hears an order directly from the source, a meter needs one more separate route than its
   own count. Routes are separate if they share no relay, and a voucher counts as a relay.
3. A route counts only if it ends at the neighbor that really sent it, has no loop, and has no more
   relays than the `vouch` limit. An honest meter sends no route over that limit.
4. An honest meter vouches only for what it has accepted. A vouch's strength is the number of liars
   that its meter's evidence rules out, and never weakens, even in a restart. A route counts for a
   meter only if it starts at the source, or at a vouch as strong as that meter's own count.
5. Discarding routes never costs a meter an order, however many a liar claims.
6. A real order reaches every honest meter that has enough separate honest paths to the source,
   despite loss, restarts and liars. With vouching, the paths have to be within the limit, and may
   start at any honest meters that accepted the order, if their vouches are strong enough. That of a
   meter whose count is at least as high always is.
7. A meter accepts an order once, and a restart doesn't undo that.
8. A meter that's down holds no routes, accepts nothing and sends nothing, even if it's a liar. One
   that's been down since tick 0 has sent nothing.
9. The report tells what happened: no acceptance or forgery is hidden or made up, and a meter that's
   in doubt is listed with the most separate routes that it holds, of those that count for it. With
   vouching, one that has no route for a forged order isn't listed.
10. The exit code is 1 exactly when the summary shows harm: a forged order that an honest meter
    accepted, or a meter that was fooled before an order was issued.
11. A scenario that's run has no statement hidden in another line, and no unseen character in a
    tariff.

## Other rules
### Orders
- There's one source, which never restarts. A forged order is one whose number and tariff the source
  didn't issue together, so liars help each other only by telling the same lie. Orders don't expire.

### Routes and vouches
- A route is redundant if it has every relay of another route that's held for the same order, and
  is no stronger. So is any route that's no stronger than the meter's own vouch for the order.
- A message that's discarded is counted under the first reason that fits: a false last hop, a loop,
  too long, redundant.
- A meter keeps and relays routes that are too weak for it, since they may count further on. A route
  that has just as many relays as the limit counts, but isn't relayed.
- A meter vouches to each neighbor but the source, as soon as it accepts. Its vouch has full
  strength if it heard the source, or has enough routes for the plain count. Until then it sends the
  vouch again with each stronger route that it keeps.
- Fooled meters vouch for the forgery. Liars vouch and keep to the limit as others do, and then lie.
  So an alterer vouches for its own tariff, and leaves a route's strength as it is. An inventor
  claims full strength for its false routes.

### Time
- A message in flight arrives, or is lost, with a chance of one half in each tick. One that reaches
  a meter that's down is lost.
- Every 10 ticks there's a round of repeats, which makes up for losses and restarts. The source
  repeats all of its orders, and each meter sends its vouches again, and the routes that they don't
  stand in for.
- A tick's round comes before its events, which happen in the order of their lines. If restarts
  overlap, the meter is down until the last of them ends.
- A network has settled when a round has nothing new for any meter that's up. The run then ends, or
  skips to the last round at or before its next `at` event. Repeats that are skipped aren't counted
  as messages. Those in flight at the end are still carried and counted.
- An inventor first sends its order just ahead of tick 0's events, unless they leave it down, which
  `restart elm for 0` doesn't. One that waits for a later round still relays as soon as it's back.

### The report
- What a liar accepts isn't shown. With vouching, a route's first relay is shown as its voucher,
  even if a liar made that up.
- An order that's accepted before the source issues it stays marked as forged in the timeline. The
  summary calls it real, and counts the meter as accepting it.
- Under an order's line come its `Fooled` line, its `With` lines and its `Held back` line, in that
  order. Only a real order has the first or the last. Each lists its meters in the order in which
  the scenario first names them.

### Reading a scenario
- A name has ASCII letters, digits, `-` and `_`. A meter has to be in a `link` line before a `liar`
  or `restart` line names it, and has one way of lying at most.
- A number has to fit in 32 bits. Only a loss may have a sign, as in `loss +20`.
- A tariff is the rest of its line, with one space between words. It may not have the private
  characters U+10FE80 to U+10FEFF, which aren't safe to print.
- A refusal names the first bad character of the first bad line. One that no line may have comes
  before one that no tariff may have, and both come before a misplaced comment.
