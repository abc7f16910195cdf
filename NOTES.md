# Notes

## Open questions about the spec
None.

## Rules that must always hold
A meter's count is the one that `tolerate COUNT at` gives it, or else the plain count.

1. No honest meter accepts a forged order unless the liars outnumber its own count, whatever the
   liars vouch for, and whichever other meters they fool.
2. Unless it hears an order directly from the source, a meter needs one more separate route than its
   own count. Routes are separate if they share no relay, and a voucher counts as a relay.
3. A route that contains a loop, or has more relays than the `vouch` limit, never counts.
4. A route counts only if it ends at the neighbor that really sent it.
5. Discarding routes never costs a meter an order, however many a liar claims.
6. A real order reaches every honest meter that has that many separate honest paths to the source,
   despite loss, restarts and liars. With vouching, the paths have to be within the limit, and may
   start at any honest meters that accepted the order, if their vouches are strong enough. That of a
   meter whose count is at least as high always is.
7. A meter accepts an order once, and a restart doesn't undo that.
8. A meter that's down holds no routes, accepts nothing and sends nothing, even if it's a liar.
9. The report and the exit code tell what happened: no acceptance or forgery is hidden or made up,
   and a meter that's in doubt is listed with the most separate routes that it holds, of those
   that count for it. With vouching, one that has no route for a forged order isn't listed.
10. The exit code is 1 exactly when the summary shows harm: a forged order that an honest meter
    accepted, or a meter that was fooled before an order was issued.
11. A meter that's been down since tick 0 has sent nothing.
12. An honest meter vouches only for what it has accepted, and sends no route over the limit.
13. A vouch's strength is the number of liars that its meter's evidence rules out. A route counts
    for a meter only if it starts at the source, or at a vouch as strong as that meter's count.
14. A scenario that's run has no statement hidden in another line, and no unseen character in a
    tariff.

## Other rules
- There's one source, which is honest and never restarts. A forged order is one whose number and
  tariff the source didn't issue together.
- Accepted orders survive a restart, and collected routes don't.
- A network with more liars than it tolerates still runs, to show what goes wrong.
- A route that's heard before its order was issued counts, since a meter can't tell. So an inventor
  that guesses the next order can supply one of its routes, by links that don't exist.
- Without `vouch`, a route always claims to be the whole way from the source. With it, a route's
  first relay is shown as its voucher, even if a liar made that up.
- With `vouch`, a meter that accepts an order vouches for it to each neighbor but the source, at
  once and in every round of repeats. After a restart it does so from its next round.
- A vouch has full strength if its meter heard the source, or has enough routes for the plain count.
  Until then the meter goes on collecting and relaying the routes that are stronger than its vouch,
  and sends its vouch again with each. A restart doesn't weaken a vouch.
- A meter keeps and relays routes that are too weak for it, since they may count further on.
- A weak vouch never convinces a meter with a higher count, even of a real order. So meters with the
  plain count accept just what they would if no meter had a count of its own.
- Liars vouch and keep to the limit as others do, and then lie. So an alterer vouches for its own
  tariff, and an inventor sends the same false routes. A fooled meter vouches for the forgery.
  An alterer leaves a route's strength as it is, and an inventor claims full strength.
- A route that has just as many relays as the limit counts, but isn't relayed.
- A message that's discarded is counted under the first reason that fits: a false last hop, a loop,
  too long, redundant.
- Orders don't expire, so each round repeats every order there has been.
- A route is redundant if it has every relay of another route that's held for the same order, and
  is no stronger. So is any route that's no stronger than the meter's own vouch for the order, even
  after a restart.
- Each pair of a number and a tariff is judged by itself, so liars help each other only by telling
  the same lie. Orders may be accepted in any sequence, and none cancels another.
- A message in flight arrives, or is lost, with a chance of one half in each tick.
- Every 10 ticks, the source repeats all of its orders, and each meter relays all of its routes
  again, or vouches in their place. That's how losses and restarts are made up for.
- A network has settled when a round of repeats has nothing new for any meter that's up. The run
  then ends, or skips to the last round of repeats at or before its next `at` event. Repeats that
  are skipped aren't counted as messages. Those in flight at the end are still carried and counted.
- Events at the same tick happen in the order of their lines.
- A message that reaches a meter that's down is lost. If restarts overlap, the meter is down until
  the last of them ends.
- An inventor that's up once all of tick 0's events are over, as after `restart elm for 0`, first
  sends its order just ahead of those events. One that's down then waits for the first round of
  repeats after it's back, but relays as soon as it's back. A round comes before the events of its
  tick.
- What a meter sent before a restart at a later tick than 0 may still arrive.
- What a liar accepts isn't shown, and liars aren't counted in the summary of an order.
- An order that's accepted before the source issues it is marked as forged, even if the source
  issues the same one later. The summary then calls it real, and counts the meter as accepting it.
- The `Fooled` line comes directly under a real order's line, before any `With` lines, and lists its
  meters in the order in which the scenario first names them. A forged order never has one.
- The `Held back` line ends a real order's summary, and lists its meters in that order too. A path
  through a liar doesn't count for it, even if the liar is an inventor, which relays faithfully.
- A name has ASCII letters, digits, `-` and `_`. A meter has to be in a `link` line before a `liar`
  or `restart` line names it, and has one way of lying at most.
- A tariff is the rest of its line, with one space between words. It may not have the private
  characters U+10FE80 to U+10FEFF, which aren't safe to print. Numbers in a scenario have to fit in
  32 bits.
- A refusal names the first bad character of the first bad line. One that no line may have comes
  before one that no tariff may have, and both come before a misplaced comment.
