# Notes

## Open questions about the spec
- **Can the source lie?** We assume one source, which is honest and never restarts. A forged order
  is one whose number and tariff the source didn't issue together.
- **What survives a restart?** We assume that accepted orders do, and that collected routes don't.
- **May a meter that has accepted an order vouch for it?** That would save most of the traffic, but
  a route would no longer be the whole way that an order traveled. We assume that it may not.
- **What if there are more liars than stated?** We run the network anyway, to show what goes wrong.

## Rules that must always hold
1. Within the stated number of liars, no honest meter accepts a forged order.
2. Unless it's heard directly from the source, an order needs one more separate route than there
   may be liars. Routes are separate if they share no relay.
3. A route that contains a loop never counts.
4. A route counts only if it ends at the neighbor that really sent it.
5. Discarding a redundant route never costs a meter an acceptance.
6. A real order reaches every honest meter that has enough separate honest paths to the source,
   despite loss, restarts and liars.
7. A meter accepts an order once, and a restart doesn't undo that.
