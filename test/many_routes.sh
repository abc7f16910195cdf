#!/bin/sh
# Runs the built program on a grid of 6 by 6, which has tens of thousands of routes, and on rows of
# meters whose routes can be combined in very many ways.
. "$(dirname "$0")/helpers.sh"

print_grid 6 > links
write_scenario m3-3 'tolerate 1\nloss 20\nliar m1-2 alters free'
printf 'at 0 order peak\nat 5 restart m4-4 for 30\n' >> scenario
expect_exit 0 60

# The liar is one of the corner's two neighbors.
expect_line 'Real order 1 "peak": accepted by 33 of 34 honest meters.'
expect_line '  With only 1 of 2 separate routes: m1-1'
expect_line 'Forged order 1 "free": accepted by 0 of 34 honest meters.'

# The same seed gives the same run.
"$PROGRAM" - --seed 1 < scenario > again
cmp out again

echo 'liar m2-1 alters free' >> scenario
expect_exit 1 60
expect_line 'This network has 2 liars, but its meters tolerate only 1.'

# Three rows of 14 meters, each linked to all of the row before. All but one of the first row lie.
{
  for place in $(seq 14); do echo "link depot a$place"; done
  for place in $(seq 14); do echo "link b$place $(seq -s ' ' -f 'a%g' 14)"; done
  for place in $(seq 14); do echo "link c$place $(seq -s ' ' -f 'b%g' 14)"; done
} > links
write_scenario depot "tolerate 13\nat 0 order peak\n$(seq -f 'liar a%g alters free' 13)"
expect_exit 0 60
expect_line 'Forged order 1 "free": accepted by 0 of 29 honest meters.'
