#!/bin/sh
# Runs the built program on estates of 40,000 meters, where an order reaches almost none. Finding
# who is held back takes under a second, and each run has twenty.
. "$(dirname "$0")/helpers.sh"

# Takes how many meters are held back, the source and the scenario's other lines.
expect_held_back() {
  write_scenario "$2" "at 0 order peak\n$3"
  expect_exit 0 20 --summary
  expect_named 'Held back by the limit' "$1"
}

print_grid 200 > links

# The liar is one of the source's two neighbors, so no limit would help.
expect_held_back 0 m1-1 'tolerate 1\nvouch 4\nliar m1-2 silent'
expect_line 'Real order 1 "peak": accepted by 1 of 39998 honest meters.'

# Only the source's neighbors accept. All the rest have three paths, but for the four corners.
expect_held_back 39991 m100-100 'tolerate 2\nvouch 1\nloss 20'
expect_line 'Real order 1 "peak": accepted by 4 of 39999 honest meters.'

# Takes an awk statement that prints the links of meter i, which is one of n.
link_each() {
  awk "function link(to) { if (to % n != i) print \"link m\" i, \"m\" to % n }
    BEGIN { n = 40000; for (i = 0; i < n; i++) { $1 } }" > links
}

# A line, where each meter cuts off the rest.
link_each 'if (i > 0) link(i - 1)'
expect_held_back 0 m0 'tolerate 1\nvouch 1'

# A ring, where a meter's second path goes all the way round.
link_each 'link(i + 1)'
expect_held_back 39997 m0 'tolerate 1\nvouch 1'

# Two rings with rungs between them, which give three paths but not four.
link_each 'link(i + 2); if (i % 2) link(i - 1)'
expect_held_back 39996 m0 'tolerate 2\nvouch 1'
expect_held_back 3999 m0 "tolerate 3\nvouch 1\ntolerate 2 at $(seq -s ' ' -f 'm%g' 10 10 39990)"

# A ring of hamlets, each with four meters and two ways in.
link_each 'link(i + 1); for (to = i + 2; to < i - i % 4 + 4; to++) link(to)'
expect_held_back 0 m0 'tolerate 2\nvouch 1'

# A ring with links from all over it to all over it, and few short cycles.
link_each 'link(i + 1); link(i * 7919 + 20011)'
expect_held_back 39995 m0 'tolerate 1\nvouch 1'
expect_line 'Real order 1 "peak": accepted by 4 of 39999 honest meters.'
