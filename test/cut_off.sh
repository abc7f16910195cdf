#!/bin/sh
# Runs the built program on estates of 40,000 meters, where an order reaches almost none. Finding
# who is held back takes under a second, and each run has twenty.
set -eu

# Takes the first lines of a scenario, whose links are in the file `links`.
run_estate() {
  { printf '%b\nat 0 order peak\n' "$1"; cat links; printf '%b\n' "${2-}"; } > estate
  timeout 20 "$PROGRAM" estate --summary > out || { echo "stalled or failed: $1"; exit 1; }
}

expect_held_back() {
  count=$(grep 'Held back' out | tr ',' '\n' | wc -l)
  test "$count" -eq "$1" || { echo "expected $1 held back, but got $count"; exit 1; }
}

awk 'BEGIN {
  for (x = 1; x <= 200; x++) for (y = 1; y < 200; y++) {
    print "link m" x "-" y, "m" x "-" y + 1
    print "link m" y "-" x, "m" y + 1 "-" x
  }
}' > links

# The liar is one of the source's two neighbors, so no limit would help.
run_estate 'source m1-1\ntolerate 1\nvouch 4' 'liar m1-2 silent'
grep -q 'accepted by 1 of 39998 ' out
expect_held_back 0

# Only the source's neighbors accept. All the rest have three paths, but for the four corners.
run_estate 'source m100-100\ntolerate 2\nvouch 1\nloss 20'
grep -q 'accepted by 4 of 39999 ' out
expect_held_back 39991

# Takes an awk statement that prints the links of meter i, which is one of n.
link_each() {
  awk "function link(to) { if (to % n != i) print \"link m\" i, \"m\" to % n }
    BEGIN { n = 40000; for (i = 0; i < n; i++) { $1 } }" > links
}

# A line, where each meter cuts off the rest.
link_each 'if (i > 0) link(i - 1)'
run_estate 'source m0\ntolerate 1\nvouch 1'
expect_held_back 0

# A ring, where a meter's second path goes all the way round.
link_each 'link(i + 1)'
run_estate 'source m0\ntolerate 1\nvouch 1'
expect_held_back 39997

# Two rings with rungs between them, which give three paths but not four.
link_each 'link(i + 2); if (i % 2) link(i - 1)'
run_estate 'source m0\ntolerate 2\nvouch 1'
expect_held_back 39996
run_estate 'source m0\ntolerate 3\nvouch 1' "tolerate 2 at $(seq -s ' ' -f 'm%g' 10 10 39990)"
expect_held_back 3999

# A ring of hamlets, each with four meters and two ways in.
link_each 'link(i + 1); for (to = i + 2; to < i - i % 4 + 4; to++) link(to)'
run_estate 'source m0\ntolerate 2\nvouch 1'
expect_held_back 0

# A ring with links from all over it to all over it, and few short cycles.
link_each 'link(i + 1); link(i * 7919 + 20011)'
run_estate 'source m0\ntolerate 1\nvouch 1'
grep -q 'accepted by 4 of 39999 ' out
expect_held_back 39995
