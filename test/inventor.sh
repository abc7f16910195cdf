#!/bin/sh
# Runs the built program on estates with inventors, whose false routes pile up in the meters nearby.
# The counts of messages show that no route is dropped, and no lie left out, to save time.
set -eu

# Takes the grid's width, the seed, the seconds allowed and the scenario's other lines.
run_estate() {
  awk -v n="$1" 'BEGIN {
    print "source m1-1\nloss 20\nat 0 order peak"
    for (x = 1; x <= n; x++) for (y = 1; y < n; y++) {
      print "link m" x "-" y, "m" x "-" y + 1
      print "link m" y "-" x, "m" y + 1 "-" x
    }
  }' > estate
  printf '%b\n' "$4" >> estate
  timeout "$3" "$PROGRAM" estate --seed "$2" > out || { echo "stalled or failed: $4"; exit 1; }
}

expect_text() {
  grep -qF -- "$1" out || { echo "expected '$1', but got: $(tail out | cut -c -120)"; exit 1; }
}

# The checksum is that of the whole summary, which names 144 meters that hold one route.
run_estate 30 5 30 'tolerate 1\nvouch 8\nliar m15-15 invents 1 free'
test "$(sed -n '/^Real/,/^  With/p' out | cksum)" = '3750890008 1287'

run_estate 30 1 120 'tolerate 1\nvouch 10\nliar m15-15 invents 1 free'
expect_text 'Real order 1 "peak": accepted by 898 of 898 honest meters.'
expect_text 'Forged order 1 "free": accepted by 0 of 898 honest meters.'
expect_text 'Messages: 2161253 kept, 4248256 redundant, 79 with a loop, 37540 with a false last hop,'

run_estate 200 1 120 'tolerate 1\nvouch 4\nliar m100-100 invents 1 free'
expect_text 'Real order 1 "peak": accepted by 39998 of 39998 honest meters.'
expect_text 'Messages: 1337390 kept, 12992683 redundant, 396 with a loop, 8064514 with a false last'
