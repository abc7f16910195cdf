#!/bin/sh
# Runs the built program on a grid of 6 by 6, which has tens of thousands of routes, and on rows of
# meters whose routes can be combined in very many ways.
set -eu

expect_line() {
  grep -qxF -- "$1" out || { echo "expected '$1', but the output ends: $(tail out)"; exit 1; }
}

print_grid() {
  printf 'source m33\ntolerate 1\nloss 20\n'
  for line in 1 2 3 4 5 6; do
    for place in 1 2 3 4 5; do
      echo "link m$line$place m$line$((place + 1))"
      echo "link m$place$line m$((place + 1))$line"
    done
  done
  printf 'liar m12 alters free\nat 0 order peak\nat 5 restart m44 for 30\n'
}

print_grid > grid
"$PROGRAM" grid > out

# The liar is one of the corner's two neighbors.
expect_line 'Real order 1 "peak": accepted by 33 of 34 honest meters.'
expect_line '  With only 1 of 2 separate routes: m11'
expect_line 'Forged order 1 "free": accepted by 0 of 34 honest meters.'

# The same seed gives the same run.
"$PROGRAM" - --seed 1 < grid > again
cmp out again

echo 'liar m21 alters free' >> grid
code=0
"$PROGRAM" grid > out || code=$?
test "$code" = 1
expect_line 'This network has 2 liars, but its meters tolerate only 1.'

# Three rows of 14 meters, each linked to all of the row before. All but one of the first row lie.
print_rows() {
  printf 'source depot\ntolerate 13\nat 0 order peak\n'
  for place in $(seq 14); do echo "link depot a$place"; done
  for place in $(seq 14); do echo "link b$place $(seq -s ' ' -f 'a%g' 14)"; done
  for place in $(seq 14); do echo "link c$place $(seq -s ' ' -f 'b%g' 14)"; done
  for place in $(seq 13); do echo "liar a$place alters free"; done
}

print_rows > rows
timeout 60 "$PROGRAM" rows > out
expect_line 'Forged order 1 "free": accepted by 0 of 29 honest meters.'

# A report that can't be written isn't mistaken for a verdict.
if [ -w /dev/full ]; then
  code=0
  printf 'source depot\ntolerate 0\n' | "$PROGRAM" - > /dev/full 2> error || code=$?
  test "$code" = 3
  grep -q 'output was lost' error
fi
