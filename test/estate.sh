#!/bin/sh
# Runs the built program on an estate of 30 by 30 with vouching. Each run has two seconds.
set -eu

expect_line() {
  grep -qxF -- "$1" out || { echo "expected '$1', but got: $(cut -c -100 out)"; exit 1; }
}

for line in $(seq 30); do
  for place in $(seq 29); do
    echo "link m$line-$place m$line-$((place + 1))"
    echo "link m$place-$line m$((place + 1))-$line"
  done
done > links

# Takes the source, the seed and the scenario's other lines.
run_estate() {
  printf 'source %s\nloss 20\nat 0 order peak\n%b\n' "$1" "$(cat links)\n$3" > estate
  timeout 2 "$PROGRAM" estate --summary --seed "$2" > out
}

for lie in silent 'alters free' 'invents 1 free' 'invents 1 peak'; do
  for seed in 1 2 3; do
    run_estate m15-15 "$seed" "vouch 4\ntolerate 1\nliar m8-20 $lie"
    expect_line 'Real order 1 "peak": accepted by 898 of 898 honest meters.'
  done
done

# The liar is one of the source's two neighbors, so no limit would help.
run_estate m1-1 1 'vouch 4\ntolerate 1\nliar m1-2 alters free'
expect_line 'Real order 1 "peak": accepted by 1 of 898 honest meters.'
test "$(grep -c 'With no route' out)" = 1
test "$(grep -c 'Held back' out)" = 0

# Vouches alone can't give three routes. All the rest have three paths, but for the four corners.
run_estate m15-15 1 'vouch 1\ntolerate 2'
expect_line 'Real order 1 "peak": accepted by 4 of 899 honest meters.'
test "$(grep 'Held back' out | tr ',' '\n' | wc -l)" -eq 891

# A spur of 35 meters hangs from a corner. With a count of 0, the order reaches its end.
spur=$(echo 'link m1-1 s1'; for place in $(seq 34); do echo "link s$place s$((place + 1))"; done)
estate="vouch 4\ntolerate 1\n$spur"
run_estate m15-15 1 "$estate"
expect_line 'Real order 1 "peak": accepted by 899 of 934 honest meters.'
estate="$estate\ntolerate 0 at $(seq -s ' ' -f 's%g' 35)"
run_estate m15-15 1 "$estate"
expect_line 'Real order 1 "peak": accepted by 934 of 934 honest meters.'

# A liar near the corner fools the spur and two meters beside it, but their vouches fool no others.
code=0
run_estate m15-15 1 "$estate\ntolerate 0 at m2-3 m3-2\nliar m2-2 alters free" || code=$?
test "$code" = 1
expect_line 'Real order 1 "peak": accepted by 933 of 933 honest meters.'
expect_line 'Forged order 1 "free": accepted by 37 of 933 honest meters.'
