#!/bin/sh
# Runs the built program on an estate of 30 by 30 with vouching. Each run has two seconds.
. "$(dirname "$0")/helpers.sh"

print_grid 30 > links
order='loss 20\nat 0 order peak'

for lie in silent 'alters free' 'invents 1 free' 'invents 1 peak'; do
  write_scenario m15-15 "$order\nvouch 4\ntolerate 1\nliar m8-20 $lie"
  for seed in 1 2 3; do
    expect_exit 0 2 --summary --seed "$seed"
    expect_line 'Real order 1 "peak": accepted by 898 of 898 honest meters.'
  done
done

# The liar is one of the source's two neighbors, so no limit would help. Only the real order lists
# the meters that have no route.
write_scenario m1-1 "$order\nvouch 4\ntolerate 1\nliar m1-2 alters free"
expect_exit 0 2 --summary
expect_line 'Real order 1 "peak": accepted by 1 of 898 honest meters.'
expect_named 'With no route' 881
expect_named 'Held back by the limit' 0

# Vouches alone can't give three routes. All the rest have three paths, but for the four corners.
write_scenario m15-15 "$order\nvouch 1\ntolerate 2"
expect_exit 0 2 --summary
expect_line 'Real order 1 "peak": accepted by 4 of 899 honest meters.'
expect_named 'Held back by the limit' 891

# A spur of 35 meters hangs from a corner. With a count of 0, the order reaches its end.
spur=$(echo 'link m1-1 s1'; for place in $(seq 34); do echo "link s$place s$((place + 1))"; done)
write_scenario m15-15 "$order\nvouch 4\ntolerate 1\n$spur"
expect_exit 0 2 --summary
expect_line 'Real order 1 "peak": accepted by 899 of 934 honest meters.'
echo "tolerate 0 at $(seq -s ' ' -f 's%g' 35)" >> scenario
expect_exit 0 2 --summary
expect_line 'Real order 1 "peak": accepted by 934 of 934 honest meters.'

# A liar near the corner fools the spur and two meters beside it, but their vouches fool no others.
printf 'tolerate 0 at m2-3 m3-2\nliar m2-2 alters free\n' >> scenario
expect_exit 1 2 --summary
expect_line 'Real order 1 "peak": accepted by 933 of 933 honest meters.'
expect_line 'Forged order 1 "free": accepted by 37 of 933 honest meters.'
