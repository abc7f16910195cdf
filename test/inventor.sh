#!/bin/sh
# Runs the built program on estates with inventors, whose false routes pile up in the meters nearby.
# The counts of messages show that no route is dropped, and no lie left out, to save time.
. "$(dirname "$0")/helpers.sh"

order='tolerate 1\nloss 20\nat 0 order peak'

# Prints the other meters within 8 links of m15-15, in the order in which they're first named.
print_meters_near_inventor() {
  tr ' ' '\n' < links | awk -F '[m-]' '
    function abs(n) { return n < 0 ? -n : n }
    /^m/ && !seen[$0]++ && $0 != "m15-15" && abs($2 - 15) + abs($3 - 15) <= 8'
}

# The forgery goes just as far as the limit, and gives each of those 144 meters one route.
print_grid 30 > links
write_scenario m1-1 "$order\nvouch 8\nliar m15-15 invents 1 free"
expect_exit 0 30 --summary --seed 5
cat > expected <<END
Real order 1 "peak": accepted by 898 of 898 honest meters.
Forged order 1 "free": accepted by 0 of 898 honest meters.
  With only 1 of 2 separate routes: $(print_meters_near_inventor | paste -sd , | sed 's/,/, /g')
END

# With a meter on each line, a difference names the meter.
tr ',' '\n' < expected > expected_names
tr ',' '\n' < out | diff expected_names - || fail 'The summary differs as shown above.'

write_scenario m1-1 "$order\nvouch 10\nliar m15-15 invents 1 free"
expect_exit 0 120
expect_line 'Real order 1 "peak": accepted by 898 of 898 honest meters.'
expect_line 'Forged order 1 "free": accepted by 0 of 898 honest meters.'
expect_line "Messages: 2161253 kept, 4248256 redundant, 79 with a loop, \
37540 with a false last hop, 0 too long, 1611319 lost."

print_grid 200 > links
write_scenario m1-1 "$order\nvouch 4\nliar m100-100 invents 1 free"
expect_exit 0 120
expect_line 'Real order 1 "peak": accepted by 39998 of 39998 honest meters.'
expect_line "Messages: 1337390 kept, 12992683 redundant, 396 with a loop, \
8064514 with a false last hop, 0 too long, 5598249 lost."
